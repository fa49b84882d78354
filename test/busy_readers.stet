// Checks that counting, batches and wide reads all keep going when they want the same keys.
//
// Its argument is how many milliseconds a run lasts. It compares runs with and without readers, so
// it doesn't depend on how fast the machine is, but it does need a core for each thread.

import cores
import io
import random
import splitmap { Batch, Handle, SplitMap }
import ./busy_words
import ./helpers { Calls, Finished, median, retry_until, total }

const map_size = 1_000_000
const most_threads = 4
const least_a_second = 20  // Reads or batches, by each of the threads that go on beside a count.

// The first tenth of the keys start with "st", and the rest come after them.
fn key_of(number: Int) -> Text {
  "{if number < map_size / 10 { "st" } else { "t" }}{number.zero_pad(6)}"
}

type Read =
  | everything
  | everything_sized
  | by_new_handle
  | prefix
  | small_prefix
  | any_half
  | own_part
  | mixed
  | endless_page
  | long_page

// The counters add to the first `keys` keys, and have to keep one `part` in so many of their rate.
table Load      | counters: Int | keys: Int | readers: Int | read: Read        | part: Int {
  three_readers | 1             | 1_000_000 | 3            | :everything       | 5
  two_of_each   | 2             | 1_000_000 | 2            | :everything_sized | 5
  one_prefix    | 1             | 100_000   | 3            | :prefix           | 10
  one_reader    | 3             | 1_000_000 | 1            | :everything       | 5
  new_handles   | 1             | 1_000_000 | 3            | :by_new_handle    | 5
  drawn_ranges  | 1             | 1_000_000 | 3            | :any_half         | 5
  a_part_each   | 1             | 1_000_000 | 3            | :own_part         | 5
  all_widths    | 1             | 1_000_000 | 3            | :mixed            | 5
  part_is_read  | 1             | 1_000_000 | 3            | :prefix           | 5
  part_counted  | 1             | 100_000   | 3            | :everything       | 10
  small_prefix  | 1             | 10_000    | 3            | :small_prefix     | 10
  endless_pages | 1             | 1_000_000 | 3            | :endless_page     | 5
  long_pages    | 1             | 1_000_000 | 3            | :long_page        | 5
}

fn read_some(edit words: Handle, first: Int, count: Int) {
  if words.range(key_of(first), key_of(first + count)).size() != count {
    panic("a range had the wrong keys")
  }
}

fn read_page(edit words: Handle, start: Str, limit: Int) {
  if words.range(start, limit: limit).size() != min(limit, map_size) {
    panic("a page had the wrong size")
  }
}

fn read_once(edit words: Handle, edit rng: random.Rng, read: Read, reader: Int) {
  match read {
    :everything => _ = words.range("")
    :everything_sized => if words.range("").size() != map_size { panic("a range left out a key") }
    :by_new_handle => {
      words = Handle.new()
      _ = words.range("")
    }
    :prefix => _ = words.with_prefix("st")
    :small_prefix => _ = words.with_prefix("st00")
    :any_half => read_some(edit words, rng.below(map_size / 2), map_size / 2)
    :own_part => read_some(edit words, reader * (map_size / 3), map_size / 3)
    :mixed => read_some(edit words, 0, [map_size - 1, 20_000, 10][reader])
    :endless_page => read_page(edit words, "", Int.max_value())
    :long_page => read_page(edit words, key_of(rng.below(map_size / 2)), map_size / 2)
  }
}

// Returns how many reads it finished.
fn keep_reading(read: Read, reader: Int, end: MonotonicTime) -> Int {
  var words = Handle.new(), rng = random.new(reader), reads = 0
  loop {
    read_once(edit words, edit rng, read, reader)
    if Clock.monotonic() > end { return reads }
    reads += 1
  }
}

// Returns how many adds it made.
fn keep_counting(keys: [Text], seed: Int, end: MonotonicTime) -> Int {
  var words = Handle.new(), rng = random.new(seed), adds = 0
  while Clock.monotonic() < end {
    for _ in 0..100 { _ = words.add(keys[rng.below(keys.size)], 1) }
    adds += 100
  }

  adds
}

// Returns how many adds were made, and how many reads the slowest reader finished.
fn run(keys: [Text], load: Load, readers: Int, time: Duration) -> (Int, Int?) {
  threads = load.counters + readers
  var words = Handle.new()
  before = total(edit words)
  counts = with Finished = Calls { counts: List.filled(threads, 0) } {
    end = Clock.monotonic() + time
    cores.each(
      threads,
      n => Finished.report(
        n,
        if n < load.counters {
          keep_counting(keys[..load.keys], n, end)
        } else {
          keep_reading(load.read, n - load.counters, end)
        },
      ),
    )

    Finished.by_thread()
  }

  adds = counts[..load.counters].sum()
  if total(edit words) != before + adds { panic("the values don't sum to the number of adds") }
  (adds, counts[load.counters..].min())
}

fn keeps_going(keys: [Text], load: Load, time: Duration) -> Bool {
  var alone = List<Int>(), beside = List<Int>(), reads = List<Int>()
  for _ in 0..5 {
    alone.push(run(keys, load, 0, time).0)
    (adds, fewest_reads) = run(keys, load, load.readers, time)
    beside.push(adds)
    reads.push(fewest_reads else panic("every load has readers"))
  }

  Console.print(
    "{load}: {median(alone)} adds alone, {median(beside)} beside {median(reads)} reads by each"
  )

  load.part * median(beside) >= median(alone) and 1000 * median(reads) >= least_a_second * time.ms()
}

// What goes on beside a reader of "st", without waiting for it.
type Beside = nothing | its_own_updates | a_count_of_the_next_keys

// Returns how many reads it finished. A second core is always busy, so that runs are comparable.
fn read_beside(keys: [Text], beside: Beside, time: Duration) -> Int {
  with Finished = Calls { counts: [0] } {
    end = Clock.monotonic() + time
    cores.each(2, n => if n == 0 {
      var words = Handle.new(), other = Handle.new(), reads = 0
      while Clock.monotonic() < end {
        if beside is :its_own_updates { _ = other.add(keys[0], 1) }
        _ = words.with_prefix("st")
        reads += 1
      }

      Finished.report(0, reads)
    } else if beside is :a_count_of_the_next_keys {
      _ = keep_counting(keys[100_000..101_000], n, end)
    } else {
      while Clock.monotonic() < end {}
    })

    Finished.by_thread()[0]
  }
}

// A read that paused would take four times as long.
fn keeps_pace(keys: [Text], beside: Beside, time: Duration) -> Bool {
  runs =
    List.filled_by(5, _ => (read_beside(keys, :nothing, time), read_beside(keys, beside, time)))
  (alone, then) = (median(runs.map(pair => pair.0)), median(runs.map(pair => pair.1)))
  Console.print("{beside}: {alone} reads alone, and {then} beside this")
  4 * then >= 3 * alone
}

// What a thread does over and over, and how many words it counts each time. A `hot` job counts just
// one key. `transcripts` and `tens` build each batch anew, and the other batches are built once.
table Job     | words: Int {
  adds        | 100
  transcripts | 1000
  repeats     | 1000
  tens        | 10
  forties     | 40
  hot_adds    | 100
  hot_batches | 100_000
  reads       | 0
}

// The first of the `jobs` has to keep one `part` in so many of the rate that `alone` has by itself.
table Mix        | part: Int | alone: Job   | jobs: List<Job> {
  by_transcripts | 3         | :adds        | [:transcripts]
  beside_readers | 5         | :transcripts | [:transcripts, :reads, :reads, :reads]
  beside_batches | 10        | :adds        | [:adds, :transcripts, :transcripts]
  beside_repeats | 10        | :adds        | [:adds, :repeats, :repeats]
  beside_forties | 10        | :adds        | [:adds, :forties, :forties]
  short_and_long | 10        | :tens        | [:tens, :repeats, :repeats]
  all_at_once    | 10        | :adds        | [:adds, :transcripts, :reads, :reads]
  mostly_batches | 20        | :transcripts | [:transcripts, :repeats, :repeats, :reads]
  on_one_key     | 10        | :hot_adds    | [:hot_adds, :hot_batches]
}

fn draw_batch(keys: [Text], steps: Int, edit rng: random.Rng) -> Batch {
  var batch = Batch.new()
  for _ in 0..steps { batch.add(keys[rng.below(keys.size)], 1) }
  batch
}

// Returns how many times it did the job. The last of those ended late.
fn keep_doing(job: Job, all_keys: [Text], seed: Int, end: MonotonicTime) -> Int {
  keys = if job is :hot_batches | :hot_adds { all_keys[..1] } else { all_keys }
  var words = Handle.new(), rng = random.new(seed), done = 0
  kept = draw_batch(keys, job.words, edit rng)
  loop {
    match job {
      :adds | :hot_adds => for _ in 0..job.words { _ = words.add(keys[rng.below(keys.size)], 1) }
      :transcripts | :tens => _ = words.apply(draw_batch(keys, job.words, edit rng))
      :repeats | :forties | :hot_batches => _ = words.apply(kept)
      :reads => _ = words.range("")
    }

    done += 1
    if Clock.monotonic() > end { return done }
  }
}

// Returns how many times each job was finished in time.
fn run_jobs(keys: [Text], jobs: [Job], time: Duration) -> List<Int> {
  var words = Handle.new()
  before = total(edit words)
  counts = with Finished = Calls { counts: List.filled(jobs.size, 0) } {
    end = Clock.monotonic() + time
    cores.each(jobs.size, n => Finished.report(n, keep_doing(jobs[n], keys, n, end)))
    Finished.by_thread()
  }

  adds = List.filled_by(jobs.size, n => counts[n] * jobs[n].words).sum()
  if total(edit words) != before + adds { panic("the values don't sum to the number of adds") }
  counts.map(done => done - 1)
}

fn all_keep_going(keys: [Text], mix: Mix, time: Duration) -> Bool {
  runs = List.filled_by(5, _ => (run_jobs(keys, [mix.alone], time), run_jobs(keys, mix.jobs, time)))
  alone = mix.alone.words * median(runs.map(pair => pair.0[0]))
  beside = mix.jobs[0].words * median(runs.map(pair => pair.1[0]))
  others = List.filled_by(mix.jobs.size - 1, n => median(runs.map(pair => pair.1[n + 1])))
  Console.print("{mix}: {alone} words alone, and {beside} while the others finished {others}")

  mix.part * beside >= alone and others.all(done => 1000 * done >= least_a_second * time.ms())
}

const page_size = 50
const least_pages_a_second = 50_000

// Returns how many pages it read.
fn keep_paging(starts: [Text], seed: Int, end: MonotonicTime) -> Int {
  var words = Handle.new(), rng = random.new(seed), pages = 0
  while Clock.monotonic() < end {
    read_page(edit words, starts[rng.below(starts.size)], page_size)
    pages += 1
  }

  pages
}

// Returns how many adds were made, and then how many pages each editor read.
fn run_pages(paged: [Text], counted: [Text], editors: Int, time: Duration) -> List<Int> {
  with Finished = Calls { counts: List.filled(1 + editors, 0) } {
    end = Clock.monotonic() + time
    cores.each(
      1 + editors,
      n => Finished.report(
        n,
        if n == 0 { keep_counting(counted, n, end) } else { keep_paging(paged, n, end) },
      ),
    )

    Finished.by_thread()
  }
}

fn pages_keep_going(paged: [Text], counted: [Text], time: Duration) -> Bool {
  runs =
    List.filled_by(5, _ => (run_pages(paged, counted, 0, time), run_pages(paged, counted, 2, time)))
  (alone, beside) = (median(runs.map(pair => pair.0[0])), median(runs.map(pair => pair.1[0])))
  pages = [1, 2].map(editor => median(runs.map(pair => pair.1[editor])))
  Console.print("pages: {alone} adds alone, and {beside} while the editors read {pages}")

  2 * beside >= alone and pages.all(read => 1000 * read >= least_pages_a_second * time.ms())
}

fn check_pages_before_counted_keys(time: Duration) {
  half = map_size / 2
  keys = List.filled_by(map_size, n => "{if n < half { "a" } else { "t" }}{n.zero_pad(6)}")
  with SplitMap = splitmap.new() {
    var words = Handle.new()
    for n in 0..map_size { _ = words.put(keys[n * 7919 % map_size], 0) }
    if not retry_until(() => pages_keep_going(keys[..half], keys[half..], time)) {
      panic("pages paid for the keys after them, or got in the way of counting those")
    }
  }
}

fn check_update_is_seen(edit words: Handle, own_key: Str, prefix: Str) {
  count = words.add(own_key, 1)
  var seen = 0
  words.with_prefix(prefix).each((key, value) => if key == own_key { seen = value })
  if seen != count { panic("snapshot {count} has {own_key} at {seen}") }
}

fn check_own_updates_are_seen() {
  cores.each(most_threads, n => {
    var words = Handle.new()
    if n > 0 {
      while words.get("heron") != 100 { _ = words.range("") }
      return
    }

    for _ in 0..100 { check_update_is_seen(edit words, "heron", "") }
  })
}

// There are too many readers for a core each, so this only asks that everyone keeps going. Most of
// their snapshots are shared, and each still has to have the reader's own last update.
fn check_many_readers(keys: [Text]) {
  readers = 40
  cores.each(readers + 1, n => {
    var words = Handle.new()
    if n == readers {
      while words.get("done") != readers {
        _ = keep_counting(keys[..map_size / 10], n, Clock.monotonic() + 10ms)
      }
    } else {
      for _ in 0..20 { check_update_is_seen(edit words, "st {n}", "st") }
      _ = words.add("done", 1)
    }
  })
}

fn main() -> u8 {
  time = match Env.args().map(arg => arg.to_int()) {
    [] => 150ms
    [some(ms)] => Duration.from_ms(ms)
    else => {
      Log.line("usage: busy_readers [MILLISECONDS]")
      return 2
    }
  }

  if cores.count() < most_threads {
    skip_file = Env.get("SKIP_FILE") else panic("it needs four cores")
    io.save("{skip_file}", "it needs four cores")
    return 0
  }

  // Its calls are all short, so its runs can be too.
  busy_words.check(time / 4, draws: 10)
  check_pages_before_counted_keys(time)

  keys = List.filled_by(map_size, key_of)
  with SplitMap = splitmap.new() {
    var words = Handle.new()
    for n in 0..map_size { _ = words.put(keys[n * 7919 % map_size], 0) }
    for load in Load.all {
      if not retry_until(() => keeps_going(keys, load, time)) {
        panic("the counting or the reads nearly stopped")
      }
    }

    for beside in [Beside.its_own_updates, Beside.a_count_of_the_next_keys] {
      if not retry_until(() => keeps_pace(keys, beside, time)) {
        panic("reads that were in nobody's way were slowed")
      }
    }

    for mix in Mix.all {
      if not retry_until(() => all_keep_going(keys, mix, time)) {
        panic("batches, or the calls beside them, nearly stopped")
      }
    }

    check_own_updates_are_seen()
    check_many_readers(keys)
  }

  0
}
