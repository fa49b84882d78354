// Checks that everyone keeps going when the traffic is on a few busy words.
//
// It needs a core for each thread, so busy_readers.stet runs it. As a script of its own, it would
// run beside that one.

import cores
import random { Rng }
import splitmap { Batch, Handle, SplitMap }
import ./helpers { Calls, Finished, median, retry_until, total }

// What a thread does over and over. A read has the given number of keys, and a batch that many
// adds. `later_adds` count words that come a little after the busy ones.
type Job = adds | later_adds | batches(Int) | pages(Int) | ranges(Int) | whole_map

// The `measured` job has to keep one `part` in so many of its rate beside the `others`. The busy
// words are the map's first. The others work only on those, and that job does for
// `busy_percent` of its calls.
data Load {
  busy_words: Int,
  busy_percent: Int,
  measured: Job = :adds,
  others: List<Job>,
  part: Int,
}

fn Load.draw_word(self, job: Job, keys: [Text], edit rng: Rng) -> Int {
  if job is :later_adds { return @busy_words + 200 + rng.below(@busy_words) }
  is_busy = job != @measured or @busy_percent == 100 or rng.below(100) < @busy_percent
  rng.below(if is_busy { @busy_words } else { keys.size })
}

// How many words the job counts each time.
fn Job.words(self) -> Int {
  match self {
    :adds | :later_adds => 100
    :batches(steps) => steps
    :pages(_) | :ranges(_) | :whole_map => 0
  }
}

// How often a thread has to finish the job, beside the others.
fn Job.least_a_second(self) -> Int {
  match self {
    :pages(size) | :ranges(size) if size > 1000 => 20
    :adds | :later_adds | :batches(_) => 20
    :pages(_) | :ranges(_) | :whole_map => 1000
  }
}

// Returns how many times it did the job. The last of those ended late.
fn keep_doing(job: Job, load: Load, keys: [Text], seed: Int, end: MonotonicTime) -> Int {
  var words = Handle.new(), rng = random.new(seed), done = 0, batch = Batch.new()
  for _ in 0..job.words() { batch.add(keys[load.draw_word(job, keys, edit rng)], 1) }
  loop {
    start = load.draw_word(job, keys, edit rng)
    match job {
      :adds | :later_adds => for _ in 0..job.words() {
        _ = words.add(keys[load.draw_word(job, keys, edit rng)], 1)
      }
      :batches(_) => _ = words.apply(batch)
      :pages(size) => check_size(words.range(keys[start], limit: size), size)
      :ranges(size) => check_size(words.range(keys[start], keys[start + size]), size)
      :whole_map => check_size(words.range(""), keys.size)
    }

    done += 1
    if Clock.monotonic() > end { return done }
  }
}

fn check_size(snapshot: splitmap.Snapshot, size: Int) {
  if snapshot.size() != size { panic("a read of {size} keys had {snapshot.size()}") }
}

// Returns how many times each job was finished in time, and adds the words that they counted to
// `sum`.
fn run(jobs: [Job], load: Load, keys: [Text], time: Duration, edit sum: Int) -> List<Int> {
  counts = with Finished = Calls { counts: List.filled(jobs.size, 0) } {
    end = Clock.monotonic() + time
    cores.each(jobs.size, n => Finished.report(n, keep_doing(jobs[n], load, keys, n, end)))
    Finished.by_thread()
  }

  for n, job in jobs { sum += counts[n] * job.words() }
  counts.map(done => done - 1)
}

fn all_keep_going(load: Load, keys: [Text], time: Duration) -> Bool {
  jobs = [load.measured] + load.others
  var words = Handle.new()
  var sum = total(edit words)
  runs = List.filled_by(
    5,
    _ => (run(jobs[..1], load, keys, time, edit sum), run(jobs, load, keys, time, edit sum)),
  )
  if total(edit words) != sum { panic("the values don't sum to the number of adds") }

  alone = median(runs.map(pair => pair.0[0]))
  beside = List.filled_by(jobs.size, n => median(runs.map(pair => pair.1[n])))
  Console.print(
    "{jobs} on {load.busy_words} of {keys.size} words: {alone} alone, and then {beside}"
  )

  for n, job in jobs {
    if 1000 * beside[n] < job.least_a_second() * time.ms() { return false }
  }

  load.part * beside[0] >= alone
}

fn check_loads(map_size: Int, loads: [Load], time: Duration) {
  keys = List.filled_by(map_size, n => "w{n.zero_pad(7)}")
  with SplitMap = splitmap.new() {
    var words = Handle.new()
    for key in keys { _ = words.put(key, 0) }
    for load in loads {
      if not retry_until(() => all_keep_going(load, keys, time)) {
        panic("a thread nearly stopped on the busy words")
      }
    }
  }
}

fn beside_editors(read: Job, part: Int) -> Load {
  Load { busy_words: 1000, busy_percent: 90, others: List.filled(3, read), part }
}

fn beside_batches(busy_words: Int, threads: Int, steps: Int) -> Load {
  Load { busy_words, busy_percent: 100, others: List.filled(threads, :batches(steps)), part: 10 }
}

// A read or a batch that took breaks would keep about a quarter of its rate.
fn in_nobodys_way(measured: Job, busy_words: Int) -> Load {
  Load { busy_words, busy_percent: 100, measured, others: [:later_adds], part: 2 }
}

// Returns a number from 1 up to two to the power `bits`, with every scale as likely as the others.
fn draw_size(edit rng: Rng, bits: Int) -> Int {
  least = 1 << rng.below(bits)
  least + rng.below(least)
}

fn draw_read(edit rng: Rng) -> Job {
  size = draw_size(edit rng, 14)
  if rng.below(2) == 0 { :pages(size) } else { :ranges(size) }
}

// However few the busy words are, and whatever is read from them, counting keeps a fifth.
fn draw_editors(edit rng: Rng) -> Load {
  Load {
    busy_words: draw_size(edit rng, 14),
    busy_percent: 90 + 10 * rng.below(2),
    measured: if rng.below(3) == 0 { :batches(draw_size(edit rng, 10)) } else { :adds },
    others: List.filled(1 + rng.below(3), draw_read(edit rng)),
    part: 5,
  }
}

// Single adds keep a tenth beside batches of any shape, even if there's an editor too.
fn draw_batches(edit rng: Rng) -> Load {
  var load = beside_batches(draw_size(edit rng, 8), 1 + rng.below(2), draw_size(edit rng, 14))
  if rng.below(2) == 0 { load.others.push(draw_read(edit rng)) }
  load
}

// Each run lasts for `time`, and each kind of load is drawn `draws` times.
pub fn check(time: Duration, draws: Int) {
  var rng = random.new(1)
  drawn = List.filled_by(draws, _ => draw_editors(edit rng))
    + List.filled_by(draws, _ => draw_batches(edit rng))
  reads = [Job.pages(50), Job.ranges(50), Job.ranges(1000)]
  editors = reads.map(read => beside_editors(read, 5))
  batches = [beside_batches(30, 2, 1000), beside_batches(30, 1, 1000), beside_batches(10, 2, 1000)]
  harmless = [in_nobodys_way(:pages(50), 1000), in_nobodys_way(:batches(1000), 30)]
  check_loads(1_000_000, editors + batches + harmless + drawn, time)
  check_loads(100_000, [beside_editors(:pages(50), 10)], time)
  check_loads(1000, [Load { ..beside_editors(:whole_map, 10), busy_percent: 100 }], time)
}
