// Checks that counting, batches, ranges and pages all keep going beside each other, and that
// snapshots stay fresh meanwhile.
//
// Its argument is how many milliseconds a run lasts. rates.stet does the measuring, which needs a
// core for each thread, so these checks are all in one script.

import cores
import io
import splitmap { Handle, SplitMap }
import ./busy_words
import ./rates { Job, Load, Region, Share, Work }

const map_size = 1_000_000
const half = map_size / 2
const most_threads = 4
const least_a_second = 20  // Reads or batches, by each of the threads that go on beside a count.

// The keys that start with "st", in the map that `key_of` makes. The rest come after them.
const st_keys = Region { size: map_size / 10 }

fn key_of(number: Int) -> Text {
  "{if number < st_keys.size { "st" } else { "t" }}{number.zero_pad(6)}"
}

fn reader(work: Work, starts: Region? = none) -> Job {
  Job { work, region: starts, least_a_second }
}

fn range_reader(first: Int, size: Int) -> Job { reader(:ranges(size), Region { first, size: 1 }) }

const scanner = reader(:whole_map_unchecked)
const sized_scanner = reader(:whole_map)
const fresh_scanner = reader(:whole_map_by_new_handles)
const st_reader = reader(:prefix_unchecked("st"))
const st00_reader = reader(:prefix_unchecked("st00"))
const half_reader = reader(:ranges(half), Region { size: half })
const endless_pager = reader(:endless_pages)
const half_pager = reader(:pages(half), Region { size: half })
const thirds = List.filled_by(3, n => range_reader(n * (map_size / 3), map_size / 3))
const widths = [map_size - 1, 20_000, 10].map(size => range_reader(0, size))

// The counters add to the first `keys` keys, and have to keep one `part` in so many of their rate.
table Reading   | counters: Int | keys: Int | part: Int | readers: List<Job> {
  three_readers | 1             | 1_000_000 | 5         | List.filled(3, scanner)
  two_of_each   | 2             | 1_000_000 | 5         | List.filled(2, sized_scanner)
  one_prefix    | 1             | 100_000   | 10        | List.filled(3, st_reader)
  one_reader    | 3             | 1_000_000 | 5         | [scanner]
  new_handles   | 1             | 1_000_000 | 5         | List.filled(3, fresh_scanner)
  drawn_ranges  | 1             | 1_000_000 | 5         | List.filled(3, half_reader)
  a_part_each   | 1             | 1_000_000 | 5         | thirds
  all_widths    | 1             | 1_000_000 | 5         | widths
  part_is_read  | 1             | 1_000_000 | 5         | List.filled(3, st_reader)
  part_counted  | 1             | 100_000   | 10        | List.filled(3, scanner)
  small_prefix  | 1             | 10_000    | 10        | List.filled(3, st00_reader)
  endless_pages | 1             | 1_000_000 | 5         | List.filled(3, endless_pager)
  long_pages    | 1             | 1_000_000 | 5         | List.filled(3, half_pager)
}

fn Reading.load(self) -> Load {
  measured = List.filled(@counters, Job { work: :adds, region: Region { size: @keys } })
  Load { name: @name, measured, others: @readers, keeps: Share { of: @part } }
}

// A reader of "st" that nobody waits for would take four times as long if it paused. A second core
// is always busy, so that runs are comparable.
fn reads_in_nobodys_way() -> List<Load> {
  (read, spinner) = (Job { work: :prefix_unchecked("st") }, Job { work: :spinning })
  its_own_updates = Load {
    name: "its_own_updates",
    measured: [Job { work: :add_and_then_prefix("st") }],
    others: [spinner],
    keeps: Share { parts: 3, of: 4 },
    baseline: [read, spinner],
  }

  counter = Job { work: :adds, region: Region { first: st_keys.size, size: 1000 } }
  [
    its_own_updates,
    Load { ..its_own_updates, name: "the_next_keys", measured: [read], others: [counter] },
  ]
}

const adds = Job { work: :adds }
const transcripts = Job { work: :new_batches(1000) }
const repeats = Job { work: :repeated_batches(1000) }
const tens = Job { work: :new_batches(10) }
const forties = Job { work: :repeated_batches(40) }
const hot_adds = Job { work: :adds, region: Region { size: 1 } }
const hot_batches = Job { work: :repeated_batches(100_000), region: Region { size: 1 } }

// `measured` has to keep one `part` in so many of the rate that `alone` has by itself.
table Batching   | part: Int | alone: Job  | measured: Job | others: List<Job> {
  by_transcripts | 3         | adds        | transcripts   | []
  beside_readers | 5         | transcripts | transcripts   | [scanner, scanner, scanner]
  beside_batches | 10        | adds        | adds          | [transcripts, transcripts]
  beside_repeats | 10        | adds        | adds          | [repeats, repeats]
  beside_forties | 10        | adds        | adds          | [forties, forties]
  short_and_long | 10        | tens        | tens          | [repeats, repeats]
  all_at_once    | 10        | adds        | adds          | [transcripts, scanner, scanner]
  mostly_batches | 20        | transcripts | transcripts   | [repeats, repeats, scanner]
  on_one_key     | 10        | hot_adds    | hot_adds      | [hot_batches]
}

fn Batching.load(self) -> Load {
  Load {
    name: @name,
    measured: [@measured],
    others: @others.map(job => Job { ..job, least_a_second }),
    keeps: Share { of: @part },
    baseline: [@alone],
  }
}

fn fill(keys: [Text]) {
  var words = Handle.new()
  for n in 0..keys.size { _ = words.put(keys[n * 7919 % keys.size], 0) }
}

// Pages mustn't pay for the keys after them, or get in the way of counting those.
fn check_pages_before_counted_keys(time: Duration) {
  editor = Job { work: :pages(50), region: Region { size: half }, least_a_second: 50_000 }
  load = Load {
    name: "pages",
    measured: [Job { work: :adds, region: Region { first: half, size: half } }],
    others: [editor, editor],
    keeps: Share { of: 2 },
  }

  keys = List.filled_by(map_size, n => "{if n < half { "a" } else { "t" }}{n.zero_pad(6)}")
  with SplitMap = splitmap.new() {
    fill(keys)
    rates.check([load], keys, time)
  }
}

fn check_update_is_seen(edit words: Handle, own_key: Str, prefix: Str) {
  count = words.add(own_key, 1)
  var seen = 0
  words.with_prefix(prefix).each((key, value) => if key == own_key { seen = value })
  if seen != count { panic("snapshot {count} has {own_key} at {seen}") }
}

fn check_own_updates_are_seen() {
  cores.each(most_threads, n => {
    var words = Handle.new()
    if n > 0 {
      while words.get("heron") != 100 { _ = words.range("") }
      return
    }

    for _ in 0..100 { check_update_is_seen(edit words, "heron", "") }
  })
}

// There are too many readers for a core each, so this only asks that everyone keeps going. Most of
// their snapshots are shared, and each still has to have the reader's own last update.
fn check_many_readers(keys: [Text]) {
  readers = 40
  cores.each(readers + 1, n => {
    var words = Handle.new()
    if n == readers {
      while words.get("done") != readers {
        _ = Job { work: :adds, region: st_keys }.repeat_until(Clock.monotonic() + 10ms, keys, n)
      }
    } else {
      for _ in 0..20 { check_update_is_seen(edit words, "st {n}", "st") }
      _ = words.add("done", 1)
    }
  })
}

fn main() -> u8 {
  time = match Env.args().map(arg => arg.to_int()) {
    [] => 150ms
    [some(ms)] => Duration.from_ms(ms)
    else => {
      Log.line("usage: busy_maps [MILLISECONDS]")
      return 2
    }
  }

  if cores.count() < most_threads {
    skip_file = Env.get("SKIP_FILE") else panic("it needs four cores")
    io.save("{skip_file}", "it needs four cores")
    return 0
  }

  // Its calls are all short, so its runs can be too.
  busy_words.check(time / 4, draws: 10)

  Console.print("Evenly drawn words in a map of {map_size}")
  check_pages_before_counted_keys(time)

  keys = List.filled_by(map_size, key_of)
  with SplitMap = splitmap.new() {
    fill(keys)
    rates.check(Reading.all.map(reading => reading.load()), keys, time)
    rates.check(reads_in_nobodys_way(), keys, time)
    rates.check(Batching.all.map(batching => batching.load()), keys, time)
    check_own_updates_are_seen()
    check_many_readers(keys)
  }

  0
}
