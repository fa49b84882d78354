// Measures whether threads keep going beside each other.
//
// A load's rate is compared with a baseline, so it doesn't depend on how fast the machine is. It
// does need a core for each thread. Wherever there are `keys`, they're all of the map's, in order.

import cores
import random { Rng }
import splitmap { Batch, Handle, Snapshot }
import ./helpers { Calls, Finished, median, retry_until, total }

const runs = 5

// A thread that counts only reads the clock after this many adds.
const adds_at_a_time = 100

// What a thread does over and over. Checking a read's size leaves a gap before the next read, so
// those that are marked `unchecked` come closer together.
pub type Work =
  | adds
  | repeated_batches(adds: Int)
  | new_batches(adds: Int)
  | ranges(size: Int)
  | pages(size: Int)
  | endless_pages
  | whole_map
  | whole_map_unchecked
  | whole_map_by_new_handles
  | prefix_unchecked(Text)
  | add_and_then_prefix(Text)
  | spinning

// How many words it counts each time.
fn Work.words(self) -> Int {
  match self {
    :adds => adds_at_a_time
    :repeated_batches(adds) | :new_batches(adds) => adds
    :add_and_then_prefix(_) => 1
    else => 0
  }
}

// The `size` keys from number `first` on. They get `percent` of a job's draws, and the rest are
// from the whole map.
pub data Region { first: Int = 0, size: Int, percent: Int = 100 }

// One thread's work, and how often it has to finish that beside the others. It draws the words that
// it counts, or the starts of its ranges and pages, from `region` or else from the whole map.
pub data Job { work: Work, region: Region? = none, least_a_second: Int = 0 }

pub data Share { parts: Int = 1, of: Int }

// The `measured` jobs have to keep a share of their rate beside the `others`. That's compared with
// their rate alone, or else with that of the first jobs of `baseline`.
pub data Load {
  name: Text,
  measured: List<Job>,
  others: List<Job>,
  keeps: Share,
  baseline: List<Job>? = none,
}

fn Job.draw(self, keys: [Text], edit rng: Rng) -> Int {
  if @region is some(region) and (region.percent == 100 or rng.below(100) < region.percent) {
    return region.first + rng.below(region.size)
  }

  rng.below(keys.size)
}

fn Job.draw_batch(self, keys: [Text], edit rng: Rng) -> Batch {
  var batch = Batch.new()
  for _ in 0..@work.words() { batch.add(keys[@draw(keys, edit rng)], 1) }
  batch
}

fn check_size(snapshot: Snapshot, size: Int) {
  if snapshot.size() != size { panic("a read of {size} keys had {snapshot.size()}") }
}

// Returns how many times it finished the work by `end`. It does it once more, which ends late.
pub fn Job.repeat_until(self, end: MonotonicTime, keys: [Text], seed: Int) -> Int {
  var words = Handle.new(), other = Handle.new(), rng = random.new(seed), done = 0
  batch = @draw_batch(keys, edit rng)
  loop {
    match @work {
      :adds => for _ in 0..adds_at_a_time { _ = words.add(keys[@draw(keys, edit rng)], 1) }
      :repeated_batches(_) => _ = words.apply(batch)
      :new_batches(_) => _ = words.apply(@draw_batch(keys, edit rng))
      :ranges(size) => {
        start = @draw(keys, edit rng)
        check_size(words.range(keys[start], keys[start + size]), size)
      }
      :pages(size) => check_size(words.range(keys[@draw(keys, edit rng)], limit: size), size)
      :endless_pages => check_size(words.range("", limit: Int.max_value()), keys.size)
      :whole_map => check_size(words.range(""), keys.size)
      :whole_map_unchecked => _ = words.range("")
      :whole_map_by_new_handles => {
        words = Handle.new()
        _ = words.range("")
      }
      :prefix_unchecked(prefix) => _ = words.with_prefix(prefix)
      :add_and_then_prefix(prefix) => {
        _ = other.add(keys[0], 1)
        _ = words.with_prefix(prefix)
      }
      :spinning => {}
    }

    if Clock.monotonic() > end { return done }
    done += 1
  }
}

// Gives each job a thread for `time`, and returns how often each was finished. `sum` is that of the
// map's values, which has to grow by just the words that were counted.
fn run(jobs: [Job], keys: [Text], time: Duration, edit sum: Int) -> List<Int> {
  counts = with Finished = Calls { counts: List.filled(jobs.size, 0) } {
    end = Clock.monotonic() + time
    cores.each(jobs.size, n => Finished.report(n, jobs[n].repeat_until(end, keys, n)))
    Finished.by_thread()
  }

  for n, job in jobs { sum += (counts[n] + 1) * job.work.words() }
  var words = Handle.new()
  if total(edit words) != sum { panic("the values don't sum to the number of adds") }
  counts
}

// Returns how many words the first `measured` jobs counted, or how many reads they made.
fn rate_of(jobs: [Job], counts: [Int], measured: Int) -> Int {
  List.filled_by(measured, n => counts[n] * max(jobs[n].work.words(), 1)).sum()
}

fn all_finished_enough(jobs: [Job], counts: [Int], time: Duration) -> Bool {
  for n, job in jobs {
    if 1000 * counts[n] < job.least_a_second * time.ms() { return false }
  }

  true
}

// The load and its baseline take turns, so that a busy machine slows them alike. It compares their
// middle rates, and in most of the runs every job has to finish often enough.
fn Load.is_met(self, keys: [Text], time: Duration) -> Bool {
  (baseline, jobs) = (@baseline else @measured, @measured + @others)
  var words = Handle.new()
  var sum = total(edit words), alone = List<List<Int>>(), beside = List<List<Int>>()
  for _ in 0..runs {
    alone.push(run(baseline, keys, time, edit sum))
    beside.push(run(jobs, keys, time, edit sum))
  }

  full_rate = median(alone.map(counts => rate_of(baseline, counts, @measured.size)))
  kept_rate = median(beside.map(counts => rate_of(jobs, counts, @measured.size)))
  finished =
    List.filled_by(@others.size, n => median(beside.map(counts => counts[@measured.size + n])))
  Console.print("{@name}: {full_rate} alone, and {kept_rate} while the others finished {finished}")

  @keeps.of * kept_rate >= @keeps.parts * full_rate
    and beside.count(counts => all_finished_enough(jobs, counts, time)) > runs / 2
}

// Panics unless the nearest map meets each load, in runs that last for `time`.
pub fn check(loads: [Load], keys: [Text], time: Duration) {
  for load in loads {
    if not retry_until(() => load.is_met(keys, time)) {
      panic("{load.name}: a thread didn't keep its rate")
    }
  }
}
