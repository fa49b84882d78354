// Checks that calls stay quick in a large map that no thread waits for, and so has one leaf, and
// that a large batch gets through while others keep its leaves locked.
//
// Apart from the ten seconds that a large batch is allowed, it only compares times with each other,
// so it doesn't depend on how fast the machine is.

import cores
import random
import splitmap { Batch, Handle, SplitMap, Tuning }
import tasks
import ./helpers { Calls, Finished, median, retry_until, total }

fn micros_for(work: fn()) -> Int {
  start = Clock.monotonic()
  work()
  (Clock.monotonic() - start).micros()
}

fn remove_from(edit words: Handle, low: Int, count: Int) {
  for number in low..low + count {
    if words.remove(number.zero_pad(9)) != number { panic("{number} was lost") }
  }
}

// The two ends take turns, so that a busy machine slows them alike.
fn check_emptying_from_both_ends() {
  (size, batch) = (8_000_000, 10_000)
  with SplitMap = splitmap.new(Tuning { max_leaves: 1 }) {
    var words = Handle.new(), firsts = List<Int>(), lasts = List<Int>()
    for number in 0..size { _ = words.put(number.zero_pad(9), number) }
    for done in 0..size / 2 by batch {
      firsts.push(micros_for(() => remove_from(edit words, done, batch)))
      lasts.push(micros_for(() => remove_from(edit words, size - done - batch, batch)))
    }

    (first, last) = (median(firsts), median(lasts))
    if first > 4 * last {
      panic("the first keys took {first} µs to remove, and the last {last}")
    }

    if words.range("").size() != 0 { panic("some keys are left") }
  }
}

// With a step of 2 every call seems to wait, and with 0 none does.
type SteppingClock { step: u32, micros: u32 = 0 }

SteppingClock is Clock {
  forward now, monotonic

  fn monotonic_micros(edit self) -> Int {
    @micros += @step
    @micros
  }
}

// Small blocks make a map large with few keys. One wait splits a leaf, and one call that doesn't
// wait joins it again.
const touchy = Tuning { block_capacity: 4, sample_every: 1, threshold: 0 }

const small_size = 4000
const large_size = 256_000
const new_keys = 500

type Job = insert | look_up | scan | page | reshape | remove

fn work_on(edit words: Handle, job: Job, key: Str) {
  match job {
    :insert => _ = words.put(key, 1)
    :look_up => if words.get(key) != 1 { panic("{key} was lost") }
    :scan => if words.with_prefix(key).size() != 1 { panic("a range left out {key}") }
    :page => if words.range(key, limit: 1).size() != 1 { panic("a page left out {key}") }
    :reshape => {
      with Clock = SteppingClock { step: 2 } { _ = words.get(key) }
      _ = words.get(key)
    }
    :remove => if words.remove(key) != 1 { panic("{key} was lost") }
  }
}

// Returns the least time that each job takes, on new keys that are `percent` of the way through a
// map of `size` others.
fn best_times(size: Int, percent: Int, stride: Int) -> List<Int> {
  keys = List.filled_by(new_keys, n => {
    "{(size * percent / 100).zero_pad(9)} {(n * stride % new_keys).zero_pad(3)}"
  })

  with SplitMap = splitmap.new(touchy), Clock = SteppingClock { step: 0 } {
    var words = Handle.new(), best = List.filled(Job.all.size, Int.max_value())
    for number in 0..size { _ = words.put(number.zero_pad(9), 0) }
    for _ in 0..5 {
      for at, job in Job.all {
        micros = micros_for(() => {
          for key in keys { work_on(edit words, job, key) }
        })

        best[at] = min(best[at], micros)
      }
    }

    if splitmap.shape().joins != 5 * new_keys { panic("the map wasn't split and joined each time") }
    best
  }
}

// Whatever a call does, and wherever its key is, it doesn't take time in proportion to the map.
fn check_every_job() {
  for percent in [0, 50, 100] {
    for stride in [1, new_keys - 1, 137] {
      small = best_times(small_size, percent, stride)
      large = best_times(large_size, percent, stride)
      for at, job in Job.all {
        if large[at] > 10 * small[at] {
          Log.line("{job} at {percent}% took {large[at]} µs, and {small[at]} in a small map")
          panic("a map that's 64 times as large was over 10 times as slow")
        }
      }
    }
  }
}

const steps = 1_000_000

// Builds and applies a batch that adds 1 to each of the keys, and then fails if it's told to.
fn count_at_once(edit words: Handle, keys: [Text], should_fail: Bool) -> List<Int?>? {
  start = Clock.monotonic()
  var batch = Batch.new()
  for key in keys { batch.add(key, 1) }
  if should_fail { batch.check(keys[0], none) }
  answers = some(words.apply(batch)) catch _ { none }

  time = Clock.monotonic() - start
  if time > 10s { panic("a batch of a million steps took {time}") }
  answers
}

// A stride of 0 makes every step name one key.
fn check_large_batch(stride: Int) {
  keys = List.filled_by(steps, n => (n * stride % steps).zero_pad(9))
  with SplitMap = splitmap.new() {
    var words = Handle.new()
    if count_at_once(edit words, keys, true) is not none or words.range("").size() != 0 {
      panic("a large batch with a wrong check took effect")
    }

    answers = count_at_once(edit words, keys, false) else panic("a large batch failed")
    for at, answer in answers {
      if answer != if stride == 0 { at + 1 } else { 1 } { panic("step {at} had the wrong answer") }
    }

    if answers.size != steps or total(edit words) != steps { panic("a large batch lost a step") }
  }
}

fn word(number: Int) -> Text { "w{number.zero_pad(7)}" }

// Some threads that each apply one batch back to back, whose adds go round the map's first keys.
data Rivals { threads: Int, steps: Int, keys: Int }

// Applies a batch that adds 1 to each of `size` keys in a new map, once the rivals are under way.
// Returns whether that took under ten microseconds a key.
fn gets_through(size: Int, rivals: Rivals) -> Bool {
  var large = Batch.new(), repeated = Batch.new()
  for n in 0..size { large.add(word(n * 7919 % size), 1) }
  for n in 0..rivals.steps { repeated.add(word(n % rivals.keys), 1) }

  with SplitMap = splitmap.new(), Finished = Calls { counts: List.filled(1 + rivals.threads, 0) } {
    start = Clock.monotonic() + 20ms
    end = start + 10us * size
    cores.each(1 + rivals.threads, n => {
      var words = Handle.new(), done = 0
      if n == 0 {
        _ = tasks.sleep(start - Clock.monotonic())
        _ = words.apply(large)
        done = Int(Clock.monotonic() < end)
      } else {
        while Finished.by_thread()[0] == 0 and Clock.monotonic() < end {
          _ = words.apply(repeated)
          done += 1
        }
      }

      Finished.report(n, done)
    })

    counts = Finished.by_thread()
    Console.print("{size} keys beside {rivals}: {Clock.monotonic() - start}")
    var words = Handle.new(), expected = List.filled(size, 1)
    for n in 0..rivals.steps { expected[n % rivals.keys] += counts[1..].sum() }
    if words.range("").entries().map(entry => entry.value) != expected {
      panic("an update was lost beside a large batch")
    }

    counts[0] == 1
  }
}

fn check_large_batch_among_others() {
  for keys in [1, 10, 100] {
    if not gets_through(steps, Rivals { threads: 1, steps, keys }) {
      panic("a batch of a million keys took over ten seconds beside long batches")
    }
  }

  // Whatever the others' batches are like, the time goes by the large one's own size.
  var rng = random.new(1)
  for _ in 0..20 {
    size = 100_000 + rng.below(100_000)
    rivals = Rivals {
      threads: 1 + rng.below(3),
      steps: steps >> rng.below(12),
      keys: 1 << rng.below(14),
    }

    if not retry_until(() => gets_through(size, rivals)) { panic("a large batch was starved") }
  }
}

fn check_paging_through_a_large_map() {
  size = 1_000_000
  with SplitMap = splitmap.new() {
    var words = Handle.new()
    for number in 0..size { _ = words.put(number.zero_pad(9), number) }
    for limit in [1, 50, size - 1, Int.max_value()] {
      var start = "", seen = 0
      while seen < size {
        page = words.range(start, limit: limit)
        if page.size() != min(limit, size - seen) { panic("a page of {limit} had the wrong size") }
        page.each((key, value) => {
          if value != seen { panic("pages of {limit} left out or repeated a key") }
          (start, seen) = ("{key}\0", seen + 1)
        })
      }

      if words.range(start, limit: limit).size() != 0 { panic("a page came after the last key") }
    }
  }
}

fn main() {
  for stride in [0, 1, steps - 1, 7919] { check_large_batch(stride) }
  check_large_batch_among_others()
  check_every_job()
  check_paging_through_a_large_map()
  check_emptying_from_both_ends()
}
