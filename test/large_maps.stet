// Checks that calls stay quick in a large map that no thread waits for, and so has one leaf.
//
// It only compares times with each other, so it doesn't depend on how fast the machine is.

import splitmap { Handle, SplitMap }

fn micros_for(work: fn()) -> Int {
  start = Clock.monotonic()
  work()
  (Clock.monotonic() - start).micros()
}

fn median(times: [Int]) -> Int { times.sorted()[times.size / 2] }

fn remove_from(edit words: Handle, low: Int, count: Int) {
  for number in low..low + count {
    if words.remove(number.zero_pad(9)) != number { panic("{number} was lost") }
  }
}

// The two ends take turns, so that a busy machine slows them alike.
fn check_emptying_from_both_ends() {
  (size, batch) = (8_000_000, 10_000)
  with SplitMap = splitmap.new(splitmap.Tuning { max_leaves: 1 }) {
    var words = Handle.new(), firsts = List<Int>(), lasts = List<Int>()
    for number in 0..size { _ = words.put(number.zero_pad(9), number) }
    for done in 0..size / 2 by batch {
      firsts.push(micros_for(() => remove_from(edit words, done, batch)))
      lasts.push(micros_for(() => remove_from(edit words, size - done - batch, batch)))
    }

    (first, last) = (median(firsts), median(lasts))
    if first > 4 * last {
      panic("the first keys took {first} µs to remove, and the last {last}")
    }

    if words.range("").size() != 0 { panic("some keys are left") }
  }
}

fn main() { check_emptying_from_both_ends() }
