// Helpers that the scripts share.

import splitmap { Handle }

// The gate runs other scripts beside these at first, so a load that misses is measured again.
const time_for_retries = 90s

// How many calls each thread of a run has finished.
pub locked port Finished = Calls { report, by_thread }

pub type Calls { pub counts: List<Int> }

pub fn Calls.report(edit self, thread: Int, count: Int) { @counts[thread] = count }

pub fn Calls.by_thread(self) -> List<Int> { @counts }

// Returns the sum of all of the map's values.
pub fn total(edit words: Handle) -> Int {
  var sum = 0
  words.range("").each((_, count) => { sum += count })
  sum
}

pub fn median(numbers: [Int]) -> Int { numbers.sorted()[numbers.size / 2] }

pub fn retry_until<E>(is_met: fn() -> Bool fails E) -> Bool fails E {
  give_up = Clock.monotonic() + time_for_retries
  while not is_met() {
    if Clock.monotonic() > give_up { return false }
  }

  true
}
