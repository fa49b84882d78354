// Seeing whether a read or a batch pauses, under a clock that moves by one at each reading.

import splitmap { Batch, Handle }

// A hold that doesn't pause reads the clock just a few times, or a batch about once for each key.
const most_readings = 50
const most_readings_per_key = 2

// A read or a batch. A page starts at the first key, and a batch adds 1 to each key that's listed.
pub type Hold = prefix(Text) | page(limit: Int) | batch(keys: List<Text>)

pub fn Hold.make(self, edit words: Handle) {
  match self {
    :prefix(prefix) => _ = words.with_prefix(prefix)
    :page(limit) => _ = words.range("", limit: limit)
    :batch(keys) => {
      var batch = Batch.new()
      for key in keys { batch.add(key, 1) }
      _ = words.apply(batch) catch _ { panic("the counts are small") }
    }
  }
}

// Makes the hold, and returns whether it paused.
pub fn Hold.pauses(self, edit words: Handle) -> Bool {
  distinct_keys = if self is :batch(keys) { Set.of(keys).size } else { 0 }
  start = Clock.monotonic_micros()
  @make(edit words)
  Clock.monotonic_micros() - start > max(most_readings, most_readings_per_key * distinct_keys)
}
