// When a read or a batch pauses. A call can be made to wait for one on a single thread, by setting
// its clock back.

import cores
import sim
import splitmap { Batch, Handle, SplitMap, Tuning }
import tasks
import ./clocks { TickingClock }

// These small blocks make a read of all 100 keys a wide one.
with SplitMap = splitmap.new(Tuning { block_capacity: 2 }), Clock = TickingClock {}

fn filled() -> Handle {
  var words = Handle.new()
  for number in 0..100 { _ = words.put("k{number.zero_pad(2)}", 0) }
  words
}

// A read that doesn't pause looks at the clock just a few times.
fn pauses(prefix: Str) -> Bool {
  var words = Handle.new()
  start = Clock.monotonic_micros()
  _ = words.with_prefix(prefix)
  Clock.monotonic_micros() - start > 50
}

// Makes two reads back to back, and an add that arrived before the second had ended.
fn hold_up(key: Str) {
  _ = pauses("k")
  arrival = Clock.monotonic_micros()
  _ = pauses("k")
  var words = Handle.new()
  with Clock = TickingClock { micros: arrival } { _ = words.add(key, 1) }
}

test "wide reads pause once they've held up a call, and stop when they no longer do" {
  _ = filled()
  for _ in 0..10 { expect not pauses("k") }

  hold_up("k50")
  expect List.filled_by(6, _ => pauses("k")) == [true, true, true, true, false, false]
}

test "a short read takes no turns, and doesn't use up the wide ones'" {
  _ = filled()
  hold_up("k50")
  for _ in 0..10 { expect not pauses("k5") }
  expect pauses("k")
}

fn page_pauses(limit: Int) -> Bool {
  var words = Handle.new()
  start = Clock.monotonic_micros()
  _ = words.range("", limit: limit)
  Clock.monotonic_micros() - start > 50
}

test "a page takes turns only if it's wide itself, however long its range is" {
  _ = filled()
  hold_up("k50")
  for _ in 0..10 { expect not page_pauses(10) }
  expect page_pauses(each(90, Int.max_value()))
}

test "a thread's reads aren't in the way of its own calls" {
  var words = filled()
  for _ in 0..200 {
    _ = words.add("k50", 1)
    expect not pauses("k")
  }
}

test "a leaf splits at once if a read holds up a call for a key that it didn't want" {
  var words = filled()
  _ = words.put("tern", 0)
  hold_up("k50")
  expect splitmap.shape().splits == 0

  hold_up("tern")
  expect splitmap.shape().leaves.map(leaf => leaf.start) == ["", "tern"]
}

// Adds to a key and then reads, a few times. Another thread's add may come between the two.
fn expect_fresh_reads(start: Int) {
  var words = Handle.new()
  for _ in 0..3 {
    sum = words.add("k50", 1)
    entries = words.range("k{start.zero_pad(2)}").entries()
    expect entries.size == 100 - start and entries[50 - start].key == "k50"
    expect sum <= entries[50 - start].value <= (words.get("k50") else 0)
  }
}

test "reads that take turns get their own range, with every update that came before" {
  _ = filled()
  hold_up("k50")
  _ = simulate(only: [], () => cores.map([0, 0, 0, 1], expect_fresh_reads))
}

test "a read can't share a snapshot from another map" {
  stray = filled()
  with SplitMap = splitmap.new(Tuning { block_capacity: 2 }) {
    _ = filled()
    hold_up("k50")
    sim.allow_panics(1)
    were_read = simulate(only: [], () => cores.map([true, true, false], is_own => {
      tasks.isolated(() => {
        var words = if is_own { Handle.new() } else { copy stray }
        words.range("").size() == 100
      }) catch _ {
        false
      }
    }))

    expect were_read == [true, true, false]
  }
}

fn batch_of(keys: Int) -> Batch {
  var batch = Batch.new()
  for number in 0..keys { batch.add("k{number.zero_pad(2)}", 1) }
  batch
}

// A batch that doesn't pause looks at the clock at most about once for each key.
fn batch_pauses(keys: Int) -> Bool {
  var words = Handle.new()
  start = Clock.monotonic_micros()
  _ = words.apply(batch_of(keys)) catch _ { panic("the counts are small") }
  Clock.monotonic_micros() - start > 2 * keys
}

// Applies a wide batch, and then one of `keys` keys that arrived before that had ended.
fn hold_up_by_batch(keys: Int) {
  arrival = Clock.monotonic_micros()
  _ = batch_pauses(100)
  with Clock = TickingClock { micros: arrival } { _ = batch_pauses(keys) }
}

test "wide batches pause once they've held up a call, and stop when they no longer do" {
  _ = filled()
  for _ in 0..10 { expect not batch_pauses(100) }

  arrival = Clock.monotonic_micros()
  _ = batch_pauses(100)
  var other = Handle.new()
  with Clock = TickingClock { micros: arrival } { _ = other.add("k50", 1) }
  expect not pauses("k")
  expect List.filled_by(6, _ => batch_pauses(100)) == [true, true, true, true, false, false]
}

test "a narrow batch takes no turns, and makes wide ones take turns" {
  _ = filled()
  hold_up_by_batch(31)
  for _ in 0..10 { expect not batch_pauses(31) }
  expect batch_pauses(32)
}

test "wide batches don't pause for each other, or for their own thread's calls" {
  var words = filled()
  hold_up_by_batch(32)
  for _ in 0..100 {
    expect not batch_pauses(100)
    _ = words.add("k50", 1)
  }
}

test "wide reads pause once they've held up a batch of any width" {
  _ = filled()
  _ = pauses("k")
  arrival = Clock.monotonic_micros()
  _ = pauses("k")
  with Clock = TickingClock { micros: arrival } { _ = batch_pauses(each(1, 100)) }
  expect pauses("k")
}
