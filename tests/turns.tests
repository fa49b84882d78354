// When a read or a batch pauses. A call can be made to wait for one on a single thread, by setting
// its clock back.

import cores
import sim
import splitmap { Handle, SplitMap, Tuning }
import tasks
import ./clocks { TickingClock }
import ./pauses { Hold }

// These small blocks make a read of all 100 keys a wide one.
with SplitMap = splitmap.new(Tuning { block_capacity: 2 }), Clock = TickingClock {}

fn filled() -> Handle {
  var words = Handle.new()
  for number in 0..100 { _ = words.put("k{number.zero_pad(2)}", 0) }
  words
}

const wide_read = Hold.prefix("k")

// Each hold comes from a new handle, as if from another thread.
fn pauses(hold: Hold) -> Bool {
  var words = Handle.new()
  hold.pauses(edit words)
}

// Makes two reads back to back, and an add that arrived before the second had ended.
fn hold_up(key: Str) {
  _ = pauses(wide_read)
  arrival = Clock.monotonic_micros()
  _ = pauses(wide_read)
  var words = Handle.new()
  with Clock = TickingClock { micros: arrival } { _ = words.add(key, 1) }
}

test "wide reads pause once they've held up a call, and stop when they no longer do" {
  _ = filled()
  for _ in 0..10 { expect not pauses(wide_read) }

  hold_up("k50")
  expect List.filled_by(6, _ => pauses(wide_read)) == [true, true, true, true, false, false]
}

test "a short read takes no turns, and doesn't use up the wide ones'" {
  _ = filled()
  hold_up("k50")
  for _ in 0..10 { expect not pauses(:prefix("k5")) }
  expect pauses(wide_read)
}

test "a page takes turns only if it's wide itself, however long its range is" {
  _ = filled()
  hold_up("k50")
  for _ in 0..10 { expect not pauses(:page(10)) }
  expect pauses(:page(each(90, Int.max_value())))
}

test "a thread's reads aren't in the way of its own calls" {
  var words = filled()
  for _ in 0..200 {
    _ = words.add("k50", 1)
    expect not pauses(wide_read)
  }
}

test "a leaf splits at once if a read holds up a call for a key that it didn't want" {
  var words = filled()
  _ = words.put("tern", 0)
  hold_up("k50")
  expect splitmap.shape().splits == 0

  hold_up("tern")
  expect splitmap.shape().leaves.map(leaf => leaf.start) == ["", "tern"]
}

// Adds to a key and then reads, a few times. Another thread's add may come between the two.
fn expect_fresh_reads(start: Int) {
  var words = Handle.new()
  for _ in 0..3 {
    sum = words.add("k50", 1)
    entries = words.range("k{start.zero_pad(2)}").entries()
    expect entries.size == 100 - start and entries[50 - start].key == "k50"
    expect sum <= entries[50 - start].value <= (words.get("k50") else 0)
  }
}

test "reads that take turns get their own range, with every update that came before" {
  _ = filled()
  hold_up("k50")
  _ = simulate(only: [], () => cores.map([0, 0, 0, 1], expect_fresh_reads))
}

test "a read can't share a snapshot from another map" {
  stray = filled()
  with SplitMap = splitmap.new(Tuning { block_capacity: 2 }) {
    _ = filled()
    hold_up("k50")
    sim.allow_panics(1)
    were_read = simulate(only: [], () => cores.map([true, true, false], is_own => {
      tasks.isolated(() => {
        var words = if is_own { Handle.new() } else { copy stray }
        words.range("").size() == 100
      }) catch _ {
        false
      }
    }))

    expect were_read == [true, true, false]
  }
}

fn batch_of(keys: Int) -> Hold {
  :batch(List.filled_by(keys, number => "k{number.zero_pad(2)}"))
}

// Applies a wide batch, and then one of `keys` keys that arrived before that had ended.
fn hold_up_by_batch(keys: Int) {
  arrival = Clock.monotonic_micros()
  _ = pauses(batch_of(100))
  with Clock = TickingClock { micros: arrival } { _ = pauses(batch_of(keys)) }
}

test "wide batches pause once they've held up a call, and stop when they no longer do" {
  _ = filled()
  for _ in 0..10 { expect not pauses(batch_of(100)) }

  arrival = Clock.monotonic_micros()
  _ = pauses(batch_of(100))
  var other = Handle.new()
  with Clock = TickingClock { micros: arrival } { _ = other.add("k50", 1) }
  expect not pauses(wide_read)
  expect List.filled_by(6, _ => pauses(batch_of(100))) == [true, true, true, true, false, false]
}

test "a narrow batch takes no turns, and makes wide ones take turns" {
  _ = filled()
  hold_up_by_batch(31)
  for _ in 0..10 { expect not pauses(batch_of(31)) }
  expect pauses(batch_of(32))
}

test "wide batches don't pause for each other, or for their own thread's calls" {
  var words = filled()
  hold_up_by_batch(32)
  for _ in 0..100 {
    expect not pauses(batch_of(100))
    _ = words.add("k50", 1)
  }
}

test "wide reads pause once they've held up a batch of any width" {
  _ = filled()
  _ = pauses(wide_read)
  arrival = Clock.monotonic_micros()
  _ = pauses(wide_read)
  with Clock = TickingClock { micros: arrival } { _ = pauses(batch_of(each(1, 100))) }
  expect pauses(wide_read)
}
