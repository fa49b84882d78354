// When a short read or a narrow batch takes a break. A call can be made to wait on a single thread,
// by giving it a clock that moves by two.

import splitmap { Handle, SplitMap, Tuning }
import ./clocks { TickingClock }
import ./pauses { Hold }

// Every call is timed, and waits don't split the leaf.
with SplitMap = splitmap.new(Tuning { sample_every: 1, max_leaves: 1 }), Clock = TickingClock {}

fn wait_at(edit words: Handle, micros: Int) {
  with Clock = TickingClock { step: 2, micros } { _ = words.put("heron", 1) }
}

fn make_a_counter_wait(times: Int = 7) {
  var counter = Handle.new()
  for _ in 0..times { wait_at(edit counter, 0) }
}

const short_read = Hold.page(limit: 50)
const narrow_batch = Hold.batch(List.filled(100, "heron"))

// Returns the time at which a short read that's made from `micros` on comes back.
fn read_at(edit words: Handle, micros: Int) -> Int {
  with Clock = TickingClock { micros } {
    short_read.make(edit words)
    Clock.monotonic_micros()
  }
}

// Makes a hold twice, back to back from `micros` on, and returns whether the second paused.
fn takes_break(hold: Hold, edit words: Handle, micros: Int) -> Bool {
  with Clock = TickingClock { micros } {
    hold.make(edit words)
    hold.pauses(edit words)
  }
}

test "short reads take breaks for a while after calls have waited, and at no other time" {
  var editor = Handle.new()
  expect not takes_break(short_read, edit editor, 500)

  make_a_counter_wait()
  expect [1100, 1500, 2100, 2800, 9500, 10_500].map(
    micros => takes_break(short_read, edit editor, micros)
  ) == [false, true, false, true, true, false]
}

test "a few waits bring no breaks, and nor do waits that are far apart" {
  var editor = Handle.new(), counter = Handle.new()
  make_a_counter_wait(times: 6)
  expect not takes_break(short_read, edit editor, 500)

  for micros in 0..1_000_000 by 5000 {
    wait_at(edit counter, micros)
    expect not takes_break(short_read, edit editor, micros + 500)
  }
}

test "every editor's break ends at the same time" {
  make_a_counter_wait()
  var first = Handle.new(), second = Handle.new()
  start = read_at(edit first, 500)
  expect read_at(edit second, start) == 1001 and read_at(edit first, start + 10) == 1001
}

test "reads that aren't back to back take no breaks" {
  make_a_counter_wait()
  var editor = Handle.new()
  for micros in 100..5000 by 100 { expect read_at(edit editor, micros) < micros + 10 }
}

test "reads take no breaks for each other, or for a thread that mostly reads" {
  var editor = Handle.new(), other = Handle.new()
  for _ in 0..20 {
    with Clock = TickingClock { step: 2 } { _ = other.range("") }
    _ = other.range("")
    wait_at(edit other, 0)
  }

  expect not takes_break(short_read, edit editor, 500)
}

test "a thread that mostly counts takes no breaks, until it turns to reading" {
  var words = Handle.new()
  for _ in 0..1000 { wait_at(edit words, 0) }
  expect List.filled_by(5, n => takes_break(short_read, edit words, 1000 * n + 500))
    == [false, false, false, false, true]
}

test "a thread that turns from reading to counting soon asks for breaks" {
  var editor = Handle.new(), words = Handle.new()
  for _ in 0..1000 { _ = words.range("") }
  for _ in 0..9 { wait_at(edit words, 0) }
  expect takes_break(short_read, edit editor, 500)
}

test "narrow batches take breaks for a while after single calls have waited" {
  var words = Handle.new()
  expect not takes_break(narrow_batch, edit words, 500)

  make_a_counter_wait()
  expect [1100, 1500, 2100, 2800, 9500, 10_500].map(
    micros => takes_break(narrow_batch, edit words, micros)
  ) == [false, true, false, true, true, false]
}

test "reads take breaks for a batch that has waited, and other batches don't" {
  var waiting = Handle.new(), other = Handle.new(), editor = Handle.new()
  for _ in 0..20 {
    with Clock = TickingClock { step: 2 } { narrow_batch.make(edit waiting) }
  }

  expect not takes_break(narrow_batch, edit other, 500)
  expect takes_break(short_read, edit editor, 1500)
}

test "batches take no breaks for reads, or for a thread that mostly applies them" {
  var words = Handle.new(), other = Handle.new()
  with Clock = TickingClock { step: 2 } { _ = other.range("") }
  for _ in 0..20 {
    _ = takes_break(narrow_batch, edit other, 0)
    wait_at(edit other, 0)
  }

  expect not takes_break(narrow_batch, edit words, 500)
}

test "a thread that mostly counts takes no breaks for its own batches" {
  var words = Handle.new()
  for round in 0..20 {
    for _ in 0..7 { wait_at(edit words, 1000 * round) }
    expect not takes_break(narrow_batch, edit words, 1000 * round + 500)
  }
}
