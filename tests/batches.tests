// Batches on one thread, as a user sees them.

import splitmap { Batch, BatchFailure, Handle, SplitMap, Tuning }
import ./clocks { TickingClock }
import ./contents { contents, filled }
import ./plain_batches { BatchStep, apply_plainly, apply_steps, letters }

with SplitMap = splitmap.new()

const most = Int.max_value()

test "steps answer as the single calls do, each time that a batch is applied" {
  var words = filled([("heron", 5), ("tern", 2)]), batch = Batch.new()
  batch.add("heron", 1)
  batch.put("gull", 7)
  batch.remove("tern")
  batch.get("tern")
  batch.add("heron", 10)
  batch.add("ibis", 0)
  expect words.apply(batch) == [6, none, 2, none, 16, 0]
  expect contents() == [("gull", 7), ("heron", 16), ("ibis", 0)]
  expect words.apply(batch) == [17, 7, none, none, 27, 0]
}

test "a merge moves one key's count to another" {
  var words = filled([("receive", 10), ("recieve", 3), ("zero", 0)]), batch = Batch.new()
  batch.merge("recieve", "receive")
  batch.merge("recieve", "receive")
  batch.merge("receive", "receive")
  batch.merge("teh", "the")
  batch.merge("zero", "nought")
  expect words.apply(batch) == [13, 13, 13, none, 0]
  expect contents() == [("nought", 0), ("receive", 13)]
}

test "a batch fails at the first sum that doesn't fit, and changes nothing" {
  var words = filled([("big", most), ("heron", 5)]), long = Batch.new()
  long.put("new", 1)
  long.remove("heron")
  long.add("big", 1)
  long.add("big", -1)
  long.check("heron", 99)
  expect words.apply(long) fails BatchFailure { position: 2, reason: :overflow }
  expect contents() == [("big", most), ("heron", 5)]

  var merge = Batch.new()
  merge.merge("heron", "big")
  expect words.apply(merge) fails BatchFailure { position: 0, reason: :overflow }
  expect contents() == [("big", most), ("heron", 5)]

  var down_and_up = Batch.new()
  down_and_up.add("big", -1)
  down_and_up.add("big", 1)
  expect words.apply(down_and_up) == [most - 1, most]
}

test "a batch fails at a wrong check, and says what it found" {
  var words = filled([("heron", 2), ("ibis", 0)]), prune = Batch.new()
  prune.check("heron", 1)
  prune.remove("heron")
  expect words.apply(prune) fails BatchFailure { position: 0, reason: :wrong_check(2) }

  var late = Batch.new()
  late.remove("heron")
  late.check("ibis", none)
  expect words.apply(late) fails BatchFailure { position: 1, reason: :wrong_check(0) }
  expect words.get("heron") == 2

  var claim_key = Batch.new()
  claim_key.check("gull", none)
  claim_key.put("gull", 1)
  claim_key.check("gull", 1)
  expect words.apply(claim_key) == [none, none, 1]
}

test "a copy of a batch doesn't get the original's later steps" {
  var words = Handle.new(), original = Batch.new()
  original.add("heron", 2)
  expect words.apply(original) == [2]

  earlier = copy original
  original.merge("heron", "tern")
  expect words.apply(original) == [4, 4]
  expect words.apply(earlier) == [2]
  expect contents() == [("heron", 2), ("tern", 4)]
}

test "an empty batch gives no answers" {
  var words = Handle.new()
  expect words.apply(Batch.new()) == []
}

// Drawn steps are cut into short batches, since most long ones fail.
type Drawn { step: BatchStep, ends_batch: Bool, seems_to_wait: Bool }

test "batches get a plain list's answers, however the map is reshaped" (drawn: List<Drawn>) {
  tuning = Tuning { sample_every: 1, threshold: 1, wait_points: 2, max_leaves: each(2, 4) }
  with SplitMap = splitmap.new(Tuning { ..tuning, block_capacity: 2 }) {
    // The handles take turns, so that each often has an old tree.
    var handles = [Handle.new(), Handle.new()]
    var values = List<Int?>.filled(4, none), steps = List<BatchStep>()
    for turn, next in drawn {
      steps.push(next.step)
      if not next.ends_batch { continue }
      with Clock = TickingClock { step: if next.seems_to_wait { 2 } else { 0 } } {
        expect apply_steps(edit handles[turn % 2], steps) == apply_plainly(edit values, steps)
      }

      expect contents() == [0, 1, 2, 3].filter_map(at => (Text(letters[at]), try values[at]))
      steps.clear()
    }
  }
}

test "a batch whose lookups are held up skips most of them, and still takes every step" {
  with SplitMap = splitmap.new(Tuning { sample_every: 1, max_leaves: each(1, 255) }) {
    var words = filled([("500", 10), ("999", 10)]), batch = Batch.new()
    keys = List.filled_by(1000, n => (n * 37 % 1000).zero_pad(3))
    for key in keys { batch.add(key, 1) }

    // Every lookup waits for a millisecond, and splits its leaf if there's room.
    with Clock = TickingClock { step: 500 } {
      expect words.apply(batch) == keys.map(key => some(if key is "500" | "999" { 11 } else { 1 }))
      expect Clock.micros < 100_000
    }

    expect contents().map(entry => entry.0) == keys.sorted()
    expect contents().sum(entry => entry.1) == 1020
  }
}
