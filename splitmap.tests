// Splits and joins on one thread, where a test can stage each collision.

import ./tests/clocks { TickingClock }

const touchy = Tuning {
  sample_every: 1,
  threshold: 10,
  wait_points: 5,
  scan_points: 4,
  age_points: 6,
  block_capacity: 2,
}

const letters = ["a", "b", "c", "d", "e", "f", "g", "h"]

fn filled() -> Handle {
  var words = Handle.new()
  for at, letter in letters { _ = words.put(letter, at) }
  Slots.reset_score(1)
  words
}

// Returns a handle that uses hints from its first call.
pub fn hinted() -> Handle { Handle { ..Handle.new(), hints: Hints.with_table() } }

fn up_to_date() -> Handle { Handle { ..Handle.new(), routes: Slots.routes(root_slot) } }

// Makes a lookup that has to wait, which adds 5 to the score.
fn collide_at(text: Str) {
  var words = up_to_date()
  with Clock = TickingClock { step: 2 } { _ = words.get(text) }
}

// Makes just enough collisions to take a score of 0 past the threshold.
fn crowd(text: Str) {
  for _ in 0..3 { collide_at(text) }
}

fn starts() -> List<Text> { shape().leaves.map(leaf => leaf.start) }

fn has_every_letter(edit words: Handle) -> Bool {
  words.range("").entries() == List.filled_by(8, at => Entry { key: letters[at], value: at })
}

test "a leaf splits where threads collide, once its score crosses" with SplitMap = new(touchy) {
  var words = filled()
  collide_at("c")
  collide_at("c")
  expect starts() == [""]

  collide_at("c")
  expect shape() == Shape {
    leaves: [LeafShape { start: "", size: 2 }, LeafShape { start: "c", size: 6 }],
    splits: 1,
    joins: 0,
  }

  expect has_every_letter(edit words)
}

test "range reads of one leaf split it if they have to wait" with SplitMap = new(touchy) {
  var words = filled()
  with Clock = TickingClock { step: 2 } {
    for _ in 0..3 { expect words.range("e", "g").size() == 2 }
  }

  expect starts() == ["", "e"]
}

test "one busy key gets a leaf to itself, and then splits stop" with SplitMap = new(touchy) {
  _ = filled()
  for _ in 0..10 { crowd("c") }
  expect starts() == ["", "c", "d"]
}

test "a handle with an old tree still finds a key that has moved" with SplitMap = new(touchy) {
  var words = filled()
  crowd("c")
  expect words.add("g", 10) == 16
  expect shape().leaves.map(leaf => leaf.size) == [2, 6]
}

test "a handle's tree is still right after another map has split" with SplitMap = new(touchy) {
  var words = filled()
  crowd("c")
  expect has_every_letter(edit words)

  with SplitMap = new(touchy) {
    var inner = filled()
    crowd("f")
    expect inner.put("d", 30) == 3 and inner.range("d", "e").entries()[0].value == 30
  }

  expect has_every_letter(edit words)
}

// Returns a handle whose tree has the leaves from "", "c" and "f", each with a score of 0.
fn three_leaves() -> Handle {
  _ = filled()
  crowd("c")
  crowd("f")
  up_to_date()
}

test "a quiet leaf joins its quieter neighbor, once its score crosses" with SplitMap = new(touchy) {
  var words = three_leaves()
  (busy, fence) = each(("a", "c"), ("g", "f"))
  collide_at(busy)
  for _ in 0..10 { _ = words.get("d") }
  expect starts() == ["", "c", "f"]

  _ = words.get("d")
  expect starts() == ["", fence] and shape().joins == 1
  expect has_every_letter(edit words)
}

test "leaves that are often scanned together join" with SplitMap = new(touchy) {
  var words = three_leaves()
  for _ in 0..2 { _ = words.range("d") }
  expect starts() == ["", "c", "f"]

  expect words.range("d").size() == 5
  expect starts() == ["", "c"]
}

test "a page leaves alone the leaves that come after it" with SplitMap = new(touchy) {
  var words = three_leaves()
  (start, limit, scores) = each(
    ("a", 2, [-1, 0, 0]),
    ("c", 3, [0, -1, 0]),
    ("a", 3, [-4, -4, 0]),
    ("bb", 3, [-4, -4, 0]),
    ("e", 2, [0, -4, -4]),
  )

  expect words.range(start, limit: limit).size() == limit
  expect words.routes.slots.map(slot => Slots.score(slot) else 0) == scores
}

test "pages split their leaf if they have to wait" with SplitMap = new(touchy) {
  var words = filled()
  with Clock = TickingClock { step: 2 } {
    for _ in 0..3 { expect words.range("e", limit: 2).size() == 2 }
  }

  expect starts() == ["", "e"]
}

test "a page that reaches a retired leaf retries at its heir" with SplitMap = new(touchy) {
  var words = three_leaves(), reader = copy words
  for _ in 0..11 { _ = words.get("g") }
  if each(false, true) { crowd("b") }
  at = each(0, 4, 6)
  expect reader.range(letters[at], limit: 2).entries().map(entry => entry.value) == [at, at + 1]
}

test "a call that reaches a retired leaf retries at its heir" with SplitMap = new(touchy) {
  var words = three_leaves()
  var (writer, reader) = (copy words, copy words)
  for _ in 0..11 { _ = words.get("g") }
  expect Slots.span(writer.routes.slot_of(Probe.of("g"))) is none

  // The retired leaf's slot may be in use again, for other keys.
  if each(false, true) { crowd("b") }
  expect has_every_letter(edit reader)
  expect writer.add("g", 10) == 16 and words.get("g") == 16
}

test "at the limit, idle leaves give up their locks to a busy one" {
  with SplitMap = new(Tuning { ..touchy, max_leaves: 3 }) {
    var words = three_leaves()
    crowd("h")
    expect starts() == ["", "c", "f"]

    // The second crossing ages the idle leaves past their threshold, and the third finds room.
    crowd("h")
    expect starts() == ["", "f"]
    crowd("h")
    expect starts() == ["", "f", "h"]
    expect has_every_letter(edit words)
  }
}

test "a map that has used all of its locks still follows the traffic" with SplitMap = new(touchy) {
  var words = Handle.new()
  names = List.filled_by(300, n => n.zero_pad(3))
  for name in names { _ = words.put(name, 1) }
  for name in names[1..255] { crowd(name) }
  expect shape().leaves.size == 255
  expect words.range("").entries().map(entry => entry.key) == names

  for _ in 0..6 { crowd("280") }
  expect shape().leaves.has(LeafShape { start: "280", size: 1 })
  expect words.range("").entries().map(entry => entry.key) == names
}

test "hints that are out of date still lead to the right key" with SplitMap = new(touchy) {
  var words = hinted(), other = filled()
  for at, letter in letters { expect words.get(letter) == at }
  crowd("c")
  crowd("f")
  for at, letter in letters { expect words.add(letter, 0) == at }
  expect words.hints.get(Probe.of("g").hash())?.slot == words.routes.slot_of(Probe.of("g"))

  for letter in letters { _ = other.remove(letter) }
  for at in reverse 0..8 { expect words.put(letters[at], at) is none }
  expect has_every_letter(edit words)
}

type Letter = Int where 0 <= it < 8
type Step = call(Letter, Request) | scan(Letter, Letter) | page(Letter, Letter) | collide(Letter)

test "the map agrees with a plain Map, however it's reshaped" (steps: List<Step>) {
  with SplitMap = new(Tuning { ..touchy, threshold: 2, max_leaves: each(2, 8) }) {
    // The handles take turns, so that each often has an old tree, and the last has old hints.
    var handles = [filled(), Handle.new(), hinted()]
    var model = Map.of_pairs(List.filled_by(8, at => (Text(letters[at]), at)))
    for turn, step in steps {
      edit words = handles[turn % 3]
      match step {
        :call(at, request) => {
          (key, previous) = (letters[at], copy model.get(letters[at]))
          expect words.call(key, request).0 == previous
          match request {
            :get => {}
            :put(value) => model[key] = value
            :add(amount) => if (previous else 0).checked_add(amount) is some(sum) {
              model[key] = sum
            }
            :remove => _ = model.swap_remove(key)
          }
        }
        :scan(low, high) => {
          (start, end) = (letters[low], letters[high])
          expected = model.keys().sorted().filter(key => start <= key < end)
          expect words.range(start, end).entries()
            == expected.map(key => Entry { key, value: model.get(key) else panic("it was listed") })
        }
        :page(low, limit) => {
          expected = model.keys().sorted().filter(key => letters[low] <= key).first_items(limit)
          expect words.range(letters[low], limit: limit).entries()
            == expected.map(key => Entry { key, value: model.get(key) else panic("it was listed") })
        }
        :collide(at) => collide_at(letters[at])
      }

      now = shape()
      expect now.leaves.sum(leaf => leaf.size) == model.size
      expect now.leaves.size == 1 + now.splits - now.joins
    }

    for key in letters { expect handles[0].get(key) == model.get(key) }
  }
}

fn adding_one_to(keys: [Str]) -> Batch {
  var batch = Batch.new()
  for key in keys { batch.add(key, 1) }
  batch
}

test "a batch is scored as a lookup of each of its keys" with SplitMap = new(touchy) {
  var words = three_leaves(), batch = adding_one_to(["a", "g", "a", "h"])
  if each(false, true) { batch.check("a", none) }
  (step, scores) = each((0, [-1, 0, -2]), (2, [5, 0, 10]))
  with Clock = TickingClock { step } {
    _ = words.apply(batch) catch _ { [] }
  }

  expect words.routes.slots.map(slot => Slots.score(slot) else 0) == scores
}

test "a batch whose own waits split its leaf still takes effect once" with SplitMap = new(touchy) {
  var words = filled()
  with Clock = TickingClock { step: 2 } {
    expect words.apply(adding_one_to(["h", "a", "c"])) == [8, 1, 3]
  }

  expect starts() == ["", "c"]
  expect letters.map(letter => words.get(letter)) == [1, 1, 3, 3, 4, 5, 6, 8]
}

test "a batch whose own lookups retire its leaf still takes effect once"
    with SplitMap = new(touchy) {
  var words = three_leaves()
  for _ in 0..9 { _ = words.get("g") }
  expect words.apply(adding_one_to(["a", "g", "h"])) == [1, 7, 8]
  expect starts() == ["", "c"]
  expect letters.map(letter => words.get(letter)) == [1, 1, 2, 3, 4, 5, 7, 8]
}
