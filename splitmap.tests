// Splits and joins on one thread, where a test can stage each collision.

const touchy = Tuning { threshold: 10, wait_points: 6, scan_points: 4, block_capacity: 2 }
const letters = ["a", "b", "c", "d", "e", "f", "g", "h"]

fn filled() -> Handle {
  var words = Handle.new()
  for at, letter in letters { _ = words.put(letter, at) }
  Slots.reset_score(1)
  words
}

// Makes a lookup that another overtakes between its ticket and its turn. That adds 5 to the score.
fn collide_at(text: Str) {
  key = Key.of(text)
  slot = Slots.routes(root_slot).slot_of(key)
  tickets = [Slots.ticket(slot), Slots.ticket(slot)]
  replies = tickets.map(ticket => Slots.serve(slot, ticket, key, :get))
  if replies[1] is :served(_, pressure) { reshaping.relieve(slot, key, pressure) }
}

// Makes just enough collisions to take a score of 0 past the threshold.
fn crowd(text: Str) {
  for _ in 0..3 { collide_at(text) }
}

fn starts() -> List<Text> { shape().leaves.map(leaf => leaf.start) }

fn has_every_letter(edit words: Handle) -> Bool {
  words.range("").entries() == List.filled_by(8, at => Entry { key: letters[at], value: at })
}

test "a leaf splits where threads collide, once its score crosses" with SplitMap = new(touchy) {
  var words = filled()
  collide_at("c")
  collide_at("c")
  expect starts() == [""]

  collide_at("c")
  expect shape() == Shape {
    leaves: [LeafShape { start: "", size: 2 }, LeafShape { start: "c", size: 6 }],
    splits: 1,
    joins: 0,
  }

  expect has_every_letter(edit words)
}

test "one busy key gets a leaf to itself, and then splits stop" with SplitMap = new(touchy) {
  _ = filled()
  for _ in 0..10 { crowd("c") }
  expect starts() == ["", "c", "d"]
}

test "a handle with an old tree still finds a key that has moved" with SplitMap = new(touchy) {
  var words = filled()
  crowd("c")
  expect words.add("g", 10) == 16
  expect shape().leaves.map(leaf => leaf.size) == [2, 6]
}

test "a handle from one map works in another" with SplitMap = new(touchy) {
  var words = filled()
  crowd("c")
  expect has_every_letter(edit words)

  with SplitMap = new(touchy) {
    _ = filled()
    crowd("f")
    expect words.put("d", 30) == 3 and words.range("d", "e").entries()[0].value == 30
  }

  expect has_every_letter(edit words)
}
