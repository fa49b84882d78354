import ./keys { key_of }
import ./snapshots

// Few keys, so that steps often meet.
type Number = Int where 0 <= it < 24

data Step { number: Number, request: Request }

fn Section.carry_out(edit self, key: Probe, request: Request) -> Int? {
  @apply(key, Spot.unknown(), request).previous
}

fn Section.pairs(self) -> List<(Key, Int)> {
  @blocks.flat_map(
    block => List.filled_by(
      block.keys.size,
      i => (Key.of(block.keys.key_at(i)), block.values.at(block.keys.place_of(i))),
    )
  )
}

fn Section.expect_sound(self) {
  expect @blocks.size == @fences.parts()
  for index, block in @blocks {
    expect block.keys.size <= @capacity
    expect block.keys.size > 0 or @blocks.size == 1
    for at in 0..block.keys.size {
      key = Key.of(block.keys.key_at(at))
      expect at == 0 or block.keys.key_at(at - 1) < block.keys.key_at(at)
      expect not key.is_before(@fences.start_of(index))
      expect index == @blocks.size - 1 or key.is_before(@fences.start_of(index + 1))
    }
  }
}

fn filled(capacity: BlockCapacity, numbers: [Int]) -> Section {
  var section = Section.new(capacity)
  for number in numbers { _ = section.carry_out(key_of(number).probe(), :put(number)) }
  section
}

test "a section agrees with a plain array" (steps: List<Step>) {
  var section = Section.new(each(2, 4)), model = List<Int?>.filled(24, none)
  for step in steps {
    previous = model[step.number]
    expect section.carry_out(key_of(step.number).probe(), step.request) == previous
    model[step.number] = match step.request {
      :get => previous
      :put(value) => value
      :add(amount) => (previous else 0).checked_add(amount) else previous
      :remove => none
    }

    section.expect_sound()
    var expected = List<(Key, Int)>()
    for number, held in model {
      if held is some(value) { expected.push((key_of(number), value)) }
    }

    expect section.pairs() == expected
  }
}

type Small = Int where 0 <= it < 5

data Guessed { step: Step, block: Small, place: Small, is_remembered: Bool }

test "no guess changes what a request does" (steps: List<Guessed>) {
  var section = filled(each(2, 4, 128), [0, 1, 2, 3]), spots = List.filled(24, Spot.unknown())
  var plain = copy section
  for Guessed { step, block, place, is_remembered } in steps {
    key = key_of(step.number)
    guess = if is_remembered { spots[step.number] } else { Spot { block, place } }
    outcome = section.apply(key.probe(), guess, step.request)
    if outcome.found is some(spot) { spots[step.number] = spot }
    expect outcome.previous == plain.carry_out(key.probe(), step.request)
    expect section.pairs() == plain.pairs()
  }
}

test "a spot saves a search until its key is removed" {
  var section = filled(128, [1, 2, 4])
  key = key_of(each(2, 4))
  spot = section.apply(key.probe(), Spot.unknown(), :put(7)).found else panic("it was there")
  _ = section.carry_out(key_of(0).probe(), each(Request.get, Request.put(0)))
  expect section.apply(key.probe(), spot, :remove) == Outcome { previous: 7, found: none }
  expect section.apply(key.probe(), spot, :get) == Outcome { previous: none, found: none }
}

test "keys of any size are kept, among short ones" (steps: List<Step>) {
  words = List.filled_by(24, n => n.zero_pad(2) + "x".repeat([0, 25_000, 0, 40_000, 70_000][n % 5]))
  var section = Section.new(64), model = List<Int?>.filled(24, none)
  for turn, step in steps {
    value: Int? = if step.request is :remove { none } else { turn }
    request: Request = if value is none { :remove } else { :put(turn) }
    expect section.carry_out(Probe.of(words[step.number]), request)
      == replace(edit model[step.number], value)
  }

  section.expect_sound()
  expect section.size() == model.count(value => value is not none)
  for number, word in words {
    expect section.carry_out(Probe.of(word), :get) == model[number]
  }
}

test "blocks go away as their keys are removed" {
  var section = filled(8, List.filled_by(200, i => i * 37 % 200))
  expect section.blocks.size >= 25

  stride = each(1, 199, 73)
  for i in 0..200 {
    number = i * stride % 200
    expect section.carry_out(key_of(number).probe(), :remove) == number
    section.expect_sound()
    expect section.blocks.size <= section.size() / 2 + 1
  }
}

test "a split and a join keep every entry" (numbers: List<Number>, near: Number) {
  var lower = filled(each(2, 4, 32), numbers.map(number => number))
  before = lower.pairs()
  expect lower.size() == before.size and lower.has_two_keys() == (before.size >= 2)
  if before.size < 2 { return }

  (fence, upper) = lower.split_near(key_of(near).probe())
  lower.expect_sound()
  upper.expect_sound()
  expect lower.pairs() + upper.pairs() == before
  expect fence == upper.pairs()[0].0

  below = before.count(((key, _)) => key.is_before(key_of(near)))
  expect lower.size() == below.clamp(1, before.size - 1)

  lower.append(fence, upper)
  lower.expect_sound()
  expect lower.pairs() == before
}

test "either side of a join may be empty" {
  var lower = filled(2, List.filled_by(each(0, 1, 5), i => i))
  upper = filled(2, List.filled_by(each(0, 1, 5), i => 10 + i))
  both = lower.pairs() + upper.pairs()
  lower.append(key_of(8), upper)
  lower.expect_sound()
  expect lower.pairs() == both
}

test "a snapshot holds a span's entries as they were" (
  numbers: List<Number>,
  low: Number,
  high: Number?,
  later: List<Step>,
) {
  var section = filled(each(2, 4), numbers.map(number => number))
  span = Span { low: key_of(low), high: high.map(number => key_of(number)) }
  if span.is_empty() { return }

  expected = section.pairs().filter(((_, number)) => low <= number < (high else 24))
  snapshot = snapshots.of(section.blocks_for(span), span)
  for step in later {
    _ = section.carry_out(key_of(step.number).probe(), step.request)
  }

  var found = List<(Key, Int)>()
  snapshot.each((key, value) => found.push((Key.of(key), value)))
  expect found == expected
  expect snapshot.size() == expected.size
}
