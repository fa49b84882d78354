import ./keys { key_of }
import ./snapshots

// Few keys, so that steps often meet.
type Number = Int where 0 <= it < 40

fn LeafEntries.carry_out(edit self, number: Int, request: Request) -> Int? {
  @apply(key_of(number).probe(), Spot.unknown(), request).previous
}

fn filled(most_blocks: Size, numbers: [Int]) -> LeafEntries {
  var entries = LeafEntries.new(2, most_blocks)
  for number in numbers { _ = entries.carry_out(number, :put(number)) }
  entries
}

fn LeafEntries.expect_sound(self) {
  expect @sections.all(section => section.block_count() <= @most_blocks)
  expect @sections.size == 1 or @sections.all(section => section.size() > 0)
}

data Step { number: Number, request: Request, is_hinted: Bool }

test "sections agree with a plain array, and stay small" (steps: List<Step>) {
  var entries = filled(each(2, 4), List.filled_by(20, i => 2 * i))
  var model = List.filled_by(40, i => if i % 2 == 0 { some(i) } else { none })
  var spots = List.filled(40, Spot.unknown())
  for Step { number, request, is_hinted } in steps {
    previous = model[number]
    guess = if is_hinted { spots[number] } else { Spot.unknown() }
    outcome = entries.apply(key_of(number).probe(), guess, request)
    expect outcome.previous == previous
    if outcome.found is some(spot) { spots[number] = spot }
    model[number] = match request {
      :get => previous
      :put(value) => value
      :add(amount) => (previous else 0).checked_add(amount) else previous
      :remove => none
    }

    entries.expect_sound()
    expect entries.size() == model.count(value => value is not none)
  }

  for number, value in model { expect entries.carry_out(number, :get) == value }
}

test "a spot saves a search in any section" {
  var entries = filled(4, List.filled_by(40, i => i))
  key = key_of(each(0, 20, 39))
  spot = entries.apply(key.probe(), Spot.unknown(), :get).found else panic("it was there")
  expect entries.apply(key.probe(), spot, :get).found is none
}

test "sections go away as their keys are removed" {
  var entries = filled(8, List.filled_by(200, i => i * 37 % 200))
  expect entries.sections.size >= 12

  stride = each(1, 199, 73)
  for i in 0..200 {
    number = i * stride % 200
    expect entries.carry_out(number, :remove) == number
    entries.expect_sound()
    expect entries.sections.size <= entries.size() / 2 + 1
  }
}

fn LeafEntries.numbers_in(self, span: Span = Span.everything()) -> List<Int> {
  snapshots.of(@blocks_for(span), span).entries().map(entry => entry.value)
}

test "a split and a join keep every entry" (numbers: List<Number>, near: Number) {
  var lower = filled(each(2, 3, 8), numbers.map(number => number))
  all = Set.of(numbers.map(number => Int(number))).keys().sorted()
  expect lower.has_two_keys() == (all.size >= 2)
  if all.size < 2 { return }

  (fence, upper) = lower.split_near(key_of(near).probe())
  lower.expect_sound()
  upper.expect_sound()
  kept = all.count(number => number < near).clamp(1, all.size - 1)
  expect lower.numbers_in() == all[..kept] and upper.numbers_in() == all[kept..]
  expect fence == key_of(all[kept])

  lower.append(fence, upper)
  lower.expect_sound()
  expect lower.numbers_in() == all
  for number in all { expect lower.carry_out(number, :get) == number }
}

test "either side of a join may be empty" {
  (lows, highs) =
    (List.filled_by(each(0, 1, 9), i => i), List.filled_by(each(0, 1, 9), i => 20 + i))
  var lower = filled(2, lows)
  lower.append(key_of(15), filled(2, highs))
  lower.expect_sound()
  expect lower.numbers_in() == lows + highs
}

test "a range has its entries from every section" (
  numbers: List<Number>,
  low: Number,
  high: Number?,
) {
  entries = filled(each(2, 4), numbers.map(number => number))
  span = Span { low: key_of(low), high: high.map(number => key_of(number)) }
  if span.is_empty() { return }

  expect entries.numbers_in(span) == List
    .filled_by(40, i => i)
    .filter(i => low <= i < (high else 40) and numbers.any(n => n == i))
}

test "a count stops within a block of what's wanted, or at the end of a section" (
  numbers: List<Number>,
  low: Number,
  more: Number,
) {
  entries = filled(each(2, 4), numbers.map(number => number))
  (rest, wanted) = (Span { low: key_of(low), high: none }, 1 + more)
  Stretch { keys, end } = entries.measure(rest, wanted)
  expect keys == entries.numbers_in(Span { ..rest, high: end }).size
  expect keys <= wanted + 1 and keys <= 2 * entries.most_blocks
  expect keys >= wanted or end == entries.fences.end_of(entries.fences.part_of(rest.low.probe()))
}
