import ../splitmap { Slots }

const touchy = Tuning { threshold: 10, wait_points: 20 }
const new_key = Outcome { previous: none, found: none }

test "only a timed call is scored" with Slots = new(touchy) {
  map = Slots.identify(1, none)
  expect Slots.serve(1, map, none, Probe.of("a"), Spot.unknown(), :put(1))
    == :served(new_key, :steady, 0)
  expect Slots.score(1) == 0
  expect Slots.serve(1, map, :waited, Probe.of("b"), Spot.unknown(), :put(2))
    == :served(new_key, :crowded, 0)
}

test "callers that never wait don't crowd a leaf" with Slots = new(touchy) {
  map = Slots.identify(1, none)
  for n in 0..50 {
    expect Slots.serve(1, map, :went_straight_in, Probe.of("{n}"), Spot.unknown(), :put(n))
      == :served(new_key, :steady, 0)
    expect Slots.scan(1, :went_straight_in, Span.everything()).1 == :steady
  }
}

test "a slot with no leaf sends its caller back" with Slots = new(touchy) {
  map = Slots.identify(2, none)
  expect Slots.serve(2, map, :waited, Probe.of("a"), Spot.unknown(), :put(1)) == :retry
  expect Slots.span(2) is none
}
