const touchy = Tuning { threshold: 10, wait_points: 20 }

test "a caller has waited if another took a turn after it arrived" with Slots = new(touchy) {
  (mine, theirs) = (Slots.ticket(1), Slots.ticket(1))
  expect Slots.serve(1, theirs, Key.of("a"), :put(1)) == :served(none, :steady)
  expect Slots.serve(1, mine, Key.of("b"), :put(2)) == :served(none, :crowded)
}

test "callers that come one after another never wait" with Slots = new(touchy) {
  for n in 0..50 {
    expect Slots.serve(1, Slots.ticket(1), Key.of("{n}"), :put(n)) == :served(none, :steady)
    expect Slots.scan(1, Slots.ticket(1), Span.everything()).1 == :steady
  }
}

test "a slot with no leaf sends its caller back" with Slots = new(touchy) {
  expect Slots.serve(2, Slots.ticket(2), Key.of("a"), :put(1)) == :retry
  expect Slots.span(2) is none
}
