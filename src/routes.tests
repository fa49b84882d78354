// Slot 1 has the keys before "g", slot 3 those before "p", and slot 2 the rest.
fn three_leaves() -> Routes {
  Routes.new().after_split(Key.of("p"), 2).after_split(Key.of("g"), 3)
}

fn Routes.samples(self) -> List<Int> {
  ["", "f", "g", "o", "p", "z"].map(word => @slot_of(Probe.of(word)))
}

test "a split sends the keys from its fence on to the spare slot" {
  expect Routes.new().samples() == [1, 1, 1, 1, 1, 1]
  expect three_leaves().samples() == [1, 1, 3, 3, 2, 2]
  expect three_leaves().splits == 2
}

test "a join sends the retired leaf's keys to its heir" {
  expect three_leaves().after_join(3, 1).samples() == [1, 1, 1, 1, 2, 2]
  expect three_leaves().after_join(3, 2).samples() == [1, 1, 2, 2, 2, 2]
  expect three_leaves().after_join(1, 3).samples() == [3, 3, 3, 3, 2, 2]
  expect three_leaves().after_join(2, 3).samples() == [1, 1, 3, 3, 3, 3]
  expect three_leaves().after_join(2, 3).joins == 1
}

test "a span is routed to each leaf that it touches" {
  expect three_leaves().slots_of(Span.everything()) == [1, 3, 2]
  expect three_leaves().slots_of(Span { low: Key.of("g"), high: Key.of("p") }) == [3]
  expect three_leaves().slots_of(Span { low: Key.of("h"), high: none }) == [3, 2]
}

test "neighbors are next to each other in key order" {
  expect [1, 2, 3, 4].map(slot => three_leaves().neighbors_of(slot).size) == [1, 1, 2, 0]
  expect three_leaves().neighbors_of(3) == [1, 2]
  expect Routes.new().neighbors_of(1).is_empty()
}

test "a retired leaf's slot is spare again" {
  expect three_leaves().spare_slot(3) is none
  expect three_leaves().spare_slot(4) == 4
  expect three_leaves().after_join(1, 3).spare_slot(3) == 1
}
