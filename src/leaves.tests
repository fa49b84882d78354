import ./keys { Key }

const small = Tuning {
  threshold: 10,
  wait_points: 5,
  scan_points: 4,
  age_points: 7,
  block_capacity: 2,
}

fn leaf_of(words: [Str]) -> Leaf {
  var leaf = Leaf.new(small)
  for word in words { _ = leaf.serve(Probe.of(word), Spot.unknown(), :put(1)) }
  leaf
}

test "each event has its points" {
  var leaf = leaf_of(["a", "b"])
  scores = Event.all.map(event => {
    _ = leaf.record(event)
    leaf.score()
  })

  expect scores == [5, 4, 0, -7]
}

test "a leaf is crowded only once its score is past the threshold" {
  var leaf = leaf_of(["a", "b"])
  expect List.filled_by(3, _ => leaf.record(:waited)) == [:steady, :steady, :crowded]
}

test "a leaf with one key is never crowded, and the only leaf is never quiet" {
  var leaf = leaf_of(["a"])
  event = each(Event.all)
  for _ in 0..50 { expect leaf.record(event) == :steady }
}

test "a leaf splits only when it's crowded, and both halves start again from 0" {
  var leaf = leaf_of(["a", "b", "c"])
  for _ in 0..3 {
    expect leaf.split_if_crowded(Probe.of("b")) is none
    _ = leaf.record(:waited)
  }

  upper = leaf.split_if_crowded(Probe.of("b")) else panic("it's crowded")
  expect leaf.span == Span { low: Key.lowest(), high: Key.of("b") }
  expect upper.span == Span { low: Key.of("b"), high: none }
  expect (leaf.entries.size(), upper.entries.size(), leaf.score(), upper.score()) == (1, 2, 0, 0)
}

test "a leaf absorbs a neighbor from either side" {
  var lower = leaf_of(["a", "b", "c"])
  for _ in 0..3 { _ = lower.record(:waited) }
  var upper = lower.split_if_crowded(Probe.of("b")) else panic("it's crowded")
  _ = (lower.record(:waited), upper.record(:waited))

  var (heir, retired) = if each(true, false) { (lower, upper) } else { (upper, lower) }
  heir.absorb(retired)
  expect heir.span == Span.everything() and heir.score() == 0
  expect heir.entries.size() == 3
  for word in ["a", "b", "c"] {
    expect heir.serve(Probe.of(word), Spot.unknown(), :get).previous == 1
  }
}
