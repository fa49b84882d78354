import ../slots
import ../tuning { Tuning }
import /tests/clocks { TickingClock }

test "a knock has waited if it saw two ticks" with Slots = slots.new(Tuning {}) {
  (step, expected) =
    each((0, Event.went_straight_in), (1, Event.went_straight_in), (2, Event.waited))
  var sampler = Sampler.new()
  with Clock = TickingClock { step } { expect sampler.observe(1)?.event == expected }
}

test "the sample is as large as asked for, and has calls of both turns" {
  with Slots = slots.new(Tuning { sample_every: 16 }), Clock = TickingClock {} {
    var sampler = Sampler.new(), timed = [0, 0]
    for call in 0..16_000 { timed[call % 2] += Int(sampler.observe(1) is not none) }
    expect 990 <= timed.sum() <= 1010
    expect timed.all(count => count >= 400)
  }
}
