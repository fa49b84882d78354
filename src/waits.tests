import ./slots
import ./tuning { Tuning }
import /tests/clocks { TickingClock }

test "a knock has waited if it saw two ticks" with Slots = slots.new(Tuning {}) {
  (step, expected) =
    each((0, Event.went_straight_in), (1, Event.went_straight_in), (2, Event.waited))
  var sampler = Sampler.new()
  with Clock = TickingClock { step } { expect sampler.observe(1) == expected }
}

test "the sample is as large as asked for, and has calls of both turns" {
  with Slots = slots.new(Tuning { sample_every: 16 }), Clock = TickingClock {} {
    var sampler = Sampler.new(), timed = [0, 0]
    for call in 0..16_000 { timed[call % 2] += Int(sampler.observe(1) is not none) }
    expect 990 <= timed.sum() <= 1010
    expect timed.all(count => count >= 400)
  }
}

// Returns how many of 100,000 lookups are made, if each takes `micros`.
fn lookups_made(micros: Int) -> Int {
  var pace = Pace.new()
  with Clock = TickingClock { step: lookups_per_reading * micros } {
    for done in 1..100_000 {
      if not pace.keeps_up(done) { return done }
    }
  }

  100_000
}

test "lookups only fall behind if they take far too long" {
  expect lookups_made(each(0, 1, 3)) == 100_000
  expect 10_000 < lookups_made(4) < 11_000
  expect lookups_made(1000) == 64
}
