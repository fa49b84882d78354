import /tests/clocks { TickingClock }

// Returns how many of 100,000 lookups are made, if each takes `micros`.
fn lookups_made(micros: Int) -> Int {
  var timer = LookupTimer {}
  with Clock = TickingClock { step: lookups_per_reading * micros } {
    for done in 1..100_000 {
      if not timer.keeps_up(done) { return done }
    }
  }

  100_000
}

test "lookups only fall behind if they take far too long" {
  expect lookups_made(each(0, 1, 3)) == 100_000
  expect 10_000 < lookups_made(4) < 11_000
  expect lookups_made(1000) == 64
}
