// Moves on by `step` microseconds each time that it's read. With a step of 1, a call has waited
// just when another thread read the clock during its knock. With 2, every call has.
pub locked type TickingClock { pub step: Int = 1, pub micros: Int = 0 }

pub TickingClock is Clock {
  forward now, monotonic

  fn monotonic_micros(edit self) -> Int {
    @micros += @step
    @micros
  }
}
