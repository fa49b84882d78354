// How wide reads take turns with the calls that they'd otherwise stall.
//
// Such a read pauses after it has let go of its locks, for longer the more of them there are. The
// whole map has one list of pauses, since reads of different leaves can all hold up one thread.

import ./holds { most_micros_per_block }

// Reads that take turns hold their locks for about one part in this many of the time, between them.
const parts = 4

// A thread that has slept on a lock takes about this long to wake, which a pause has to allow for.
const wake_micros = 50

pub data Pause { start: Int, micros: Int }

pub type Turns { pauses: List<Pause> = [] }

pub fn Turns.new() -> Turns { Turns {} }

// Returns the pause for a read that copied some blocks from `began` until `now`.
pub fn Turns.start_pause(edit self, blocks: Size, began: Int, now: Int) -> Pause {
  // A pause that ended during this read still counts, since its reader is likely waiting for the
  // locks.
  @pauses.retain(other => began - other.start < other.micros)

  // A longer hold means that the thread wasn't running, as when the process is suspended.
  held = min(now - began, most_micros_per_block * blocks)
  pause = Pause { start: now, micros: wake_micros + held * (parts * (@pauses.size + 1) - 1) }
  @pauses.push(pause)
  pause
}

// No real clock can be read this often. It ends a pause under a test's clock that stands still.
const most_readings_per_micro = 200

// Returns once the pause is over. It spins, as a wait for a lock does at first, because a read that
// slept would need another port, and couldn't be made where waits aren't allowed.
pub fn Pause.sit_out(self) {
  for _ in 0..most_readings_per_micro * @micros {
    if not (0 <= Clock.monotonic_micros() - @start < @micros) { return }
  }
}
