// How wide reads and wide batches take turns with the calls that they'd otherwise stall.
//
// Such a read pauses after it has let go of its locks, for longer the more of them there are. The
// whole map has one list of pauses, since reads of different leaves can all hold up one thread.
//
// If each reader needed a turn of its own, enough of them would starve. So those who want the same
// span wait out the last one's pause together, and then one of them reads for all.

import ../keys { Span }
import ../snapshots { Reading }
import ./holds { most_micros_per_block }

// Reads that take turns hold their locks for about one part in this many of the time, between them.
const parts = 4

// A pause also allows for a thread that has slept on a lock to wake, which on a busy machine can
// take a millisecond. That's too long for a read that's seldom in the way, so the allowance grows
// by a step with each turn that follows another.
const wake_step_micros = 50
const most_wake_micros = 1000

// Splits and removals can spread a thousand keys over enough blocks to make a read of them wide,
// and its editor should still finish one every millisecond.
const most_wake_micros_per_block = 16

// The rest of a turn, or of a break, in the clock's microseconds.
pub data Pause { start: Int, micros: Int }

// Reads' turns are numbered from 1, in the order that they're taken.
pub type TurnNumber = Int

// What a read offers to others while it pauses.
type Offer { turn: TurnNumber, pause: Pause, reading: Reading }

spec fn Offer.is_in(self, offers: [Offer]) -> Bool {
  any other in offers { identical(other, self) }
}

pub type Turns {
  taken: TurnNumber = 0,
  offers: List<Offer> = [],
  wake_micros: Int = 0,
  paused_until: Int = 0,
}
  claim every offer in @offers { offer.turn <= @taken }

pub fn Turns.new() -> Turns { Turns {} }

// Returns the number of the last turn so far, and any pause that follows a read of `span`.
pub fn Turns.queue(self, span: Span) -> (TurnNumber, Pause?) {
  // Nothing that's been read by now can be shared with a caller who has this number.
  claim @reading_since(result.0, span) is none

  (@taken, @offers.last_where(offer => offer.reading.span == span)?.pause)
}

// Returns a reading of `span` from a later turn than `arrived`, if one is on offer.
pub fn Turns.reading_since(self, arrived: TurnNumber, span: Span) -> Reading? {
  claim if result is some(reading) {
    reading.span == span
      and any offer in @offers { offer.turn > arrived and identical(offer.reading, reading) }
  }

  @offers.first_where(offer => offer.turn > arrived and offer.reading.span == span)?.reading
}

// Offers what a read has copied from `began` until `now`, and returns its turn and its pause.
pub fn Turns.offer(
  edit self,
  take reading: Reading,
  blocks: Size,
  began: Int,
  now: Int,
) -> (TurnNumber, Pause) {
  claim result.0 == @taken and @taken == old @taken + 1
  claim every offer in @offers {
    offer.is_in(old @offers) or (offer.turn == @taken and identical(offer.reading, reading))
  }

  // A pause that ended during this read still counts, since its reader is likely waiting for the
  // locks. One that ended earlier may be that of a task that was stopped.
  @offers.retain(other => began - other.pause.start < other.pause.micros)

  if began - @paused_until > most_wake_micros { @wake_micros = 0 }
  @wake_micros = min(@wake_micros + wake_step_micros, most_wake_micros)

  // A longer hold means that the thread wasn't running, as when the process is suspended.
  held = min(now - began, most_micros_per_block * blocks)
  wake = min(@wake_micros, most_wake_micros_per_block * blocks)
  pause = Pause { start: now, micros: wake + held * (parts * (@offers.size + 1) - 1) }
  @paused_until = now + pause.micros
  @taken += 1
  @offers.push(Offer { turn: @taken, pause, reading })
  (@taken, pause)
}

// Lets go of a turn's reading, so that the map doesn't keep a snapshot that nobody wants.
pub fn Turns.withdraw(edit self, turn: TurnNumber) {
  claim @taken == old @taken and every offer in @offers { offer.is_in(old @offers) }

  @offers.retain(offer => offer.turn != turn)
}

// A batch that holds its locks for longer than this has so many keys that looking them up leaves
// the locks free for long enough, and one of a million steps mustn't pause for seconds.
const longest_batch_hold_micros = 10_000

// The allowance for waking would dwarf a batch of a few dozen keys, so it grows with the width.
const wake_micros_per_key = 2

// Returns the pause for a batch that was in the way from `began` until `now`. It isn't in the map's
// list, since it has nothing to share.
pub fn Pause.after_batch(width: Size, began: Int, now: Int) -> Pause {
  held = min(now - began, longest_batch_hold_micros)
  wake = min(wake_micros_per_key * width, most_wake_micros)
  Pause { start: now, micros: wake + held * (parts - 1) }
}

// No real clock can be read this often. It ends a pause under a test's clock that stands still.
const most_readings_per_micro = 200

// Returns once the pause is over. It spins, as a wait for a lock does at first, because a read that
// slept would need another port, and couldn't be made where waits aren't allowed.
pub fn Pause.sit_out(self) {
  for _ in 0..most_readings_per_micro * @micros {
    if not (0 <= Clock.monotonic_micros() - @start < @micros) { return }
  }
}
