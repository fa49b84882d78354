// Finding out whether wide reads or wide batches are in the way of other calls.
//
// A slot tells its callers when its last wide hold ended, and a call that had arrived by then was
// held up. It's told of every wide batch, but only of the wide reads that follow another closely or
// take a turn. Reading the clock on every call would slow the counting, so a handle only does that
// for a while after it has come upon such a hold.

import ../keys { Probe, Span }

// A read that copies fewer blocks than this is short, and takes breaks in place of turns.
const least_wide_read = 32

// A batch that's narrower than this is over before those who wait for its locks fall asleep, so it
// takes breaks in place of turns.
const least_wide_batch = 32

pub fn is_wide_read(blocks: Int) -> Bool { blocks >= least_wide_read }

pub fn is_wide_batch(width: Size) -> Bool { width >= least_wide_batch }

// Who a lookup or an update is for. A batch looks up each of its keys before it takes its locks.
pub type Caller = single_call | narrow_batch | wide_batch

pub fn Caller.for_batch(width: Size) -> Caller {
  if is_wide_batch(width) { :wide_batch } else { :narrow_batch }
}

// Copying a block takes about a twentieth of this.
pub const most_micros_per_block = 2

// A handle that was held up watches the clock for this many calls for each block of that read, or
// each key of that batch's width. That has to outlast the pause before the next one.
const calls_watched_per_unit = 8

// One call that's held up makes this many wide holds of that kind take turns at its leaf, since a
// thread that's counting may happen to miss a few of them. If it was a read that didn't want its
// key, it's just one, since the leaf is about to split.
const turns_per_holdup = 4

// When a thread last read the clock, and whether that was as its current call arrived.
pub data Look { micros: Int = 0, is_arrival: Bool = false }

// Keeps one thread's last look at the clock. A call that's watched looks as it arrives, even if it
// isn't timed, in case a wide hold is about to hold it up.
pub type Watch { calls_to_watch: Int = 0, pub readonly look: Look = Look {} }

pub fn Watch.new() -> Watch { Watch {} }

// Notes that a call has arrived. One that's timed has read the clock already, at `timed_at`.
pub inline fn Watch.note_arrival(edit self, timed_at: Int?) {
  if timed_at is some(micros) {
    @look = Look { micros, is_arrival: true }
  } else if @calls_to_watch > 0 {
    @calls_to_watch -= 1
    @look = Look { micros: Clock.monotonic_micros(), is_arrival: true }
  } else {
    @look.is_arrival = false
  }
}

pub inline fn Watch.keep_up_for(edit self, calls: Int) {
  @calls_to_watch = max(@calls_to_watch, calls)
}

type WideHold = read(span: Span, blocks: Size) | batch(width: Size)

// About how long it lasted. A batch takes about as long over a key as a read does over a block.
fn WideHold.units(self) -> Size {
  match self {
    :read(_, blocks) => blocks
    :batch(width) => width
  }
}

// What one slot knows of its wide holds. Every call reads `ended`, so it comes last, next to the
// rest of what they read in a slot.
pub type Holds {
  // A wide read that starts at this slot, and ends before this time, has followed another closely.
  recent_until: Int = 0,
  // How many more wide reads, and wide batches, have to take turns.
  read_turns: Size = 0,
  batch_turns: Size = 0,
  // The last one that callers are to be told of, and when that let go of its locks.
  last: WideHold? = none,
  pub readonly ended: Int = 0,
}

pub fn Holds.new() -> Holds { Holds {} }

pub fn Holds.are_reads_in_the_way(self) -> Bool { @read_turns > 0 }

// Notes a wide read that starts at this slot, and returns whether it closely follows another.
pub fn Holds.note_read_start(edit self, blocks: Size, now: Int) -> Bool {
  follows_closely = now < @recent_until
  @recent_until = max(@recent_until, now + most_micros_per_block * blocks)
  follows_closely
}

// Notes a wide read that callers are to be told of.
pub fn Holds.note_wide_read(edit self, span: Span, blocks: Size, now: Int) {
  @last = :read(span, blocks)
  @ended = now
  if @read_turns > 0 { @read_turns -= 1 }
}

// Notes a wide batch, and returns whether it has to take a turn.
pub fn Holds.note_wide_batch(edit self, width: Size, now: Int) -> Bool {
  @last = :batch(width)
  @ended = now
  if @batch_turns == 0 { return false }
  @batch_turns -= 1
  true
}

// Notes a call whose thread last looked at the clock before a hold `ended`, and returns for how
// many more calls it should watch the clock. Unless it looked as it arrived, it may not have waited
// at all, and that hold may even have been its own.
pub fn Holds.note_call(edit self, look: Look, key: Probe, caller: Caller) -> Int {
  last = @last else return 0

  // Wide batches that paused for each other would get less done than one alone.
  if last is :batch(_) and caller is :wide_batch { return 0 }
  if not look.is_arrival { return last.units() }
  match last {
    :read(_, _) if @was_needless(look, key) => @read_turns = max(@read_turns, 1)
    :read(_, _) => @read_turns = turns_per_holdup
    :batch(_) => @batch_turns = turns_per_holdup
  }

  calls_watched_per_unit * last.units()
}

// Whether such a call waited just because its key shares a leaf with the keys that were read. A
// batch's keys aren't kept, and may be anywhere in the leaf, so no wait for one counts as needless.
pub fn Holds.was_needless(self, look: Look, key: Probe) -> Bool {
  look.is_arrival and @last is some(:read(span, _)) and not span.has(key)
}
