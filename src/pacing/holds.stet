// Finding out whether wide reads or wide batches are in the way of other calls.
//
// A read can't see who's waiting for its locks, so the calls that waited have to say so. When wide
// reads of a slot follow each other closely, it tells its callers when the last one ended, and a
// call that had arrived by then was held up. Reading the clock on every call would slow the
// counting, so a handle only does that for a while after it has come upon such a read. A wide
// batch tells a slot's callers when it ended in the same way.

import ../keys { Probe, Span }

// A read that copies fewer blocks than this is short, and takes breaks in place of turns.
const least_wide_read = 32

// A batch that's narrower than this is over before those who wait for its locks fall asleep, so it
// takes breaks in place of turns.
const least_wide_batch = 32

pub fn is_wide_read(blocks: Int) -> Bool { blocks >= least_wide_read }

pub fn is_wide_batch(width: Size) -> Bool { width >= least_wide_batch }

// Who a lookup or an update is for. A batch looks up each of its keys before it takes its locks.
pub type Caller = single_call | narrow_batch | wide_batch

pub fn Caller.for_batch(width: Size) -> Caller {
  if is_wide_batch(width) { :wide_batch } else { :narrow_batch }
}

// Copying a block takes about a twentieth of this.
pub const most_micros_per_block = 2

// A handle that was held up watches the clock for this many calls for each block of that read. That
// has to outlast the pause before the next one.
const calls_watched_per_block = 8

// One call that's held up makes this many wide reads of its leaf take turns, since a thread that's
// counting may happen to miss a few of them. If the read didn't want its key, it's just one, since
// the leaf is about to split.
const turns_per_holdup = 4

// When a thread last read the clock, and whether that was as its current call arrived.
pub data Look { micros: Int = 0, is_arrival: Bool = false }

// Keeps one thread's last look at the clock. A call that's watched looks as it arrives, even if it
// isn't timed, in case a wide hold is about to hold it up.
pub type Watch { calls_to_watch: Int = 0, pub readonly look: Look = Look {} }

pub fn Watch.new() -> Watch { Watch {} }

// Notes that a call has arrived. One that's timed has read the clock already, at `timed_at`.
pub inline fn Watch.note_arrival(edit self, timed_at: Int?) {
  if timed_at is some(micros) {
    @look = Look { micros, is_arrival: true }
  } else if @calls_to_watch > 0 {
    @calls_to_watch -= 1
    @look = Look { micros: Clock.monotonic_micros(), is_arrival: true }
  } else {
    @look.is_arrival = false
  }
}

pub inline fn Watch.keep_up_for(edit self, calls: Int) {
  @calls_to_watch = max(@calls_to_watch, calls)
}

// Every call reads `ended`, so it comes last, next to the rest of what they read in a slot.
pub type Holds {
  // A wide read that starts at this slot, and ends before this time, has followed another closely.
  recent_until: Int = 0,
  // How many more wide reads have to take turns.
  turns: Size = 0,
  // The same, of wide batches.
  batch_turns: Size = 0,
  // The last wide batch at this slot, or wide read that followed another closely or took a turn.
  is_batch: Bool = false,
  span: Span = Span.everything(),
  blocks: Size = 0,
  pub readonly ended: Int = 0,
}

pub fn Holds.new() -> Holds { Holds {} }

pub fn Holds.are_in_the_way(self) -> Bool { @turns > 0 }

// Notes a wide read that starts at this slot, and returns whether it closely follows another.
pub fn Holds.note_start(edit self, blocks: Size, now: Int) -> Bool {
  follows_closely = now < @recent_until
  @recent_until = max(@recent_until, now + most_micros_per_block * blocks)
  follows_closely
}

// Notes a wide read that callers are to be told of.
pub fn Holds.note_hold(edit self, span: Span, blocks: Size, now: Int) {
  (@is_batch, @span, @blocks, @ended) = (false, span, blocks, now)
  if @turns > 0 { @turns -= 1 }
}

// Notes a wide batch that callers are to be told of, and returns whether it has to take a turn.
pub fn Holds.note_batch(edit self, width: Size, now: Int) -> Bool {
  (@is_batch, @span, @blocks, @ended) = (true, Span.everything(), width, now)
  if @batch_turns == 0 { return false }
  @batch_turns -= 1
  true
}

// Notes a call whose thread last looked at the clock before a read `ended`, and returns for how
// many more calls it should watch the clock. Unless it looked as it arrived, it may not have waited
// at all, and that read may even have been its own.
pub fn Holds.note_call(edit self, look: Look, key: Probe, caller: Caller) -> Int {
  // Wide batches that paused for each other would get less done than one alone.
  if @is_batch and caller is :wide_batch { return 0 }
  if not look.is_arrival { return @blocks }
  if @is_batch {
    @batch_turns = turns_per_holdup
  } else {
    @turns = if @was_needless(look, key) { max(@turns, 1) } else { turns_per_holdup }
  }

  calls_watched_per_block * @blocks
}

// Whether such a call waited just because its key shares a leaf with the keys that were read.
pub fn Holds.was_needless(self, look: Look, key: Probe) -> Bool {
  look.is_arrival and not @span.has(key)
}
