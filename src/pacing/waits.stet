// Finding out whether a call has to wait for its leaf.
//
// A lock doesn't say whether it was free, so a call knocks first: it takes the leaf's lock, lets go
// at once, and sees how long that took. That costs about as much as the call itself, so only a
// sample of the calls do it, and those are scored.

import ../../splitmap { Slots }
import ../keys { Probe }
import ../reshaping
import ../tuning { Event }
import ./breaks { Habits, Holder, Strain }
import ./holds { Look }
import ./turns { Pause }

// The clock counts whole microseconds, so a knock of any length may see one tick. Two ticks take
// far longer than a free lock does, even if another core's cache has it.
const shortest_wait_micros = 2

// Chooses which of one thread's calls are timed. The first one is. A call that's only watched
// doesn't knock, but notes when it arrived, in case a wide read holds it up.
pub type Sampler {
  calls_to_skip: Int = 0,
  calls_to_watch: Int = 0,
  look: Look = Look {},
  habits: Habits = Habits.new(),
  strain: Strain = Strain.new(),
}

pub fn Sampler.new() -> Sampler { Sampler {} }

// Returns whether the leaf in `slot` kept this call waiting, or none if the call isn't in the
// sample.
pub inline fn Sampler.observe(edit self, slot: Int) -> Event? {
  if @calls_to_skip > 0 {
    @calls_to_skip -= 1
    @look.is_arrival = @calls_to_watch > 0
    if @look.is_arrival {
      @calls_to_watch -= 1
      @look.micros = Clock.monotonic_micros()
    }

    return none
  }

  arrived = Clock.monotonic_micros()
  sample_every = Slots.knock(slot)
  admitted = Clock.monotonic_micros()

  @look = Look { micros: arrived, is_arrival: true }
  @calls_to_skip = scrambled(admitted) % (2 * sample_every - 1)
  if admitted - arrived >= shortest_wait_micros { :waited } else { :went_straight_in }
}

// Like `observe`, for a lookup or an update. If those keep waiting, it asks the leaf for breaks.
pub inline fn Sampler.observe_call(edit self, slot: Int, is_for_batch: Bool) -> Event? {
  event = try @observe(slot)
  is_strained = event is :waited and @strain.note_wait(@look.micros)
  @weigh_against(:read, slot, is_strained)

  // Batches that took breaks for each other would all stop together.
  if not is_for_batch { @weigh_against(:batch, slot, is_strained) }
  event
}

fn Sampler.weigh_against(edit self, holder: Holder, slot: Int, is_strained: Bool) {
  if is_strained and not @habits.takes_breaks(holder) {
    Slots.ask_for_breaks(slot, holder, @look.micros)
  }

  @habits.note_timed_call(holder)
}

// Follows a hold that has let go of its locks, and takes any break that's `due`.
pub inline fn Sampler.give_way(edit self, holder: Holder, due: Pause?) {
  @habits.note_hold(holder)
  if due is some(pause) and @habits.takes_breaks(holder) { pause.sit_out() }
}

// Returns the break that's due after a short hold of these slots, which are still held.
pub inline fn break_after(holder: Holder, held: [Int]) -> Pause? {
  for slot in held {
    if Slots.are_breaks_asked_of(slot, holder)
        and Slots.note_short_hold(slot, holder, Clock.monotonic_micros()) is some(pause) {
      return pause
    }
  }

  none
}

// Follows a call for `key` at a leaf that a wide read or batch let go of at `hold_ended`, which may
// have held it up.
pub inline fn Sampler.watch(
  edit self,
  slot: Int,
  key: Probe,
  hold_ended: Int,
  is_for_wide_batch: Bool,
) {
  if hold_ended <= @look.micros { return }
  (calls, pressure) = Slots.note_call(slot, @look, key, is_for_wide_batch)
  @calls_to_watch = max(@calls_to_watch, calls)
  reshaping.relieve(slot, key, pressure)
}

// The gaps between timed calls have to be irregular even if the calls aren't, or a thread that goes
// around a few leaves in turn would time some of them more than others. This is Fibonacci hashing.
fn scrambled(micros: Int) -> Int { Int((u64(micros) *% 0x9e37_79b9_7f4a_7c15) >> 16) }
