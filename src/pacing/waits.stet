// Finding out whether a call has to wait for its leaf.
//
// A lock doesn't say whether it was free, so a call knocks first: it takes the leaf's lock, lets go
// at once, and sees how long that took. That costs about as much as the call itself, so only a
// sample of the calls do it, and those are scored.

import ../../splitmap { Slots }
import ../tuning { Event }

// The clock counts whole microseconds, so a knock of any length may see one tick. Two ticks take
// far longer than a free lock does, even if another core's cache has it.
const shortest_wait_micros = 2

// Chooses which of one thread's calls are timed. The first one is.
pub type Sampler { calls_to_skip: Int = 0 }

pub fn Sampler.new() -> Sampler { Sampler {} }

// When a timed call came to its leaf, and whether it had to wait.
pub data Knock { arrived: Int, event: Event }

// Knocks at the leaf in `slot`, or returns none if this call isn't in the sample.
pub inline fn Sampler.observe(edit self, slot: Int) -> Knock? {
  if @calls_to_skip > 0 {
    @calls_to_skip -= 1
    return none
  }

  arrived = Clock.monotonic_micros()
  sample_every = Slots.knock(slot)
  admitted = Clock.monotonic_micros()

  @calls_to_skip = scrambled(admitted) % (2 * sample_every - 1)
  has_waited = admitted - arrived >= shortest_wait_micros
  Knock { arrived, event: if has_waited { :waited } else { :went_straight_in } }
}

// The gaps between timed calls have to be irregular even if the calls aren't, or a thread that goes
// around a few leaves in turn would time some of them more than others. This is Fibonacci hashing.
fn scrambled(micros: Int) -> Int { Int((u64(micros) *% 0x9e37_79b9_7f4a_7c15) >> 16) }
