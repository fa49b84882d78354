// How short reads and narrow batches leave room for the calls that they'd otherwise stall.
//
// One such hold keeps nobody waiting for long, but a stream of them keeps a busy leaf's lock and
// cache lines from those who count. They're too brief to be timed and to take turns one by one. So
// a thread whose calls keep waiting asks their leaves for breaks, and for a while, holds that come
// back to back there stay away for part of each millisecond. Breaks go by the clock, so any number
// of threads take them together, and they keep the rest of the time for themselves.

import ./turns { Pause }

// Each cycle ends with a break, which has to be long enough for a thread that slept on a lock to
// wake, and to win back its cache lines.
const cycle_micros = 1000
const break_micros = 750

// A thread that's being stalled asks again well within this time.
const request_micros = 10_000

// Holds that are further apart than this leave the leaf free for long enough as it is.
const back_to_back_micros = 50

// What makes a short hold. Each is asked separately, since batches ask for breaks only of reads.
pub type Holder = read | batch

// What one slot has been asked for. The clock isn't read for a hold unless there's a request.
pub type Breaks { asked_until: [Int?; 2] = [none; 2], last_hold: Int = 0 }

pub fn Breaks.new() -> Breaks { Breaks {} }

pub fn Breaks.ask(edit self, holder: Holder, now: Int) {
  @asked_until[Int(holder)] = now + request_micros
}

pub fn Breaks.are_asked_of(self, holder: Holder) -> Bool { @asked_until[Int(holder)] is not none }

// Notes a short hold that ends `now`, and returns the rest of any break that it should take.
pub fn Breaks.note_short_hold(edit self, holder: Holder, now: Int) -> Pause? {
  // A break is only taken on request, and never runs into the next cycle's working time.
  claim if result is some(pause) {
    (old self).are_asked_of(holder)
      and pause.start == now
      and pause.micros <= break_micros
      and (now + pause.micros) % cycle_micros == 0
  }

  if now >= try @asked_until[Int(holder)] {
    @asked_until[Int(holder)] = none
    return none
  }

  gap = now - replace(edit @last_hold, now)
  left = cycle_micros - now % cycle_micros
  if gap >= back_to_back_micros or left > break_micros { return none }
  Pause { start: now, micros: left }
}

// A thread that changes its habits is treated accordingly after this many timed calls or holds.
const most_lead = 8

// Whether a thread mostly makes calls or mostly holds, for each holder. It only asks for breaks in
// the first case, and only takes them in the second. Otherwise threads that all do some of each
// would stop together, for nobody's benefit.
pub type Habits {
  // How many more timed calls than holds it has made lately.
  leads: [Int; 2] = [0; 2],
}

pub fn Habits.new() -> Habits { Habits {} }

pub fn Habits.takes_breaks(self, holder: Holder) -> Bool { @leads[Int(holder)] < 0 }

pub fn Habits.count_timed_call(edit self, holder: Holder) {
  @leads[Int(holder)] = min(@leads[Int(holder)] + 1, most_lead)
}

pub fn Habits.count_hold(edit self, holder: Holder) {
  @leads[Int(holder)] = max(@leads[Int(holder)] - 1, -most_lead)
}

// A thread forgets one of its waits in this time.
const micros_per_wait = 5000

// A leaf that has joined one that's being read splits off again after fewer waits than this, and
// then breaks would help nobody.
const waits_borne = 6

// Whether a thread's timed calls keep having to wait. It only asks for breaks if they do.
pub type Strain { forgotten_at: Int = 0 }

pub fn Strain.new() -> Strain { Strain {} }

// Returns whether this wait is one too many.
pub fn Strain.note_wait(edit self, now: Int) -> Bool {
  remembered = (@forgotten_at - now).clamp(0, 2 * waits_borne * micros_per_wait)
  @forgotten_at = now + remembered + micros_per_wait
  remembered >= waits_borne * micros_per_wait
}
