// How reads and batches give way to the calls that they'd otherwise stall. This module is each
// thread's side of that, and puts together those in pacing/.
//
// A read or a batch makes a *hold* on its leaves' locks, and can't see who's waiting for them. So
// the callers notice, they leave word in the leaf's slot, and later holds there pause once they've
// let go. A hold that's in nobody's way never pauses. The rest depends on how large it is:
//
// - A *wide* hold lasts long enough to be timed. Callers find out that it held them up by comparing
//   their arrival with its end (holds.stet). Each of the next few then takes a *turn*, which ends
//   with a pause in proportion to its own length (turns.stet).
// - A *short* hold is too brief for that. Callers only find out that their timed calls keep waiting
//   (waits.stet), and ask for *breaks*, which all short holds at that leaf take together
//   (breaks.stet).
//
// Those timed calls also score the leaf, which is what makes it split or join.

import ../splitmap { Slots }
import ./keys { Probe, Span }
import ./pacing/breaks { Habits, Holder, Strain }
import ./pacing/holds { Caller, Watch, is_wide_batch, is_wide_read }
import ./pacing/turns { Pause }
import ./pacing/waits { Sampler }
import ./reshaping
import ./tuning { Event }

// All that one handle remembers about waiting and giving way.
pub type Pacer {
  sampler: Sampler = Sampler.new(),
  watch: Watch = Watch.new(),
  habits: Habits = Habits.new(),
  strain: Strain = Strain.new(),
}

pub fn Pacer.new() -> Pacer { Pacer {} }

// Comes before a visit to one leaf. Returns whether that leaf kept this thread waiting, or none if
// the visit isn't timed.
pub inline fn Pacer.arrive_at(edit self, slot: Int) -> Event? {
  knock = @sampler.observe(slot)
  @watch.note_arrival(knock?.arrived)
  knock?.event
}

// Like `arrive_at`, for a lookup or an update. If those keep waiting, it asks the leaf for breaks.
pub inline fn Pacer.before_call(edit self, slot: Int, caller: Caller) -> Event? {
  event = try @arrive_at(slot)
  is_strained = event is :waited and @strain.note_wait(@watch.look.micros)
  @weigh_against(:read, slot, is_strained)

  // Batches that took breaks for each other would all stop together.
  if caller is :single_call { @weigh_against(:batch, slot, is_strained) }
  event
}

fn Pacer.weigh_against(edit self, holder: Holder, slot: Int, is_strained: Bool) {
  if is_strained and not @habits.takes_breaks(holder) {
    Slots.ask_for_breaks(slot, holder, @watch.look.micros)
  }

  @habits.count_timed_call(holder)
}

// Follows a call for `key`, at a leaf whose last wide hold may have held it up. If so, such holds
// there start to take turns.
pub inline fn Pacer.after_call(
  edit self,
  slot: Int,
  key: Probe,
  wide_hold_ended: Int,
  caller: Caller,
) {
  if wide_hold_ended <= @watch.look.micros { return }
  (calls, pressure) = Slots.note_call(slot, @watch.look, key, caller)
  @watch.keep_up_for(calls)
  reshaping.relieve(slot, key, pressure)
}

// The functions below run while the slots in `held` are locked. The caller sits out any pause that
// they return, once it has let go.

// Whether a read of `span` has to take a turn, which scans.stet then does.
pub inline fn is_read_in_the_way(span: Span, held: [Int]) -> Bool {
  held.any(slot => Slots.are_reads_in_the_way(slot))
    and is_wide_read(held.sum(slot => Slots.width(slot, span)))
}

// Ends a read that needed no turn and has copied `blocks`, and returns any break that it owes.
pub inline fn Pacer.end_read(edit self, span: Span, blocks: Size, held: [Int]) -> Pause? {
  @habits.count_hold(:read)
  if not is_wide_read(blocks) { return @break_after(:read, held) }

  // A read that stands alone isn't worth a write to a cache line that each leaf's callers read.
  now = Clock.monotonic_micros()
  if Slots.note_read_start(held[0], blocks, now) {
    for slot in held { Slots.note_wide_read(slot, span, blocks, now) }
  }

  none
}

// A batch that has just taken its locks. Only a wide one is timed.
pub type BatchHold = narrow | wide(width: Size, began: Int)

pub inline fn BatchHold.begin(width: Size) -> BatchHold {
  if is_wide_batch(width) { :wide(width, began: Clock.monotonic_micros()) } else { :narrow }
}

// Ends a batch, whether it took effect or failed, and returns any pause that it owes.
pub inline fn Pacer.end_batch(edit self, hold: BatchHold, held: [Int]) -> Pause? {
  match hold {
    :narrow => {
      @habits.count_hold(:batch)
      @break_after(:batch, held)
    }
    :wide(width, began) => turn_after_batch(width, began, held)
  }
}

// A wide batch takes a turn if such batches have held up a call at one of its leaves.
inline fn turn_after_batch(width: Size, began: Int, held: [Int]) -> Pause? {
  now = Clock.monotonic_micros()
  var pause: Pause? = none
  for slot in held {
    if Slots.note_wide_batch(slot, width, now) { pause = Pause.after_batch(width, began, now) }
  }

  pause
}

// A short hold takes a break if one of its leaves has been asked for breaks, unless this thread is
// the kind that asks.
inline fn Pacer.break_after(self, holder: Holder, held: [Int]) -> Pause? {
  for slot in held {
    if Slots.are_breaks_asked_of(slot, holder)
        and Slots.note_short_hold(slot, holder, Clock.monotonic_micros()) is some(pause) {
      return if @habits.takes_breaks(holder) { pause } else { none }
    }
  }

  none
}
