// The operations of a slot that only pace threads. None of them changes an entry.

part of slots

// This edits nothing, but says `edit` so that it waits for the same lock as `serve` does.
pub fn Slot.knock(edit self, _slot: Int) -> SampleGap { @tuning.sample_every }

// A wait for a read of other keys is scored whether or not it was in the sample, so that the leaf
// soon splits and the reads can stop pausing.
pub fn Slot.note_call(
  edit self,
  _slot: Int,
  look: Look,
  key: Probe,
  caller: Caller,
) -> (Int, Pressure) {
  calls_to_watch = @holds.note_call(look, key, caller)
  edit leaf = @leaf else return (calls_to_watch, :steady)
  (calls_to_watch, leaf.record(if @holds.was_needless(look, key) { :waited } else { none }))
}

pub fn Slot.note_read_start(edit self, _slot: Int, blocks: Size, now: Int) -> Bool {
  @holds.note_read_start(blocks, now)
}

pub fn Slot.note_wide_read(edit self, _slot: Int, span: Span, blocks: Size, now: Int) {
  @holds.note_wide_read(span, blocks, now)
}

pub fn Slot.note_wide_batch(edit self, _slot: Int, width: Size, now: Int) -> Bool {
  @holds.note_wide_batch(width, now)
}

pub fn Slot.are_reads_in_the_way(self, _slot: Int) -> Bool { @holds.are_reads_in_the_way() }

pub fn Slot.queue(self, _slot: Int, span: Span) -> (TurnNumber, Pause?) { @turns.queue(span) }

pub fn Slot.reading_since(self, _slot: Int, arrived: TurnNumber, span: Span) -> Reading? {
  @turns.reading_since(arrived, span)
}

pub fn Slot.offer(
  edit self,
  _slot: Int,
  take reading: Reading,
  blocks: Size,
  began: Int,
  now: Int,
) -> (TurnNumber, Pause) {
  @turns.offer(reading, blocks, began, now)
}

pub fn Slot.withdraw(edit self, _slot: Int, turn: TurnNumber) { @turns.withdraw(turn) }

pub fn Slot.ask_for_breaks(edit self, _slot: Int, holder: Holder, now: Int) {
  @breaks.ask(holder, now)
}

pub fn Slot.are_breaks_asked_of(self, _slot: Int, holder: Holder) -> Bool {
  @breaks.are_asked_of(holder)
}

pub fn Slot.note_short_hold(edit self, _slot: Int, holder: Holder, now: Int) -> Pause? {
  @breaks.note_short_hold(holder, now)
}
