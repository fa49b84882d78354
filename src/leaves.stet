// A leaf, which holds all of the map's entries in one span of keys, and scores the calls on them.

import ./entries { Entries, Outcome, Request, Spot }
import ./keys { Probe, Span }
import ./tuning { Event, Pressure, Tuning }

pub type Leaf {
  pub readonly span: Span,
  pub readonly entries: Entries,
  tally: Box<Tally> = Box.of(Tally {}),
  pub readonly tuning: Tuning,
}

// The score has a cache line to itself. Otherwise each timed call would take away the line that all
// other threads read to find the entries.
type Tally { score: Int = 0, padding: [Int; 7] = [0; 7] }

pub fn Leaf.score(self) -> Int { @tally.score }

// Returns the only leaf of an empty map.
pub fn Leaf.new(tuning: Tuning) -> Leaf {
  Leaf { span: Span.everything(), entries: Entries.new(tuning.block_capacity), tuning }
}

pub inline fn Leaf.serve(edit self, key: Probe, guess: Spot, request: Request) -> Outcome {
  proved require @span.has(key)

  @entries.apply(key, guess, request)
}

pub fn Leaf.pressure(self) -> Pressure { @tuning.pressure_at(@score()) }

// Scores an event, and says whether the leaf should now split or join. A leaf that can't do so
// starts again from 0, so that its callers don't keep trying.
pub fn Leaf.record(edit self, event: Event?) -> Pressure {
  @tally.score += @tuning.points_for(event else return :steady)
  is_stuck = match @pressure() {
    :crowded => not @entries.has_two_keys()
    :steady => false
    :quiet => @span == Span.everything()
  }

  if is_stuck { @reset_score() }
  @pressure()
}

pub fn Leaf.reset_score(edit self) { @tally.score = 0 }

// If this leaf is crowded, moves its keys from about `key` on into a new leaf, and returns that.
pub fn Leaf.split_if_crowded(edit self, key: Probe) -> Leaf? {
  claim (result is not none)
    == ((old self).score() > old @tuning.threshold and (old @entries).has_two_keys())
  claim if result is none { identical(self, old self) }
  claim if result is some(upper) {
    @span.low == old @span.low
      and @span.high == upper.span.low
      and upper.span.high == old @span.high
  }

  if @pressure() is not :crowded or not @entries.has_two_keys() { return none }

  (fence, entries) = @entries.split_near(key)
  upper = Leaf { span: Span { low: fence, high: @span.high }, entries, tuning: @tuning }
  @span.high = fence
  @reset_score()
  upper
}

// Takes over the keys of a leaf that has retired next to this one.
pub fn Leaf.absorb(edit self, take retired: Leaf) {
  require @span.high == retired.span.low or retired.span.high == @span.low

  var upper = retired
  if upper.span.low.is_before(@span.low) { swap(edit self, edit upper) }
  @span.high = upper.span.high
  @entries.append(upper.span.low, take upper.entries)
  @reset_score()
}
