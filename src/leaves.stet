// A leaf, which holds all of the map's entries in one span of keys, and scores the calls on them.

import ./blocks { Block, any_holds, are_in_order, overhang_only_at_ends }
import ./keys { Probe, Span }
import ./leaf_entries { LeafEntries }
import ./sections { Outcome, Request, Spot, value_after }
import ./tuning { Event, Pressure, Tuning }

pub type Leaf {
  pub readonly span: Span,
  pub readonly entries: LeafEntries,
  tally: Box<Tally> = Box.of(Tally {}),
  pub readonly tuning: Tuning,
}
  claim @entries.is_tidy() and @span.ends_after(@span.low.bytes())

  // It has no key that's outside its span.
  claim every key: [u8] {
    if @entries.has(key) { @span.covers(key) }
  }

  // Nothing but an event moves a score, except back to 0.
  claim every method except [record] { @score() == (old self).score() or @score() == 0 }
  claim every method except [absorb] { @tuning == old @tuning }

// The score has a cache line to itself. Otherwise each timed call would take away the line that all
// other threads read to find the entries.
type Tally { score: Int = 0, padding: [Int; 7] = [0; 7] }

pub fn Leaf.score(self) -> Int { @tally.score }

// Returns the only leaf of an empty map.
pub fn Leaf.new(tuning: Tuning) -> Leaf {
  claim result.span == Span.everything() and result.score() == 0 and result.tuning == tuning
  claim every key: [u8] { not result.entries.has(key) }

  Leaf { span: Span.everything(), entries: LeafEntries.new(tuning.block_capacity), tuning }
}

pub inline fn Leaf.serve(edit self, key: Probe, guess: Spot, request: Request) -> Outcome {
  proved require @span.has(key)
  claim never panics except [Probe.lend_text]
  claim result.previous == (old @entries).value_of(key.bytes()) and @span == old @span
  claim @entries.is_update_of(old @entries, key.bytes(), value_after(request, result.previous))

  @entries.apply(key, guess, request)
}

// Copies of the blocks that `wanted` touches, in a leaf whose span was `source`. These facts are
// on a type because a port's callers don't see its methods' claims.
pub type Excerpt {
  pub readonly blocks: List<Block>,
  pub readonly source: Span,
  pub readonly wanted: Span,
}
  claim not @blocks.is_empty() and are_in_order(@blocks) and overhang_only_at_ends(@blocks, @wanted)
  claim @source.ends_after(@source.low.bytes())
  claim every block in @blocks {
    every key: [u8] {
      if block.has(key) { @source.covers(key) }
    }
  }

// Whether this has the entries that `leaf` has in `span`, and no others in `span`.
pub spec fn Excerpt.is_of(self, leaf: Leaf, span: Span) -> Bool {
  @source == leaf.span and @wanted == span and every key: [u8] {
    every value: Int {
      if span.covers(key) {
        any_holds(@blocks, key, value) == (leaf.entries.value_of(key) == value)
      }
    }
  }
}

pub fn Leaf.excerpt(self, span: Span) -> Excerpt {
  claim result.is_of(self, span)

  Excerpt { blocks: @entries.blocks_for(span), source: @span, wanted: span }
}

pub fn Excerpt.into_blocks(take self) -> List<Block> { @blocks }

pub fn Leaf.pressure(self) -> Pressure { @tuning.pressure_at(@score()) }

spec fn points_of(event: Event, tuning: Tuning) -> Int {
  match event {
    :waited => tuning.wait_points
    :went_straight_in => -1
    :scanned_with_others => -Int(tuning.scan_points)
    :aged => -Int(tuning.age_points)
  }
}

// Scores an event, and says whether the leaf should now split or join. A leaf that can't do so
// starts again from 0, so that its callers don't keep trying.
pub fn Leaf.record(edit self, event: Event?) -> Pressure {
  claim identical(@entries, old @entries) and @span == old @span
  claim if event is some(seen) {
    earned = (old self).score() + points_of(seen, @tuning)
    is_above = earned > @tuning.threshold
    is_below = earned < -Int(@tuning.threshold)
    (result is :crowded) == (is_above and @entries.has_two_keys())
      and (result is :quiet) == (is_below and @span != Span.everything())
      and @score() == if (is_above or is_below) and result is :steady { 0 } else { earned }
  } else {
    result is :steady and identical(self, old self)
  }

  // Only a wait brings a leaf nearer to splitting, and a wait never brings it nearer to joining.
  claim if event is :waited {
    @score() >= min((old self).score(), 0)
  } else {
    @score() <= max((old self).score(), 0)
  }

  @tally.score += @tuning.points_for(event else return :steady)
  is_stuck = match @pressure() {
    :crowded => not @entries.has_two_keys()
    :steady => false
    :quiet => @span == Span.everything()
  }

  if is_stuck { @reset_score() }
  @pressure()
}

pub fn Leaf.reset_score(edit self) { @tally.score = 0 }

// Whether each entry of `whole`, and each key of its span, is in just one of the halves, and they
// have no others.
pub spec fn are_halves_of(one: Leaf, other: Leaf, whole: Leaf) -> Bool {
  every key: [u8] {
    not (one.entries.has(key) and other.entries.has(key))
      and whole.entries.value_of(key)
        == (one.entries.value_of(key) else other.entries.value_of(key))
      and not (one.span.covers(key) and other.span.covers(key))
      and whole.span.covers(key) == (one.span.covers(key) or other.span.covers(key))
  }
}

// If this leaf is crowded, moves its keys from about `key` on into a new leaf, and returns that.
pub fn Leaf.split_if_crowded(edit self, key: Probe) -> Leaf? {
  claim never panics
  claim (result is not none)
    == ((old self).score() > old @tuning.threshold and (old @entries).has_two_keys())
  claim if result is none { identical(self, old self) }
  claim if result is some(upper) {
    @score() == 0 and upper.score() == 0 and upper.tuning == @tuning
  }

  claim if result is some(upper) {
    @span.low == old @span.low
      and @span.high == upper.span.low
      and upper.span.high == old @span.high
  }

  claim if result is some(upper) { are_halves_of(self, upper, old self) }

  if @pressure() is not :crowded or not @entries.has_two_keys() { return none }

  (fence, entries) = @entries.split_near(key)
  upper = Leaf { span: Span { low: fence, high: @span.high }, entries, tuning: @tuning }
  @span.high = fence
  @reset_score()
  upper
}

// Takes over the keys of a leaf that has retired next to this one.
pub fn Leaf.absorb(edit self, take retired: Leaf) {
  require @span.high == retired.span.low or retired.span.high == @span.low
  claim never panics
  claim @score() == 0 and are_halves_of(old self, retired, self)
  claim @tuning == old @tuning or @tuning == retired.tuning

  var upper = retired
  if upper.span.low.is_before(@span.low) { swap(edit self, edit upper) }
  @span.high = upper.span.high
  @entries.append(upper.span.low, take upper.entries)
  @reset_score()
}
