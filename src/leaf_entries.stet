// The entries of one leaf, in sections of a limited size.
//
// A leaf only splits where threads wait, so it can grow without limit. Adding or removing a block
// moves those after it, and this keeps that within one section. Most leaves have just one.

import ./blocks { Block, any_holds, are_in_order, follow_each_other, overhang_only_at_ends }
import ./fences { Fences }
import ./keys { Key, Probe, Span }
import ./sections { BlockCapacity, Outcome, Request, Section, Spot, Stretch, value_after }

// `sections[i]` has the keys in part `i` of `fences`. One with more than `most_blocks` is cut.
pub type LeafEntries { most_blocks: Size, fences: Fences = Fences.new(), sections: List<Section> }
  claim @sections.size == @fences.parts() and @most_blocks >= 2
  claim every section in @sections { section.is_tidy() }
  claim every index, section in @sections {
    every key: [u8] {
      if section.has(key) { @fences.part_for(key) == index }
    }
  }

// The value of a key, or none if it isn't here. A leaf's claims are all in terms of this.
pub spec fn LeafEntries.value_of(self, key: [u8]) -> Int? {
  @sections[@fences.part_for(key)].value_of(key)
}

pub spec fn LeafEntries.has(self, key: [u8]) -> Bool { @value_of(key) is not none }

// Whether these are `was`, except that `key` now has `value`.
pub spec fn LeafEntries.is_update_of(self, was: LeafEntries, key: [u8], value: Int?) -> Bool {
  every other: [u8] {
    @value_of(other) == if other == key { value } else { was.value_of(other) }
  }
}

spec fn LeafEntries.is_same_as(self, was: LeafEntries) -> Bool {
  every key: [u8] { @value_of(key) == was.value_of(key) }
}

// A section can be empty only if it's the only one. That's false partway through a merge.
pub spec fn LeafEntries.is_tidy(self) -> Bool {
  @sections.size == 1 or every section in @sections { not section.is_empty() }
}

// The default is as many blocks as a hint can tell apart.
pub fn LeafEntries.new(capacity: BlockCapacity, most_blocks: Size = 1024) -> LeafEntries {
  proved require most_blocks >= 2
  claim result.is_tidy() and every key: [u8] { not result.has(key) }

  LeafEntries { most_blocks, sections: [Section.new(capacity)] }
}

// Carries out the request. `guess`, and the spot that's found, are within the key's section.
pub inline fn LeafEntries.apply(edit self, key: Probe, guess: Spot, request: Request) -> Outcome {
  proved require @is_tidy()
  claim never panics except [Probe.lend_text]
  claim @is_tidy() and result.previous == (old self).value_of(key.bytes())
  claim @is_update_of(old self, key.bytes(), value_after(request, result.previous))

  index = if @sections.size == 1 { 0 } else { @fences.part_of(key) }
  outcome = @sections[index].apply(key, guess, request)
  if outcome.previous is none {
    @cut_if_large(index)
  } else if request is :remove {
    if index < @sections.size - 1 { @merge_if_sparse(index) }
    if index > 0 { @merge_if_sparse(index - 1) }
  }

  outcome
}

pub fn LeafEntries.size(self) -> Int { @sections.sum(section => section.size()) }

pub fn LeafEntries.has_two_keys(self) -> Bool {
  claim never panics
  claim if @is_tidy() {
    result == any key: [u8] {
      any later: [u8] { key < later and @has(key) and @has(later) }
    }
  }

  prove every section in @sections { section.is_empty() or @has(section.first_key()) }
  prove if @sections.size > 1 and @is_tidy() { @sections[0].first_key() < @sections[1].first_key() }
  @sections.size > 1 or @sections[0].has_two_keys()
}

// Removes and returns the entries from `key` on, with the first of their keys. The cut moves by one
// entry if it would leave either side empty.
pub fn LeafEntries.split_near(edit self, key: Probe) -> (Key, LeafEntries) {
  proved require @is_tidy(), @has_two_keys()
  claim never panics
  claim @is_tidy() and result.1.is_tidy()
  claim result.1.has(result.0.bytes()) and any kept: [u8] { @has(kept) }
  claim every other: [u8] {
    (@value_of(other), result.1.value_of(other))
      == if other < result.0.bytes() {
        ((old self).value_of(other), none)
      } else {
        (none, (old self).value_of(other))
      }
  }

  // Once it has taken in its neighbors, the key's section has the entries on both sides of the cut.
  index = @merge_with_neighbors(@fences.part_of(key))
  @cut(index, key)
  fence = copy @fences.start_of(index + 1)
  var upper = @split_off(index + 1)
  prove @has(@sections[index].first_key())
  @cut_if_large(index)
  upper.cut_if_large(0)
  (fence, upper)
}

// Makes one section of the one at `index` and those on each side, and returns where that is.
fn LeafEntries.merge_with_neighbors(edit self, index: Size) -> Size {
  proved require @is_tidy(), @has_two_keys(), index < @sections.size
  claim never panics
  claim @is_tidy() and @is_same_as(old self)
  claim result < @sections.size and @sections[result].has_two_keys()

  if index < @sections.size - 1 { @merge(index) }
  if index == 0 { return 0 }
  @merge(index - 1)
  index - 1
}

// Removes and returns the sections from `index` on.
fn LeafEntries.split_off(edit self, index: Size) -> LeafEntries {
  proved require @is_tidy(), 0 < index < @sections.size
  claim never panics
  claim @is_tidy() and result.is_tidy() and @sections.size == index
  claim not @sections[index - 1].is_empty()
  claim every key: [u8] {
    (@value_of(key), result.value_of(key))
      == if key < (old @fences).starts[index].bytes() {
        ((old self).value_of(key), none)
      } else {
        (none, (old self).value_of(key))
      }
  }

  upper = LeafEntries {
    most_blocks: @most_blocks,
    fences: @fences.split_off(index),
    sections: @sections.split_off(index),
  }

  // Otherwise each small leaf that's split off a large one would keep room for all of its sections.
  @sections.shrink_to_fit()
  upper
}

// Adds the entries of `upper`. None of them is below `fence`, and all of these are.
pub fn LeafEntries.append(edit self, fence: Key, take upper: LeafEntries) {
  proved require @is_tidy(), upper.is_tidy()
  proved require every key: [u8] {
    if @has(key) { key < fence.bytes() }
  }

  proved require every key: [u8] {
    if upper.has(key) { key >= fence.bytes() }
  }

  claim never panics
  claim @is_tidy()
  claim every key: [u8] {
    @value_of(key) == (upper.value_of(key) else (old self).value_of(key))
  }

  seam = @sections.size - 1
  prove seam == 0 or @has(@sections[seam].first_key())
  spec first = upper.sections[0].first_key()
  prove upper.sections.size == 1 or upper.sections[0].has(first)
  prove upper.sections.size == 1 or (upper.has(first) and upper.fences.part_for(first) == 0)
  @fences.append(fence, take upper.fences)
  @sections.append(take upper.sections)
  @merge_if_sparse(seam)
}

// Returns how many blocks `blocks_for` would copy.
pub fn LeafEntries.width_of(self, span: Span) -> Int {
  (first, last) = @fences.parts_touched(span)
  @sections[first..last + 1].sum(section => section.width_of(span))
}

// Counts keys from the start of `span` until it has `wanted`. It stops at the end of a section, so
// that it never holds the leaf's lock for long.
pub fn LeafEntries.measure(self, span: Span, wanted: Int) -> Stretch {
  require not span.is_empty()
  claim never panics

  index = @fences.part_of(span.low.probe())
  stretch = @sections[index].measure(span, wanted)
  Stretch { ..stretch, end: stretch.end else @fences.end_of(index) }
}

// Starts to load the first blocks that `blocks_for` will copy.
pub fn LeafEntries.prefetch_for(self, span: Span) {
  claim never panics

  @sections[@fences.part_of(span.low.probe())].prefetch_for(span)
}

// Returns copies of the blocks that have the entries in `span`. The first may have some that are
// below it, and the last some that are above it.
pub fn LeafEntries.blocks_for(self, span: Span) -> List<Block> {
  require not span.is_empty()
  claim never panics
  claim not result.is_empty() and are_in_order(result) and overhang_only_at_ends(result, span)
  claim every key: [u8] {
    every value: Int {
      if any_holds(result, key, value) {
        @value_of(key) == value
      } else {
        not span.covers(key) or @value_of(key) != value
      }
    }
  }

  claim every block in result {
    every key: [u8] {
      if block.has(key) { @value_of(key) == block.value_of(key) }
    }
  }

  (first, last) = @fences.parts_touched(span)
  var blocks = @sections[first].blocks_for(span)
  for index in first + 1..last + 1 {
    invariant not blocks.is_empty() and are_in_order(blocks) and overhang_only_at_ends(blocks, span)
    invariant every block in blocks {
      every key: [u8] {
        if block.has(key) {
          @fences.part_for(key) < index and @value_of(key) == block.value_of(key)
        }
      }
    }

    invariant every key: [u8] {
      if span.covers(key) and @fences.part_for(key) < index and @value_of(key) is some(value) {
        any_holds(blocks, key, value)
      }
    }

    more = @sections[index].blocks_for(span)
    prove every block in more {
      every key: [u8] {
        if block.has(key) { @sections[index].has(key) and @fences.part_for(key) == index }
      }
    }

    proof follow_each_other(blocks, more, span, @fences.starts[index].bytes())
    blocks.append(more)
  }

  blocks
}

fn LeafEntries.cut_if_large(edit self, index: Size) {
  proved require @is_tidy(), index < @sections.size
  claim never panics
  claim @is_tidy() and @is_same_as(old self)

  if @sections[index].block_count() <= @most_blocks { return }
  middle = @sections[index].middle()
  @cut(index, middle.probe())
}

// Moves a section's entries from about `key` on into a new section after it.
fn LeafEntries.cut(edit self, index: Size, key: Probe) {
  proved require @is_tidy(), index < @sections.size, @sections[index].has_two_keys()
  claim never panics
  claim @is_tidy() and @is_same_as(old self) and @sections.size == old @sections.size + 1
  claim @has(@fences.starts[index + 1].bytes())

  (fence, upper) = @sections[index].split_near(key)
  @fences.cut(index, fence)
  @sections.insert(index + 1, upper)
}

// Merges a section with the next if either is empty, or if together they'd be at most half full.
fn LeafEntries.merge_if_sparse(edit self, index: Size) {
  proved require index + 1 < @sections.size
  claim never panics
  claim @is_same_as(old self)
  claim if @sections.size == old @sections.size {
    identical(self, old self)
      and not @sections[index].is_empty()
      and not @sections[index + 1].is_empty()
  } else {
    @is_merge_of(old self, index)
  }

  (lower, upper) = (@sections[index], @sections[index + 1])
  blocks = lower.block_count() + upper.block_count()
  if lower.is_empty() or upper.is_empty() or blocks <= @most_blocks / 2 { @merge(index) }
}

// Whether the section at `index` stands for two of `was`, and the others are as they were.
spec fn LeafEntries.is_merge_of(self, was: LeafEntries, index: Int) -> Bool {
  0 <= index < @sections.size
    and @sections.size == was.sections.size - 1
    and @sections[index].is_empty()
      == (was.sections[index].is_empty() and was.sections[index + 1].is_empty())
    and every at, section in @sections {
      at == index or identical(section, was.sections[at + Int(at > index)])
    }
}

// Makes one section of the one at `index` and the next.
fn LeafEntries.merge(edit self, index: Size) {
  proved require index + 1 < @sections.size
  claim never panics
  claim @is_same_as(old self) and @is_merge_of(old self, index)
  claim if (old self).is_tidy() { @is_tidy() and @sections[index].has_two_keys() }

  spec one = @sections[index].first_key()
  spec other = @sections[index + 1].first_key()
  prove if @is_tidy() { @has(one) and @has(other) and one < other }
  upper = @sections.remove(index + 1)
  @sections[index].append(@fences.start_of(index + 1), upper)
  @fences.merge(index)
}
