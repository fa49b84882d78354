// The entries of one leaf, in sections of a limited size.
//
// A leaf only splits where threads wait, so it can grow without limit. Adding or removing a block
// moves those after it, and this keeps that within one section. Most leaves have just one.

import ./blocks { Block, any_holds, are_in_order, overhang_only_at_ends }
import ./entries { BlockCapacity, Entries, Outcome, Request, Spot, value_after }
import ./fences { Fences }
import ./keys { Key, Probe, Span }

// `sections[i]` has the keys in part `i` of `fences`. One with more than `most_blocks` is cut.
pub type Sections { most_blocks: Size, fences: Fences = Fences.new(), sections: List<Entries> }
  claim @sections.size == @fences.parts() and @most_blocks >= 2
  claim every section in @sections { section.is_tidy() }
  claim every index, section in @sections {
    every key: [u8] {
      if section.has(key) { @fences.part_for(key) == index }
    }
  }

// The value of a key, or none if it isn't here. A leaf's claims are all in terms of this.
pub spec fn Sections.value_of(self, key: [u8]) -> Int? {
  @sections[@fences.part_for(key)].value_of(key)
}

pub spec fn Sections.has(self, key: [u8]) -> Bool { @value_of(key) is not none }

// Whether these are `was`, except that `key` now has `value`.
pub spec fn Sections.is_update_of(self, was: Sections, key: [u8], value: Int?) -> Bool {
  every other: [u8] {
    @value_of(other) == if other == key { value } else { was.value_of(other) }
  }
}

spec fn Sections.is_same_as(self, was: Sections) -> Bool {
  every key: [u8] { @value_of(key) == was.value_of(key) }
}

// A section can be empty only if it's the only one. That's false partway through a merge.
pub spec fn Sections.is_tidy(self) -> Bool {
  @sections.size == 1 or every section in @sections { not section.is_empty() }
}

// The default is as many blocks as a hint can tell apart.
pub fn Sections.new(capacity: BlockCapacity, most_blocks: Size = 1024) -> Sections {
  proved require most_blocks >= 2
  claim result.is_tidy() and every key: [u8] { not result.has(key) }

  Sections { most_blocks, sections: [Entries.new(capacity)] }
}

// Carries out the request. `guess`, and the spot that's found, are within the key's section.
pub inline fn Sections.apply(edit self, key: Probe, guess: Spot, request: Request) -> Outcome {
  proved require @is_tidy()
  claim never panics except [Probe.lend_text]
  claim @is_tidy() and result.previous == (old self).value_of(key.bytes())
  claim @is_update_of(old self, key.bytes(), value_after(request, result.previous))

  index = if @sections.size == 1 { 0 } else { @fences.part_of(key) }
  outcome = @sections[index].apply(key, guess, request)
  if outcome.previous is none {
    @cut_if_large(index)
  } else if request is :remove {
    if index < @sections.size - 1 { @merge_if_sparse(index) }
    if index > 0 { @merge_if_sparse(index - 1) }
  }

  outcome
}

pub fn Sections.size(self) -> Int { @sections.sum(section => section.size()) }

pub fn Sections.has_two_keys(self) -> Bool {
  claim never panics
  claim if @is_tidy() {
    result == any key: [u8] {
      any later: [u8] { key < later and @has(key) and @has(later) }
    }
  }

  @sections.size > 1 or @sections[0].has_two_keys()
}

// Removes and returns the entries from `key` on, with the first of their keys. The cut moves by one
// entry if it would leave either side empty.
pub fn Sections.split_near(edit self, key: Probe) -> (Key, Sections) {
  proved require @is_tidy(), @has_two_keys()
  claim never panics
  claim @is_tidy() and result.1.is_tidy()
  claim result.1.has(result.0.bytes()) and any kept: [u8] { @has(kept) }
  claim every other: [u8] {
    (@value_of(other), result.1.value_of(other))
      == if other < result.0.bytes() {
        ((old self).value_of(other), none)
      } else {
        (none, (old self).value_of(other))
      }
  }

  // Once it has taken in its neighbors, the key's section has the entries on both sides of the cut.
  var index = @fences.part_of(key)
  if index < @sections.size - 1 { @merge(index) }
  if index > 0 {
    index -= 1
    @merge(index)
  }

  @cut(index, key)
  fence = copy @fences.start_of(index + 1)
  var upper = Sections {
    most_blocks: @most_blocks,
    fences: @fences.split_off(index + 1),
    sections: @sections.split_off(index + 1),
  }

  // Otherwise each small leaf that's split off a large one would keep room for all of its sections.
  @sections.shrink_to_fit()
  @cut_if_large(index)
  upper.cut_if_large(0)
  (fence, upper)
}

// Adds the entries of `upper`. None of them is below `fence`, and all of these are.
pub fn Sections.append(edit self, fence: Key, take upper: Sections) {
  proved require @is_tidy(), upper.is_tidy()
  proved require every key: [u8] {
    if @has(key) { key < fence.bytes() }
  }

  proved require every key: [u8] {
    if upper.has(key) { key >= fence.bytes() }
  }

  claim never panics
  claim @is_tidy()
  claim every key: [u8] {
    @value_of(key) == (upper.value_of(key) else (old self).value_of(key))
  }

  seam = @sections.size - 1
  @fences.append(fence, take upper.fences)
  @sections.append(take upper.sections)
  @merge_if_sparse(seam)
}

// Starts to load the first blocks that `blocks_for` will copy.
pub fn Sections.prefetch_for(self, span: Span) {
  claim never panics

  @sections[@fences.part_of(span.low.probe())].prefetch_for(span)
}

// Returns copies of the blocks that have the entries in `span`. The first may have some that are
// below it, and the last some that are above it.
pub fn Sections.blocks_for(self, span: Span) -> List<Block> {
  require not span.is_empty()
  claim never panics
  claim not result.is_empty() and are_in_order(result) and overhang_only_at_ends(result, span)
  claim every key: [u8] {
    every value: Int {
      if any_holds(result, key, value) {
        @value_of(key) == value
      } else {
        not span.covers(key) or @value_of(key) != value
      }
    }
  }

  (first, last) = @fences.parts_touched(span)
  var blocks = @sections[first].blocks_for(span)
  for index in first + 1..last + 1 { blocks.append(@sections[index].blocks_for(span)) }
  blocks
}

fn Sections.cut_if_large(edit self, index: Size) {
  proved require @is_tidy(), index < @sections.size
  claim never panics
  claim @is_tidy() and @is_same_as(old self)

  if @sections[index].block_count() <= @most_blocks { return }
  middle = @sections[index].middle()
  @cut(index, middle.probe())
}

// Moves a section's entries from about `key` on into a new section after it.
fn Sections.cut(edit self, index: Size, key: Probe) {
  proved require @is_tidy(), index < @sections.size, @sections[index].has_two_keys()
  claim never panics
  claim @is_tidy() and @is_same_as(old self) and @sections.size == old @sections.size + 1

  (fence, upper) = @sections[index].split_near(key)
  @fences.cut(index, fence)
  @sections.insert(index + 1, upper)
}

// Merges a section with the next if either is empty, or if together they'd be at most half full.
fn Sections.merge_if_sparse(edit self, index: Size) {
  proved require index + 1 < @sections.size
  claim never panics
  claim @is_same_as(old self)

  (lower, upper) = (@sections[index], @sections[index + 1])
  blocks = lower.block_count() + upper.block_count()
  if lower.is_empty() or upper.is_empty() or blocks <= @most_blocks / 2 { @merge(index) }
}

// Makes one section of the one at `index` and the next.
fn Sections.merge(edit self, index: Size) {
  proved require index + 1 < @sections.size
  claim never panics
  claim @is_same_as(old self) and @sections.size == old @sections.size - 1

  upper = @sections.remove(index + 1)
  @sections[index].append(@fences.start_of(index + 1), upper)
  @fences.merge(index)
}
