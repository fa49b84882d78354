// The sorted entries of one section of a leaf, for one thread at a time.

import ./blocks { Block, any_holds, are_in_order, overhang_only_at_ends }
import ./fences { Fences }
import ./keys { Key, Probe, Span }
import ./places { Place, most_keys }

// A block is cut in two before it would have more entries than this, or than `most_keys`. Two is
// the least that leaves both halves with something in them.
pub type BlockCapacity = Int where it >= 2

// How many blocks a range read loads ahead of the one that it's copying.
const lookahead = 4

// What a call does to one key. An `add` that would overflow leaves the value as it is.
pub type Request = get | put(Int) | add(Int) | remove

// The value that a request leaves a key with, if it had `previous`.
pub spec fn value_after(request: Request, previous: Int?) -> Int? {
  match request {
    :get => previous
    :put(value) => value
    :add(amount) => {
      sum = (previous else 0) + amount
      if Int.min_value() <= sum <= Int.max_value() { sum } else { previous }
    }
    :remove => none
  }
}

// A place in one of a section's blocks.
pub data Spot { block: Size, place: Place }

// No section has this spot.
pub inline fn Spot.unknown() -> Spot { Spot { block: 1 << 56, place: 0 } }

// The value that a key had before a request, and where the key was found, if that took a search.
pub data Outcome { previous: Int?, found: Spot? }

// How many keys were counted, and where the count stopped. With no `end`, it passed the last block.
pub data Stretch { keys: Int, end: Key? }

// A B-tree of two levels, in which `blocks[i]` has the keys in part `i` of `fences`.
pub type Section { capacity: BlockCapacity, fences: Fences = Fences.new(), blocks: List<Block> }
  claim @blocks.size == @fences.parts() and @capacity <= most_keys
  claim every block in @blocks { block.keys.size > 0 or block.keys.places.used == 0 }
  claim every index, block in @blocks {
    every key: [u8] {
      if block.has(key) { @fences.part_for(key) == index }
    }
  }

// The value of a key, or none if it isn't here.
pub spec fn Section.value_of(self, key: [u8]) -> Int? {
  @blocks[@fences.part_for(key)].value_of(key)
}

pub spec fn Section.has(self, key: [u8]) -> Bool { @value_of(key) is not none }

// Whether this is `was`, except that `key` now has `value`.
pub spec fn Section.is_update_of(self, was: Section, key: [u8], value: Int?) -> Bool {
  every other: [u8] {
    @value_of(other) == if other == key { value } else { was.value_of(other) }
  }
}

pub spec fn Section.is_same_as(self, was: Section) -> Bool {
  every key: [u8] { @value_of(key) == was.value_of(key) }
}

// A block can be empty only if it's the only one. That's false partway through a merge.
pub spec fn Section.is_tidy(self) -> Bool {
  @blocks.size == 1 or every block in @blocks { block.keys.size > 0 }
}

pub fn Section.new(capacity: BlockCapacity) -> Section {
  claim result.is_tidy() and every key: [u8] { not result.has(key) }

  Section { capacity: min(capacity, most_keys), blocks: [Block.new()] }
}

// Carries out the request. It looks for the key at `guess` first, which may be anywhere.
pub inline fn Section.apply(edit self, key: Probe, guess: Spot, request: Request) -> Outcome {
  proved require @is_tidy()
  claim never panics except [Probe.lend_text]
  claim @is_tidy() and result.previous == (old self).value_of(key.bytes())
  claim @is_update_of(old self, key.bytes(), value_after(request, result.previous))

  if guess.block < @blocks.size and @blocks[guess.block].keys.places.has_in(guess.place, key) {
    return Outcome { previous: @apply_at(guess, request), found: none }
  }

  @search_and_apply(key, request)
}

// As a `simd` function it's never inlined, which keeps the path of a right guess short.
simd fn Section.search_and_apply(edit self, key: Probe, request: Request) -> Outcome {
  proved require @is_tidy()
  claim never panics except [Probe.lend_text]
  claim @is_tidy() and result.previous == (old self).value_of(key.bytes())
  claim @is_update_of(old self, key.bytes(), value_after(request, result.previous))

  block = @fences.part_of(key)
  if @blocks[block].keys.places.find(key) is some(place) {
    spot = Spot { block, place }
    return Outcome { previous: @apply_at(spot, request), found: spot }
  }

  if request is :put(value) | :add(value) { key.lend_text(text => @insert(block, text, value)) }
  Outcome { previous: none, found: none }
}

// Returns the value that was at `spot`.
inline fn Section.apply_at(edit self, spot: Spot, request: Request) -> Int {
  spec key = (old @blocks)[spot.block].keys.places.bytes_in(spot.place)

  proved require @is_tidy(), spot.block < @blocks.size
  proved require @blocks[spot.block].keys.places.is_held(spot.place)
  claim never panics
  claim @is_tidy() and (old self).value_of(key) == result
  claim @is_update_of(old self, key, value_after(request, result))

  proof blocks.found_by_place(@blocks[spot.block])
  if request is :add(amount) { return @blocks[spot.block].add(spot.place, amount) }

  previous = @blocks[spot.block].values.at(spot.place)
  if request is :put(value) { @blocks[spot.block].set(spot.place, value) }
  if request is :remove { @remove(spot.block, spot.place) }
  previous
}

// The size is counted and not stored, since a split would have to visit every block to mend it.
pub fn Section.size(self) -> Int { @blocks.sum(block => block.keys.size) }

pub fn Section.block_count(self) -> Size { @blocks.size }

pub fn Section.is_empty(self) -> Bool {
  claim never panics
  claim if result {
    every key: [u8] { not @has(key) }
  }

  claim if @is_tidy() and not result { @has(@first_key()) }

  @blocks.size == 1 and @blocks[0].keys.size == 0
}

pub spec fn Section.first_key(self) -> [u8] { @blocks[0].keys.bytes_at(0) }

// Returns a key that has half of the blocks below it.
pub fn Section.middle(self) -> Key { @fences.start_of(@blocks.size / 2) }

pub fn Section.has_two_keys(self) -> Bool {
  claim never panics
  claim if @is_tidy() {
    result == any key: [u8] {
      any later: [u8] { key < later and @has(key) and @has(later) }
    }
  }

  prove every block in @blocks {
    every rank in 0..block.keys.size { @has(block.keys.bytes_at(rank)) }
  }

  prove if @blocks.size > 1 and @is_tidy() {
    @blocks[0].keys.bytes_at(0) < @blocks[1].keys.bytes_at(0)
  }

  prove if @blocks[0].keys.size > 1 { @blocks[0].keys.bytes_at(0) < @blocks[0].keys.bytes_at(1) }
  @blocks.size > 1 or @blocks[0].keys.size > 1
}

// Removes and returns the entries from `key` on, with the first of their keys. The cut moves by one
// entry if it would leave either side empty.
pub fn Section.split_near(edit self, key: Probe) -> (Key, Section) {
  require @has_two_keys()
  proved require @is_tidy()
  claim never panics
  claim @is_tidy() and result.1.is_tidy()
  claim result.1.has(result.0.bytes()) and any kept: [u8] { @has(kept) }
  claim every other: [u8] {
    (@value_of(other), result.1.value_of(other))
      == if other < result.0.bytes() {
        ((old self).value_of(other), none)
      } else {
        (none, (old self).value_of(other))
      }
  }

  var index = @fences.part_of(key)
  var at = @blocks[index].keys.count_before(key)
  if index == 0 and at == 0 { at = 1 }
  if index == @blocks.size - 1 and at == @blocks[index].keys.size { at -= 1 }

  if 0 < at < @blocks[index].keys.size { @cut_block(index, at) }
  if at > 0 { index += 1 }

  spec whole = self
  upper = Section {
    capacity: @capacity,
    fences: @fences.split_off(index),
    blocks: @blocks.split_off(index),
  }

  // Otherwise each small leaf that's split off a large one would keep room for all of its blocks.
  @blocks.shrink_to_fit()
  spec first = upper.blocks[0].keys.bytes_at(0)
  prove @has(@blocks[0].keys.bytes_at(0)) and upper.has(first) and whole.blocks[index].has(first)
  prove whole.fences.part_for(first) == index
  prove every other: [u8] {
    if whole.blocks[index].has(other) { first <= other }
  }

  prove every other: [u8] {
    if whole.fences.part_for(other) > index { first < other }
  }

  prove every other: [u8] {
    if whole.fences.part_for(other) < index { other < first }
  }

  (Key.of(upper.blocks[0].keys.key_at(0)), upper)
}

// Adds the entries of `upper`. None of them is below `fence`, and all of this section's are.
pub fn Section.append(edit self, fence: Key, take upper: Section) {
  proved require @is_tidy(), upper.is_tidy()
  proved require every key: [u8] {
    if @has(key) { key < fence.bytes() }
  }

  proved require every key: [u8] {
    if upper.has(key) { key >= fence.bytes() }
  }

  claim never panics
  claim @is_tidy()
  claim every key: [u8] {
    @value_of(key) == (upper.value_of(key) else (old self).value_of(key))
  }

  seam = @blocks.size - 1
  prove seam == 0 or @has(@blocks[seam].keys.bytes_at(0))
  prove upper.blocks.size == 1 or upper.has(upper.blocks[0].keys.bytes_at(0))
  @fences.append(fence, take upper.fences)
  @blocks.append(take upper.blocks)
  @merge_if_sparse(seam)
}

// Returns how many blocks `blocks_for` would copy.
pub fn Section.width_of(self, span: Span) -> Int {
  (first, last) = @fences.parts_touched(span)
  last + 1 - first
}

// Counts keys from the start of `span`, a block at a time, until it has `wanted` or has passed the
// span's end.
pub fn Section.measure(self, span: Span, wanted: Int) -> Stretch {
  require not span.is_empty()
  claim never panics

  (first, last) = @fences.parts_touched(span)
  var index = first
  var counted = @blocks[first].keys.size - @blocks[first].keys.count_before(span.low.probe())
  while counted < wanted and index < last {
    index += 1
    counted += @blocks[index].keys.size
  }

  Stretch { keys: counted, end: @fences.end_of(index) }
}

// Starts to load the first blocks that `blocks_for` will copy.
pub fn Section.prefetch_for(self, span: Span) {
  claim never panics

  first = @fences.part_of(span.low.probe())
  for block in @blocks[first..].first_items(lookahead) { block.prefetch_for_copy() }
}

// Returns copies of the blocks that have the entries in `span`. The first may have some that are
// below it, and the last some that are above it.
pub fn Section.blocks_for(self, span: Span) -> List<Block> {
  require not span.is_empty()
  claim never panics
  claim not result.is_empty() and are_in_order(result) and overhang_only_at_ends(result, span)
  claim every key: [u8] {
    every value: Int {
      if any_holds(result, key, value) {
        @value_of(key) == value
      } else {
        not span.covers(key) or @value_of(key) != value
      }
    }
  }

  claim every block in result {
    every key: [u8] {
      if block.has(key) { @value_of(key) == block.value_of(key) }
    }
  }

  (first, last) = @fences.parts_touched(span)
  touched = @blocks[first..last + 1]
  copies = List.filled_by(touched.size, index => {
    if touched.get(index + lookahead) is some(ahead) { ahead.prefetch_for_copy() }
    touched[index]
  })

  prove every index, block in copies { identical(block, @blocks[first + index]) }

  copies
}

// Adds a new key, which belongs in the block at `first_index`.
fn Section.insert(edit self, first_index: Size, key: Str, value: Int) {
  proved require @is_tidy(), first_index == @fences.part_for(key.bytes), not @has(key.bytes)
  claim never panics
  claim @is_tidy() and @is_update_of(old self, key.bytes, value)

  var index = first_index, at = @blocks[first_index].keys.count_before(Probe.of(key))
  while @blocks[index].keys.size == @capacity or not @blocks[index].keys.places.has_room_for(key) {
    invariant @is_tidy() and @is_same_as(old self) and index == @fences.part_for(key.bytes)
    invariant at <= @blocks[index].keys.size and @blocks[index].keys.has_gap_for(at, key.bytes)

    size = @blocks[index].keys.size
    if size == 1 { return @insert_beside(index, at, key, value) }

    @cut_block(index, size / 2)
    if not Probe.of(key).is_before(@fences.start_of(index + 1)) {
      (index, at) = (index + 1, at - size / 2)
    }
  }

  @blocks[index].insert(at, key, value)
}

// Gives a key a block of its own, before or after a block of one key that it can't share.
fn Section.insert_beside(edit self, index: Size, at: Size, key: Str, value: Int) {
  proved require @is_tidy(), index == @fences.part_for(key.bytes), @blocks[index].keys.size == 1
  proved require at <= 1, @blocks[index].keys.has_gap_for(at, key.bytes)
  claim never panics
  claim @is_tidy() and @is_update_of(old self, key.bytes, value)

  other = @blocks[index].keys.key_at(0)
  prove @blocks[index].has(other.bytes)
  @fences.cut(index, if at == 0 { fence_between(key, other) } else { fence_between(other, key) })
  @blocks.insert(index + at, Block.new())
  @blocks[index + at].insert(0, key, value)
}

// Returns the shortest key that's above `lower` and isn't above `upper`.
fn fence_between(lower: [u8], upper: [u8]) -> Key {
  proved require lower < upper
  claim never panics
  claim lower < result.bytes() <= upper

  Key.of(upper[..lower.common_prefix(upper).size + 1])
}

fn Section.remove(edit self, index: Size, place: Size) {
  proved require @is_tidy(), index < @blocks.size, @blocks[index].keys.places.is_held(place)
  claim never panics
  claim @is_tidy()
  claim @is_update_of(old self, (old @blocks)[index].keys.places.bytes_in(place), none)

  proof blocks.found_by_place(@blocks[index])
  @blocks[index].remove(place)
  if index < @blocks.size - 1 { @merge_if_sparse(index) }
  if index > 0 { @merge_if_sparse(index - 1) }
}

// Moves a block's entries from `at` on into a new block after it.
fn Section.cut_block(edit self, index: Size, at: Size) {
  spec whole = (old @blocks)[index].keys

  require index < @blocks.size, 0 < at < @blocks[index].keys.size
  claim never panics
  claim @is_same_as(old self) and @blocks.size == old @blocks.size + 1
  claim if (old self).is_tidy() { @is_tidy() }
  claim @blocks[index].keys.size == at and @blocks[index + 1].keys.size == whole.size - at
  claim every rank in 0..at { @blocks[index].keys.bytes_at(rank) == whole.bytes_at(rank) }
  claim every rank in 0..whole.size - at {
    @blocks[index + 1].keys.bytes_at(rank) == whole.bytes_at(at + rank)
  }

  claim whole.bytes_at(at - 1) < @fences.starts[index + 1].bytes() <= whole.bytes_at(at)
  claim every key: [u8] {
    @fences.part_for(key)
      == (old @fences).part_for(key) + Int(key >= @fences.starts[index + 1].bytes())
  }

  edit lower = @blocks[index]
  prove lower.has(lower.keys.bytes_at(at - 1)) and lower.has(lower.keys.bytes_at(at))
  fence = fence_between(lower.keys.key_at(at - 1), lower.keys.key_at(at))
  upper = lower.part(at, lower.keys.size)
  lower = lower.part(0, at)
  @fences.cut(index, fence)
  @blocks.insert(index + 1, upper)
}

// Merges a block with the next if either is empty, or if together they fill at most half a block.
fn Section.merge_if_sparse(edit self, index: Size) {
  spec was = old @blocks

  proved require index + 1 < @blocks.size
  claim never panics
  claim @is_same_as(old self)
  claim if @blocks.size == was.size {
    identical(self, old self) and was[index].keys.size > 0 and was[index + 1].keys.size > 0
  } else {
    @blocks.size == was.size - 1
      and @blocks[index].keys.size == was[index].keys.size + was[index + 1].keys.size
      and every at, block in @blocks {
        at == index or block.keys.size == was[at + Int(at > index)].keys.size
      }
  }

  (lower, upper) = (@blocks[index].keys, @blocks[index + 1].keys)
  if lower.size == 0 or upper.size == 0 {
    _ = @blocks.remove(if lower.size == 0 { index } else { index + 1 })
  } else if lower.size + upper.size <= @capacity / 2 and lower.places.is_short_with(upper.places) {
    moved = @blocks.remove(index + 1)
    @blocks[index].append(moved)
  } else {
    return
  }

  @fences.merge(index)
}
