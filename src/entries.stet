// The sorted entries of one leaf, for one thread at a time.

import ./keys { Key, Probe, Span }

// A block is cut in two when it has more entries than this. Two is the least that leaves both
// halves with something in them.
pub type BlockCapacity = Int where it >= 2

// What a call does to one key. An `add` that would overflow leaves the value as it is.
pub type Request = get | put(Int) | add(Int) | remove

// Keys seldom change, so snapshots share them, and they're copied only if they change meanwhile.
// Values change all the time, so a snapshot copies them. Counting a word then writes to just one
// cache line, and not to one that other cores search.
type Block { keys: Frozen<List<Key>>, values: List<Int> }

// A B-tree of two levels. `fences[i]` is above every key of `blocks[i]`, and no key of a later
// block is below it. There's always a block, and it can be empty only if it's the only one.
pub type Entries { capacity: BlockCapacity, fences: List<Key> = [], blocks: List<Block> }

pub fn Entries.new(capacity: BlockCapacity) -> Entries {
  Entries { capacity, blocks: [Block { keys: Frozen.of(List<Key>()), values: [] }] }
}

// Carries out the request, and returns the value that the key had before.
pub fn Entries.apply(edit self, key: Probe, request: Request) -> Int? {
  (index, at) = @locate(key)
  if at == @blocks[index].keys.size or key.is_before(@blocks[index].keys[at]) {
    if request is :put(value) | :add(value) { @insert(index, at, key, value) }
    return none
  }

  previous = @blocks[index].values[at]
  match request {
    :get => {}
    :put(value) => @blocks[index].values[at] = value
    :add(amount) => if previous.checked_add(amount) is some(sum) { @blocks[index].values[at] = sum }
    :remove => @remove(index, at)
  }

  previous
}

// The size is counted and not stored, since a split would have to visit every block to mend it.
pub fn Entries.size(self) -> Int { @blocks.sum(block => block.keys.size) }

pub fn Entries.has_two_keys(self) -> Bool { @blocks.size > 1 or @blocks[0].keys.size > 1 }

// Removes and returns the entries from `key` on, with the first of their keys. The cut moves by one
// entry if it would leave either side empty.
pub fn Entries.split_near(edit self, key: Probe) -> (Key, Entries) {
  require @has_two_keys()

  var (index, at) = @locate(key)
  if index == 0 and at == 0 { at = 1 }
  if index == @fences.size and at == @blocks[index].keys.size { at -= 1 }

  if 0 < at < @blocks[index].keys.size { @cut_block(index, at) }
  if at > 0 { index += 1 }

  upper = Entries {
    capacity: @capacity,
    fences: @fences.split_off(index),
    blocks: @blocks.split_off(index),
  }

  @fences.truncate(index - 1)

  // Otherwise each small leaf that's split off a large one would keep room for all of its blocks.
  @fences.shrink_to_fit()
  @blocks.shrink_to_fit()
  (upper.blocks[0].keys[0], upper)
}

// Adds the entries of `upper`. None of them is below `fence`, and all of these are.
pub fn Entries.append(edit self, fence: Key, take upper: Entries) {
  seam = @fences.size
  @fences.push(fence)
  @fences.append(take upper.fences)
  @blocks.append(take upper.blocks)
  @merge_if_sparse(seam)
}

// Returns the entries in `span`, in order.
pub fn Entries.pieces(self, span: Span) -> List<Piece> {
  require not span.is_empty()

  (first, last) = keys.parts_touched(@fences, span)
  List.filled_by(last + 1 - first, offset => {
    index = first + offset
    block = @blocks[index]
    var start = 0, end = block.keys.size
    if index == first {
      start = keys.count_before(block.keys.value, span.low.probe())
    }

    if index == last and span.high is some(high) {
      end = keys.count_before(block.keys.value, high.probe())
    }

    Piece { keys: block.keys, start, values: block.values[start..end] }
  })
}

// Returns the block where `key` belongs, and how many of that block's keys come before it.
inline fn Entries.locate(self, key: Probe) -> (Size, Size) {
  index = keys.count_through(@fences, key)
  block = @blocks[index]

  // The values load, a cache line at a time, while the keys are searched.
  for at in 0..block.values.size by 8 { block.values.prefetch(at) }
  (index, keys.count_before(block.keys.value, key))
}

fn Entries.insert(edit self, index: Size, at: Size, key: Probe, value: Int) {
  edit block = @blocks[index]
  key.lend_bytes(bytes => block.keys.edit_value(list => list.insert(at, Key.of(bytes))))
  block.values.insert(at, value)

  size = block.keys.size
  if size > @capacity { @cut_block(index, size / 2) }
}

fn Entries.remove(edit self, index: Size, at: Size) {
  edit block = @blocks[index]
  _ = block.keys.edit_value(list => list.remove(at))
  _ = block.values.remove(at)

  if index < @fences.size { @merge_if_sparse(index) }
  if index > 0 { @merge_if_sparse(index - 1) }
}

// Moves a block's entries from `at` on into a new block after it.
fn Entries.cut_block(edit self, index: Size, at: Size) {
  edit lower = @blocks[index]
  upper = Block {
    keys: Frozen.of(lower.keys.edit_value(list => list.split_off(at))),
    values: lower.values.split_off(at),
  }

  @fences.insert(index, upper.keys[0])
  @blocks.insert(index + 1, upper)
}

// Merges a block with the next if either is empty, or if together they fill at most half a block.
fn Entries.merge_if_sparse(edit self, index: Size) {
  (lower_size, upper_size) = (@blocks[index].keys.size, @blocks[index + 1].keys.size)
  if lower_size > 0 and upper_size > 0 and lower_size + upper_size > @capacity / 2 { return }

  _ = @fences.remove(index)
  upper = @blocks.remove(index + 1)
  edit lower = @blocks[index]
  lower.keys.edit_value(list => list.extend(upper.keys.value))
  lower.values.extend(upper.values)
}

// Some consecutive entries of a block, from its key at `start`. Later updates don't change it.
pub type Piece { keys: Frozen<List<Key>>, start: Size, values: List<Int> }

pub fn Piece.size(self) -> Int { @values.size }

pub inline fn Piece.each<E>(self, visit: fn(Key, Int) fails E) fails E {
  for at, value in @values { visit(@keys[@start + at], value) }
}
