// Some entries that are next to each other in key order.

import ./block_keys { BlockKeys }
import ./keys { Span }
import ./places { most_keys }
import ./values { Values }

// Keys seldom change, so a copy of a block shares them, and they're copied only if they change
// meanwhile. Values change all the time, so each copy has its own. Counting a word then writes to
// just one cache line, and not to one that other cores search.
pub type Block { pub readonly keys: Frozen<BlockKeys>, pub readonly values: Values }
  claim every place in 0..most_keys {
    if @keys.places.is_held(place) { place < @values.items().size }
  }

pub spec fn Block.value_in(self, place: Int) -> Int { @values.items().get(place) else 0 }

// The value of a key, or none if it isn't here.
pub spec fn Block.value_of(self, key: [u8]) -> Int? {
  opaque

  claim (result is none) == (@keys.rank_of(key) is none)
  claim if @keys.rank_of(key) is some(rank) { result == @value_in(@keys.by_rank[rank]) }

  @value_in(@keys.by_rank[try @keys.rank_of(key)])
}

pub spec fn Block.has(self, key: [u8]) -> Bool { @value_of(key) is not none }

// Whether this is `was`, except that `key` now has `value`.
pub spec fn Block.is_update_of(self, was: Block, key: [u8], value: Int?) -> Bool {
  every other: [u8] {
    @value_of(other) == if other == key { value } else { was.value_of(other) }
  }
}

pub spec fn Block.comes_before(self, upper: Block) -> Bool {
  every key: [u8] {
    every later: [u8] {
      if @has(key) and upper.has(later) { key < later }
    }
  }
}

// A key's value is the one in its place.
pub proof fn found_by_place(block: Block) {
  claim every place in 0..most_keys {
    if block.keys.places.is_held(place) {
      block.value_of(block.keys.places.bytes_in(place)) == block.value_in(place)
    }
  }

  claim every later in 0..most_keys {
    every place in 0..later {
      if block.keys.places.is_held(place) and block.keys.places.is_held(later) {
        block.keys.places.bytes_in(place) != block.keys.places.bytes_in(later)
      }
    }
  }
}

pub fn Block.new() -> Block {
  claim result.keys.size == 0 and result.keys.places.used == 0

  Block { keys: Frozen.of(BlockKeys.new()), values: Values.new() }
}

// Adds a key that has `rank` keys before it.
pub fn Block.insert(edit self, rank: Size, key: Str, value: Int) {
  proved require @keys.has_gap_for(rank, key.bytes)
  proved require rank <= @keys.size, @keys.places.has_room_for(key)
  claim never panics
  claim @is_update_of(old self, key.bytes, value) and @keys.size == old @keys.size + 1
  claim @keys.places.used == old @keys.places.used + 1
    and @keys.places.end == old @keys.places.end + key.size

  @values.start(@keys.edit_value(held => held.insert(rank, key)), value)
  proof { found_by_place(self) }
}

pub inline fn Block.set(edit self, place: Size, value: Int) {
  proved require @keys.places.is_held(place)
  claim never panics
  claim @is_update_of(old self, @keys.places.bytes_in(place), value) and identical(@keys, old @keys)

  @values.set(place, value)
}

// Adds to a value unless the sum doesn't fit in an Int, and returns what it was before.
pub inline fn Block.add(edit self, place: Size, amount: Int) -> Int {
  spec key = (old @keys).places.bytes_in(place)

  proved require @keys.places.is_held(place)
  claim never panics
  claim (old self).value_of(key) == result and identical(@keys, old @keys)
  claim @is_update_of(old self, key, result.checked_add(amount) else result)

  @values.add(place, amount)
}

pub fn Block.remove(edit self, place: Size) {
  proved require @keys.places.is_held(place)
  claim never panics
  claim @is_update_of(old self, (old @keys).places.bytes_in(place), none)
  claim @keys.size == old @keys.size - 1 and (@keys.size > 0 or @keys.places.used == 0)

  @keys.edit_value(held => held.remove(place))
  proof {
    found_by_place(old self)
    found_by_place(self)
  }

  if @keys.is_mostly_removed() { self = @part(0, @keys.size) }
}

// Returns a copy of the entries whose ranks are from `low` up to `high`.
pub fn Block.part(self, low: Size, high: Size) -> Block {
  proved require low <= high <= @keys.size
  claim never panics
  claim result.keys.size == high - low and result.keys.places.used == high - low
  claim result.keys.places.end <= @keys.places.end
  claim every rank in 0..high - low { result.keys.bytes_at(rank) == @keys.bytes_at(low + rank) }
  claim every key: [u8] {
    result.value_of(key)
      == if @keys.rank_of(key) is some(rank) and low <= rank < high { @value_of(key) } else { none }
  }

  (part, places) = @keys.part(low, high)
  Block { keys: Frozen.of(part), values: @values.gather(places) }
}

// Adds the entries of `upper`, which all come after these.
pub fn Block.append(edit self, upper: Block) {
  proved require @comes_before(upper)
  proved require @keys.size + upper.keys.size <= most_keys,
    @keys.places.is_short_with(upper.keys.places)
  claim never panics
  claim @keys.size == old @keys.size + upper.keys.size
  claim every key: [u8] {
    @value_of(key) == (upper.value_of(key) else (old self).value_of(key))
  }

  self = @part(0, @keys.size)
  for rank in 0..upper.keys.size {
    invariant @keys.size == old @keys.size + rank and @keys.places.used == @keys.size
    invariant @keys.places.end
      <= old @keys.places.end + upper.keys.bytes_below(rank, upper.keys.places.used)
    invariant every key: [u8] {
      @value_of(key)
        == if upper.keys.rank_of(key) is some(at) and at < rank {
          upper.value_of(key)
        } else {
          (old self).value_of(key)
        }
    }

    prove every at in 0..@keys.size { @has(@keys.bytes_at(at)) }
    proof block_keys.one_more_rank(upper.keys.value, rank, upper.keys.places.used)
    prove upper.has(upper.keys.bytes_at(rank))
    @insert(@keys.size, upper.keys.key_at(rank), upper.values.at(upper.keys.place_of(rank)))
  }
}

// Starts to load what copying the block reads.
pub inline fn Block.prefetch_for_copy(self) {
  @keys.prefetch_ranks()
  @values.prefetch()
}

// Whether every key of each block comes before all those of the later ones.
pub spec fn are_in_order(blocks: [Block]) -> Bool {
  every later in 0..blocks.size {
    every index in 0..later { blocks[index].comes_before(blocks[later]) }
  }
}

pub spec fn any_holds(blocks: [Block], key: [u8], value: Int) -> Bool {
  any block in blocks { block.value_of(key) == value }
}

// Whether only the first block has keys below `span`, and only the last has keys above it.
pub spec fn overhang_only_at_ends(blocks: [Block], span: Span) -> Bool {
  every index, block in blocks {
    every key: [u8] {
      if block.has(key) {
        (index == 0 or span.low.bytes() <= key)
          and (index == blocks.size - 1 or span.ends_after(key))
      }
    }
  }
}

// What holds of the blocks on each side of a fence in `span` holds of all of them together.
pub proof fn follow_each_other(lower: [Block], upper: [Block], span: Span, fence: [u8]) {
  require are_in_order(lower), overhang_only_at_ends(lower, span)
  require are_in_order(upper), overhang_only_at_ends(upper, span)
  require span.low.bytes() <= fence, span.ends_after(fence) or span.high?.bytes() == fence
  require every block in lower {
    every key: [u8] {
      if block.has(key) { key < fence }
    }
  }

  require every block in upper {
    every key: [u8] {
      if block.has(key) { fence <= key }
    }
  }

  claim are_in_order(lower + upper) and overhang_only_at_ends(lower + upper, span)
  claim every key: [u8] {
    every value: Int {
      any_holds(lower + upper, key, value)
        == (any_holds(lower, key, value) or any_holds(upper, key, value))
    }
  }
}
