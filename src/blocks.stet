// Some entries that are next to each other in key order.

import ./block_keys { BlockKeys }
import ./values { Values }

// Keys seldom change, so a copy of a block shares them, and they're copied only if they change
// meanwhile. Values change all the time, so each copy has its own. Counting a word then writes to
// just one cache line, and not to one that other cores search.
pub type Block { pub readonly keys: Frozen<BlockKeys>, pub values: Values }

pub fn Block.new() -> Block {
  Block { keys: Frozen.of(BlockKeys.new()), values: Values.new() }
}

// Adds a key that has `rank` keys before it.
pub fn Block.insert(edit self, rank: Size, key: Str, value: Int) {
  @values.start(@keys.edit_value(held => held.insert(rank, key)), value)
}

pub fn Block.remove(edit self, place: Size) {
  @keys.edit_value(held => held.remove(place))
  if @keys.is_mostly_removed() { self = @part(0, @keys.size) }
}

// Returns a copy of the entries whose ranks are from `low` up to `high`.
pub fn Block.part(self, low: Size, high: Size) -> Block {
  (part, places) = @keys.part(low, high)
  Block { keys: Frozen.of(part), values: @values.gather(places) }
}

// Adds the entries of `upper`, which all come after these.
pub fn Block.append(edit self, upper: Block) {
  self = @part(0, @keys.size)
  upper.each(0, upper.keys.size, (key, value) => @insert(@keys.size, key, value))
}

// Lends `visit` the entries whose ranks are from `low` up to `high`.
pub inline fn Block.each<E>(self, low: Size, high: Size, visit: fn(Str, Int) fails E) fails E {
  held = @keys.value
  for rank in low..high {
    place = held.place_of(rank)
    visit(held.places.key_in(place), @values.at(place))
  }
}

// Starts to load what copying the block reads.
pub inline fn Block.prefetch_for_copy(self) {
  @keys.prefetch_ranks()
  @values.prefetch()
}
