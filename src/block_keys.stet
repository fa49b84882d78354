// The keys of one block. Each has a *place*, in the order that they arrived, and a *rank* in the
// order of their bytes.

import ./keys { Probe }
import ./places { Count, Places, most_keys }

pub type BlockKeys {
  // This comes first because lookups don't read it, and range reads write the count of references
  // that's next to it.
  pub readonly by_rank: [u8; most_keys] = [0; most_keys],
  pub readonly size: Count = 0,
  pub readonly places: Places = Places.new(),
}
  claim @size <= @places.used

  // The ranks lead to the keys that are held, each once and in order.
  claim every rank in 0..@size { @places.is_held(@by_rank[rank]) }
  claim every place in 0..most_keys {
    if @places.is_held(place) {
      any rank in 0..@size { @by_rank[rank] == place }
    }
  }

  claim every later in 0..@size {
    every rank in 0..later {
      @places.bytes_in(@by_rank[rank]) < @places.bytes_in(@by_rank[later])
    }
  }

pub spec fn BlockKeys.bytes_at(self, rank: Int) -> [u8] {
  if 0 <= rank < @size { @places.bytes_in(@by_rank[rank]) } else { [] }
}

pub spec fn BlockKeys.rank_of(self, key: [u8]) -> Int? {
  opaque

  claim if result is some(rank) { 0 <= rank < @size and @bytes_at(rank) == key }
  claim every rank in 0..@size { (result == rank) == (@bytes_at(rank) == key) }

  range_list(0, @size).find_where(rank => @bytes_at(rank) == key)
}

// Whether `key` is new, and would have `rank` keys before it.
pub spec fn BlockKeys.has_gap_for(self, rank: Int, key: [u8]) -> Bool {
  every other in 0..@size {
    if other < rank { @bytes_at(other) < key } else { key < @bytes_at(other) }
  }
}

// How many bytes the keys below `rank` have, counting only those in the first `count` places.
pub spec fn BlockKeys.bytes_below(self, rank: Int, count: Int) -> Int {
  require 0 <= rank <= @size, 0 <= count <= @places.used
  claim 0 <= result <= @places.bytes_before(count)
  claim rank > 0 or result == 0

  if count == 0 { return 0 }
  is_below = any lower in 0..rank { @by_rank[lower] == count - 1 }
  @bytes_below(rank, count - 1) + if is_below { @places.bytes_in(count - 1).size } else { 0 }
}

pub proof fn one_more_rank(held: BlockKeys, rank: Int, count: Int) {
  require 0 <= rank < held.size, 0 <= count <= held.places.used
  claim held.bytes_below(rank + 1, count)
    == held.bytes_below(rank, count)
      + if held.by_rank[rank] < count { held.bytes_at(rank).size } else { 0 }

  if count > 0 { one_more_rank(held, rank, count - 1) }
}

pub fn BlockKeys.new() -> BlockKeys {
  claim result.size == 0 and result.places.used == 0

  BlockKeys {}
}

pub inline fn BlockKeys.place_of(self, rank: Size) -> Size { @by_rank[rank] }

pub inline fn BlockKeys.key_at(self, rank: Size) -> Str {
  proved require rank < @size
  claim never panics
  claim result.bytes == @bytes_at(rank)

  @places.key_in(@place_of(rank))
}

// Returns how many of the keys come before `key`.
pub fn BlockKeys.count_before(self, key: Probe) -> Size {
  claim never panics
  claim result <= @size
  claim every rank in 0..@size { (rank < result) == (@bytes_at(rank) < key.bytes()) }

  @places.prefetch_text()
  var low = 0, size: Size = @size
  while size > 0 {
    invariant 0 <= low and low + size <= @size
    invariant every rank in 0..low { @bytes_at(rank) < key.bytes() }
    invariant every rank in low + size..@size { @bytes_at(rank) >= key.bytes() }

    half = size / 2
    low += (size - half) * Int(@places.probe_in(@place_of(low + half)).precedes(key))
    size = half
  }

  low
}

pub inline fn BlockKeys.prefetch_ranks(self) { @by_rank.prefetch(0) }

// Starts to load all that a walk reads, apart from the text.
pub inline fn BlockKeys.prefetch_offsets(self) {
  for at in 0..most_keys by 64 { @by_rank.prefetch(at) }
  @places.prefetch_offsets()
}

// Returns whether at least half of the places are those of removed keys.
pub fn BlockKeys.is_mostly_removed(self) -> Bool { @places.used > 0 and 2 * @size <= @places.used }

// Adds a key that has `rank` keys before it, and returns its place.
pub fn BlockKeys.insert(edit self, rank: Size, key: Str) -> Size {
  require rank <= @size, @places.has_room_for(key)
  proved require @has_gap_for(rank, key.bytes)
  claim never panics
  claim @size == old @size + 1 and result == old @places.used
  claim @places.used == result + 1 and @places.end == old @places.end + key.size
  claim @places.holds(result, key.bytes) and @places.agrees_except_in(old @places, result)
  claim every at in 0..@size {
    @by_rank[at] == if at == rank { result } else { Int((old @by_rank)[at - Int(at > rank)]) }
  }

  place = @places.add(key)
  @by_rank.copy_items(rank, rank + 1, @size - rank)
  @by_rank[rank] = u8(place)
  @size += 1
  prove every at in 0..old @size { @by_rank[at + Int(at >= rank)] == (old @by_rank)[at] }
  place
}

pub fn BlockKeys.remove(edit self, place: Size) {
  proved require @places.is_held(place)
  claim never panics
  claim @size == old @size - 1
  claim not @places.is_held(place) and @places.agrees_except_in(old @places, place)

  rank = @by_rank[..@size].find(u8(place)) else panic("only a place that has a key is removed")
  @size -= 1
  @by_rank.copy_items(rank + 1, rank, @size - rank)
  @places.remove(place)
  prove every at in 0..@size { @by_rank[at] == (old @by_rank)[at + Int(at >= rank)] }
  prove every at in 0..old @size {
    at == rank or @by_rank[at - Int(at > rank)] == (old @by_rank)[at]
  }
}

// Returns a copy of the keys whose ranks are from `low` up to `high`, in the order that they
// arrived, along with the place that each has here.
pub fn BlockKeys.part(self, low: Size, high: Size) -> (BlockKeys, List<u8>) {
  require low <= high <= @size
  claim never panics
  claim result.0.size == high - low
    and result.0.places.used == high - low
    and result.1.size == high - low
  claim result.0.places.end <= @places.end and every place in result.1 { @places.is_held(place) }
  claim every rank in 0..high - low {
    result.0.bytes_at(rank) == @bytes_at(low + rank)
      and result.1[result.0.by_rank[rank]] == @by_rank[low + rank]
  }

  var new_ranks: [u8?; most_keys] = [none; most_keys], bytes = 0
  for rank in low..high {
    invariant 0 <= bytes <= (rank - low) * (1 << 48)
    invariant every done in low..rank { new_ranks[@by_rank[done]] == u8(done - low) }
    invariant every place in 0..most_keys {
      if new_ranks[place] is some(new) { low + new < rank and @by_rank[low + new] == place }
    }

    new_ranks[@place_of(rank)] = u8(rank - low)
    bytes += @key_at(rank).size
  }

  var by_rank = [u8(0); most_keys], kept = Places.with_room(bytes), sources = List<u8>()
  sources.reserve(high - low)
  for place in 0..@places.used {
    invariant kept.used == sources.size
      and kept.used <= place
      and kept.end <= @places.bytes_before(place)
    invariant every new in 0..high - low {
      if @by_rank[low + new] < place {
        kept.holds(by_rank[new], @bytes_at(low + new))
          and sources[by_rank[new]] == @by_rank[low + new]
      }
    }

    invariant every at, source in sources {
      source < place and new_ranks[source] is some(new) and by_rank[new] == at
    }

    rank = new_ranks[place] else continue
    by_rank[rank] = u8(kept.add_from(@places, place))
    sources.push(u8(place))
  }

  proof {
    pigeonhole_in_range(
      range_list(0, high - low),
      new => Int(by_rank.get(new) else 0),
      0,
      kept.used,
    )
    pigeonhole_in_range(
      sources,
      source => if new_ranks.get(source) is some(some(new)) { Int(new) } else { 0 },
      0,
      high - low,
    )
  }

  (BlockKeys { by_rank, size: high - low, places: kept }, sources)
}
