// The answer to a range read.

import ./blocks { Block, any_holds, are_in_order, overhang_only_at_ends }
import ./keys { Span }

pub data Entry { key: Text, value: Int }

// The entries of a range as they stood at one instant, in the order of their keys' bytes. It holds
// no lock, and later updates don't change it. Its copies share its entries.
pub type Snapshot {
  blocks: Frozen<List<Block>>,
  // The rank where the range starts in the first block, and where it ends in the last.
  start: Size = 0,
  end: Size = 0,
}
  claim are_in_order(@blocks)
  claim @blocks.is_empty()
    or (@start <= @blocks[0].keys.size and @end <= @blocks[@blocks.size - 1].keys.size)
  claim @blocks.size != 1 or @start <= @end

// An entry as proofs see it.
pub spec data Pair { key: [u8], value: Int }

// The snapshot as a plain list. `each`, `entries` and `size` are proved to agree with it.
pub spec fn Snapshot.pairs(self) -> [Pair] {
  // The keys are sorted and distinct.
  claim are_ascending(result)

  @pairs_in_first(@blocks.size)
}

pub spec fn are_ascending(pairs: [Pair]) -> Bool {
  every later in 0..pairs.size {
    every at in 0..later { pairs[at].key < pairs[later].key }
  }
}

spec fn Snapshot.pairs_in_first(self, count: Int) -> [Pair] {
  require 0 <= count <= @blocks.size
  claim are_ascending(result)
  claim every pair in result {
    any index in 0..count { @shows(index, pair) }
  }

  claim every index in 0..count {
    every pair: Pair {
      if @shows(index, pair) { result.has(pair) }
    }
  }

  if count == 0 { [] } else { @pairs_in_first(count - 1) + @pairs_in(count - 1) }
}

spec fn Snapshot.pairs_in(self, index: Int) -> [Pair] {
  opaque

  require 0 <= index < @blocks.size
  claim result.size == @high_in(index) - @low_in(index)
  claim every at, pair in result { pair == pair_at(@blocks[index], @low_in(index) + at) }
  claim are_ascending(result)
  claim every pair in result { @shows(index, pair) }
  claim every pair: Pair {
    if @shows(index, pair) { result.has(pair) }
  } by {
    if @blocks[index].keys.rank_of(pair.key) is some(rank) {
      prove result[rank - @low_in(index)] == pair
    }
  }

  range_list(@low_in(index), @high_in(index)).map(rank => pair_at(@blocks[index], rank))
}

spec fn pair_at(block: Block, rank: Int) -> Pair {
  key = block.keys.bytes_at(rank)
  Pair { key, value: block.value_of(key) else 0 }
}

// Whether a block has this entry, at a rank that's in the range.
spec fn Snapshot.shows(self, index: Int, pair: Pair) -> Bool {
  0 <= index < @blocks.size
    and @blocks[index].value_of(pair.key) == pair.value
    and @blocks[index].keys.rank_of(pair.key) is some(rank)
    and @low_in(index) <= rank < @high_in(index)
}

spec fn Snapshot.low_in(self, index: Int) -> Int {
  if index == 0 { @start } else { 0 }
}

spec fn Snapshot.high_in(self, index: Int) -> Int {
  if 0 <= index < @blocks.size - 1 { @blocks[index].keys.size } else { @end }
}

pub fn empty() -> Snapshot {
  claim result.pairs().is_empty()

  Snapshot { blocks: Frozen.of([]) }
}

// Returns the entries of `blocks` that are in `span`.
pub fn of(take blocks: List<Block>, span: Span) -> Snapshot {
  require not blocks.is_empty()
  proved require are_in_order(blocks), overhang_only_at_ends(blocks, span)
  proved require span.ends_after(span.low.bytes())
  claim never panics
  claim every pair: Pair {
    result.pairs().has(pair) == (span.covers(pair.key) and any_holds(blocks, pair.key, pair.value))
  }

  claim every pair in result.pairs() { span.covers(pair.key) } by { prove result.pairs().has(pair) }

  last = blocks[blocks.size - 1].keys.value
  end = if span.high is some(high) { last.count_before(high.probe()) } else { last.size }
  Snapshot { start: blocks[0].keys.count_before(span.low.probe()), end, blocks: Frozen.of(blocks) }
}

// A snapshot that other reads of the same span can share. Its bounds are on a type because a port's
// callers don't see its methods' claims.
pub type Reading { pub readonly span: Span, pub readonly snapshot: Snapshot }
  claim every pair in @snapshot.pairs() { @span.covers(pair.key) }

pub fn Reading.new(span: Span, take snapshot: Snapshot) -> Reading {
  proved require every pair in snapshot.pairs() { span.covers(pair.key) }

  Reading { span, snapshot }
}

inline fn Snapshot.ranks_in(self, index: Size) -> (Size, Size) {
  end = if index == @blocks.size - 1 { @end } else { @blocks[index].keys.size }
  (if index == 0 { @start } else { 0 }, end)
}

pub fn Snapshot.size(self) -> Int {
  claim result == @pairs().size

  var size = 0
  for index in 0..@blocks.size {
    (low, high) = @ranks_in(index)
    size += high - low
  }

  size
}

// Returns the first `count` entries of `whole`, or all of them if there are fewer. It isn't a
// method, since the package's users could call one.
pub fn first_of(take whole: Snapshot, count: Int) -> Snapshot {
  require count > 0
  claim result.pairs() == whole.pairs()[..min(count, whole.pairs().size)]

  var left = count
  for index in 0..whole.blocks.size {
    invariant left > 0 and left == count - whole.pairs_in_first(index).size

    (low, high) = whole.ranks_in(index)
    proof first_pairs_come_first(whole, index + 1, whole.blocks.size)
    if left <= high - low { return whole.ending_at(index, low + left) }
    left -= high - low
  }

  whole
}

fn Snapshot.ending_at(take self, index: Size, end: Size) -> Snapshot {
  spec whole = old self

  proved require index < @blocks.size, @low_in(index) <= end <= @high_in(index)
  claim result.pairs()
    == whole.pairs_in_first(index) + whole.pairs_in(index)[..end - whole.low_in(index)]

  start = @start
  blocks = if index == @blocks.size - 1 { @blocks } else { Frozen.of(copy @blocks[..index + 1]) }
  shorter = Snapshot { blocks, start, end }
  proof begin_alike(whole, shorter, index)
  shorter
}

proof fn begin_alike(one: Snapshot, other: Snapshot, count: Int) {
  require 0 <= count < one.blocks.size, count < other.blocks.size, one.start == other.start
  require every index in 0..count { identical(one.blocks[index], other.blocks[index]) }
  claim one.pairs_in_first(count) == other.pairs_in_first(count)

  if count > 0 {
    begin_alike(one, other, count - 1)
    prove one.pairs_in(count - 1) == other.pairs_in(count - 1)
  }
}

// Lends each entry to `visit`, without allocating. It stops if `visit` fails.
pub fn Snapshot.each<E>(self, visit: fn(Str, Int) fails E) fails E {
  // It lends every pair, once and in order.
  claim before lend(key, value, _) {
    @pairs().get(lend.calls.size) == Pair { key: key.bytes, value }
  }

  claim if succeeds { lend.calls.size == @pairs().size }

  for index, block in @blocks {
    invariant lend.calls.size == @pairs_in_first(index).size

    @prefetch_after(index)
    (low, high) = @ranks_in(index)
    held = block.keys.value
    proof first_pairs_come_first(self, index + 1, @blocks.size)
    for rank in low..high {
      invariant lend.calls.size == @pairs_in_first(index).size + rank - low

      place = held.place_of(rank)
      prove @pairs_in(index)[rank - low] == pair_at(block, rank)
      lend(held.places.key_in(place), block.values.at(place), visit)
    }
  }
}

// A claim can't name the calls of `visit`, but it can name these.
inline fn lend<E>(key: Str, value: Int, visit: fn(Str, Int) fails E) fails E { visit(key, value) }

proof fn first_pairs_come_first(snapshot: Snapshot, fewer: Int, count: Int) {
  require 0 <= fewer <= count <= snapshot.blocks.size
  claim snapshot.pairs_in_first(fewer).is_prefix_of(snapshot.pairs_in_first(count))
}

// Returns a copy of the entries. It has its own loops, since a proof can't follow those of `each`
// into a closure.
pub fn Snapshot.entries(self) -> List<Entry> {
  claim never panics
  claim pairs_of(result) == @pairs()

  var entries = List<Entry>()
  for index, block in @blocks {
    @prefetch_after(index)
    (low, high) = @ranks_in(index)
    for rank in low..high {
      invariant pairs_of(entries) == @pairs_in_first(index) + @pairs_in(index)[..rank - low]

      value = block.values.at(block.keys.place_of(rank))
      entries.push(Entry { key: block.keys.key_at(rank), value })
    }
  }

  entries
}

pub spec fn pairs_of(entries: [Entry]) -> [Pair] {
  entries.map(entry => Pair { key: entry.key.bytes, value: entry.value })
}

// A block's text can't be fetched until the line that points to it has come.
inline fn Snapshot.prefetch_after(self, index: Size) {
  if @blocks.get(index + 2) is some(later) { later.keys.prefetch_offsets() }
  if @blocks.get(index + 1) is some(next) {
    next.keys.places.prefetch_text()
    next.values.prefetch()
  }
}
