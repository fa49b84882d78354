// Sorted keys that cut all keys into parts, and the search that finds a key's part.

import ./keys { Key, Probe, Span }
import ./packing

const ways = 8

// Part `i` has the keys from `starts[i]` up to the next start, and the first start is the lowest
// key. A search reads only `heads`, which has the first eight bytes of each start, and then padding
// so that it can always read `ways` of them.
pub type Fences { heads: List<u64>, pub readonly starts: List<Key> }
  claim not @starts.is_empty() and @starts[0].bytes().is_empty() and keys.are_sorted(@starts)
  claim @heads.size == @starts.size + ways - 1
  claim every at, head in @heads {
    head == if at < @starts.size { @starts[at].head } else { u64.max_value() }
  }

pub spec fn Fences.is_in_part(self, key: [u8], part: Int) -> Bool {
  0 <= part < @starts.size
    and @starts[part].bytes() <= key
    and (part + 1 == @starts.size or key < @starts[part + 1].bytes())
}

// The one part that has `key`.
pub spec fn Fences.part_for(self, key: [u8]) -> Int {
  opaque

  claim @is_in_part(key, result)
  claim every part, start in @starts { (part <= result) == (start.bytes() <= key) }

  @starts.find_last_where(start => start.bytes() <= key) else 0
}

// Returns fences with just one part.
pub fn Fences.new() -> Fences {
  claim result.parts() == 1

  Fences.of([Key.lowest()])
}

fn Fences.of(take starts: List<Key>) -> Fences {
  proved require not starts.is_empty(), starts[0].bytes().is_empty(), keys.are_sorted(starts)
  claim result.starts == starts

  heads = List.filled_by(starts.size + ways - 1, at => starts.get(at)?.head else u64.max_value())
  Fences { heads, starts }
}

pub inline fn Fences.parts(self) -> Size { @starts.size }

pub fn Fences.start_of(self, part: Size) -> read Key { @starts[part] }

// Returns where the next part starts, or none if this is the last.
pub fn Fences.end_of(self, part: Size) -> Key? { @starts.get(part + 1) }

// Each round reads its heads side by side, and no branch depends on them.
pub inline fn Fences.part_of(self, key: Probe) -> Size {
  claim never panics
  claim result == @part_for(key.bytes())

  // A head that differs from the key's decides their order.
  prove every start in @starts {
    (start.head >= key.head or start.bytes() < key.bytes())
      and (start.head <= key.head or key.bytes() < start.bytes())
  } by {
    // Packing keeps the order of keys.
    packing.keeps_order(start.bytes(), key.bytes())
  }

  var low = 0, size = @starts.size
  while size > ways {
    // The last head that isn't above the key's is in this window.
    invariant 0 <= low and 1 <= size and low + size <= @starts.size
    invariant @heads[low] <= key.head
    invariant low + size == @starts.size or key.head < @heads[low + size]

    size = size.ceil_div(ways)
    low = min(low + size * @count_passed(low, size, key.head), @starts.size - size)
  }

  part = min(low + @count_passed(low, 1, key.head), @starts.size - 1)
  if @heads[part] != key.head or not key.is_before(@starts[part]) { return part }
  keys.count_through(@starts[..part], key) - 1
}

// Returns how many of the seven heads after `low`, at intervals of `step`, aren't above `head`.
inline fn Fences.count_passed(self, low: Size, step: Size, head: u64) -> Size {
  proved require step >= 1, low + (ways - 1) * step < @heads.size
  claim never panics
  claim result < ways
  claim result == 0 or @heads[low + result * step] <= head
  claim result == ways - 1 or head < @heads[low + (result + 1) * step]

  window = @heads[low..low + (ways - 1) * step + 1]
  var passed = 0
  proof heads_rise(self)
  for way in 1..ways {
    invariant passed == way - 1 or head < @heads[low + (passed + 1) * step]

    passed += Int(window[way * step] <= head)
  }

  passed
}

proof fn heads_rise(fences: Fences) {
  claim every j in 0..fences.heads.size {
    every i in 0..j { fences.heads[i] <= fences.heads[j] }
  }

  prove every j in 0..fences.starts.size {
    every i in 0..j { fences.starts[i].head <= fences.starts[j].head }
  } by {
    packing.keeps_order(fences.starts[i].bytes(), fences.starts[j].bytes())
  }
}

// Returns the first and last of the parts that `span` touches.
pub fn Fences.parts_touched(self, span: Span) -> (Size, Size) {
  require not span.is_empty()
  claim never panics
  claim result.0 == @part_for(span.low.bytes()) and result.0 <= result.1 < @parts()
  claim span.ends_after(@starts[result.1].bytes()) or span.high == @starts[result.1]
  claim result.1 + 1 == @parts() or not span.ends_after(@starts[result.1 + 1].bytes())

  first = @part_of(span.low.probe())
  high = span.high else return (first, @parts() - 1)
  last = @part_of(high.probe())
  (first, last - Int(@heads[last] == high.head and @starts[last] == high))
}

// Cuts a part in two, so that the one after it begins at `start`.
pub fn Fences.cut(edit self, part: Size, take start: Key) {
  proved require part == @part_for(start.bytes())
  claim never panics
  claim every key: [u8] {
    @part_for(key) == (old self).part_for(key) + Int(key >= start.bytes())
  }

  claim @starts == (old @starts)[..part + 1] + [start] + (old @starts)[part + 1..]

  @heads.insert(part + 1, start.head)
  @starts.insert(part + 1, start)
}

// Makes one part of `part` and the one after it.
pub fn Fences.merge(edit self, part: Size) {
  proved require part + 1 < @parts()
  claim never panics
  claim part + 1 < old @starts.size and @starts == (old @starts).without(part + 1)
  claim every key: [u8] {
    was = (old self).part_for(key)
    @part_for(key) == was - Int(was > part)
  }

  _ = @starts.remove(part + 1)
  _ = @heads.remove(part + 1)
}

// Removes and returns the parts from `part` on. The first of those then starts at the lowest key.
pub fn Fences.split_off(edit self, part: Size) -> Fences {
  require 0 < part < @parts()
  claim never panics
  claim @starts == (old @starts)[..part]
  claim result.starts[1..] == (old @starts)[part + 1..]
  claim every key: [u8] {
    was = (old self).part_for(key)
    @part_for(key) == min(was, part - 1) and result.part_for(key) == max(was - part, 0)
  }

  var upper = Fences { heads: @heads.split_off(part), starts: @starts.split_off(part) }
  (upper.heads[0], upper.starts[0]) = (0, Key.lowest())
  @heads.grow_by(ways - 1, u64.max_value())

  // Otherwise each small leaf that's split off a large one would keep room for all of its parts.
  @heads.shrink_to_fit()
  @starts.shrink_to_fit()
  upper
}

// Adds the parts of `upper`, with the first of them beginning at `start`.
pub fn Fences.append(edit self, take start: Key, take upper: Fences) {
  proved require @starts[@starts.size - 1].bytes() <= start.bytes()
  proved require upper.parts() == 1 or start.bytes() <= upper.starts[1].bytes()
  claim never panics
  claim every key: [u8] {
    @part_for(key)
      == if key < start.bytes() {
        (old self).part_for(key)
      } else {
        (old self).parts() + upper.part_for(key)
      }
  }

  claim @starts == old @starts + [start] + upper.starts[1..]

  seam = @parts()
  @heads.truncate(seam)
  @heads.append(take upper.heads)
  @starts.append(take upper.starts)
  @heads[seam] = start.head
  @starts[seam] = start
}
