// Sorted keys that cut all keys into parts, and the search that finds a key's part.

import ./keys { Key, Probe, Span }

const ways = 8

// Part `i` has the keys from `starts[i]` up to the next start, and the first start is the lowest
// key. A search reads only `heads`, which has the first eight bytes of each start, and then padding
// so that it can always read `ways` of them.
pub type Fences { heads: List<u64>, starts: List<Key> }

// Returns fences with just one part.
pub fn Fences.new() -> Fences { Fences.of([Key.lowest()]) }

fn Fences.of(take starts: List<Key>) -> Fences {
  heads = List.filled_by(starts.size + ways - 1, at => starts.get(at)?.head else u64.max_value())
  Fences { heads, starts }
}

pub inline fn Fences.parts(self) -> Size { @starts.size }

pub fn Fences.start_of(self, part: Size) -> read Key { @starts[part] }

// Each round reads its heads side by side, and no branch depends on them.
pub inline fn Fences.part_of(self, key: Probe) -> Size {
  var low = 0, size = @starts.size
  while size > ways {
    size = size.ceil_div(ways)
    low = min(low + size * @count_passed(low, size, key.head), @starts.size - size)
  }

  part = min(low + @count_passed(low, 1, key.head), @starts.size - 1)
  if @heads[part] != key.head or not key.is_before(@starts[part]) { return part }
  keys.count_through(@starts[..part], key) - 1
}

// Returns how many of the seven heads after `low`, at intervals of `step`, aren't above `head`.
inline fn Fences.count_passed(self, low: Size, step: Size, head: u64) -> Size {
  window = @heads[low..low + (ways - 1) * step + 1]
  var passed = 0
  for way in 1..ways { passed += Int(window[way * step] <= head) }
  passed
}

// Returns the first and last of the parts that `span` touches.
pub fn Fences.parts_touched(self, span: Span) -> (Size, Size) {
  require not span.is_empty()

  first = @part_of(span.low.probe())
  high = span.high else return (first, @parts() - 1)
  last = @part_of(high.probe())
  (first, last - Int(@heads[last] == high.head and @starts[last] == high))
}

// Cuts a part in two, so that the one after it begins at `start`.
pub fn Fences.cut(edit self, part: Size, take start: Key) {
  @heads.insert(part + 1, start.head)
  @starts.insert(part + 1, start)
}

// Makes one part of `part` and the one after it.
pub fn Fences.merge(edit self, part: Size) {
  _ = @starts.remove(part + 1)
  _ = @heads.remove(part + 1)
}

// Removes and returns the parts from `part` on. The first of those then starts at the lowest key.
pub fn Fences.split_off(edit self, part: Size) -> Fences {
  require 0 < part < @parts()

  var upper = Fences { heads: @heads.split_off(part), starts: @starts.split_off(part) }
  (upper.heads[0], upper.starts[0]) = (0, Key.lowest())
  @heads.grow_by(ways - 1, u64.max_value())

  // Otherwise each small leaf that's split off a large one would keep room for all of its parts.
  @heads.shrink_to_fit()
  @starts.shrink_to_fit()
  upper
}

// Adds the parts of `upper`, with the first of them beginning at `start`.
pub fn Fences.append(edit self, take start: Key, take upper: Fences) {
  seam = @parts()
  @heads.truncate(seam)
  @heads.append(take upper.heads)
  @starts.append(take upper.starts)
  @heads[seam] = start.head
  @starts[seam] = start
}
