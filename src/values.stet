// The values of one block, by their keys' places. They take four bytes each, until one of them
// needs eight.

// The values grow by a cache line at a time, since doubling would leave a third of them unused.
const growth = 16

// Once there's a `wide` list, it has the values and `narrow` is empty. This isn't a variant,
// because editing one can write its whole header back, to a cache line that other cores are
// reading.
pub type Values { narrow: List<i32> = [], wide: Box<List<Int>>? = none }
  claim @wide is none or @narrow.is_empty()

// The values as a plain list, which may end with some spare ones.
pub spec fn Values.items(self) -> [Int] {
  if @wide is some(wide) { wide.value } else { @narrow.map(n => Int(n)) }
}

pub fn Values.new() -> Values { Values {} }

pub inline fn Values.at(self, at: Size) -> Int {
  proved require at < @items().size
  claim never panics
  claim @items().get(at) == result

  if at < @narrow.size { return @narrow[at] }
  wide = @wide else panic("every key has a value")
  wide.value[at]
}

pub fn Values.set(edit self, at: Size, value: Int) {
  proved require at < @items().size
  claim never panics
  claim at < @items().size and @items() == (old self).items().with_item_at(at, value)

  if @wide is none and i32.of(value) is none { @wide = Box.of(@narrow.take().map(n => Int(n))) }
  if edit @wide is some(wide) { wide.value[at] = value } else { @narrow[at] = i32(value) }
}

// Adds to a value unless the sum doesn't fit in an Int, and returns what it was before.
//
// Another core usually has the value's cache line. Reading the value first would take two trips to
// that core, one to share the line and one to own it. So this adds in place, works back to the old
// value, and only then checks whether the sum wrapped, in which case it starts again.
pub inline fn Values.add(edit self, at: Size, amount: Int) -> Int {
  proved require at < @items().size
  claim never panics
  claim (old self).items().get(at) == result
  claim if Int.min_value() <= result + amount <= Int.max_value() {
    @items() == (old self).items().with_item_at(at, result + amount)
  } else {
    @items() == (old self).items()
  }

  if at < @narrow.size and i32.of(amount) is some(step) {
    @narrow[at] = @narrow[at] +% step
    sum = read_late(@narrow, at)
    previous = sum -% step
    if previous + amount == sum { return previous }
    @narrow[at] = previous
  }

  previous = @at(at)
  if previous.checked_add(amount) is some(sum) { @set(at, sum) }
  previous
}

// The remainder changes no index. It keeps the compiler from merging this read with the write
// before it, and takes long enough that the processor can't start the read first.
inline fn read_late(items: [i32], at: Size) -> i32 { items[at % items.size] }

pub inline fn Values.prefetch(self) {
  for at in 0..@narrow.size by growth { @narrow.prefetch(at) }
}

// Sets the value of a new key, whose place may be the next after the last.
pub fn Values.start(edit self, at: Size, value: Int) {
  proved require at < 256
  claim never panics
  claim @items().get(at) == value
  claim every other, was in (old self).items() { other == at or @items().get(other) == was }

  if edit @wide is some(wide) { wide.value.grow_to(at + 1, 0) } else { @make_room(at + 1) }
  @set(at, value)
}

// Spare items are added now, so that the list's size, which other cores read, seldom changes.
fn Values.make_room(edit self, size: Size) {
  proved require @wide is none

  if size <= @narrow.size { return }
  @narrow.reserve_exact(size.round_up(growth) - @narrow.size)
  @narrow.grow_to(size.round_up(growth), 0)
}

// Returns a copy of the values in `places`, in that order.
pub fn Values.gather(self, places: [u8]) -> Values {
  proved require every place in places { place < @items().size }
  claim never panics
  claim result.items().size >= places.size
  claim every at, place in places { @items().get(place) == result.items()[at] }

  var gathered = Values.new()
  gathered.make_room(places.size)
  for at, place in places { gathered.set(at, @at(place)) }
  gathered
}
