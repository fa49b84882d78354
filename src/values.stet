// The values of one block. They take four bytes each, until one of them needs eight.

import hint

// A list grows by a cache line at a time, since doubling would leave a third of it unused.
const growth = 16

pub type Values = narrow(List<i32>) | wide(List<Int>)

pub fn Values.new() -> Values { :narrow([]) }

pub inline fn Values.size(self) -> Size {
  match self {
    :narrow(items) => items.size
    :wide(items) => items.size
  }
}

pub inline fn Values.at(self, at: Size) -> Int {
  match self {
    :narrow(items) => items[at]
    :wide(items) => items[at]
  }
}

pub fn Values.set(edit self, at: Size, value: Int) {
  if self is :narrow(items) and i32.of(value) is none { self = :wide(items.map(item => Int(item))) }
  match edit self {
    :narrow(items) => items[at] = i32(value)
    :wide(items) => items[at] = value
  }
}

// Adds to a value unless the sum doesn't fit in an Int, and returns what it was before.
//
// Another core usually has the value's cache line. Reading the value first would take two trips to
// that core, one to share the line and one to own it. So this adds in place, works back to the old
// value, and only then checks whether the sum wrapped, in which case it starts again.
pub inline fn Values.add(edit self, at: Size, amount: Int) -> Int {
  if edit self is :narrow(items) and i32.of(amount) is some(step) {
    items[at] = items[at] +% step
    sum = read_late(items, at)
    previous = sum -% step
    if previous + amount == sum { return previous }
    items[at] = previous
  }

  previous = @at(at)
  if previous.checked_add(amount) is some(sum) { @set(at, sum) }
  previous
}

// The remainder changes no index. It takes long enough that the processor can't start this read
// ahead of the write before it, and as a separate call the compiler can't merge the two.
fn read_late(items: [i32], at: Size) -> i32 {
  hint.no_inline()
  items[at % items.size]
}

pub fn Values.insert(edit self, at: Size, value: Int) {
  match edit self {
    :narrow(items) => {
      if items.size % growth == 0 { items.reserve_exact(growth) }
      items.insert(at, 0)
    }
    :wide(items) => items.insert(at, 0)
  }

  @set(at, value)
}

pub fn Values.remove(edit self, at: Size) {
  match edit self {
    :narrow(items) => _ = items.remove(at)
    :wide(items) => _ = items.remove(at)
  }
}

// Returns a copy of the values from `low` up to `high`.
pub inline fn Values.part(self, low: Size, high: Size) -> Values {
  match self {
    :narrow(items) => {
      var part = List<i32>()
      part.reserve_exact((high - low).round_up(growth))
      part.extend(items[low..high])
      :narrow(part)
    }
    :wide(items) => :wide(items[low..high])
  }
}

// Lends `visit` each value, with its place.
pub inline fn Values.each<E>(self, visit: fn(Size, Int) fails E) fails E {
  match self {
    :narrow(items) => for at, item in items { visit(at, item) }
    :wide(items) => for at, item in items { visit(at, item) }
  }
}
