// Several threads at once, in the many orders that the simulator tries.

import cores
import splitmap { Handle, SplitMap, Tuning }

// One wait splits a leaf, so that reshaping overlaps the calls.
const restless = Tuning { threshold: 1, wait_points: 4, scan_points: 1, block_capacity: 2 }
const letters = ["a", "b", "c", "d"]

test "threads that count the same words each get their own totals"
    with SplitMap = splitmap.new(restless) {
  totals = simulate(only: [], () => cores.map([1, 2, 3], _ => {
    var words = Handle.new()
    List.filled_by(12, i => words.add(letters[i % 4], 1))
  })).flatten()

  for letter in 0..4 {
    expect List.filled_by(9, i => totals[4 * i + letter]).sorted() == [1, 2, 3, 4, 5, 6, 7, 8, 9]
  }

  var words = Handle.new()
  expect words.range("").entries() == letters.map(key => splitmap.Entry { key, value: 9 })
}
