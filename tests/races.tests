// Several threads at once, in the many orders that the simulator tries.

import cores
import splitmap { Handle, SplitMap }

test "threads that count one word each get their own total" with SplitMap = splitmap.new() {
  totals = simulate(only: [], () => cores.map([1, 2, 3], _ => {
    var words = Handle.new()
    List.filled_by(3, _ => words.add("heron", 1))
  }))

  expect totals.flatten().sorted() == [1, 2, 3, 4, 5, 6, 7, 8, 9]
}
