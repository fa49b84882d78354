// Runs the map on real threads and real locks, which the simulated tests only model.

import cores
import splitmap { Handle, SplitMap, Tuning }

const writers = 6
const readers = 2
const stations = 40
const laps = 4000
const large_size = 2_000_000

// Each writer's keys are spread over the whole map, among the other writers'.
fn station_key(station: Int, writer: Int) -> Text { "{station.zero_pad(2)} {writer}" }

// Adds 1 to each of its stations in order. Between them it adds and removes a key of its own.
fn run_laps(writer: Int) {
  var words = Handle.new()
  for lap in 1..=laps {
    for station in 0..stations {
      key = station_key(station, writer)
      if words.add(key, 1) != lap { panic("an update of {key} was lost or repeated") }
      _ = words.add("total", 1)

      passing = "{key} has a visitor with a long name"
      if words.put(passing, lap) is not none or words.remove(passing) != lap {
        panic("{passing} was lost or repeated")
      }
    }
  }
}

// At any instant, a writer's counts fall by at most 1 from its first station to its last.
fn watch_laps() {
  var words = Handle.new()
  while (words.get("total") else 0) < writers * stations * laps {
    entries = words.range("", "total").entries()
    for i in 1..entries.size {
      if entries[i - 1].key >= entries[i].key { panic("a range wasn't sorted and distinct") }
    }

    for writer in 0..writers {
      counts = entries.filter(entry => entry.key.ends_with(" {writer}")).map(entry => entry.value)
      if counts.size != stations { panic("a range left out a key") }
      if not counts.reversed().is_sorted() or counts[0] - counts[stations - 1] > 1 {
        panic("a range mixed two instants: {counts}")
      }
    }
  }
}

fn check_ranges_while_reshaping(max_leaves: splitmap.LeafLimit) {
  tuning = Tuning {
    threshold: 40,
    sample_every: 1,
    wait_points: 100,
    block_capacity: 4,
    max_leaves,
  }

  with SplitMap = splitmap.new(tuning) {
    var words = Handle.new()
    for i in 0..stations * writers { _ = words.put(station_key(i / writers, i % writers), 0) }
    cores.each(writers + readers, n => if n < writers { run_laps(n) } else { watch_laps() })

    shape = splitmap.shape()
    if shape.splits == 0 or shape.joins == 0 { panic("the map was never reshaped") }
    Console.print("at most {max_leaves} leaves: {shape.splits} splits and {shape.joins} joins")
  }
}

// Four threads count each word once, in different orders, and then one reads them all.
fn check_large_vocabulary() {
  with SplitMap = splitmap.new() {
    strides = [1, large_size - 1, 7919, 104_729]
    cores.each(strides.size, n => {
      var words = Handle.new()
      for i in 0..large_size { _ = words.add((i * strides[n] % large_size).zero_pad(9), 1) }
    })

    var words = Handle.new(), seen = 0
    words.range("").each((word, count) => {
      if word != seen.zero_pad(9) or count != strides.size { panic("{word} has {count}") }
      seen += 1
    })

    if seen != large_size { panic("only {seen} words are left") }
  }
}

// With the default tuning, real waits have to split the leaves, and scans have to join them again.
fn check_default_tuning() {
  with SplitMap = splitmap.new() {
    keys = List.filled_by(stations, station => station_key(station, 0))
    var rounds = 0
    while splitmap.shape().leaves.size < 4 {
      rounds += 1
      if rounds > 200 { panic("threads that collide didn't split their leaf") }
      cores.each(4, _ => {
        var words = Handle.new()
        for i in 0..200_000 { _ = words.add(keys[i % stations], 1) }
      })
    }

    var words = Handle.new()
    for _ in 0..5000 { _ = words.range("") }
    if splitmap.shape().leaves.size > 1 { panic("leaves that were scanned together didn't join") }
  }
}

fn main() {
  check_ranges_while_reshaping(255)
  check_ranges_while_reshaping(4)
  check_large_vocabulary()
  check_default_tuning()
}
