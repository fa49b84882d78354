// Runs the map on real threads and real locks, which the simulated tests only model.

import cores
import random
import splitmap { Batch, BatchFailure, Handle, SplitMap, Tuning }
import ./helpers { total }

const writers = 6
const readers = 2
const stations = 40
const laps = 4000
const large_size = 2_000_000
const restless = Tuning { threshold: 40, sample_every: 1, wait_points: 100, block_capacity: 4 }

// Each writer's keys are spread over the whole map, among the other writers'.
fn station_key(station: Int, writer: Int) -> Text { "{station.zero_pad(2)} {writer}" }

// Adds 1 to each of its stations in order. Between them it adds and removes a key of its own.
fn run_laps(writer: Int) {
  var words = Handle.new()
  for lap in 1..=laps {
    for station in 0..stations {
      key = station_key(station, writer)
      if words.add(key, 1) != lap { panic("an update of {key} was lost or repeated") }
      _ = words.add("total", 1)

      passing = "{key} has a visitor with a long name"
      if words.put(passing, lap) is not none or words.remove(passing) != lap {
        panic("{passing} was lost or repeated")
      }
    }
  }
}

// At any instant, a writer's counts fall by at most 1 from its first station to its last.
fn watch_laps() {
  var words = Handle.new()
  while (words.get("total") else 0) < writers * stations * laps {
    entries = words.range("", "total").entries()
    for i in 1..entries.size {
      if entries[i - 1].key >= entries[i].key { panic("a range wasn't sorted and distinct") }
    }

    for writer in 0..writers {
      counts = entries.filter(entry => entry.key.ends_with(" {writer}")).map(entry => entry.value)
      if counts.size != stations { panic("a range left out a key") }
      if not counts.reversed().is_sorted() or counts[0] - counts[stations - 1] > 1 {
        panic("a range mixed two instants: {counts}")
      }
    }
  }
}

fn check_ranges_while_reshaping(max_leaves: splitmap.LeafLimit) {
  with SplitMap = splitmap.new(Tuning { ..restless, max_leaves }) {
    var words = Handle.new()
    for i in 0..stations * writers { _ = words.put(station_key(i / writers, i % writers), 0) }
    cores.each(writers + readers, n => if n < writers { run_laps(n) } else { watch_laps() })
    check_was_reshaped(max_leaves)
  }
}

fn check_was_reshaped(max_leaves: Int) {
  shape = splitmap.shape()
  if shape.splits == 0 or shape.joins == 0 { panic("the map was never reshaped") }
  Console.print("at most {max_leaves} leaves: {shape.splits} splits and {shape.joins} joins")
}

// Four threads count each word once, in different orders, and then one reads them all.
fn check_large_vocabulary() {
  with SplitMap = splitmap.new() {
    strides = [1, large_size - 1, 7919, 104_729]
    cores.each(strides.size, n => {
      var words = Handle.new()
      for i in 0..large_size { _ = words.add((i * strides[n] % large_size).zero_pad(9), 1) }
    })

    var words = Handle.new(), seen = 0
    words.range("").each((word, count) => {
      if word != seen.zero_pad(9) or count != strides.size { panic("{word} has {count}") }
      seen += 1
    })

    if seen != large_size { panic("only {seen} words are left") }
  }
}

// With the default tuning, real waits have to split the leaves, and scans have to join them again.
fn check_default_tuning() {
  with SplitMap = splitmap.new() {
    keys = List.filled_by(stations, station => station_key(station, 0))
    var rounds = 0
    while splitmap.shape().leaves.size < 4 {
      rounds += 1
      if rounds > 200 { panic("threads that collide didn't split their leaf") }
      cores.each(4, _ => {
        var words = Handle.new()
        for i in 0..200_000 { _ = words.add(keys[i % stations], 1) }
      })
    }

    var words = Handle.new()
    for _ in 0..5000 { _ = words.range("") }
    if splitmap.shape().leaves.size > 1 { panic("leaves that were scanned together didn't join") }
  }
}

fn move_counts(keys: [Text], seed: Int) {
  var words = Handle.new(), rng = random.new(seed)
  for _ in 0..20_000 {
    var batch = Batch.new()
    batch.add(keys[rng.below(keys.size)], -1)
    batch.add(keys[rng.below(keys.size)], 1)
    _ = words.apply(batch)
  }

  _ = words.remove("moving {seed}")
}

fn are_counts_moving(edit words: Handle) -> Bool { words.with_prefix("moving").size() > 0 }

fn keep_failing(keys: [Text]) {
  var words = Handle.new(), rng = random.new(2)
  while are_counts_moving(edit words) {
    var batch = Batch.new()
    batch.put("ghost", 1)
    batch.add(keys[rng.below(keys.size)], 1)
    batch.check("ghost", none)
    _ = words.apply(batch) catch BatchFailure { position: 2, reason: :wrong_check(some(1)) } {
      continue
    }

    panic("a batch passed a wrong check")
  }
}

fn watch_total(keys: [Text]) {
  var words = Handle.new(), get_all = Batch.new()
  for key in keys { get_all.get(key) }
  while are_counts_moving(edit words) {
    if words.get("ghost") is not none { panic("a batch that failed was seen") }
    if total(edit words) != 100_000 { panic("a range saw part of a batch") }
    if words.apply(get_all).sum(value => value else panic("a key was lost")) != 100_000 {
      panic("a batch saw part of another")
    }
  }
}

fn check_batches_while_reshaping(max_leaves: splitmap.LeafLimit) {
  with SplitMap = splitmap.new(Tuning { ..restless, max_leaves }) {
    keys = List.filled_by(1000, n => n.zero_pad(3))
    var words = Handle.new()
    for key in keys { _ = words.put(key, 100) }
    for seed in 0..2 { _ = words.put("moving {seed}", 0) }
    cores.each(4, n => match n {
      0 | 1 => move_counts(keys, n)
      2 => keep_failing(keys)
      else => watch_total(keys)
    })

    if total(edit words) != 100_000 { panic("a batch was lost in part") }
    check_was_reshaped(max_leaves)
  }
}

// Returns how many keys it removed.
fn prune() -> Int {
  var words = Handle.new(), removed = 0
  for entry in words.range("").entries() {
    if entry.value != 1 { continue }
    var batch = Batch.new()
    batch.check(entry.key, 1)
    batch.remove(entry.key)
    answers = words.apply(batch) catch BatchFailure { position: 0, reason: :wrong_check(some(2)) } {
      continue
    }

    if answers != [1, 1] {
      panic("{entry.key} was removed after it had been counted again")
    }

    removed += 1
  }

  removed
}

fn check_pruning_while_counting() {
  with SplitMap = splitmap.new() {
    keys = List.filled_by(100_000, n => n.zero_pad(5))
    var words = Handle.new()
    for key in keys { _ = words.put(key, 1) }
    removed = cores
      .map([false, true], is_editor => {
        if is_editor { return prune() }
        var counts = Handle.new()
        for n in 0..keys.size { _ = counts.add(keys[n * 7919 % keys.size], 1) }
        0
      })
      .sum()

    if total(edit words) != 200_000 - removed { panic("pruning lost a count") }
    Console.print("{removed} keys were pruned")
  }
}

// Returns how many batches it applied.
fn count_by_tens(letter: Str, end: MonotonicTime) -> Int {
  var words = Handle.new(), rng = random.new(letter[0]), applied = 0
  while Clock.monotonic() < end {
    var batch = Batch.new()
    for _ in 0..10 { batch.add("{letter}{rng.below(1000)}", 1) }
    _ = words.apply(batch)
    applied += 1
  }

  applied
}

fn check_splitting_by_batches() {
  with SplitMap = splitmap.new() {
    letters = ["a", "g", "p", "t"]
    var words = Handle.new()
    for n in 0..4000 { _ = words.put("{letters[n / 1000]}{n % 1000}", 0) }
    end = Clock.monotonic() + 2s
    applied = cores.map(letters, letter => count_by_tens(letter, end)).sum()

    shape = splitmap.shape()
    if shape.splits == 0 { panic("batches that collide didn't split their leaf") }
    if total(edit words) != 10 * applied { panic("a batch was lost or repeated") }
    Console.print("{applied} batches of ten left {shape.leaves.size} leaves")
  }
}

const queue_size = 1000
const queue_moves = 200_000

// Each batch takes ten keys off the front of the queue, and puts ten on its end.
fn move_queue() {
  var words = Handle.new()
  for first in 0..queue_moves by 10 {
    var batch = Batch.new()
    for number in first..first + 10 {
      batch.remove(number.zero_pad(6))
      batch.put((number + queue_size).zero_pad(6), number + queue_size)
    }

    _ = words.apply(batch)
  }
}

fn watch_queue(limit: Int) {
  var words = Handle.new(), first = 0
  while first < queue_moves {
    numbers = words.range("", limit: limit).entries().map(entry => entry.value)
    if numbers.size != min(limit, queue_size) { panic("a page of {limit} had {numbers.size} keys") }
    if numbers[0] < first or numbers[0] % 10 != 0 { panic("a page had the wrong start") }
    first = numbers[0]
    if numbers != List.filled_by(numbers.size, n => first + n) { panic("a page left out a key") }
  }
}

fn check_pages_while_reshaping(max_leaves: splitmap.LeafLimit) {
  with SplitMap = splitmap.new(Tuning { ..restless, max_leaves }) {
    var words = Handle.new()
    for number in 0..queue_size { _ = words.put(number.zero_pad(6), number) }
    limits = [1, 50, queue_size, queue_size + 1]
    cores.each(limits.size + 1, n => if limits.get(n) is some(limit) {
      watch_queue(limit)
    } else {
      move_queue()
    })

    check_was_reshaped(max_leaves)
  }
}

fn main() {
  check_ranges_while_reshaping(255)
  check_ranges_while_reshaping(4)
  check_large_vocabulary()
  check_default_tuning()
  check_batches_while_reshaping(255)
  check_batches_while_reshaping(4)
  check_pruning_while_counting()
  check_splitting_by_batches()
  check_pages_while_reshaping(255)
  check_pages_while_reshaping(4)
}
