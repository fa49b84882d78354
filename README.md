# splitmap
An ordered map from text to Int that many threads use at once, as when they count words. Its keys are kept in separately locked leaves beneath a routing tree. A leaf splits where threads have to wait, and joins a neighbor when it's quiet or often scanned with others, so the locks follow the busy keys as they move.

## Using it
Add it with `stet add DIR local/splitmap`, and write `trusted` at the end of its line in your package.stet. Stet only lets a trusted package hold several locks at once, as a range read does. Its only other access is to the clock.

```stet
import cores
import local/splitmap { Handle, SplitMap }

fn main() {
  transcripts = ["the heron stood still", "the tern stood", "the gull flew"]
  with SplitMap = splitmap.new() {
    cores.each(transcripts.size, n => {
      var counts = Handle.new()  // Each thread has a handle of its own.
      for word in transcripts[n].words() { _ = counts.add(word, 1) }
    })

    var counts = Handle.new()
    counts.range("s", "th").each((word, count) => Console.print("{word} {count}"))
  }
}
```
That prints `still 1`, `stood 2` and `tern 1`. Put the `with` around the call that starts the threads. A handle leads to the map of the nearest `with`.

| Call on a handle | What it does |
|-|-|
| `get(key)` | Returns the value, or none. |
| `put(key, value)`, `remove(key)` | Changes the key, and returns the value that it had. |
| `add(key, amount)` | Adds in one step, and returns the sum. If that doesn't fit, it fails with `Overflow` and changes nothing. |
| `range(start, end)` | Returns a snapshot of the keys from `start` up to but not including `end`, at one instant. Leave out `end` to read to the last key. |
| `with_prefix(prefix)` | The same, for the keys that start with `prefix`. |

A snapshot has `each(visit)`, `entries()` and `size()`. It holds no lock and never changes. `splitmap.shape()` lists the leaves, and `splitmap.new(splitmap.Tuning { … })` changes the scoring (src/tuning.stet).

The demo counts the words of some files, and lists those that start with a prefix:

    stet build demo/main.stet -o tmp/demo
    tmp/demo sto demo/transcripts/*.txt

## How it works
- **Routing.** Each handle searches the last tree that it saw, with no lock. If the leaf that it reaches has retired or given up the key, it retries, with the current tree if its own is out of date.
- **Hints.** Once a handle has found 2,000 keys, it takes 128 KB to remember where it finds them, so a common word needs no search. The leaf checks each hint under its lock.
- **Leaves** keep their entries in blocks of up to 128. A block's keys are in one text, and are found by short hashes. Its values take four bytes each until one needs eight.
- **Scoring.** About one call in 64 times how long its leaf's lock takes. A wait adds 4,000 to the leaf's score, and no wait subtracts 1. A range read of several leaves subtracts 25 from each.
- **Reshaping.** Above 2,000, a leaf splits at the key where threads collided. Below -2,000, it joins its quieter neighbor. There are at most 255 leaves, and when a crowded one finds no room, the others lose points until idle ones join.
- **Range reads** lock all of their leaves together, for just long enough to copy the values and share the keys.

## Speed
These were measured on a virtual machine with four cores, where runs differ by up to half. With several threads, most of the time goes on passing locks and counts between the cores' caches.

In bench/dictionary, four threads count 40 million words from a vocabulary of a million, mostly on three prefixes that keep changing, while two editors walk through 47 million entries in 20,000 ranges. That takes about 2.3 seconds. A map of a million words takes about 27 MB, and a snapshot of all of it another 5 MB.

    stet build bench/dictionary/main.stet -o tmp/dictionary
    tmp/dictionary 3

The table has millions of words counted a second, with a vocabulary of a million. "One lock" is Stet's `SortedMap` behind a lock. Each figure is the middle of three runs.

| Traffic | One lock, 1 thread | splitmap, 1 thread | One lock, 4 threads | splitmap, 4 threads |
|-|-:|-:|-:|-:|
| All words equally likely | 1.1 | 2.4 | 0.8 | 7.6 |
| Zipf's law | 1.7 | 3.5 | 1.1 | 11.1 |
| 90% on three prefixes that move | 3.8 | 8.7 | 1.9 | 19.4 |
| The same, with a prefix read every 1000 words | 3.6 | 7.7 | 1.8 | 15.0 |

    stet build bench/main.stet -o tmp/bench
    tmp/bench 4 1000000

## What's proved, and what's tested
These are proved, each about one step at one leaf:
- A lookup or an update is served exactly when it reaches a live leaf whose span has its key. Otherwise it's told to retry, and nothing there changes. Comparing a key with a span is only tested.
- A leaf splits only if its score is above the threshold, and retires into a neighbor only if its score is below minus the threshold. Working out the score is only tested.
- The two halves of a split meet, and have the old leaf's two ends. A split or a join that takes a leaf out of a slot goes on to put one in or merge one.
- A range read takes no entry until its check of the leaves has passed, and none at all if it found one retired. That check itself is only tested.

The rest is only tested: that a search or a hint finds the right key, that no update is lost, that a range is sorted, distinct and from one instant, that splits and joins keep the contents, and that the locks follow the traffic. The tests compare the map with plain models, look for a single order that explains the answers of simulated threads, and run real threads through many splits and joins.

Indexes and a few conditions, such as that only neighbors join, are checked at run time. If one failed with a lock held, it would end the process.
