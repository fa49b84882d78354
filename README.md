# splitmap
splitmap is an ordered map from text to Int that many threads can use at once. It's made for counting words from many transcripts while editors read alphabetical ranges of the counts.

Its keys are divided among *leaves*, which each have a lock. A leaf splits where threads have to wait, and joins a neighbor when it's quiet or often read with others, so the locks follow the busy words as they move.

## Counting words
Add it to your package with `stet add DIR local/splitmap`, where DIR is this folder. That reports that it isn't trusted, until you write `trusted` at the end of its line in your package.stet. Stet only lets a trusted package hold several locks at once, as a range read or a batch does. Otherwise this one only reads the clock, and takes a unique id for each map from `tasks`.

This program counts three transcripts on three threads, and then reads a range of the counts.

```stet
import cores
import local/splitmap { Handle, SplitMap }

fn main() {
  transcripts = ["the heron stood still", "the tern stood", "the gull flew"]
  with SplitMap = splitmap.new() {
    cores.each(transcripts.size, n => {
      var counts = Handle.new()  // Each thread has a handle of its own.
      for word in transcripts[n].words() { _ = counts.add(word, 1) }
    })

    var counts = Handle.new()
    counts.range("s", "th").each((word, count) => Console.print("{word} {count}"))
  }
}
```
That prints `still 1`, `stood 2` and `tern 1`.

The `with` makes the map, so put it around the call that starts the threads. Each thread makes a `Handle`, and keeps it for all of its calls. If your functions list their ports, those that use a handle write `uses splitmap.Slots, Clock`, and the one that has the `with` lists `tasks` in place of `Slots`.

## The calls
| Call on a handle | What it does |
|-|-|
| `get(key)` | Returns the value, or none. |
| `put(key, value)`, `remove(key)` | Changes the key, and returns the value that it had. |
| `add(key, amount)` | Adds in one step, and returns the sum. A new key starts from 0. If the sum doesn't fit, it fails with `Overflow` and changes nothing. |
| `range(start, end)` | Returns a snapshot of the keys from `start` up to but not including `end`, at one instant. Leave out `end` to read to the last key. It's empty if `end` isn't after `start`. |
| `with_prefix(prefix)` | Does the same for the keys that start with `prefix`. |
| `range(start, end, limit)`, `with_prefix(prefix, limit)` | Returns a *page*: a snapshot of the first `limit` of those keys, or all of them if there are fewer. It's empty if `limit` is 0 or less. With no end, write `range(start, limit: 50)`. |
| `apply(batch)` | Takes all of a batch's steps at one instant, or none of them. |

Keys are in the order of their UTF-8 bytes, so "Zebra" comes before "apple". The empty text is a key, and a key whose value returns to 0 stays in the map.

A snapshot has `each(visit)`, `entries()` and `size()`. It holds no lock and never changes, so you can change the map while you walk through one. If `visit` fails, `each` stops and fails in the same way.

A handle belongs to the map whose `with` is nearest where it's made, so it can't be made outside a map. Under any other map, even one inside its own, a call on it panics with "a handle was used under another map than its own", before it reads or changes an entry of either. Back under its own map, it works as before. Snapshots and batches can be carried anywhere.

`splitmap.shape()` lists the leaves, and `splitmap.new(splitmap.Tuning { … })` changes when they split and join. Its fields are in src/tuning.stet.

## Reading page by page
A page doesn't pay for the keys that come after it. To get the next one, start from the last key followed by the character U+0000, since no key can come between those two. This goes through the whole dictionary, two words at a time.

```stet
import local/splitmap { Handle, SplitMap }

fn main() {
  with SplitMap = splitmap.new() {
    var counts = Handle.new()
    for word in "tern gull wren heron ibis".words() { _ = counts.add(word, 1) }

    var start = ""
    loop {
      page = counts.range(start, limit: 2).entries()
      last = page.last() else break
      Console.print(page.map(entry => entry.key).join(" "))
      start = "{last.key}\0"
    }
  }
}
```
That prints `gull heron`, `ibis tern` and `wren`. Each page comes from its own instant. So if other threads are changing the map, you still see keys in order and never twice, but may miss one that's added or removed meanwhile.

## Changing several words in one step
A `Batch` is a list of steps, of any length. Building one needs no map, and it can be applied any number of times. This merges a misspelling into its word, and then prunes the words that were seen once. Both are safe while other threads are counting.

```stet
import local/splitmap { Batch, BatchFailure, Handle, SplitMap }

fn main() {
  with SplitMap = splitmap.new() {
    var counts = Handle.new(), transcript = Batch.new()
    for word in "we receive what we recieve".words() { transcript.add(word, 1) }
    _ = counts.apply(transcript)

    // No read sees the count in both words, or in neither.
    var correction = Batch.new()
    correction.merge("recieve", "receive")
    _ = counts.apply(correction)

    for entry in counts.range("").entries() {
      if entry.value != 1 { continue }

      // If the word has been counted again since the snapshot, the check fails and the word stays.
      var pruning = Batch.new()
      pruning.check(entry.key, 1)
      pruning.remove(entry.key)
      _ = counts.apply(pruning) catch BatchFailure { reason: :wrong_check(_), .. } { continue }
    }

    counts.range("").each((word, count) => Console.print("{word} {count}"))
  }
}
```
That prints `receive 2` and `we 2`. Steps run in order, and each sees what the earlier ones did. `apply` returns a `List<Int?>` with one answer for each.

| Step | What it does |
|-|-|
| `get(key)`, `put(key, value)`, `add(key, amount)`, `remove(key)` | Acts and answers as the single call does. |
| `check(key, value)` | Fails the batch unless the key has that value, or is missing if you pass `none`. A key at 0 isn't missing. It answers with the value, or none. |
| `merge(source, target)` | Removes `source` and adds its value to `target`, which starts from 0 if it's new. Nothing changes if `source` is missing or is `target`. It answers with the value of `target` afterwards, or none. |

At the first wrong check, or sum that doesn't fit, `apply` fails with `BatchFailure { position, reason }`. The position counts from 0, and the reason is `:overflow` or `:wrong_check(found)`. The map is then as it was, and no other call has seen any of that batch. A split or a join never makes a batch fail, and batches never deadlock.

## The demo
The demo counts the words of some files, and lists those that start with a prefix.

    stet build demo/main.stet -o tmp/demo
    tmp/demo sto demo/transcripts/*.txt

It ignores case, and a word is a run of letters with their accents, so "don't" counts as two. Σ, σ and ς are one letter, which is listed as ς where it's the last of several, and as σ elsewhere. But "ß" and "ss" stay apart, as "Maße" and "Masse" must, so "Straße" and "STRASSE" count as two words.

## Speed
On four cores, four threads count about 8 to 19 million words a second, which is eight to ten times as many as with one lock around a sorted map. Reads and batches that keep holding up other calls pause before they return, so a thread that counts beside them usually keeps about half of its rate. NOTES.md has the least rates that are promised, and bench/README.md has the measurements.

Those rates have limits:
- They need a core for each thread, since a pause keeps its core busy.
- They need each thread to keep its handle, and not make one for each call.
- They need nobody to be calling `shape()` back to back, since it holds every lock and never pauses.
- Large reads don't give way to pages, so pages can be hundreds of times slower beside readers of the whole map.
- A huge batch may hold up other calls while it takes effect, which is a second or two for a million keys.
- Small reads and batches only pause for threads that mostly count. A handle that reads at least once in about 64 calls pauses as an editor does, and other editors' small reads don't pause for it. The same goes for one that often applies small batches.

## What's proved, and what's tested
The proofs cover what happens at one leaf under its lock, and the steps of one call that returns. What ties the threads and the leaves together is only tested. That includes three things you rely on: that no update is lost among threads, that a read comes from one instant, and that nobody sees part of a batch.

### Proved
- A lookup or an update is carried out once, answers as the table of calls says, and changes no other key. An `add` gives the exact sum, or fails and changes nothing.
- A leaf serves a call exactly when it's in the handle's map, is the leaf for that key, and hasn't retired into a neighbor. Otherwise nothing there changes, and the call is told to retry. A read also only reaches entries in a map that has the handle's id.
- Keys compare as their bytes do, and a leaf never holds a key twice or outside its bounds.
- A split or a join loses, doubles and changes no entry. It only happens once the leaf's score has crossed its threshold. A score moves by the tuning's points or goes back to 0, and only a wait adds points.
- A range's keys are sorted, distinct and within its bounds, and a prefix's keys all start with it. A snapshot's `entries`, `size` and `each` agree.
- A range reads leaves that cover it with no gap or overlap, and returns exactly the entries in the range that each had when it was read. If reads share a snapshot, it was made in that way, for the same bounds, in a turn that came after each had queued.
- A page has the first keys of its range, from one range read. It never has more than you asked for, and has fewer only if its range has no more.
- A batch gets the answers and the new values that the table of steps says, or fails at the first wrong check or sum that doesn't fit. It's worked out once, from values that it has just read. It writes nothing unless every step has passed, and then writes every key that changed. A merge never changes the total.
- A leaf's storage doesn't panic, given enough memory, if the checks below pass.

The proofs assume that a lock gives one thread sole use of its leaf, and Stet promises that taking several together can't deadlock. A leaf and its caller are proved separately, and Stet's `Slots` port is trusted to pass the calls between them.

### Checked as it runs
Every read checks that a leaf which it copies still has the bounds that it saw before, and that a snapshot which it shares has the bounds that it asked for. The proofs about ranges rest on those two checks. The map also checks its own bookkeeping: that a leaf is never asked for an empty range, only neighbors join, a new leaf goes in an empty slot, the current tree leads to the right leaves, no key moves during a batch, keys are valid text, scores and counts don't overflow, and indexes are in range. If one of these failed with a lock held, it would end the process.

### Only tested
- A read, a batch, a split or a join holds all of its locks from start to finish. That's what makes a read come from one instant during your call, and hides a change that's half done.
- The leaves together cover every key once, the routing tree leads to them, and a call's retries come to an end.
- Things are passed on as they should be. A new map gets your tuning, a new handle gets its map's id, `each` gives each entry to your function, and reads queue for the right turns. The batch that `apply` works out and writes is the one you gave, and it goes to your handle's map.
- No two maps have the same id, and a call under another map ends in a panic.
- Waits are noticed and scored, leaves split and join in the right places, and the locks follow the traffic.
- Going page by page shows every key once, and a page reads little beyond its last key.
- Everything about speed is only tested, including when reads and batches pause. So are the answer of `shape`, the demo and the examples on this page.

The tests compare the map with plain models, look for a single order that explains the answers of simulated threads, and run real threads through many splits and joins. The rates are only tested on a machine that has four cores.

To change the package, start with src/README.md and NOTES.md.
