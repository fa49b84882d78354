# splitmap
An ordered map from text to Int that many threads use at once, as when they count words. Its keys are kept in separately locked leaves beneath a routing tree. A leaf splits where threads have to wait, and joins a neighbor when it's quiet or often scanned with others, so the locks follow the busy keys as they move.

## Using it
Add it with `stet add DIR local/splitmap`, and write `trusted` at the end of its line in your package.stet. Stet only lets a trusted package hold several locks at once, as a range read or a batch does. Otherwise it only reads the clock, and takes a unique id for each map from `tasks`.

```stet
import cores
import local/splitmap { Handle, SplitMap }

fn main() {
  transcripts = ["the heron stood still", "the tern stood", "the gull flew"]
  with SplitMap = splitmap.new() {
    cores.each(transcripts.size, n => {
      var counts = Handle.new()  // Each thread has a handle of its own.
      for word in transcripts[n].words() { _ = counts.add(word, 1) }
    })

    var counts = Handle.new()
    counts.range("s", "th").each((word, count) => Console.print("{word} {count}"))
  }
}
```
That prints `still 1`, `stood 2` and `tern 1`. Put the `with` around the call that starts the threads. A function that lists its ports writes `uses splitmap.Slots, Clock`, and the one that has the `with` lists `tasks` in place of `Slots`.

A handle belongs to the map whose `with` is nearest where it's made, so it can't be made outside a map. Any call on it under another map panics with "a handle was used under another map than its own", before it reads or changes an entry of either. That holds whether the other map is inside its own or comes after it. Back under its own map, it works as before. Snapshots and batches can be carried anywhere.

| Call on a handle | What it does |
|-|-|
| `get(key)` | Returns the value, or none. |
| `put(key, value)`, `remove(key)` | Changes the key, and returns the value that it had. |
| `add(key, amount)` | Adds in one step, and returns the sum. If that doesn't fit, it fails with `Overflow` and changes nothing. |
| `range(start, end)` | Returns a snapshot of the keys from `start` up to but not including `end`, at one instant. Leave out `end` to read to the last key. |
| `with_prefix(prefix)` | The same, for the keys that start with `prefix`. |
| `range(start, end, limit)`, `with_prefix(prefix, limit)` | Returns a *page*: a snapshot of the first `limit` of those keys, or all of them if there are fewer. It's empty if `limit` is 0 or less. With no end, write `range(start, limit: 50)`. |
| `apply(batch)` | Takes all of a batch's steps at one instant, or none of them. |

A snapshot has `each(visit)`, `entries()` and `size()`. It holds no lock and never changes. `splitmap.shape()` lists the leaves, and `splitmap.new(splitmap.Tuning { … })` changes the scoring (src/tuning.stet).

The demo counts the words of some files, and lists those that start with a prefix. It ignores case, and a word is a run of letters with their accents, so "don't" counts as two. Σ, σ and ς are one letter, which is listed as ς where it's the last of several, and as σ elsewhere. But "ß" and "ss" stay apart, as "Maße" and "Masse" must, so "Straße" and "STRASSE" count as two words.

    stet build demo/main.stet -o tmp/demo
    tmp/demo sto demo/transcripts/*.txt

## Reading page by page
A page doesn't pay for the keys that come after it. To get the next one, start from the last key followed by the character U+0000, since no key can come between those two. This goes through the whole dictionary, two words at a time.

```stet
import local/splitmap { Handle, SplitMap }

fn main() {
  with SplitMap = splitmap.new() {
    var counts = Handle.new()
    for word in "tern gull wren heron ibis".words() { _ = counts.add(word, 1) }

    var start = ""
    loop {
      page = counts.range(start, limit: 2).entries()
      last = page.last() else break
      Console.print(page.map(entry => entry.key).join(" "))
      start = "{last.key}\0"
    }
  }
}
```
That prints `gull heron`, `ibis tern` and `wren`. Each page comes from its own instant. So if other threads are changing the map, you still see keys in order and never twice, but may miss one that's added or removed meanwhile.

## Changing several words in one step
A `Batch` is a list of steps, of any length. Building one needs no map, and it can be applied any number of times. This merges a misspelling into its word, and then prunes the words that were seen once. Both are safe while other threads are counting.

```stet
import local/splitmap { Batch, BatchFailure, Handle, SplitMap }

fn main() {
  with SplitMap = splitmap.new() {
    var counts = Handle.new(), transcript = Batch.new()
    for word in "we receive what we recieve".words() { transcript.add(word, 1) }
    _ = counts.apply(transcript)

    // No read sees the count in both words, or in neither.
    var correction = Batch.new()
    correction.merge("recieve", "receive")
    _ = counts.apply(correction)

    for entry in counts.range("").entries() {
      if entry.value != 1 { continue }

      // If the word has been counted again since the snapshot, the check fails and the word stays.
      var pruning = Batch.new()
      pruning.check(entry.key, 1)
      pruning.remove(entry.key)
      _ = counts.apply(pruning) catch BatchFailure { reason: :wrong_check(_), .. } { continue }
    }

    counts.range("").each((word, count) => Console.print("{word} {count}"))
  }
}
```
That prints `receive 2` and `we 2`. Steps run in order, and each sees what the earlier ones did. `apply` returns a `List<Int?>` with one answer for each.

| Step | What it does |
|-|-|
| `get(key)`, `put(key, value)`, `add(key, amount)`, `remove(key)` | Acts and answers as the single call does. |
| `check(key, value)` | Fails the batch unless the key has that value, or is missing if you pass `none`. A key at 0 isn't missing. It answers with the value, or none. |
| `merge(source, target)` | Removes `source` and adds its value to `target`, which starts from 0 if it's new. Nothing changes if `source` is missing or is `target`. It answers with the value of `target` afterwards, or none. |

At the first wrong check, or sum that doesn't fit, `apply` fails with `BatchFailure { position, reason }`. The position counts from 0, and the reason is `:overflow` or `:wrong_check(found)`. The map is then as it was, and no other call has seen any of that batch. A split or a join never makes a batch fail, and batches never deadlock.

## How it works
- **Routing.** Each handle searches the last tree that it saw, with no lock. If the leaf that it reaches has retired or given up the key, it retries, with the current tree if its own is out of date.
- **Hints.** Once a handle has found 2,000 keys, it takes 128 KB to remember where it finds them, so a common word needs no search. The leaf checks each hint under its lock.
- **Leaves** keep their entries in blocks of up to 128, and their blocks in sections of up to 1,024, so a change moves little even in a leaf of millions of keys. A block's keys are in one text, and are found by short hashes. Its values take four bytes each until one needs eight.
- **Scoring.** About one call in 64 times how long its leaf's lock takes. A wait adds 4,000 to the leaf's score, and no wait subtracts 1. A range read of several leaves subtracts 25 from each. A call that's seen to be held up by a wide read of other keys is always scored as a wait, so the two soon have separate leaves.
- **A batch is scored** as one `get` of each distinct key that it names, whether it succeeds or fails. So about one of its keys in 64 is timed, a wait there adds 4,000 to that key's leaf, and a split is at that key. Taking its locks together isn't scored again, and it loses no points for touching several leaves.
- **Reshaping.** Above 2,000, a leaf splits at the key where threads collided. Below -2,000, it joins its quieter neighbor. There are at most 255 leaves, and when a crowded one finds no room, the others lose points until idle ones join.
- **Range reads** lock all of their leaves together, for just long enough to copy the values and share the keys.
- **Pages** first count keys from their start, a leaf at a time, to find the block where they'll end. Then they make an ordinary range read to the end of that block, and cut it short. That read is scored, takes turns and is shared as any other is. If keys were removed in between and it falls short, they count further and read again.
- **Batches** first look up each key by itself, which is the slow part and lets other calls in. If other threads' holds make those lookups fall far behind, the batch skips the rest, and they aren't scored. Then they lock all of their leaves together, read the keys again, work out the steps, and write what has changed if every step passed. If a key has moved to another leaf in between, the batch takes all of the map's locks instead.
- **Taking turns.** If wide reads of a leaf come back to back, its callers time their arrivals, and mark the leaf when a read has held them up. The next few wide reads of that leaf then pause before they return, so that between them all such reads hold their locks for about a quarter of the time or less. A pause spins on the clock, so it keeps its core busy, and with more threads than cores it takes time from the others. A read that holds nobody up doesn't pause. A wide batch, of 32 keys or 1,024 steps or more, pauses and spins in the same way once such batches have held up a single call or a narrower batch. Wide batches don't pause for each other.
- **Breaks.** Shorter reads and narrower batches are too brief for turns. If a thread's timed calls keep having to wait, it asks their leaves for breaks. For the next 10 ms, the short reads and narrow batches that come back to back there spin through the last three quarters of each millisecond, all together. Reads take breaks for single calls and for batches, and batches only for single calls. Those that are in nobody's way take none.
- **Sharing.** Reads that take turns with the same bounds wait out a pause together, and then share one snapshot, which is taken after each of their calls began. So a turn serves any number of them.

## Speed
These were measured on a virtual machine with four cores, where runs differ by up to half. With several threads, most of the time goes on passing locks and counts between the cores' caches.

In bench/dictionary, four threads count 40 million words from a vocabulary of a million, mostly on three prefixes that keep changing, while two editors walk through 47 million entries in 20,000 ranges. That takes about 2.3 seconds. A map of a million words takes about 27 MB, and a snapshot of all of it another 5 MB.

    stet build bench/dictionary/main.stet -o tmp/dictionary
    tmp/dictionary 3

While three threads read a million keys back to back, one that counts them keeps about half of its rate, and each reader finishes 100 reads a second or more. On 100,000 keys it keeps about half too, and each finishes 400 or more.

Counting a million keys by batches of 1,000 adds, building included, is about 60% as quick as by single adds, and keeps about 60% of that rate beside the three readers. Beside two threads that apply such batches, single adds keep about 60% of their rate, and each of the two finishes about 300 batches a second. Batches that share leaves commit one at a time, so several threads of such batches count little more than one does. A batch of a million new keys takes a second or two, even beside a thread that applies long batches back to back.

With 500,000 keys under "a" and as many under "t", two editors each read about 500,000 pages of 50 a second from "a", with no end, while a thread that counts under "t" keeps about three quarters of its rate.

When nine adds in ten go to 1,000 busy words, counting keeps about half of its rate beside three editors who read 50 or 1,000 of those words back to back, and each editor finishes 30,000 reads a second or more. Single adds to 30 busy words also keep about half, beside two threads that each apply 10,000 batches a second of 1,000 adds to those words.

The argument here is how many milliseconds each run lasts, and those on busy words last a quarter of that. slow/busy_words.stet runs them for two seconds.

    stet build test/busy_maps.stet -o tmp/busy_maps
    tmp/busy_maps 2000

Those rates have limits:
- They need a core for each thread, since pauses and breaks spin.
- They need each thread to keep its handle, and not make one for each call.
- They need nobody to be calling `shape()` back to back, since it holds every lock and never pauses.
- Wide reads don't give way to pages, so pages can be hundreds of times slower beside readers of the whole map.
- A huge batch may hold up other calls while it takes effect, which is a second or two for a million keys.
- Breaks are for threads that mostly count. A handle that reads at least once in about 64 calls takes breaks as an editor does, and gets none from other editors. The same goes for one that often applies narrow batches.

One thread adds 16 million keys in about 4 seconds if they're in order, and 16 if they're scattered.

The table has millions of words counted a second, with a vocabulary of a million. "One lock" is Stet's `SortedMap` behind a lock. Each figure is the middle of three runs.

| Traffic | One lock, 1 thread | splitmap, 1 thread | One lock, 4 threads | splitmap, 4 threads |
|-|-:|-:|-:|-:|
| All words equally likely | 1.1 | 2.4 | 0.8 | 7.6 |
| Zipf's law | 1.7 | 3.5 | 1.1 | 11.1 |
| 90% on three prefixes that move | 3.8 | 8.7 | 1.9 | 19.4 |
| The same, with a prefix read every 1000 words | 3.6 | 7.7 | 1.8 | 15.0 |

    stet build bench/main.stet -o tmp/bench
    tmp/bench 4 1000000

## What's proved, and what's tested
The proofs cover what happens at one leaf under its lock, and the steps of one call that returns. What ties the threads and the leaves together is only tested. That includes three things you rely on: that no update is lost among threads, that a read comes from one instant, and that nobody sees part of a batch.

### Proved
- **Lookups and updates.** A call is carried out once, answers as the table of calls says, and changes no other key. An `add` gives the exact sum, or fails and changes nothing.
- **A call only acts at the right leaf.** A leaf serves a call exactly when it hasn't retired, is in the call's map, and is the leaf for that key. Otherwise nothing there changes, and the call is told to retry.
- **A handle keeps to its map.** A lookup, an update or a read only reaches entries in a map that has the handle's id.
- **Order.** Keys compare as their bytes do. A leaf never holds a key twice, or one that's outside its bounds.
- **Splits and joins keep the contents.** No entry is lost, doubled or changed, and each key still belongs to just one of the leaves involved.
- **Thresholds.** A leaf splits only if its score is above the threshold, and retires into a neighbor only if its score is below minus the threshold. A score moves by the points in the tuning, or goes back to 0. Only a wait adds points.
- **A range's keys are sorted, distinct and within its bounds.** A prefix's keys all start with it. A snapshot's `entries`, `size` and `each` agree.
- **A range leaves nothing out.** It reads leaves that cover the range with no gap or overlap, none of them retired. It returns exactly the entries in the range that each had when it was read.
- **A shared snapshot** was made in that same way, for the same bounds. It comes from a turn that was taken after the call that shares it had joined the queue.
- **A page has the first keys of its range.** They come from one range read, and none is skipped. It never has more than you asked for, and has fewer only if its range has no more.
- **A batch's steps.** Each call that builds a batch adds just that step. Given its keys' values, a batch gets the answers and the new values that the table of steps says. Or it fails at the first wrong check or sum that doesn't fit, with that position and reason. A merge never changes the total.
- **A batch writes all or nothing.** Its steps are worked out once, from values that it has just read. It writes nothing unless every step has passed. Then it writes every key that changed, with the value that the steps left. `apply` returns those answers, or that failure.
- **A leaf's storage doesn't panic** as it looks up, updates, splits, joins or copies its entries, or counts them for a page. That assumes enough memory, and that the run-time checks below pass.

### Where the proofs stop
- **Locks.** The proofs assume that a lock gives one thread sole use of its leaf, and Stet promises that taking several together can't deadlock. It's only tested that a read, a batch, a split or a join holds all of its locks from start to finish. That's what makes a read come from one instant, makes a shared snapshot no older than your call, and hides a batch, a split or a join that's half done.
- **The whole map.** It's only tested that the leaves together cover every key once, that the routing tree leads to them, and that a call's retries come to an end.
- **The way to a leaf.** A leaf and its caller are proved separately, and neither proof uses the other. Stet's `Slots` port passes the calls between them.
- **Passing things on.** It's only tested that a new map gets your tuning, that a new handle gets its map's id, that `each` gives each entry to your function, and that the queue for turns gets the calls meant for it. The same goes for part of `apply`: that the batch which is worked out and written is the one you gave, and that it goes to your handle's map.

### Checked at run time
The proofs about ranges rest on two checks that every read makes: a leaf that it copies still has the bounds that it saw before, and a snapshot that it shares has the bounds that it asked for. It's also checked that a leaf is never asked for an empty range, only neighbors join, a new leaf goes in an empty slot, the current tree names only live leaves and leads a batch to its keys, no key moves between a batch's read and its write, a new key is valid text, scores and counts don't overflow, and indexes outside a leaf's storage are in range. If one of these failed with a lock held, it would end the process.

### Only tested
Besides the above:
- **Handles:** that no two maps have the same id, and that a call under another map ends in a panic.
- **Adapting:** noticing a wait, scoring it and acting on the score, how a batch is scored, where a leaf splits, which neighbor it joins, and that the locks follow the traffic.
- **Pages:** that going page by page shows every key once, and that a page reads little beyond its last key.
- **Speed:** when reads and batches pause and for how long, when a batch skips its lookups, that hints save searches, that sections stay small, and that counting, batches and reading all keep going.
- **The answer of `shape`.**

The tests compare the map with plain models, look for a single order that explains the answers of simulated threads, and run real threads through many splits and joins. With the default tuning, they check that busy leaves split, that scanned and quiet ones join, and that the locks move on once all are in use. Scripts check that calls stay quick in a large map, that a batch can have a million steps and gets through beside long ones, that a million keys can be read page by page, that counting, batches, pages and busy readers keep their rates, also on a few busy words (if there are four cores), that another package can build on this one, and that the examples of pages and batches above run.
