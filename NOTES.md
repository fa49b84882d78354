# Notes

## Open questions
None.

## Rules that must always hold
1. No update is lost or applied twice, however many threads make them at once, and whether it's in a batch or not.
2. A range read, with or without a limit, gives me sorted, distinct keys, exactly as they stood at one instant during my call, with every update that had returned before I called.
3. A page, which is a read with a limit, has the first keys of its range. It never has more than I asked for, and has fewer only if its range has no more. So going page by page through a map that nobody is changing shows me every key once, in order.
4. My batch takes effect, or fails, at one instant during my call. Everyone sees all of it or none of it, and nobody sees any of one that failed. Its steps run in order, and it fails only at the first wrong check or sum that doesn't fit, so never because of a split or a join. It never deadlocks, and it may be of any size.
5. A leaf splits or joins only when its score has crossed its threshold, and that never changes what's in the map.
6. If my call reaches a retired leaf, it retries before it touches any data.
7. The map keeps adapting: when the busy keys move, the locks follow them, even if the traffic is all batches.
8. A handle never reads or changes a map other than its own.
9. Counting, batches and reads all keep going beside each other, however many editors read. A page doesn't pay for the keys that come after it, or get in the way of counting them. With the default tuning and a core for each thread:
   - Beside editors, counting keeps a fifth of its rate on a million keys, and a tenth on 100,000 or on 1,000, even if we're all on a few busy words. Each reader of those keys finishes 20 reads a second, and each of three editors who read up to 1,000 keys at a time finishes 1,000.
   - On a million keys, counting by batches of 1,000 adds is at least a third as quick as by single adds, and keeps a fifth of its rate beside three readers of the whole map. Beside two threads that apply such batches, single adds keep a tenth of their rate, again even on a few busy words. Each of those readers and threads finishes 20 a second.
   - With 500,000 keys under each of "a" and "t", two editors each get 50,000 pages of 50 a second from "a", and a thread that counts under "t" keeps half of its rate.
10. A batch of a million keys finishes within ten seconds, even while other threads apply long batches back to back.
11. The demo counts a word as one whatever stands around it, and finds it by its first letters.

## Other rules
Maps and handles:
- Each `with` makes a different map, even if one result of `splitmap.new` provides several.
- A `block_capacity` above 128 is the same as 128.
- Once a handle has found 2,000 keys, it takes 128 KB to remember where it finds them.

Splits and joins:
- About one call in 64 is timed. It has waited if the clock ticks two microseconds while it takes the lock, so shorter waits don't count.
- By default a wait adds 4,000 to its leaf's score, no wait subtracts 1, and a read of several leaves subtracts 25 from each. A call that's seen to be held up by a wide read of other keys is always scored as a wait.
- A batch is scored as one `get` of each distinct key that it names, whether it succeeds or fails, and loses no points for touching several leaves.
- By default a leaf splits above 2,000, at the key where threads collided, and joins its quieter neighbor below -2,000.
- In a join, it's the quiet leaf's score that has to cross, whatever its neighbor's is. The leaves that come out of a split or a join start from 0.
- A leaf with fewer than two keys doesn't split, so threads that all count one word share one lock.
- There are at most 255 leaves. One that nobody visits stays as it is until a crowded one finds no room, and then the others lose points until idle ones join.
- A call retries as often as its leaves are reshaped under it, with no limit. A batch's lookups do too, but it takes its locks twice at most.

What holds up other calls:
- A range read holds up calls to its leaves while it copies their values. Reading nine million keys during updates took 8 to 32 ms.
- A page counts as a read from its start to the end of the block that has its last key, so it may lock and copy up to 127 keys after that one. Those bounds decide whether it pauses, which reads it shares with and which leaves it scores. If keys are removed as it's being read, it may read again, and further, so it can then touch a later leaf.
- A batch holds up every call to its leaves while it reads and writes. If one of those leaves has just split or joined, it may hold up the whole map.
- A batch whose lookups have taken over 10 ms, plus three microseconds each, skips the rest of them. Those keys add nothing to any score, and it holds its locks for longer to find them.

Turns and breaks:
- A read of 32 blocks (1,000 to 4,000 keys) or more is wide, and so is a batch whose width is 32 or more. That's the number of its distinct keys, or a 32nd of its steps if that's more. Wide ones take turns, and the others take breaks. A batch does so whether it took effect or failed.
- Reads take turns and breaks for lookups, updates and batches, but never just for other reads. Wide batches take turns for single calls and narrow batches, and narrow ones take breaks only for single calls. One that holds nobody up doesn't pause.
- Wide reads that take turns hold their locks for about a quarter of the time or less, between them. Each one's pause lasts a few times as long as its read held the locks, times the number of reads that are pausing, plus up to 16 microseconds for each block and a millisecond in all.
- A wide batch's pause lasts three times as long as it held its locks, plus two microseconds for each key of its width up to a millisecond. That's never over 31 ms.
- Reads that take turns with the same bounds wait out a pause together, and then share one snapshot. Those with different bounds each need a turn, so they slow in proportion to their number. A shared read adds nothing to any score.
- A handle asks for breaks at the leaf where a timed lookup or update has waited, once it has had over six such waits, of which it forgets one every 5 ms. For the next 10 ms, a short read or a narrow batch that follows another there within 50 microseconds sits out the last three quarters of the clock's millisecond, if it ends in that part.
- A handle that has lately made more timed calls than reads, which is about 64 calls for each read, asks reads for breaks and takes none as it reads. Any other takes them and doesn't ask. Its single calls and narrow batches decide the same for batches.
