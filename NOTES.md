# Notes

## Open questions
None.

## Rules that must always hold
1. No update is lost or applied twice, however many threads make them at once, and whether it's in a batch or not.
2. A range read, with or without a limit, gives me sorted, distinct keys, exactly as they stood at one instant during my call, with every update that had returned before I called.
3. A split or a join never changes what's in the map.
4. A leaf splits or joins only when its score has crossed its threshold.
5. If my call reaches a retired leaf, it retries before it touches any data.
6. The map keeps adapting: when the busy keys move, the locks follow them, even if the traffic is all batches.
7. A handle never reads or changes a map other than its own.
8. However many editors read, my counting keeps going, and so do their reads. That holds even if we're all on a few busy words. With the default tuning and a core for each thread, counting keeps a fifth of its rate on a million keys and a tenth on 100,000 or on 1,000. Each reader of those keys finishes 20 reads a second, and each of three editors who read up to 1,000 keys at a time finishes 1,000.
9. Everyone sees all of my batch or none of it, and nobody sees any of one that failed. It takes effect, or fails, at one instant during my call.
10. My batch's steps run in order, and it fails only at the first wrong check or sum that doesn't fit. A split or a join never makes it fail, it never deadlocks, and it may be of any size. One of a million keys finishes within ten seconds, even while other threads apply long batches back to back.
11. Counting, batches and reads all keep going beside each other. With the default tuning, a core for each thread and a million keys, counting by batches of 1,000 adds is at least a third as quick as by single adds, and keeps a fifth of its rate beside three readers of the whole map. Beside two threads that apply such batches, single adds keep a tenth of their rate, even if they're all on a few busy words. Each of those readers and threads finishes 20 a second.
12. A page, which is a read with a limit, has the first keys of its range. It never has more than I asked for, and has fewer only if its range has no more.
13. Going page by page through a map that nobody is changing shows me every key once, in order.
14. A page doesn't pay for the keys that come after it, or get in the way of counting them. With the default tuning, a core for each thread and 500,000 keys under each of "a" and "t", two editors each get 50,000 pages of 50 a second from "a", and a thread that counts under "t" keeps half of its rate.
15. The demo counts a word as one whatever stands around it, and finds it by its first letters.

## Other rules
- Keys are in the order of their UTF-8 bytes, so "Zebra" comes before "apple". The empty text is a key.
- `add` counts a new key from 0, and a key whose value returns to 0 stays in the map.
- A range whose end isn't after its start is empty. So is a page whose limit is 0 or less.
- A call has waited if the clock ticks two microseconds while it takes the lock, so shorter waits don't count.
- In a join, it's the quiet leaf's score that has to cross, whatever its neighbor's is. The leaves that come out of a split or a join start from 0.
- A leaf with fewer than two keys doesn't split, so threads that all count one word still take turns.
- A leaf that nobody visits stays as it is, until the map runs out of locks.
- A range read holds up calls to its leaves while it copies their values. Reading nine million keys during updates took 8 to 32 ms.
- A read of fewer than 32 blocks (1,000 to 4,000 keys) is short, and takes breaks in place of turns. A handle asks for them at the leaf where a timed lookup or update has waited, once it has had over six such waits, of which it forgets one every 5 ms. For the next 10 ms, a short read that follows another there within 50 microseconds sits out the last three quarters of the clock's millisecond, if it ends in that part.
- A handle that has lately made more timed calls than reads, which is about 64 calls for each read, asks for breaks and takes none. Any other takes them and doesn't ask.
- A wide read's pause lasts a few times as long as its read held the locks, times the number of reads that are pausing, plus up to 16 microseconds for each block and a millisecond in all.
- A lookup counts as an update does in making reads take turns or breaks. Reads take neither just for other reads.
- Reads only share a snapshot if their bounds are the same. Those with different bounds each need a turn, so they slow in proportion to their number. A shared read adds nothing to any score.
- A page counts as a read from its start to the end of the block that has its last key, so it may lock and copy up to 127 keys after that one. Those bounds decide whether it pauses, which reads it shares with and which leaves it scores.
- If keys are removed from a page as it's being read, it may read again, and further, so it can then touch a later leaf.
- A batch's width is the number of its distinct keys, or a 32nd of its steps if that's more. One that's narrower than 32 takes breaks as a short read does, even if it failed, but only for single calls. A handle's narrow batches and single calls decide in the same way whether it asks for those or takes them.
- A wider batch pauses after it has taken effect or failed, for three times as long as it held its locks, plus two microseconds for each key of its width up to a millisecond. That's never over 31 ms. Batches don't pause for range reads.
- A batch whose lookups have taken over 10 ms, plus three microseconds each, skips the rest of them. Those keys add nothing to any score, and it holds its locks for longer to find them.
- A batch holds up every call to its leaves while it reads and writes, which takes a second or two for a million keys. If one of those leaves has just split or joined, it may hold up the whole map.
- A `block_capacity` above 128 is the same as 128.
- A call retries as often as its leaves are reshaped under it, with no limit. A batch's lookups do too, but it takes its locks twice at most.
- Each `with` makes a different map, even if one result of `splitmap.new` provides several.
