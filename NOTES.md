# Notes

## Open questions
- May reads of the whole map slow the counting this much? If one thread does nothing but take snapshots of a million keys, counting runs 3 to 4 times slower. If two do, it runs about 250 times slower, since one of them nearly always has the locks. The alternative is to share values with snapshots, which makes updates dearer.

## Rules that must always hold
1. No update is lost or applied twice, however many threads make them at once.
2. A range read gives me sorted, distinct keys, exactly as they stood at one instant.
3. A split or a join never changes what's in the map.
4. A leaf splits or joins only when its score has crossed its threshold.
5. If my call reaches a retired leaf, it retries before it touches any data.
6. The map keeps adapting: when the busy keys move, the locks follow them.
7. A handle never reads or changes a map other than its own.

## Other rules
- Keys are in the order of their UTF-8 bytes, so "Zebra" comes before "apple". The empty text is a key.
- `add` counts a new key from 0, and a key whose value returns to 0 stays in the map.
- A range whose end isn't after its start is empty.
- A call has waited if the clock ticks two microseconds while it takes the lock, so shorter waits don't count.
- In a join, it's the quiet leaf's score that has to cross, whatever its neighbor's is. The leaves that come out of a split or a join start from 0.
- A leaf with fewer than two keys doesn't split, so threads that all count one word still take turns.
- A leaf that nobody visits stays as it is, until the map runs out of locks.
- A range read holds up calls to its leaves while it copies their values. Reading nine million keys during updates took 8 to 32 ms.
- A `block_capacity` above 128 is the same as 128.
- A call retries as often as its leaves are reshaped under it, with no limit.
- Each `with` makes a different map, even if one result of `splitmap.new` provides several.
