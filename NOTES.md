# Notes

## Open questions
- SPEC.md doesn't give the types of keys and values. They're text and Int, as its word counts need. A range read takes several locks at once, which Stet doesn't allow for a generic port.

## Rules that must always hold
1. No update is lost or applied twice, however many threads make them at once.
2. A range read gives me sorted, distinct keys, exactly as they stood at one instant.
3. A split or a join never changes what's in the map.
4. A leaf splits or joins only when its score has crossed its threshold.
5. If my call reaches a retired leaf, it retries before it touches any data.
6. The map keeps adapting: when the busy keys move, the locks follow them.
