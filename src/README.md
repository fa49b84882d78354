# How the map works
Each module's header says more. The rules are in NOTES.md, and the numbers for scoring are in tuning.stet.

## The way to a leaf
All that threads share is a list of slots, each behind its own lock (slots.stet), which they reach through the `Slots` port (port.stet). The first slot has the routing tree, and the others have the leaves.

A handle searches the last tree that it saw, with no lock (routes.stet), unless it remembers where it last found the key (hints.stet). Both are only guesses, which the leaf checks under its lock. If it has retired or given up the key, the call retries, with the current tree if its own is out of date (handle/calls.stet).

## Inside a leaf
A leaf (leaves.stet) keeps its entries (leaf_entries.stet) in sections of up to 1,024 blocks (sections.stet), and a block has up to 128 entries (blocks.stet). So a change moves little, even in a leaf of millions of keys. A block's keys are in one text, and are found by short hashes (places.stet, block_keys.stet). Its values take four bytes each until one needs eight (values.stet).

## Reads and batches
A range read locks all of its leaves together, for just long enough to copy the values and share the keys (scans.stet, snapshots.stet).

A page first counts keys from its start, a leaf at a time, to find the block where it will end. Then it makes an ordinary range read to the end of that block, and cuts it short. If keys were removed in between and it falls short, it counts further and reads again (handle/reads.stet).

A batch first looks up each key by itself, which is the slow part and lets other calls in (handle/lookups.stet). Then it locks all of its leaves together, reads the keys again, works out the steps (batches.stet), and writes what has changed if every step passed. If a key has moved to another leaf in between, it takes all of the map's locks instead (commits.stet).

## Adapting and giving way
A sample of the calls time how long their leaf's lock takes (pacing/waits.stet), and the leaf scores them. A call that finds the score past its threshold splits or joins the leaf (reshaping.stet).

Splitting can't help a call that's held up by a read or a batch of the same keys, so those give way by taking turns or breaks. The header of pacing.stet says how.
