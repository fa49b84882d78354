# Reviews

## 2027-01-09, at e139da6
I found three bugs. Two are stalls in the map, and one is in the demo. The map itself gave no wrong answer, lost no update and didn't panic. Times are from `stet build`, with the default tuning and a core for each thread, on four cores. Rates are the middle of five runs.

### Bugs, worst first
**1. A large batch takes minutes while another thread applies long batches.**
- Input: a new map. One thread applies the same batch back to back, which has a million steps of `add("w0000000", 1)`. After 20 ms, a second thread applies one batch that adds 1 to each of "w0000000" to "w0999999", in scattered order (step n has key n × 7919 mod 1,000,000).
- Right answer: a few seconds. It takes 0.75 s alone. Rules 10 and 11 in NOTES.md say that a batch may be of any size and that batches keep going beside other calls, and the ticket for batches allows ten seconds for a million steps.
- What it did: it took **103 s**. In another run the first thread stopped after 40 s, and the batch only finished then. So it did when the first thread stopped after 30 s, with its million steps spread over 10 keys, or over 100. A batch of just 10,000 new keys took 1.2 s. If the million keys were already in the map, it took 4 to 5 s.

**2. Editors who read the busy words nearly stop the counting.**
- Input: a million keys. One thread adds 1 to drawn keys, nine times in ten among the first 1,000 and otherwise among all. Three editors call `range(key, limit: 50)` back to back, from keys drawn among those 1,000.
- Right answer: counting keeps a fifth of its rate, or a tenth on 100,000 keys (rule 8). The ticket behind that rule measured evenly drawn keys, but the rule doesn't say so, and SPEC.md's own load is that "a few common prefixes draw most of the traffic".
- What it did: counting fell from 8.4 million adds a second to 520,000, which is **6%**, and every run gave 5 or 6%. It kept 3% on 100,000 keys, 9% beside two editors and 18% beside one. Plain ranges of 50 or 1,000 of those keys also left it 6%, so this isn't just pages. The same counting kept 45% beside three more counters, and 56% beside three readers of the whole map. With 1,500 busy keys, all read each time, it kept over 80%.

**3. The demo finds no word for a Greek prefix that ends in a capital sigma.**
- Input: a file with `ΚΟΣΜΟΣ`, and `tmp/demo ΚΟΣ FILE`.
- Right answer: that word, with a count of 1. It starts with those very letters, and README.md says that the demo ignores case.
- What it did: it printed nothing, and exited with 0. The prefixes `Κοσ` and `ΚΟ` both find it.

### For the owner to decide
README.md, NOTES.md or a comment allows each of these. All are on a million keys.
- **Should wide reads give way to pages?** Reads don't take turns for other reads. With nobody counting, an editor's pages of 50 fell from 600,000 a second to 2,500 beside three readers of the whole map. At that rate, paging through the map takes 8 s.
- **May a handle be made for each word?** Its comment says to keep it, but rule 8 has no such exception. A thread that made one for each add kept 9% of its rate beside three readers of the whole map. With five adds to a handle, it kept over 40%.
- **May `shape()` stop the counting?** It holds every lock and takes no turns. One thread that called it back to back, as a progress display might, left a counter under 2% of its rate.
- **Do the rates matter with more threads than cores?** Pauses spin. On four cores, 30 editors reading pages of 500,000 left a counter under 1% of its rate, where its fair share of the cores is 13%.
- **May one batch stall everyone?** Batches of a million drawn keys held up single adds for as long as 0.6 s.

### What I tried
- 400 maps on 4 and 12 real threads, with the default tuning and extreme ones, through 460,000 splits and as many joins. Two threads raced to move the map from one known version to the next, by batches with a check near the end. Every range, prefix and page had to match a version from during its call, by `entries`, `each` and `size`. Each map was then read page by page. All matched.
- Those had empty keys, U+0000, U+10FFFF, long shared starts and keys of about 65,536 bytes, values near the largest Int, and limits from 0 to the largest Int.
- About 80 mixes of adds, removals, batches, ranges and pages, for rates and longest waits. The rates in rule 14 held, as did those that I tried from rules 8 and 11 with evenly drawn keys and a kept handle.
- The demo, with a byte order mark, CR LF, a pipe, one file 3,000 times, a missing file and one that isn't UTF-8.
- What README.md calls proved, against the claims. In a scratch copy I had `apply_along` pass on an empty batch in place of the caller's, and the leaf's map id in place of the handle's, and `stet prove` still passed. The committed code passes on the right ones, and README.md now says that this is only tested.
