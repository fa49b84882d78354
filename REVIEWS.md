# Reviews

Bugs 1 to 5 below have been mended, and README.md gives the limits that the owner decided on.

## 2027-01-09, at e139da6
I found three bugs. Two are stalls in the map, and one is in the demo. The map itself gave no wrong answer, lost no update and didn't panic. Times are from `stet build`, with the default tuning and a core for each thread, on four cores. Rates are the middle of five runs.

### Bugs, worst first
**1. A large batch takes minutes while another thread applies long batches.**
- Input: a new map. One thread applies the same batch back to back, which has a million steps of `add("w0000000", 1)`. After 20 ms, a second thread applies one batch that adds 1 to each of "w0000000" to "w0999999", in scattered order (step n has key n × 7919 mod 1,000,000).
- Right answer: a few seconds. It takes 0.75 s alone. Rules 10 and 11 in NOTES.md say that a batch may be of any size and that batches keep going beside other calls, and the ticket for batches allows ten seconds for a million steps.
- What it did: it took **103 s**. In another run the first thread stopped after 40 s, and the batch only finished then. So it did when the first thread stopped after 30 s, with its million steps spread over 10 keys, or over 100. A batch of just 10,000 new keys took 1.2 s. If the million keys were already in the map, it took 4 to 5 s.

**2. Editors who read the busy words nearly stop the counting.**
- Input: a million keys. One thread adds 1 to drawn keys, nine times in ten among the first 1,000 and otherwise among all. Three editors call `range(key, limit: 50)` back to back, from keys drawn among those 1,000.
- Right answer: counting keeps a fifth of its rate, or a tenth on 100,000 keys (rule 8). The ticket behind that rule measured evenly drawn keys, but the rule doesn't say so, and SPEC.md's own load is that "a few common prefixes draw most of the traffic".
- What it did: counting fell from 8.4 million adds a second to 520,000, which is **6%**, and every run gave 5 or 6%. It kept 3% on 100,000 keys, 9% beside two editors and 18% beside one. Plain ranges of 50 or 1,000 of those keys also left it 6%, so this isn't just pages. The same counting kept 45% beside three more counters, and 56% beside three readers of the whole map. With 1,500 busy keys, all read each time, it kept over 80%.

**3. The demo finds no word for a Greek prefix that ends in a capital sigma.**
- Input: a file with `ΚΟΣΜΟΣ`, and `tmp/demo ΚΟΣ FILE`.
- Right answer: that word, with a count of 1. It starts with those very letters, and README.md says that the demo ignores case.
- What it did: it printed nothing, and exited with 0. The prefixes `Κοσ` and `ΚΟ` both find it.

### For the owner to decide
README.md, NOTES.md or a comment allows each of these. All are on a million keys.
- **Should wide reads give way to pages?** Reads don't take turns for other reads. With nobody counting, an editor's pages of 50 fell from 600,000 a second to 2,500 beside three readers of the whole map. At that rate, paging through the map takes 8 s.
- **May a handle be made for each word?** Its comment says to keep it, but rule 8 has no such exception. A thread that made one for each add kept 9% of its rate beside three readers of the whole map. With five adds to a handle, it kept over 40%.
- **May `shape()` stop the counting?** It holds every lock and takes no turns. One thread that called it back to back, as a progress display might, left a counter under 2% of its rate.
- **Do the rates matter with more threads than cores?** Pauses spin. On four cores, 30 editors reading pages of 500,000 left a counter under 1% of its rate, where its fair share of the cores is 13%.
- **May one batch stall everyone?** Batches of a million drawn keys held up single adds for as long as 0.6 s.

### What I tried
- 400 maps on 4 and 12 real threads, with the default tuning and extreme ones, through 460,000 splits and as many joins. Two threads raced to move the map from one known version to the next, by batches with a check near the end. Every range, prefix and page had to match a version from during its call, by `entries`, `each` and `size`. Each map was then read page by page. All matched.
- Those had empty keys, U+0000, U+10FFFF, long shared starts and keys of about 65,536 bytes, values near the largest Int, and limits from 0 to the largest Int.
- About 80 mixes of adds, removals, batches, ranges and pages, for rates and longest waits. The rates in rule 14 held, as did those that I tried from rules 8 and 11 with evenly drawn keys and a kept handle.
- The demo, with a byte order mark, CR LF, a pipe, one file 3,000 times, a missing file and one that isn't UTF-8.
- What README.md calls proved, against the claims. In a scratch copy I had `apply_along` pass on an empty batch in place of the caller's, and the leaf's map id in place of the handle's, and `stet prove` still passed. The committed code passes on the right ones, and README.md now says that this is only tested.

## 2027-01-09, a second review, at 0a80ef9
I looked where the review above didn't, and found two more bugs. Each is close to one of its own, but could outlast a fix for that one. The map gave no wrong answer, lost no update and didn't panic. Rates were measured as above, in runs of two seconds.

### Bugs, worst first
**4. Batches of 1,000 adds to a few busy words nearly stop single adds to those words.**
- Input: a million keys, "w0000000" to "w0999999". One thread adds 1 to keys drawn from the first 30. Two others each build one batch of 1,000 adds drawn from those 30, and apply it back to back.
- Right answer: the single adds keep a tenth of their rate, which rule 11 promises beside two threads that apply batches of 1,000 adds. Its ticket measured evenly drawn keys, but the rule doesn't say so, and test/busy_readers.stet asks for the same tenth when longer batches share one key with a counter. NOTES.md does say that such a narrow batch never pauses, so either the code or rule 11 has to change.
- What it did: they fell from 29 million a second to 360,000, which is **1%**, in every run. Just one thread of batches did the same, and so did 10 busy keys. With 1,024 adds in each batch, or 32 busy keys, they kept about 40%. Beside two more threads of single adds they kept 15%. If each batch was built anew, they kept 10% or more.

**5. The demo counts one Greek word as two.**
- Input: a file with the lines `ΠΡΟΕΔΡΟΣ: Ναι` and `ΠΡΟΕΔΡΟΣ:Ναι`, and `tmp/demo π FILE`.
- Right answer: one word, with a count of 2. README.md says that a word is a run of letters, and these two runs are the same letter for letter.
- What it did: it printed `προεδρος 1` and `προεδροσ 1`. With the prefix `προεδρος` it printed only the first, so the count was silently short. A full stop in place of the colon splits the count too. Unlike bug 3, this doesn't depend on the prefix.

### For the owner to decide
- **Is rule 8's tenth meant to hold on a quicker machine?** On 100,000 evenly drawn keys, three editors who read drawn ranges or pages of 750 to 800 keys left a counter about a million adds a second. That was 11 to 19% of its rate, which varied alone from 5 to 9 million. In one set of shorter runs it made 11.7 million alone, and kept 9%. I couldn't repeat that, so I don't call it a bug. Ranges of 2,000 keys left it 35%.
- **Should the demo take "Straße" and "STRASSE" as one word?** It says that it ignores case, but it counts them apart, and the prefix `STRASS` doesn't find "Straße".

### What I tried
- Stopping calls partway: 2,880 tasks on four threads, each run until a limit on CPU time or memory stopped it, during batches, merges, pages and whole-map reads. Every total was right, and no lock was left held.
- Memory over time: 72 million keys through a moving window beside a reader, a map that was filled with a million keys and pruned eight times, and 320,000 short-lived maps. It leveled off each time.
- 256 threads with two tasks each, with 1, 2, 3, 254 and 255 as `max_leaves`, which also changed the map while walking a snapshot. The totals were right, and `shape()` agreed with the contents.
- From another package: README.md's first example and its `uses` lists, and 2,000 handles from maps made on several threads, which another map all refused.
- About 130 mixes for rates, with values over four bytes, keys of 1,000 bytes, long shared starts, sorted loading, Zipf's law and busy keys that move. Apart from the above, the rates in rules 8, 11 and 14 held in the runs of a second or more.
- Batches that add, remove or merge a million keys, beside three threads of reads, pages, adds or other batches. All finished in under ten seconds. The slowest took 8.6 s, beside batches of 1,000 adds.
- The demo, with a 300 MB file, 800,000 accents on one letter, a link, a folder, an empty file and its own output.
