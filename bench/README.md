# Measurements
These were measured on a virtual machine with four cores, where runs differ by up to half. With several threads, most of the time goes on passing locks and counts between the cores' caches. NOTES.md has the rates that are promised, and the README.md beside it has their limits. Run the commands from the project's top.

## Building a dictionary
In bench/dictionary, four threads count 40 million words from a vocabulary of a million, mostly on three prefixes that keep changing, while two editors walk through 47 million entries in 20,000 ranges. That takes about 2.3 seconds. A map of a million words takes about 27 MB, and a snapshot of all of it another 5 MB.

    stet build bench/dictionary/main.stet -o tmp/dictionary
    tmp/dictionary 3

## Counting, compared with one lock
The table has millions of words counted a second, with a vocabulary of a million. "One lock" is Stet's `SortedMap` behind a lock. Each figure is the middle of three runs.

| Traffic | One lock, 1 thread | splitmap, 1 thread | One lock, 4 threads | splitmap, 4 threads |
|-|-:|-:|-:|-:|
| All words equally likely | 1.1 | 2.4 | 0.8 | 7.6 |
| Zipf's law | 1.7 | 3.5 | 1.1 | 11.1 |
| 90% on three prefixes that move | 3.8 | 8.7 | 1.9 | 19.4 |
| The same, with a prefix read every 1000 words | 3.6 | 7.7 | 1.8 | 15.0 |

    stet build bench/main.stet -o tmp/bench
    tmp/bench 4 1000000

One thread adds 16 million keys in about 4 seconds if they're in order, and 16 if they're scattered.

## Counting beside reads and batches
While three threads read a million keys back to back, one that counts them keeps about half of its rate, and each reader finishes 100 reads a second or more. On 100,000 keys it keeps about half too, and each finishes 400 or more.

Counting a million keys by batches of 1,000 adds, building included, is about 60% as quick as by single adds, and keeps about 60% of that rate beside the three readers. Beside two threads that apply such batches, single adds keep about 60% of their rate, and each of the two finishes about 300 batches a second. Batches that share leaves commit one at a time, so several threads of such batches count little more than one does. A batch of a million new keys takes a second or two, even beside a thread that applies long batches back to back.

With 500,000 keys under "a" and as many under "t", two editors each read about 500,000 pages of 50 a second from "a", with no end, while a thread that counts under "t" keeps about three quarters of its rate.

When nine adds in ten go to 1,000 busy words, counting keeps about half of its rate beside three editors who read 50 or 1,000 of those words back to back, and each editor finishes 30,000 reads a second or more. Single adds to 30 busy words also keep about half, beside two threads that each apply 10,000 batches a second of 1,000 adds to those words.

The script below measures these. Its argument is how many milliseconds each run lasts, and those on busy words last a quarter of that. slow/busy_words.stet runs them for two seconds.

    stet build test/busy_maps.stet -o tmp/busy_maps
    tmp/busy_maps 2000
