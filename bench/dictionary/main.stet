// Times the building of a dictionary. Four threads count the words of transcripts, most of which
// have one of three prefixes that keep changing, while two editors read ranges.
//
// Its arguments are how many dictionaries to build, and optionally how many bytes a busy prefix
// has. The input is made first, and isn't timed. With 0 dictionaries, it shows what memory that
// takes.

import cores
import random { Rng }
import splitmap { Handle, SplitMap }
import tasks
import ./vocabularies { Region, Vocabulary, draw }

const counters = 4
const editors = 2
const vocabulary_size = 1_000_000
const lines_per_counter = 11_000_000  // Every eleventh is looked up, and the rest are counted.
const phases = 21
const reads_per_editor = 10_000
const report_every = 2200

type Read = range(Text, Text) | prefix(Text) | everything

// How many lines have been read, so that the editors can keep pace.
locked port Progress = Tally { advance, lines }

type Tally { lines: Int = 0 }

fn Tally.advance(edit self, lines: Int) { @lines += lines }

fn Tally.lines(self) -> Int { @lines }

// Returns a word or a phrase on each line.
fn make_transcript(vocabulary: Vocabulary, busy: [Region], seed: Int) -> Text {
  var rng = random.new(seed), text = ""
  for i in 0..lines_per_counter {
    region = busy[3 * (i * phases / lines_per_counter) + rng.below(3)]
    by_rank = if rng.below(5) < 4 { region.by_rank[..] } else { vocabulary.by_rank[..] }
    if i > 0 { text.push('\n') }
    text.add(vocabulary.words[draw(edit rng, by_rank)])
  }

  text
}

fn make_reads(vocabulary: Vocabulary, busy: [Region], seed: Int) -> List<Read> {
  var rng = random.new(seed), reads = List<Read>()
  for i in 0..reads_per_editor {
    region = busy[3 * (i * phases / reads_per_editor) + rng.below(3)]
    (low, high) = if rng.below(2) == 0 { (region.start, region.end) } else { (0, vocabulary_size) }
    at = low + rng.below(high - low)
    prefix = if i % 2 == 0 { prefix_of(vocabulary, at) } else { none }
    reads.push(prefix else range_of(vocabulary, at, 50 + rng.below(4951)))

    if i % 100 == 50 {
      reads.push(range_of(vocabulary, rng.below(vocabulary_size), 100_000))
    }

    if i % 2000 == 1999 { reads.push(:everything) }
  }

  reads
}

fn range_of(vocabulary: Vocabulary, near: Int, size: Int) -> Read {
  start = min(near, vocabulary_size - 1 - size)
  :range(vocabulary.words[start], vocabulary.words[start + size])
}

// Returns the shortest prefix of a word that 50 to 5,000 words have.
fn prefix_of(vocabulary: Vocabulary, at: Int) -> Read? {
  for size in 1..=4 {
    (prefix, start, end) = vocabulary.sharing(vocabulary.words[at], size)
    if 50 <= end - start <= 5000 { return :prefix(prefix) }
  }

  none
}

// Returns the sum of the counts that it removed.
fn count_words(transcript: Str) -> Int {
  var counts = Handle.new(), seen = 0, removed = 0
  for word in transcript.split('\n') {
    seen += 1
    if seen % 11 > 0 {
      _ = counts.add(word, 1)
    } else if counts.get(word) == 0 {
      panic("{word} has no count")
    }

    if seen % 1100 == 0 { removed += counts.remove(word) else 0 }
    if seen % report_every == 0 { Progress.advance(report_every) }
  }

  removed
}

// Returns how many entries it walked through.
fn edit_dictionary(reads: [Read]) -> Int {
  var counts = Handle.new(), entries = 0, checksum = 0
  for done, read in reads {
    while Progress.lines() < counters * lines_per_counter * done / reads.size {
      if tasks.sleep(1ms) is not :woke { return entries }
    }

    snapshot = match read {
      :range(start, end) => counts.range(start, end)
      :prefix(prefix) => counts.with_prefix(prefix)
      :everything => counts.range("")
    }

    snapshot.each((word, count) => { checksum += count + word.size + word[word.size - 1] })
    entries += snapshot.size()
  }

  if checksum < entries { panic("a range had words with no count") }
  entries
}

locked port Totals = Sums { add, sums }

type Sums { removed: Int = 0, walked: Int = 0 }

fn Sums.add(edit self, removed: Int, walked: Int) {
  @removed += removed
  @walked += walked
}

fn Sums.sums(self) -> (Int, Int) { (@removed, @walked) }

fn build_dictionary(transcripts: [Text], reads: [List<Read>]) {
  with SplitMap = splitmap.new(), Progress = Tally {}, Totals = Sums {} {
    start = Clock.monotonic()
    cores.each(counters + editors, n => if n < counters {
      Totals.add(count_words(transcripts[n]), 0)
    } else {
      Totals.add(0, edit_dictionary(reads[n - counters]))
    })

    elapsed = Clock.monotonic() - start
    (removed, walked) = Totals.sums()
    var counts = Handle.new(), kept = 0
    counts.range("").each((_, count) => { kept += count })
    if kept + removed != counters * lines_per_counter / 11 * 10 { panic("the counts don't add up") }

    shape = splitmap.shape()
    Console.print(
      "{elapsed.ms()} ms, {shape.leaves.sum(leaf => leaf.size)} words kept, {walked} walked, "
        + "{shape.leaves.size} leaves, {shape.splits} splits, {shape.joins} joins"
    )
  }
}

fn main() -> u8 {
  (rounds, prefix_size) = match Env.args().map(arg => arg.to_int()) {
    [some(rounds)] => (rounds, 2)
    [some(rounds), some(size)] if 1 <= size <= 8 => (rounds, size)
    else => {
      Log.line("usage: dictionary ROUNDS [PREFIX_SIZE]")
      return 2
    }
  }

  words = Vocabulary.new(vocabulary_size)
  var rng = random.new(2)
  busy = List.filled_by(3 * phases, _ => words.pick_region(edit rng, prefix_size))
  transcripts =
    cores.map(List.filled_by(counters, n => 10 + n), n => make_transcript(words, busy, n))
  reads = List.filled_by(editors, n => make_reads(words, busy, 20 + n))
  for _ in 0..rounds { build_dictionary(transcripts, reads) }
  0
}
