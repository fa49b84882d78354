// Times the map on generated transcripts, beside one sorted map behind one lock.
//
// Its arguments are the number of threads and the size of the vocabulary.

import cores
import random
import sorted { SortedMap }
import splitmap { Handle, SplitMap }

const words_per_thread = 4_000_000
const phases = 8

table Load | title: Str                   | scan_every: Int? {
  uniform  | "all words equally likely"   | none
  zipf     | "Zipf's law"                 | none
  moving   | "3 busy prefixes that move"  | none
  scanned  | "the same, with range reads" | 1000
  one_word | "one word only"              | none
}

locked port Plain = PlainMap { add, count_prefix }

type PlainMap { counts: SortedMap<Text, Int> = SortedMap.new() }

fn PlainMap.add(edit self, word: Str) { @counts.get_or_insert(word, 0) += 1 }

fn PlainMap.count_prefix(self, prefix: Str) -> Int {
  var total = 0
  for entry in sorted.with_prefix(@counts.iter(), prefix) { total += entry.value }
  total
}

fn make_vocabulary(size: Size) -> List<Text> {
  var rng = random.new(1), words = Set<Text>()
  while words.size < size {
    var word = ""
    for _ in 0..3 + rng.below(10) { word.push(u8('a') + u8(rng.below(26))) }
    words.add(word)
  }

  words.keys().sorted()
}

// Returns where the next word is in the sorted vocabulary.
fn draw(edit rng: random.Rng, load: Load, phase: Int, size: Size) -> Int {
  match load {
    :uniform => rng.below(size)
    :zipf => scatter(F64(size).pow(rng.float()).to_int() else panic("it's at most size"), size)
    :moving | :scanned => {
      if rng.below(10) == 0 { return rng.below(size) }

      // A prefix of two letters has about one word in 676.
      (scatter(3 * phase + rng.below(3) + 1, size) + rng.below(size / 676 + 1)) % size
    }
    :one_word => 0
  }
}

fn scatter(rank: Int, size: Size) -> Int { rank * 2_654_435_761 % size }

fn make_transcript(vocabulary: [Text], load: Load, seed: Int) -> Text {
  var rng = random.new(seed), text = ""
  for i in 0..words_per_thread {
    text.add(vocabulary[draw(edit rng, load, i * phases / words_per_thread, vocabulary.size)])
    text.push(' ')
  }

  text
}

inline fn play<E>(transcript: Str, load: Load, call: fn(Str, Bool) fails E) fails E {
  var since_scan = 0
  for word in transcript.words() {
    since_scan += 1
    if since_scan == load.scan_every { since_scan = 0 }
    call(word, since_scan == 0)
  }
}

fn rate(threads: Int, since: MonotonicTime) -> Text {
  micros = (Clock.monotonic() - since).micros()
  (F64(threads * words_per_thread) / F64(micros)).to_fixed(1).pad_start(9)
}

fn time_plain(vocabulary: [Text], transcripts: [Text], load: Load) -> Text {
  with Plain = PlainMap {} {
    for word in vocabulary { Plain.add(word) }
    start = Clock.monotonic()
    cores.each(transcripts.size, thread => play(transcripts[thread], load, (word, scans) => {
      Plain.add(word)
      if scans and Plain.count_prefix(word[..2]) == 0 { panic("a word was lost") }
    }))

    rate(transcripts.size, start)
  }
}

fn time_splitmap(
  vocabulary: [Text],
  transcripts: [Text],
  load: Load,
  tuning: splitmap.Tuning,
) -> (Text, splitmap.Shape) {
  with SplitMap = splitmap.new(tuning) {
    var loader = Handle.new()
    for word in vocabulary { _ = loader.add(word, 1) }
    start = Clock.monotonic()
    cores.each(transcripts.size, thread => {
      var counts = Handle.new()
      play(transcripts[thread], load, (word, scans) => {
        _ = counts.add(word, 1)
        if scans and total(counts.with_prefix(word[..2])) == 0 { panic("a word was lost") }
      })
    })

    result = (rate(transcripts.size, start), splitmap.shape())
    if total(loader.range("")) != vocabulary.size + transcripts.size * words_per_thread {
      panic("the counts don't add up")
    }

    result
  }
}

fn total(snapshot: splitmap.Snapshot) -> Int {
  var sum = 0
  snapshot.each((_, count) => { sum += count })
  sum
}

fn main() -> u8 {
  [some(threads), some(size)] = Env.args().map(arg => arg.to_int()) else return usage()
  if not (1 <= threads <= 256 and 1 <= size <= 1_000_000_000) { return usage() }

  vocabulary = make_vocabulary(size)
  Console.print("millions of words a second      plain one leaf splitmap   leaves splits joins")
  for load in Load.all {
    transcripts =
      cores.map(List.filled_by(threads, i => i), i => make_transcript(vocabulary, load, i))
    plain = time_plain(vocabulary, transcripts, load)
    (single, _) = time_splitmap(vocabulary, transcripts, load, splitmap.Tuning { max_leaves: 1 })
    (adapting, shape) = time_splitmap(vocabulary, transcripts, load, splitmap.Tuning {})
    counts = [shape.leaves.size, shape.splits, shape.joins].map(n => "{n}".pad_start(7)).join("")
    Console.print("{load.title.pad_end(28)}{plain}{single}{adapting}{counts}")
  }

  0
}

fn usage() -> u8 {
  Log.line("usage: bench THREADS VOCABULARY_SIZE")
  2
}
