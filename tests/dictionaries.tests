// Compares the map with a plain one, on enough words to fill many blocks and to use hints.

import random
import sorted { SortedMap }
import splitmap { Entry, Handle, SplitMap }
import ./clocks { TickingClock }

const transcripts = embed "../demo/transcripts/"

// Makes random calls on both maps, favoring the first of `words`.
fn expect_same_answers(words: [Text], seed: Int) {
  var rng = random.new(seed), map = Handle.new(), plain = SortedMap<Text, Int>.new()
  for call in 0..12_000 {
    word = words[rng.below(1 + rng.below(words.size))]
    previous = copy plain.get(word)

    // The last third of the calls remove more than they add, so that blocks merge.
    match rng.below(if call < 8000 { 20 } else { 60 }) {
      0..=13 => {
        amount = if rng.below(500) == 0 { 1 << 31 } else { 1 }
        _ = plain.put(word, (previous else 0) + amount)
        expect map.add(word, amount) == plain.get(word)
      }
      14 => expect map.put(word, -call) == plain.put(word, -call)
      15..=17 => expect map.get(word) == previous
      // This lookup seems to wait, so it splits its leaf if it's timed.
      18 => with Clock = TickingClock { step: 2 } { expect map.get(word) == previous }
      else => expect map.remove(word) == plain.remove(word)
    }

    if call % 400 == 0 {
      prefix = word.first_bytes(rng.below(20))
      expect map.with_prefix(prefix).entries() == listed(plain, key => key.starts_with(prefix))
      expect map.range(prefix, word).entries() == listed(plain, key => prefix <= key < word)

      limit = call / 20
      expect map.range(prefix, limit: limit).entries()
        == listed(plain, key => prefix <= key).first_items(limit)
      expect map.with_prefix(prefix, limit).entries()
        == listed(plain, key => key.starts_with(prefix)).first_items(limit)
    }
  }

  expect map.range("").entries() == listed(plain, _ => true)
}

fn listed(plain: SortedMap<Text, Int>, is_wanted: fn(Str) -> Bool) -> List<Entry> {
  var entries = List<Entry>()
  for entry in plain.iter() {
    if is_wanted(entry.key) { entries.push(Entry { key: entry.key, value: entry.value }) }
  }

  entries
}

test "real words and phrases get a plain map's answers" with SplitMap = splitmap.new() {
  words = transcripts.flat_map(((_, bytes)) => bytes.words().map(word => word.utf8_lossy()))
  phrases = words.flat_map(first => words.map(second => "{first} {second}"))
  expect_same_answers(words + phrases, 1)
}

test "generated words get a plain map's answers" with SplitMap = splitmap.new() {
  seed = each(1, 2, 3)
  syllables = ["a", "st", "ing", "\0", "é", "дом", "語", "😀", " and the ", "interchangeable"]
  var rng = random.new(seed)
  words = List.filled_by(2000, _ => {
    List.filled_by(rng.below(7), _ => syllables[rng.below(syllables.size)]).join("")
  })

  expect_same_answers(words, seed)
}

// Small blocks give each leaf several sections.
test "large leaves get a plain map's answers" {
  with SplitMap = splitmap.new(splitmap.Tuning { block_capacity: 2, max_leaves: each(1, 3) }) {
    expect_same_answers(List.filled_by(20_000, n => "{n * 7919 % 20_000}"), 1)
  }
}
