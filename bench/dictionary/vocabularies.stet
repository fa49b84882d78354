// A made-up vocabulary, and the regions of it that the traffic favors.

import random { Rng }

// Each letter appears about as often as it does in English.
const letters = "eeeeeeeeeeeetttttttttaaaaaaaaooooooooiiiiiiinnnnnnnsssssshhhhhhrrrrrr"
  + "ddddllllcccuuummwwffggyyppbbvkjxqz"

const endings = ["", "s", "ed", "ing", "er", "ers", "ly", "ness", "able", "ion", "ions", "est"]
const alphabets = [0x430, 0x3b1, 0x5d0]  // Cyrillic, Greek and Hebrew.

// `words` is sorted, and `by_rank` has their places, from the most common word to the rarest.
pub data Vocabulary { words: List<Text>, by_rank: List<u32> }

// The words from `start` up to `end`, which all have `prefix`.
pub data Region { prefix: Text, start: Int, end: Int, by_rank: List<u32> }

pub fn Vocabulary.new(size: Size) -> Vocabulary {
  var rng = random.new(1), found = Set<Text>()
  while found.size < size {
    (stem, is_long) = (make_stem(edit rng), rng.below(10) == 0)
    foreign = if is_long and rng.below(2) == 0 { some(make_foreign_stem(edit rng)) } else { none }
    for ending in endings {
      if found.size == size or rng.below(3) > 0 { continue }
      var word = if foreign is some(root) { root + ending } else { stem + ending }
      while is_long and word.size < 16 { word.add(" {make_stem(edit rng)}") }
      found.add(word)
    }
  }

  var by_rank = List.filled_by(size, at => u32(at))
  rng.shuffle(edit by_rank)
  Vocabulary { words: found.keys().sorted(), by_rank }
}

fn make_stem(edit rng: Rng) -> Text {
  var stem = ""
  for _ in 0..2 + rng.below(7) { stem.push_char(Char(letters[rng.below(letters.size)])) }
  stem
}

fn make_foreign_stem(edit rng: Rng) -> Text {
  first = alphabets[rng.below(alphabets.size)]
  var stem = ""
  for _ in 0..8 + rng.below(4) {
    stem.push_char(Char.of(u32(first + rng.below(24))) else panic("it's a letter"))
  }

  stem
}

// Returns the words that start like a word picked at random, which favors common prefixes.
pub fn Vocabulary.pick_region(self, edit rng: Rng, prefix_size: Size) -> Region {
  var word = @words[rng.below(@words.size)]
  while not word.bytes.is_ascii() { word = @words[rng.below(@words.size)] }

  (prefix, start, end) = @sharing(word, prefix_size)
  Region { prefix, start, end, by_rank: @by_rank.filter(at => start <= at < end) }
}

// Returns the first bytes of `word`, and where the words that have them start and end.
pub fn Vocabulary.sharing(self, word: Str, prefix_size: Size) -> (Text, Int, Int) {
  prefix = word.first_bytes(prefix_size)
  start = @words.partition_point(other => other < prefix)
  (prefix, start, start + @words[start..].partition_point(other => other.starts_with(prefix)))
}

// Picks one of `by_rank` by Zipf's law, so that the nth is picked about 1/n as often as the first.
pub fn draw(edit rng: Rng, by_rank: [u32]) -> u32 {
  rank = (0.5 * F64(2 * by_rank.size + 1).pow(rng.float()) + 0.5).to_int_clamped(1, by_rank.size)
  by_rank[rank - 1]
}
