// Counts the words of several transcripts at once, and lists those that start with a prefix.

import cores
import io
import splitmap { Handle, SplitMap }
import unicode

// Words and the prefix both go through this, so that neither case nor encoding sets them apart.
// `lower` picks a sigma by what stands around it, so every one is counted as σ. Folding case would
// do that too, but would also join other words that are spelled differently.
fn normalized(text: Str) -> Text { unicode.nfc(unicode.lower(text).replace("ς", "σ")) }

// A word is listed with ς where that's the last of several letters.
fn spelled(word: Str) -> Text {
  (letters, attached) = unicode.split_suffix_where(word, is_attached)
  if letters.strip_suffix("σ") is some(stem) and not stem.is_empty() {
    "{stem}ς{attached}"
  } else {
    word
  }
}

// Accents, vowel signs and joiners belong to the letter before them.
fn is_attached(char: Char) -> Bool {
  unicode.category(char) is :nonspacing_mark | :spacing_mark | :enclosing_mark
    or char is '\u{200c}' | '\u{200d}'
}

fn count_words(transcript: Str) {
  // Each thread has a handle of its own, and they all lead to the same map.
  var counts = Handle.new(), word = ""
  for char in "{normalized(transcript)} ".chars {
    if unicode.is_letter(char) or (is_attached(char) and not word.is_empty()) {
      word.push_char(char)
    } else if not word.is_empty() {
      _ = counts.add(word, 1)
      word.clear()
    }
  }
}

fn main() -> u8 {
  args = Env.args()
  if args.size < 2 {
    Log.line("usage: demo PREFIX TRANSCRIPT...")
    return 2
  }

  with SplitMap = splitmap.new() {
    _ = cores.map(args[1..], path => count_words(io.read_text("{path}")))

    var counts = Handle.new()
    prefix = normalized(args[0])
    counts.with_prefix(prefix).each((word, count) => Console.print("{spelled(word)} {count}"))
  }

  0
}
