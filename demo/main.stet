// Counts the words of several transcripts at once, and lists those that start with a prefix.

import cores
import io
import splitmap { Handle, SplitMap }
import unicode

fn count_words(transcript: Str) {
  // Each thread has a handle of its own, and they all lead to the same map.
  var counts = Handle.new(), word = ""
  for letter in "{unicode.lower(transcript)} ".chars {
    if unicode.is_letter(letter) {
      word.push_char(letter)
    } else if not word.is_empty() {
      _ = counts.add(word, 1)
      word.clear()
    }
  }
}

fn main() -> u8 {
  args = Env.args()
  if args.size < 2 {
    Log.line("usage: demo PREFIX TRANSCRIPT...")
    return 2
  }

  with SplitMap = splitmap.new() {
    _ = cores.map(args[1..], path => count_words(io.read_text("{path}")))

    var counts = Handle.new()
    counts.with_prefix(args[0]).each((word, count) => Console.print("{word} {count}"))
  }

  0
}
