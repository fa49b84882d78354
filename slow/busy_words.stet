// The checks of test/busy_words.stet, at full length and with more drawn loads. It needs four cores
// to itself, and takes about five minutes.

import /test/busy_words

fn main() {
  busy_words.check(2s, draws: 0)
  busy_words.check(50ms, draws: 100)
}
