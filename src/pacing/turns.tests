import ../keys { Key }
import /tests/clocks { TickingClock }

fn span_from(start: Str) -> Span { Span { low: Key.of(start), high: none } }

fn reading_from(start: Str) -> Reading { Reading.new(span_from(start), snapshots.empty()) }

fn Turns.start_pause(edit self, blocks: Size, began: Int, now: Int) -> Pause {
  @offer(reading_from(""), blocks, began, now).1
}

test "a reading is only shared with reads of its span that queued before its turn" {
  var turns = Turns.new()
  (early, no_pause) = turns.queue(span_from("a"))
  (turn, pause) = turns.offer(reading_from("a"), 10, 0, 10)
  (late, last_pause) = turns.queue(span_from("a"))
  expect no_pause is none and last_pause == pause and turns.queue(span_from("b")).1 is none
  expect turns.reading_since(early, span_from("a")) is not none
  expect turns.reading_since(early, span_from("b")) is none
  expect turns.reading_since(late, span_from("a")) is none

  turns.withdraw(turn)
  expect turns.offers.is_empty()
}

test "an offer that's never withdrawn goes at a later turn" {
  var turns = Turns.new()
  _ = turns.start_pause(10, 0, 10)
  _ = turns.start_pause(10, 1000, 1010)
  expect turns.offers.size == 1
}

type Hold = Int where 10 <= it <= 5000

test "a long read counts the readers that it has kept waiting" {
  var turns = Turns.new()
  _ = turns.start_pause(10, 0, 10)
  expect turns.start_pause(1000, 10, 1010).micros == 2 * wake_step_micros + 7000
}

// The readers all start at once, read back to back, and get the locks in the order that they ask.
test "any number of readers leave the locks free most of the time, and each gets its turn" (
  drawn: List<Hold>,
) {
  holds = List.filled_by(each(1, 3, 255), at => drawn.get(at % max(drawn.size, 1)) else 1000)
  var turns = Turns.new(), asks_at = List.filled(holds.size, 0), now = 0, held = 0
  for _ in 0..2000 {
    reader = asks_at.find_min_by(at => at) else panic("there are readers")
    began = max(now, asks_at[reader])
    now = began + holds[reader]
    pause = turns.start_pause(holds[reader], began, now)
    expect pause.micros <= most_wake_micros + parts * holds.size * holds[reader]
    asks_at[reader] = now + pause.micros
    held += holds[reader]
  }

  // Each reader's last pause is still to come, and its first didn't know of all the others.
  expect 3 * (held - 2 * holds.sum()) <= now
}

test "the allowance for waking grows while turns follow each other, and then starts again" {
  var turns = Turns.new(), now = 0
  for turn in 1..=30 {
    pause = turns.start_pause(100, now, now)
    expect pause.micros == min(50 * turn, 1000)
    now += pause.micros
  }

  expect turns.start_pause(100, now + 2000, now + 2000).micros == 50
}

test "three readers of a thousand keys in sparse blocks each get a turn every millisecond" {
  (blocks, held) = (each(32..=48), 15)
  var turns = Turns.new(), asks_at = [0, 0, 0], now = 0
  for turn in 0..300 {
    began = max(now, asks_at[turn % 3])
    now = began + held
    pause = turns.start_pause(blocks, began, now)
    expect held + pause.micros <= 1000
    asks_at[turn % 3] = now + pause.micros
  }
}

test "a hold that's far too long for its blocks doesn't make a long pause" {
  var turns = Turns.new()
  expect turns.start_pause(1000, 0, 1h.micros()).micros < 10_000
}

test "a batch's pause grows with its width and its hold, but never lasts long" {
  expect Pause.after_batch(100, 5, 15) == Pause { start: 15, micros: 230 }
  expect Pause.after_batch(1000, 0, 100).micros == 1300
  expect Pause.after_batch(1_000_000, 0, 1h.micros()).micros == 31_000
}

test "a pause lasts its time" with Clock = TickingClock { micros: 100 } {
  Pause { start: 100, micros: 70 }.sit_out()
  expect Clock.micros == 170
}

test "a pause ends even if the clock stands still, or has gone back" {
  with Clock = each(TickingClock { step: 0, micros: 1 << 40 }, TickingClock {}) {
    expect Pause { start: 1 << 40, micros: 70 }.sit_out() succeeds
  }
}
