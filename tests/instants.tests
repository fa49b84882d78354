// Checks that the calls of several threads can be put in one order, in which a plain list gives
// the same answers. That order has to respect every call that ended before another began.

import concurrency_check { Call, Timing }
import cores
import splitmap { Entry, Handle, SplitMap, Tuning }
import ./clocks { TickingClock }
import ./plain_batches { BatchStep, Ending, Letter, apply_plainly, apply_steps, letters }

with Clock = TickingClock {}

type Step =
  | get(Letter)
  | put(Letter, u8)
  | add(Letter)
  | remove(Letter)
  | range(Letter, Letter?)
  | page(Letter, Letter)
  | batch(BatchSteps)

type BatchSteps = List<BatchStep> where it.size <= 4
type Steps = List<Step> where it.size <= 6
type Answer = value(Int?) | entries(List<Entry>) | overflow | batch(Ending)

fn run(step: Step) -> Answer {
  var words = Handle.new()
  match step {
    :get(at) => :value(words.get(letters[at]))
    :put(at, value) => :value(words.put(letters[at], value))
    :add(at) => :value(words.add(letters[at], 1) catch _ { return :overflow })
    :remove(at) => :value(words.remove(letters[at]))
    :range(low, high) => :entries(words.range(letters[low], high.map(at => letters[at])).entries())
    :page(low, limit) => :entries(words.range(letters[low], limit: limit).entries())
    :batch(steps) => :batch(apply_steps(edit words, steps))
  }
}

fn entries_in(values: [Int?], low: Int, high: Int) -> List<Entry> {
  var entries = List<Entry>()
  for at in low..high {
    if values[at] is some(value) { entries.push(Entry { key: letters[at], value }) }
  }

  entries
}

fn run_plainly(edit values: List<Int?>, step: Step) -> Answer {
  match step {
    :get(at) => :value(values[at])
    :put(at, value) => :value(replace(edit values[at], value))
    :add(at) => {
      values[at] = (values[at] else 0).checked_add(1) else return :overflow
      :value(values[at])
    }
    :remove(at) => :value(values[at].take())
    :range(low, high) => :entries(entries_in(values, low, high else 4))
    :page(low, limit) => :entries(entries_in(values, low, 4).first_items(limit))
    :batch(steps) => :batch(apply_plainly(edit values, steps))
  }
}

test "every call takes effect at one instant" (a: Steps, b: Steps, c: Steps) {
  with SplitMap = splitmap.new(Tuning {
    sample_every: 1,
    threshold: 3,
    wait_points: 8,
    scan_points: 1,
    block_capacity: 2,
  }) {
    var words = Handle.new()
    for letter in letters { _ = words.put(letter, 0) }
    calls = concurrency_check.merge(simulate(only: [], () => cores.map([a, b, c], steps => {
      steps.map(step => concurrency_check.call(step, Timing {}, run))
    })))

    expect calls.all(call => call.result is not none)
    expect concurrency_check.find_violation(List<Int?>.filled(4, 0), calls, (edit values, call) => {
      call.result == run_plainly(edit values, call.request)
    }) is none
  }
}
