// A handle belongs to the map that's nearest where it's made.

import runtime
import sim
import splitmap { Batch, Entry, Handle, SplitMap }
import tasks
import ./clocks { TickingClock }
import ./contents { contents }

type Call =
  | get
  | put
  | add
  | remove
  | whole_range
  | empty_range
  | prefix
  | page
  | page_of_none
  | page_of_empty_range
  | page_of_prefix
  | batch
  | empty_batch

fn make(edit words: Handle, call: Call) {
  match call {
    :get => _ = words.get("heron")
    :put => _ = words.put("heron", 9)
    :add => _ = words.add("heron", 1) catch _ { panic("the counts are small") }
    :remove => _ = words.remove("heron")
    :whole_range => _ = words.range("")
    :empty_range => _ = words.range("b", "a")
    :prefix => _ = words.with_prefix("h")
    :page => _ = words.range("", limit: 2)
    :page_of_none => _ = words.range("", limit: 0)
    :page_of_empty_range => _ = words.range("b", "a", limit: 2)
    :page_of_prefix => _ = words.with_prefix("h", limit: 2)
    :batch => _ = words.apply(one_more_heron()) catch _ { panic("the counts are small") }
    :empty_batch => _ = words.apply(Batch.new()) catch _ { panic("it has no step to fail") }
  }
}

fn one_more_heron() -> Batch {
  var batch = Batch.new()
  batch.add("heron", 1)
  batch
}

fn is_refused(words: Handle, call: Call) -> Bool {
  sim.allow_panics(1000)
  tasks.isolated(() => {
    var own = copy words
    make(edit own, call)
  }) catch stop {
    return stop.reason is :panic
      and runtime.last_stop() is some(details)
      and details.message.contains("another map")
  }

  false
}

test "each call panics under a map inside the handle's own" with SplitMap = splitmap.new() {
  var words = Handle.new()
  unused = Handle.new()
  _ = words.put("heron", 5)
  with SplitMap = splitmap.new() {
    call = each(Call.all)
    expect is_refused(words, call) and is_refused(unused, call)
    expect contents() == []
  }

  expect contents() == [("heron", 5)]
}

test "a snapshot goes anywhere, and a handle works again under its own map"
    with SplitMap = splitmap.new() {
  var words = Handle.new()
  _ = words.put("heron", 5)
  snapshot = words.range("")
  with SplitMap = splitmap.new() {
    var inner = Handle.new()
    expect inner.get("heron") is none and inner.add("heron", 1) == 1
    expect snapshot.entries() == [Entry { key: "heron", value: 5 }]
  }

  expect words.add("heron", 1) == 6
}

test "a batch is built outside any map, and applies under each" {
  batch = one_more_heron()
  with SplitMap = splitmap.new() {
    var words = Handle.new()
    expect words.apply(batch) == [1]
    with SplitMap = splitmap.new() {
      var inner = Handle.new()
      expect is_refused(words, :batch) and inner.apply(batch) == [1]
    }

    expect words.apply(batch) == [2]
  }
}

test "a handle that outlives its map panics under the next" {
  kept = with SplitMap = splitmap.new() { Handle.new() }
  with SplitMap = splitmap.new() { expect is_refused(kept, :add) }
}

type Owned { map: Int, words: Handle }

// Makes a call with one of the handles so far, or with a new one.
type Step { handle: u8, call: Call, seems_to_wait: Bool }
type Steps = List<Step> where it.size <= 5

// Takes the steps under the map that's numbered `map`, whose "heron" has the value `heron`.
fn take_steps(steps: Steps, map: Int, edit heron: Int?, edit handles: List<Owned>) {
  for step in steps {
    at = step.handle % (handles.size + 1)
    if at == handles.size {
      handles.push(Owned { map, words: Handle.new() })
      _ = handles[at].words.put("gull", 0)
    }

    with Clock = TickingClock { step: if step.seems_to_wait { 2 } else { 0 } } {
      if handles[at].map == map {
        make(edit handles[at].words, step.call)
        if step.call is :put { heron = 9 }
        if step.call is :add | :batch { heron = (heron else 0) + 1 }
        if step.call is :remove { heron = none }
      } else {
        expect is_refused(handles[at].words, step.call)
      }
    }

    expect Map.of_pairs(contents()).get("heron") == heron
  }
}

// The maps are as alike as they can be: one value provides them all, and the clock doesn't move.
test "a handle works under its own map, and touches no other" (
  before: Steps,
  inside: Steps,
  inside_again: Steps,
  after: Steps,
  later: Steps,
) {
  provider = splitmap.new(splitmap.Tuning { sample_every: 1 })
  var handles = List<Owned>(), herons = List<Int?>.filled(4, none)
  with SplitMap = provider {
    take_steps(before, 0, edit herons[0], edit handles)
    with SplitMap = provider { take_steps(inside, 1, edit herons[1], edit handles) }
    with SplitMap = provider { take_steps(inside_again, 2, edit herons[2], edit handles) }
    take_steps(after, 0, edit herons[0], edit handles)
  }

  with SplitMap = provider { take_steps(later, 3, edit herons[3], edit handles) }
}

test "a handle whose tree and hints lead to slots that another map lacks is refused there"
    with SplitMap = splitmap.new() {
  var words = Handle.new()
  with Clock = TickingClock { step: 2 } {
    for n in 0..3000 { _ = words.add(["gull", "heron", "tern"][n % 3], 1) }
  }

  expect splitmap.shape().leaves.size == 3
  with SplitMap = splitmap.new(splitmap.Tuning { max_leaves: each(1, 2, 255) }) {
    if each(false, true) { expect contents() == [] }
    expect is_refused(words, each(Call.all)) and contents() == []
  }
}
