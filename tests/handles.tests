// A handle belongs to the map that's nearest where it's made.

import runtime
import sim
import splitmap { Entry, Handle, SplitMap }
import tasks

type Call = get | put | add | remove | whole_range | empty_range | prefix

fn make(edit words: Handle, call: Call) {
  match call {
    :get => _ = words.get("heron")
    :put => _ = words.put("heron", 9)
    :add => _ = words.add("heron", 1) catch _ { panic("the counts are small") }
    :remove => _ = words.remove("heron")
    :whole_range => _ = words.range("")
    :empty_range => _ = words.range("b", "a")
    :prefix => _ = words.with_prefix("h")
  }
}

fn is_refused(words: Handle, call: Call) -> Bool {
  sim.allow_panics(1000)
  tasks.isolated(() => {
    var own = copy words
    make(edit own, call)
  }) catch stop {
    return stop.reason is :panic
      and runtime.last_stop() is some(details)
      and details.message.contains("another map")
  }

  false
}

fn contents() -> List<Entry> {
  var words = Handle.new()
  words.range("").entries()
}

test "each call panics under a map inside the handle's own" with SplitMap = splitmap.new() {
  var words = Handle.new()
  unused = Handle.new()
  _ = words.put("heron", 5)
  with SplitMap = splitmap.new() {
    call = each(Call.all)
    expect is_refused(words, call) and is_refused(unused, call)
    expect contents() == []
  }

  expect contents() == [Entry { key: "heron", value: 5 }]
}

test "a snapshot goes anywhere, and a handle works again under its own map"
    with SplitMap = splitmap.new() {
  var words = Handle.new()
  _ = words.put("heron", 5)
  snapshot = words.range("")
  with SplitMap = splitmap.new() {
    var inner = Handle.new()
    expect inner.get("heron") is none and inner.add("heron", 1) == 1
    expect snapshot.entries() == [Entry { key: "heron", value: 5 }]
  }

  expect words.add("heron", 1) == 6
}

test "a handle that outlives its map panics under the next" {
  kept = with SplitMap = splitmap.new() { Handle.new() }
  with SplitMap = splitmap.new() { expect is_refused(kept, :add) }
}
