// How a handle takes a lookup or an update to its leaf, and how it keeps to its own map.

part of splitmap

spec fn is_one_call(key: Str, request: Request) -> Bool {
  Handle.call.calls.size == 1 and Handle.call(_, key, request) called
}

// Takes a request to the key's leaf, and returns the value that the key had before, and where.
inline fn Handle.call(
  edit self,
  text: Str,
  request: Request,
  caller: Caller = :single_call,
) -> (Int?, Hint) {
  // It asks until a leaf serves it, and never again, so the request is carried out just once.
  claim before Slots.serve(_, map, _, probe, _, asked) {
    map == old @map
      and probe.bytes() == text.bytes
      and asked == request
      and Slots.serve never returned :served(_, _, _)
  }

  claim last Slots.serve returned :served(outcome, _, _) and outcome.previous == result.0

  key = Probe.of(text)
  hash = key.hash()
  var hint = @hints.get(hash) else Hint { slot: @routes.slot_of(key), spot: Spot.unknown() }
  loop {
    slot = hint.slot
    event = @pacer.before_call(slot, caller)
    match Slots.serve(slot, @map, event, key, hint.spot, request) {
      :served(Outcome { previous, found }, pressure, wide_hold_ended) => {
        @pacer.after_call(slot, key, wide_hold_ended, caller)
        if found is some(spot) { @hints.remember(hash, Hint { slot, spot }) }
        reshaping.relieve(slot, key, pressure)
        return (previous, Hint { slot, spot: found else hint.spot })
      }
      :retry => hint = Hint { slot: @reroute(key, slot), spot: Spot.unknown() }
    }
  }
}

// Returns another slot to try. If the tree leads to the one that was wrong, it's out of date.
fn Handle.reroute(edit self, key: Probe, wrong_slot: Int) -> Int {
  if @routes.slot_of(key) == wrong_slot { @refresh_routes() }
  @routes.slot_of(key)
}

// Another map's leaves turn every call away, so one that's made there ends up here. A panic at the
// leaf would end the whole process, since it would hold a lock.
fn Handle.refresh_routes(edit self) {
  @check_map()
  @routes = Slots.routes(root_slot)
}

fn Handle.check_map(self) {
  claim last Slots.map_id returned some(map) and map == @map

  if Slots.map_id(root_slot) != @map { panic("a handle was used under another map than its own") }
}

// The `with` can't make the id, since it may use no port. Nor can `new`, since one result of that
// may provide several maps.
fn identify_map() -> MapId {
  atomic Slots {
    map = Slots.identify(root_slot, none)
    for slot in first_leaf_slot..=most_leaves { _ = Slots.identify(slot, map) }
    map
  }
}
