// How a handle finds a batch's keys, before commits.stet applies it.

part of splitmap

// Looks up each key as by `get`, before the batch holds any lock. That does the slow part of the
// work while others can still get in, and it scores the batch's waits.
inline fn Handle.look_up(edit self, batch: Batch) -> List<Hint> {
  keys = batches.keys_of(batch)
  caller = Caller.for_batch(batches.width_of(batch))
  var hints = List<Hint>(), timer = LookupTimer {}
  hints.reserve(keys.size)
  for key in keys {
    hints.push(@call(key, :get, caller).1)
    if not timer.keeps_up(hints.size) { break }
  }

  if hints.is_empty() { @check_map() }

  // Every lookup may have to wait for someone's long hold, where the batch itself waits just once.
  // So if they've fallen behind, it leaves the other keys to be found under its locks.
  if hints.size < keys.size { @refresh_routes() }
  for at in hints.size..keys.size {
    hints.push(Hint { slot: @routes.slot_of(Probe.of(keys.key_at(at))), spot: Spot.unknown() })
  }

  hints
}

// A lookup that doesn't wait takes a fraction of this, even in a map of millions of keys.
const most_micros_per_lookup = 3

// This allows for a few waits, or for the thread to lose its core.
const spare_micros = 10_000

const lookups_per_reading = 32

// Times one batch's lookups, from the first time that it reads the clock.
type LookupTimer { began: Int? = none }

// Follows each lookup, and returns false if the `done` so far have been held up for too long.
inline fn LookupTimer.keeps_up(edit self, done: Size) -> Bool {
  if done % lookups_per_reading > 0 { return true }
  now = Clock.monotonic_micros()
  began = @began else now
  @began = began
  now - began <= spare_micros + most_micros_per_lookup * done
}
