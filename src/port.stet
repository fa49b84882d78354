// The port through which every thread reaches the map's slots. Its operations are the methods of
// `Slot`, in slots.stet.

part of splitmap

// The map's locks. This is in the pub module so that a caller can write
// `uses splitmap.Slots, Clock`, though only this package can call it.
internal locked port Slots = Slot {
  // These say which map this is, and where its leaves are.
  map_id,
  identify,
  routes,
  publish,
  spare_slot,

  // These look at a leaf, and return none of its values.
  span,
  size,
  width,
  measure,
  prefetch,

  // These read or change a leaf's entries.
  serve,
  scan,

  // These keep a leaf's score, and move its entries when it splits or joins.
  score,
  reset_score,
  age,
  split,
  install,
  retire,
  absorb,

  // The rest pace threads, and are in pacing/operations.stet. These find out who's in the way.
  knock,
  note_call,
  note_read_start,
  note_wide_read,
  note_wide_batch,
  are_reads_in_the_way,

  // These are for wide reads' turns, and the snapshots that they share.
  queue,
  reading_since,
  offer,
  withdraw,

  // These are for breaks.
  ask_for_breaks,
  are_breaks_asked_of,
  note_short_hold,
}

// Nothing else returns, changes or moves an entry, so the claims on these functions cover every
// call.
claim never uses Slots.serve except [Handle.call, commits.apply]
claim never uses Slots.scan except [scans.try_read]
claim never uses Slots.reading_since except [scans.try_read]
claim never uses Slots.offer except [scans.try_read]
claim never uses Slots.split except [reshaping.split]
claim never uses Slots.install except [reshaping.split]
claim never uses Slots.retire except [reshaping.join]
claim never uses Slots.absorb except [reshaping.join]
