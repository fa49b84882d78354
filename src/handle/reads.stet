// How a handle reads a range or a page. scans.stet makes each attempt.

part of splitmap

inline fn Handle.read_up_to(edit self, span: Span, limit: Int?) -> Snapshot {
  claim every pair in result.pairs() { span.covers(pair.key) }
  claim if limit is some(most) { result.pairs().size <= max(most, 0) }
  claim if limit is some(most) {
    last Handle.read_page(_, span, most) returned page and identical(page, result)
  } else {
    last Handle.read(_, span) returned snapshot and identical(snapshot, result)
  }

  if limit is some(most) { @read_page(span, most) } else { @read(span) }
}

// Finds out where the page will end, and then makes an ordinary read up to there. So it comes from
// one instant as any read does, and needn't lock the leaves that come after it.
fn Handle.read_page(edit self, span: Span, limit: Int) -> Snapshot {
  claim result.pairs().size <= max(limit, 0)
  claim every pair in result.pairs() { span.covers(pair.key) }

  // It has the first entries of one read, and as many of them as it may.
  claim if limit > 0 {
    last Handle.read returned snapshot
      and result.pairs() == snapshot.pairs()[..min(limit, snapshot.pairs().size)]
  }

  // That read leaves out no key of the span, unless the page is full before it gets to that key.
  claim if limit > 0 {
    last Handle.read(_, asked) returned _ and every key: [u8] {
      if span.covers(key) and not asked.covers(key) {
        result.pairs().size == limit and every pair in result.pairs() { pair.key < key }
      }
    }
  }

  // Even a page of no keys is only read under the handle's own map.
  claim Handle.read called or Handle.check_map called

  if limit <= 0 {
    @check_map()
    return snapshots.empty()
  }

  var spare = 0
  loop {
    front = @front_of(span, limit + spare)
    page = snapshots.first_of(@read(front), limit)
    size = page.size()
    if size == limit or front == span { return page }

    // Keys were removed after they'd been counted. It allows for over twice as many each time, so
    // that a thread which keeps removing them can't starve it.
    spare = 2 * (spare + limit - size)
  }
}

// Returns a first part of `span` that has `wanted` keys, or else all of it. That's only a guess,
// since it counts them a leaf at a time while other threads carry on.
fn Handle.front_of(edit self, span: Span, wanted: Int) -> Span {
  claim result == span
    or (result.low == span.low and result.high is some(end) and span.ends_after(end.bytes()))
  claim before Slots.measure(_, map, _, _) { map == old @map }

  var rest = span, missing = wanted
  while not rest.is_empty() {
    if missing <= 0 { return Span { low: span.low, high: rest.low } }
    stretch = Slots.measure(@routes.slot_of(rest.low.probe()), @map, rest, missing) else {
      @refresh_routes()
      continue
    }

    rest.low = stretch.end else break
    missing -= stretch.keys
  }

  span
}

fn Handle.read(edit self, span: Span) -> Snapshot {
  claim every pair in result.pairs() { span.covers(pair.key) }

  // It keeps nothing from an attempt that had to be made again.
  claim if span.ends_after(span.low.bytes()) {
    last scans.try_read(_, span, _, _) returned some(snapshot) and identical(snapshot, result)
  }

  // Even a range that's empty is only read under the handle's own map.
  claim before scans.try_read(map, _, _, _) { map == old @map }
  claim scans.try_read called or Handle.check_map called

  if span.is_empty() {
    @check_map()
    return snapshots.empty()
  }

  loop {
    if scans.try_read(@map, span, @routes.slots_of(span), edit @pacer) is some(snapshot) {
      return snapshot
    }

    @refresh_routes()
  }
}
