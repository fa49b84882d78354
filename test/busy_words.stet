// Checks that everyone keeps going when the traffic is on a few busy words.
//
// It needs a core for each thread, so busy_maps.stet runs it. As a script of its own, it would
// run beside that one.

import random { Rng }
import splitmap { Handle, SplitMap }
import ./rates { Job, Load, Region, Share, Work }

fn job_in(region: Region, work: Work) -> Job {
  least_a_second = match work {
    :pages(size) | :ranges(size) if size <= 1000 => 1000
    :whole_map => 1000
    else => 20
  }

  Job { work, region, least_a_second }
}

// The busy words are the map's first. The `others` work only on those, and the `measured` thread
// does for `busy_percent` of its calls. It has to keep one `part` in so many of its rate.
data Traffic {
  busy_words: Int,
  busy_percent: Int,
  measured: Work = :adds,
  others: List<Work>,
  part: Int,
}

fn Traffic.load(self) -> Load {
  busy = Region { size: @busy_words }
  Load {
    name: "{@measured} beside {@others} on {@busy_words} words",
    measured: [job_in(Region { ..busy, percent: @busy_percent }, @measured)],
    others: @others.map(work => job_in(busy, work)),
    keeps: Share { of: @part },
  }
}

fn beside_editors(read: Work, part: Int) -> Traffic {
  Traffic { busy_words: 1000, busy_percent: 90, others: List.filled(3, read), part }
}

fn beside_batches(busy_words: Int, threads: Int, adds: Int) -> Traffic {
  others = List.filled(threads, Work.repeated_batches(adds))
  Traffic { busy_words, busy_percent: 100, others, part: 10 }
}

// The other thread counts words that come a little after the busy ones. A read or a batch that took
// breaks would keep about a quarter of its rate.
fn in_nobodys_way(measured: Work, busy_words: Int) -> Load {
  Load {
    name: "{measured} on {busy_words} words, in nobody's way",
    measured: [job_in(Region { size: busy_words }, measured)],
    others: [job_in(Region { first: busy_words + 200, size: busy_words }, :adds)],
    keeps: Share { of: 2 },
  }
}

// Returns a number from 1 up to two to the power `bits`, with every scale as likely as the others.
fn draw_size(edit rng: Rng, bits: Int) -> Int {
  least = 1 << rng.below(bits)
  least + rng.below(least)
}

fn draw_read(edit rng: Rng) -> Work {
  size = draw_size(edit rng, 14)
  if rng.below(2) == 0 { :pages(size) } else { :ranges(size) }
}

// However few the busy words are, and whatever is read from them, counting keeps a fifth.
fn draw_editors(edit rng: Rng) -> Traffic {
  Traffic {
    busy_words: draw_size(edit rng, 14),
    busy_percent: 90 + 10 * rng.below(2),
    measured: if rng.below(3) == 0 { :repeated_batches(draw_size(edit rng, 10)) } else { :adds },
    others: List.filled(1 + rng.below(3), draw_read(edit rng)),
    part: 5,
  }
}

// Single adds keep a tenth beside batches of any shape, even if there's an editor too.
fn draw_batches(edit rng: Rng) -> Traffic {
  var traffic = beside_batches(draw_size(edit rng, 8), 1 + rng.below(2), draw_size(edit rng, 14))
  if rng.below(2) == 0 { traffic.others.push(draw_read(edit rng)) }
  traffic
}

fn check_in_map(size: Int, loads: [Load], time: Duration) {
  Console.print("Busy words in a map of {size}")
  keys = List.filled_by(size, n => "w{n.zero_pad(7)}")
  with SplitMap = splitmap.new() {
    var words = Handle.new()
    for key in keys { _ = words.put(key, 0) }
    rates.check(loads, keys, time)
  }
}

// Each run lasts for `time`, and each kind of load is drawn `draws` times.
pub fn check(time: Duration, draws: Int) {
  var rng = random.new(1)
  drawn = List.filled_by(draws, _ => draw_editors(edit rng).load())
    + List.filled_by(draws, _ => draw_batches(edit rng).load())
  reads = [Work.pages(50), Work.ranges(50), Work.ranges(1000)]
  editors = reads.map(read => beside_editors(read, 5).load())
  batches = [(30, 2), (30, 1), (10, 2)].map(
    ((words, threads)) => beside_batches(words, threads, 1000).load()
  )
  harmless = [in_nobodys_way(:pages(50), 1000), in_nobodys_way(:repeated_batches(1000), 30)]
  check_in_map(1_000_000, editors + batches + harmless + drawn, time)
  check_in_map(100_000, [beside_editors(:pages(50), 10).load()], time)
  check_in_map(1000, [Traffic { ..beside_editors(:whole_map, 10), busy_percent: 100 }.load()], time)
}
