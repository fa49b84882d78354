// The numbers that decide how a map adapts, and the rules that read them.

import ./sections { BlockCapacity }

// The runtime gives a list of providers 256 locks, and the routing tree takes one.
pub const most_leaves = 255

pub type LeafLimit = Int where 1 <= it <= most_leaves

pub type SampleGap = Int where 1 <= it <= 1 << 32

pub data Tuning {
  // A leaf is crowded when its score is above this, and quiet when it's below minus this.
  threshold: u32 = 2000,
  // About one call in this many is timed, to see whether it has to wait.
  sample_every: SampleGap = 64,
  // What a timed call that had to wait adds to its leaf's score. One that didn't subtracts 1. A
  // wait that's seen stands for hundreds that were too short or weren't timed, so one is usually
  // enough.
  wait_points: u32 = 4000,
  // What a range read of several leaves subtracts from each.
  scan_points: u32 = 25,
  // What each other leaf loses when a crowded one can't split because there are `max_leaves`
  // already.
  age_points: u32 = 125,
  max_leaves: LeafLimit = 255,
  // The most entries that are stored side by side in a leaf. More than 128 is the same as 128.
  block_capacity: BlockCapacity = 128,
}

// What changes a leaf's score.
pub type Event = waited | went_straight_in | scanned_with_others | aged

pub type Pressure = crowded | steady | quiet

internal fn Tuning.points_for(self, event: Event) -> Int {
  match event {
    :waited => @wait_points
    :went_straight_in => -1
    :scanned_with_others => -Int(@scan_points)
    :aged => -Int(@age_points)
  }
}

internal fn Tuning.pressure_at(self, score: Int) -> Pressure {
  if score > @threshold { :crowded } else if score < -Int(@threshold) { :quiet } else { :steady }
}
