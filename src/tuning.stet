// The numbers that decide how a map adapts.

import ./entries { BlockCapacity }

// The runtime gives a list of providers 128 locks, and the routing tree takes one.
pub type LeafLimit = Int where 1 <= it <= 127

pub data Tuning {
  max_leaves: LeafLimit = 127,
  // How many entries are stored side by side in a leaf.
  block_capacity: BlockCapacity = 63,
}
