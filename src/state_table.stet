// The table where the two halves meet. It holds a block of one half's states, and finds every
// position of a given state.
//
// Nearly all lookups miss. So each bucket has a word in which each of its states sets two bits, and
// that one word turns away about 99 lookups in 100, in vector lanes and without a branch. The rest
// follow the bucket's chain. Chains keep an insert cheap even if a weak hash repeats a state often.
import cpu/simd

// An entry has one u32 in each of the table's four lists.
pub const bytes_per_entry = 16

const end_of_chain: u32 = 0xffff_ffff

pub type Capacity = Int where 1 <= it <= end_of_chain

pub type StateTable {
  states: List<u32>,
  next: List<u32>,    // For each state, the position of the next one in its bucket.
  first: List<u32>,   // For each bucket, the position of its first state.
  filter: List<u32>,  // For each bucket, its states' filter bits.
}

pub fn StateTable.new(take states: List<u32>) -> StateTable {
  require 1 <= states.size <= end_of_chain
  claim result.bytes() == bytes_per_entry * (old states).size

  var next = List.filled(states.size, end_of_chain)
  var first = List.filled(states.size, end_of_chain)
  var filter = List.filled(states.size, u32(0))
  for position, state in states {
    bucket = bucket_of(state, u32(states.size))
    next[position] = first[bucket]
    first[bucket] = u32(position)
    filter[bucket] |= filter_bits(state)
  }

  StateTable { states, next, first, filter }
}

spec fn StateTable.bytes(self) -> Int {
  4 * (@states.size + @next.size + @first.size + @filter.size)
}

pub fn StateTable.positions_of(self, state: u32) -> List<Int> {
  var positions = List<Int>(), position = @find(state, @chain_of(state))
  while position != end_of_chain {
    positions.push(position)
    position = @find(state, @next[position])
  }

  positions
}

// Calls `found` with the index of each probe that's in the table, in order.
pub simd fn StateTable.each_present(self, probes: [u32], found: fn(Int)) {
  simd.enable_gathers()

  var at: Size = 0
  while at + 32 <= probes.size {
    var passed = passing_filter(@filter, probes[at..at + 32])
    while passed != 0 {
      index = at + passed.trailing_zeros()
      if @has(probes[index]) { found(index) }
      passed &= passed - 1
    }

    at += 32
  }

  for index in at..probes.size {
    if @has(probes[index]) { found(index) }
  }
}

// Returns a bit for each of 32 probes, which is set if it may be in the table.
inline fn passing_filter(filter: [u32], probes: [u32]) -> u32 {
  require probes.size == 32, 1 <= filter.size <= end_of_chain

  var passed: u32 = 0
  for k in 0..32 {
    bits = filter_bits(probes[k])
    passed |= if filter[bucket_of(probes[k], u32(filter.size))] & bits == bits {
      u32(1) << k
    } else {
      0
    }
  }

  passed
}

fn StateTable.has(self, state: u32) -> Bool { @find(state, @chain_of(state)) != end_of_chain }

fn StateTable.chain_of(self, state: u32) -> u32 { @first[bucket_of(state, u32(@first.size))] }

// Follows a chain until it reaches the state or ends.
fn StateTable.find(self, state: u32, from: u32) -> u32 {
  var position = from
  while position != end_of_chain and @states[position] != state { position = @next[position] }
  position
}

// Similar names have similar states, so these two scramble a state by multiplying it, and use the
// product's high bits.
inline fn bucket_of(state: u32, bucket_count: u32) -> u32 {
  claim result < bucket_count or bucket_count == 0

  u32((u64(state *% 0x9e37_79b1) * u64(bucket_count)) >> 32)
}

inline fn filter_bits(state: u32) -> u32 {
  scrambled = state *% 0x85eb_ca6b
  (u32(1) << (scrambled >> 27)) | (u32(1) << ((scrambled >> 22) & 31))
}
