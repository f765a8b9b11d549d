// The table where the two halves meet. It holds a block of one half's states, and finds every
// position of a given state.
//
// Nearly all lookups miss. So each bucket has a word in which each of its states sets two bits, and
// that one word turns away about 99 lookups in 100, in vector lanes and without a branch. The rest
// follow the bucket's chain. Chains keep an insert cheap even if a weak hash repeats a state often.
part proofs/state_table

import cpu/simd
import ./chains { bucket_of, end_of_chain, home, is_link }

// An entry has one u32 in each of the table's four lists.
pub const bytes_per_entry = 16

pub type Capacity = Int where 1 <= it <= end_of_chain

pub type StateTable {
  pub readonly states: List<u32>,
  next: List<u32>,    // For each state, the position of the next one in its bucket.
  first: List<u32>,   // For each bucket, the position of its first state.
  filter: List<u32>,  // For each bucket, its states' filter bits.
}
  claim 1 <= @states.size <= end_of_chain
  claim @next.size == @first.size == @filter.size == @states.size
  claim holds_first(@states.size, @states, @next, @first, @filter)

spec fn holds_first(count: Int, states: [u32], next: [u32], first: [u32], filter: [u32]) -> Bool {
  size = states.size
  0 <= count <= size <= end_of_chain
    and size == next.size == first.size == filter.size
    and (every bucket in 0..size { is_link(first[bucket], states, size, bucket, count) })
    and (every at in 0..count { is_link(next[at], states, size, home(states[at], size), at) })
    and every at in 0..count { has_bits(filter[home(states[at], size)], states[at]) }
}

spec fn has_bits(word: u32, state: u32) -> Bool { word & filter_bits(state) == filter_bits(state) }

pub fn StateTable.new(take states: List<u32>) -> StateTable {
  require 1 <= states.size <= end_of_chain
  claim result.bytes() == bytes_per_entry * (old states).size
  claim result.states == old states

  var next = List.filled(states.size, end_of_chain)
  var first = List.filled(states.size, end_of_chain)
  var filter = List.filled(states.size, u32(0))
  for position, state in states {
    invariant holds_first(position, states, next, first, filter)

    bucket = bucket_of(state, u32(states.size))
    prove bucket == home(state, states.size)
    proof bits_stay_set(state)
    next[position] = first[bucket]
    first[bucket] = u32(position)
    filter[bucket] |= filter_bits(state)
  }

  StateTable { states, next, first, filter }
}

spec fn StateTable.bytes(self) -> Int {
  4 * (@states.size + @next.size + @first.size + @filter.size)
}

pub fn StateTable.positions_of(self, state: u32) -> List<Int> {
  claim every at, stored in @states { stored != state or result.has(at) }

  var positions = List<Int>(), position = @find(state, @chain_of(state))
  while position != end_of_chain {
    invariant position == end_of_chain or (position < @states.size and @states[position] == state)
    invariant every at, stored in @states {
      stored != state or positions.has(at) or at <= position < end_of_chain
    }

    positions.push(position)
    position = @find(state, @next[position])
  }

  positions
}

// Returns the indexes of the probes that are in the table, in order.
pub simd fn StateTable.present(self, probes: [u32]) -> List<Size> {
  claim result == @present_before(probes, probes.size)

  simd.enable_gathers()

  var indexes = List<Size>(), at: Size = 0
  while at + 32 <= probes.size {
    invariant at <= probes.size and indexes == @present_before(probes, at)

    var passed = passing_filter(@filter, probes[at..at + 32])
    spec var done = 0
    while passed != 0 {
      invariant 0 <= done <= 32 and indexes == @present_before(probes, at + done)
      invariant every k in done..32 { has_bit32(passed, k) or not @states.has(probes[at + k]) }

      index = at + passed.trailing_zeros()
      proof none_present(self, probes, at + done, index)
      if @has(probes[index]) { indexes.push(index) }
      spec done = index + 1 - at
      passed &= passed - 1
    }

    proof none_present(self, probes, at + done, at + 32)
    at += 32
  }

  for index in at..probes.size {
    invariant indexes == @present_before(probes, index)

    if @has(probes[index]) { indexes.push(index) }
  }

  indexes
}

pub spec fn StateTable.present_before(self, probes: [u32], end: Int) -> [Int] {
  claim every index in result {
    0 <= index < min(end, probes.size) and @states.has(probes[index])
  }

  claim every index in 0..end {
    end > probes.size or not @states.has(probes[index]) or result.has(index)
  }

  claim every i in 1..result.size { result[i - 1] < result[i] }

  if not 0 < end <= probes.size { return [] }
  @present_before(probes, end - 1) + if @states.has(probes[end - 1]) { [end - 1] } else { [] }
}

// Returns a bit for each of 32 probes, which is set if it may be in the table.
inline fn passing_filter(filter: [u32], probes: [u32]) -> u32 {
  require probes.size == 32, 1 <= filter.size <= end_of_chain
  claim every k in 0..32 {
    has_bit32(result, k) == has_bits(filter[home(probes[k], filter.size)], probes[k])
  }

  var passed: u32 = 0
  for k in 0..32 {
    invariant every j in 0..32 {
      has_bit32(passed, j) == (j < k and has_bits(filter[home(probes[j], filter.size)], probes[j]))
    }

    bits = filter_bits(probes[k])
    prove bucket_of(probes[k], u32(filter.size)) == home(probes[k], filter.size)
    passed |= if filter[bucket_of(probes[k], u32(filter.size))] & bits == bits {
      u32(1) << k
    } else {
      0
    }
  }

  passed
}

fn StateTable.has(self, state: u32) -> Bool {
  claim result == @states.has(state)

  @find(state, @chain_of(state)) != end_of_chain
}

fn StateTable.chain_of(self, state: u32) -> u32 {
  claim result == @first[home(state, @states.size)]

  @first[bucket_of(state, u32(@first.size))]
}

// Follows a chain until it reaches the state or ends.
fn StateTable.find(self, state: u32, from: u32) -> u32 {
  proved require @is_on_chain(state, from)
  claim result == end_of_chain or (result < @states.size and @states[result] == state)
  claim every at, stored in @states {
    stored != state or not at <= from < end_of_chain or at <= result < end_of_chain
  }

  var position = from
  while position != end_of_chain and @states[position] != state { position = @next[position] }

  position
}

spec fn StateTable.is_on_chain(self, state: u32, position: u32) -> Bool {
  position == end_of_chain
    or (position < @states.size
      and home(@states[position], @states.size) == home(state, @states.size))
}

inline fn filter_bits(state: u32) -> u32 {
  scrambled = state *% 0x85eb_ca6b
  (u32(1) << (scrambled >> 27)) | (u32(1) << ((scrambled >> 22) & 31))
}
