// Turns away nearly all the states that aren't in some list, in vector lanes and with no branch.
//
// Each state in the list sets three bits in one word. The words are kept few enough for the fastest
// cache where they can be.
part proofs/filter

import cpu/simd
import ./hasher { block_size }
import ./room { RoomSize }

const top_bit: u32 = 1 << 31

// A filter of this many words fits in the fastest cache.
const quick_filter_size = 1 << 13

pub unique type Filter { pub readonly words: List<u32> }
  where 1 <= words.size <= 0xffff_ffff, words.size.is_power_of_two()

pub spec fn Filter.passes(self, state: u32) -> Bool { is_marked(@words, state) }

spec fn is_marked(words: [u32], state: u32) -> Bool {
  words.get(word_of(state, words.size)) is some(word) and has_bits_of(word, state)
}

spec fn word_of(state: u32, word_count: Int) -> Int {
  opaque

  Int((state >> 10) & u32.wrap((word_count - 1) % (1 << 32)))
}

pub simd fn Filter.new(states: [u32], room_size: RoomSize) -> Filter {
  claim result.words.size <= room_size
  claim every state in states { result.passes(state) }

  var words = List.filled(filter_size(states.size, room_size), u32(0))
  var places = [u32(0); block_size], bits = [u32(0); block_size]
  mask = u32(words.size - 1)
  whole = states.size.round_down(block_size)
  for first in 0..whole by block_size {
    invariant every at in 0..first { is_marked(words, states[at]) }

    block = states[first..first + block_size]
    for k in 0..block_size {
      (places[k], bits[k]) = ((block[k] >> 10) & mask, three_bits(block[k]))
    }

    prove every k in 0..block_size {
      places[k] == word_of(block[k], words.size) and bits[k] == three_bits(block[k])
    }

    for k in 0..block_size {
      invariant every at in 0..first + k { is_marked(words, states[at]) }

      proof bits_stay_set(words[places[k]], block[k])
      words[places[k]] |= bits[k]
    }
  }

  for state in states[whole..] {
    prove (state >> 10) & mask == word_of(state, words.size)
    proof bits_stay_set(words[(state >> 10) & mask], state)
    words[(state >> 10) & mask] |= three_bits(state)
  }

  Filter { words }
}

// A crowded filter in the fastest cache beats a sparse one outside it, up to 3 states to a word.
fn filter_size(count: Size, room_size: RoomSize) -> Size {
  claim 1 <= result <= room_size

  wanted = if count <= 3 * quick_filter_size { min(8 * count, quick_filter_size) } else { count }
  1 << (wanted.clamp(1, room_size).bit_width() - 1)
}

// Room for the probes that pass. It's made once for many lookups.
pub type Passed { pub indexes: [u32; stretch_size + block_size] }

pub fn Passed.new() -> Passed { Passed { indexes: [0; stretch_size + block_size] } }

pub const stretch_size = 1 << 10

// Tests up to a stretch of probes with the offset added, and a block of any probes has to follow
// those. It lists the indexes of the ones that pass, and returns how many they are.
pub inline fn Filter.sift_first(
  self,
  probes: [u32],
  count: Size,
  offset: u32,
  edit passed: Passed,
) -> Size {
  claim count <= probes.size and @has_listed(probes, count, offset, passed.indexes, result)

  var passed_count = @sift(probes[..count.round_up(block_size)], offset, edit passed.indexes)
  while passed_count > 0 and passed.indexes[passed_count - 1] >= count { passed_count -= 1 }

  passed_count
}

// Each of the first probes that passes is among the first of the indexes.
pub spec fn Filter.has_listed(
  self,
  probes: [u32],
  probe_count: Int,
  offset: u32,
  indexes: [u32],
  count: Int,
) -> Bool {
  0 <= count <= indexes.size and probe_count <= probes.size and every probe in 0..probe_count {
    not @passes(probes[probe] +% offset) or any at in 0..count { indexes[at] == probe }
  }
}

// Lists the probes that pass, and returns how many there are.
simd fn Filter.sift(
  self,
  probes: [u32],
  offset: u32,
  edit passed: [u32; stretch_size + block_size],
) -> Size {
  require probes.size <= stretch_size
  claim @has_listed(probes, probes.size / block_size * block_size, offset, passed, result)

  simd.enable_gathers()

  filter = @words[..]
  mask = u32(filter.size - 1)
  var count: Size = 0
  for block in 0..probes.size / block_size {
    invariant @has_listed(probes, block * block_size, offset, passed, count)

    spec first = block * block_size
    var lanes: u64 = 0
    for quarter in 0..4 {
      invariant every k in 0..16 * quarter {
        has_bit(lanes, k) or not @passes(probes[first + k] +% offset)
      }

      var states = [u32(0); 16], words = [u32(0); 16], bits: u16 = 0
      for k in 0..16 {
        states[k] = probes[block * block_size + quarter * 16 + k] +% offset
      }

      for k in 0..16 { words[k] = filter[(states[k] >> 10) & mask] }
      prove every k in 0..16 {
        has_bits_of(words[k], states[k]) == @passes(probes[first + quarter * 16 + k] +% offset)
      }

      for k in 0..16 {
        invariant every j in 0..k {
          has_bit(u64(bits), j) or not has_bits_of(words[j], states[j])
        }

        bits |= if has_three_bits(words[k], states[k]) { u16(1) << k } else { 0 }
      }

      lanes |= u64(bits) << (quarter * 16)
    }

    // The first few are listed whether they're there or not, since a branch on that is a guess.
    spec earlier = passed
    spec all_lanes = lanes
    edit out = passed[count..count + block_size]
    passed_count = lanes.count_ones()
    for at in 0..4 {
      invariant has_taken(all_lanes, lanes, first, out, min(at, passed_count))

      proof lowest_lane(lanes)
      out[at] = u32(block * block_size + lanes.trailing_zeros())
      lanes &= lanes -% 1
    }

    for at in 4..passed_count {
      invariant has_taken(all_lanes, lanes, first, out, min(at, passed_count))

      proof lowest_lane(lanes)
      out[at] = u32(block * block_size + lanes.trailing_zeros())
      lanes &= lanes -% 1
    }

    prove lanes == 0
    prove every at in 0..count { passed[at] == earlier[at] }
    prove every probe in first..first + block_size {
      not has_bit(all_lanes, probe - first)
        or any at in count..count + passed_count { passed[at] == probe }
    }

    count += passed_count
  }

  count
}

// These are the bits that three parts of the key would rotate to the top. The word is chosen by
// another part.
pub inline fn three_bits(key: u32) -> u32 {
  (top_bit >> (key & 31)) | (top_bit >> ((key >> 5) & 31)) | (top_bit >> ((key >> 23) & 31))
}

pub spec fn has_bits_of(word: u32, key: u32) -> Bool {
  opaque

  word & three_bits(key) == three_bits(key)
}

pub inline fn has_three_bits(word: u32, key: u32) -> Bool {
  claim result == has_bits_of(word, key)

  proof rotation_finds_bits(word, key)
  word.rotate_left(key) & word.rotate_left(key >> 5) & word.rotate_left(key >> 23) >= top_bit
}
