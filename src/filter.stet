// Turns away nearly all the states that aren't in some list, in vector lanes and with no branch.
//
// Each state in the list sets three bits in one word. The words are kept few enough for the fastest
// cache where they can be.
import cpu/simd
import ./hasher { block_size }
import ./room { Room, RoomSize }

const top_bit: u32 = 1 << 31

// A filter of this many words fits in the fastest cache.
const quick_filter_size = 1 << 13

pub type Filter { pub readonly words: List<u32> }
  where 1 <= words.size <= 0xffff_ffff, words.size.is_power_of_two()

pub simd fn Filter.new(states: [u32], room: Room) -> Filter {
  claim result.words.size <= room.size

  var words = List.filled(filter_size(states.size, room.size), u32(0))
  var places = [u32(0); block_size], bits = [u32(0); block_size]
  mask = u32(words.size - 1)
  whole = states.size.round_down(block_size)
  for first in 0..whole by block_size {
    block = states[first..first + block_size]
    for k in 0..block_size {
      (places[k], bits[k]) = ((block[k] >> 10) & mask, three_bits(block[k]))
    }

    for k in 0..block_size { words[places[k]] |= bits[k] }
  }

  for state in states[whole..] { words[(state >> 10) & mask] |= three_bits(state) }
  Filter { words }
}

// A crowded filter in the fastest cache beats a sparse one outside it, up to 3 states to a word.
fn filter_size(count: Size, room: RoomSize) -> Size {
  claim 1 <= result <= room

  wanted = if count <= 3 * quick_filter_size { min(8 * count, quick_filter_size) } else { count }
  1 << (wanted.clamp(1, room).bit_width() - 1)
}

// Room for the probes that pass. It's made once for many lookups.
pub type Passed { indexes: [u32; stretch_size + block_size] }

pub fn Passed.new() -> Passed { Passed { indexes: [0; stretch_size + block_size] } }

const stretch_size = 1 << 10

// Tests the first `count` probes with the offset added, and a block of any probes has to follow
// those. `visit` gets one stretch of them at a time, with the indexes in it of those that passed.
pub inline fn Filter.each_stretch<E>(
  self,
  probes: [u32],
  count: Size,
  offset: u32,
  edit passed: Passed,
  visit: fn(Size, edit [u32]) fails E,
) {
  for first in 0..count by stretch_size {
    size = min(stretch_size, count - first)
    var passed_count =
      @sift(probes[first..first + size.round_up(block_size)], offset, edit passed.indexes)
    while passed_count > 0 and passed.indexes[passed_count - 1] >= size { passed_count -= 1 }
    visit(first, edit passed.indexes[..passed_count])
  }
}

// Lists the probes that pass, and returns how many there are.
simd fn Filter.sift(
  self,
  probes: [u32],
  offset: u32,
  edit passed: [u32; stretch_size + block_size],
) -> Size {
  require probes.size <= stretch_size

  simd.enable_gathers()

  filter = @words[..]
  mask = u32(filter.size - 1)
  var count: Size = 0
  for block in 0..probes.size / block_size {
    var lanes: u64 = 0
    for quarter in 0..4 {
      var states = [u32(0); 16], words = [u32(0); 16], bits: u16 = 0
      for k in 0..16 {
        states[k] = probes[block * block_size + quarter * 16 + k] +% offset
      }

      for k in 0..16 { words[k] = filter[(states[k] >> 10) & mask] }
      for k in 0..16 {
        bits |= if has_three_bits(words[k], states[k]) { u16(1) << k } else { 0 }
      }

      lanes |= u64(bits) << (quarter * 16)
    }

    // The first few are listed whether they're there or not, since a branch on that is a guess.
    edit out = passed[count..count + block_size]
    passed_count = lanes.count_ones()
    for at in 0..4 {
      out[at] = u32(block * block_size + lanes.trailing_zeros())
      lanes &= lanes -% 1
    }

    for at in 4..passed_count {
      out[at] = u32(block * block_size + lanes.trailing_zeros())
      lanes &= lanes -% 1
    }

    count += passed_count
  }

  count
}

// These are the bits that three parts of the key would rotate to the top. The word is chosen by
// another part.
pub inline fn three_bits(key: u32) -> u32 {
  (top_bit >> (key & 31)) | (top_bit >> ((key >> 5) & 31)) | (top_bit >> ((key >> 23) & 31))
}

pub inline fn has_three_bits(word: u32, key: u32) -> Bool {
  word.rotate_left(key) & word.rotate_left(key >> 5) & word.rotate_left(key >> 23) >= top_bit
}
