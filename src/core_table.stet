// A table of states that's shaped for one core's cache, where a sweep's halves meet.
//
// Nearly all lookups miss. Each state sets two bits in a word of a filter, which is kept small
// enough for the fastest cache where it can be, and that's tested in vector lanes with no branch.
// The few lookups that pass are tested against their bucket's own bits, and then follow its chain.
import cpu/simd
import ./hasher { block_size }

const end_of_chain: u32 = 0xffff_ffff

// A filter of this many words fits in the fastest cache.
const quick_filter_size = 1 << 13

// How many entries of 16 bytes a table may take.
pub type Room = Int where 2 <= it <= end_of_chain

type Bucket { first: u32, bits: u32 }
type Entry { state: u32, next: u32 }

pub type CoreTable { entries: List<Entry>, buckets: List<Bucket>, filter: List<u32> }

pub simd fn CoreTable.new(states: [u32], room: Room) -> CoreTable {
  require states.size <= room
  tested claim result.bytes() <= 16 * room

  var filter = List.filled(filter_size(states.size, room), u32(0))
  var buckets = List.filled(max(states.size / 2, 1), Bucket { first: end_of_chain, bits: 0 })
  var entries = List.filled(states.size, Entry { state: 0, next: 0 })
  for position, state in states {
    filter[(state >> 10) & u32(filter.size - 1)] |= two_bits(state)
    edit bucket = buckets[bucket_of(state, buckets.size)]
    entries[position] = Entry { state, next: bucket.first }
    bucket = Bucket { first: u32(position), bits: bucket.bits | two_bits(state >> 22) }
  }

  CoreTable { entries, buckets, filter }
}

spec fn CoreTable.bytes(self) -> Int { 8 * @entries.size + 8 * @buckets.size + 4 * @filter.size }

// A crowded filter in the fastest cache beats a sparse one outside it, up to 3 states to a word.
fn filter_size(count: Size, room: Room) -> Size {
  tested claim 1 <= result <= room

  wanted = if count <= 3 * quick_filter_size { min(8 * count, quick_filter_size) } else { count }
  1 << (wanted.clamp(1, room).bit_width() - 1)
}

// Looks up the first `count` probes with the offset added, and calls `found` with the index of the
// probe and the position of the state for each match. A block of any probes has to follow those.
pub inline fn CoreTable.each_match<E>(
  self,
  probes: [u32],
  count: Size,
  offset: u32,
  found: fn(Int, Int) fails E,
) {
  var passed = [u16(0); stretch_size + block_size]
  for first in 0..count by stretch_size {
    block_count = min(stretch_size, count - first).ceil_div(block_size)
    stretch = probes[first..first + block_count * block_size]
    for at in passed[..sift(@filter, stretch, offset, edit passed)] {
      state = stretch[at] +% offset
      bucket = @buckets[bucket_of(state, @buckets.size)]
      if ~bucket.bits & two_bits(state >> 22) != 0 or first + at >= count { continue }

      var position = bucket.first
      while position != end_of_chain {
        if @entries[position].state == state { found(first + at, position) }
        position = @entries[position].next
      }
    }
  }
}

const stretch_size = 1 << 10

// Lists the probes that pass the filter, and returns how many there are.
simd fn sift(filter: [u32], probes: [u32], offset: u32, edit passed: [u16]) -> Size {
  require 1 <= filter.size <= end_of_chain, filter.size.is_power_of_two()
  require probes.size <= stretch_size, passed.size == stretch_size + block_size

  simd.enable_gathers()

  mask = u32(filter.size - 1)
  var count: Size = 0
  for block in 0..probes.size / block_size {
    var lanes: u64 = 0
    for quarter in 0..4 {
      var states = [u32(0); 16], words = [u32(0); 16], bits: u16 = 0
      for k in 0..16 {
        states[k] = probes[block * block_size + quarter * 16 + k] +% offset
      }

      for k in 0..16 { words[k] = filter[(states[k] >> 10) & mask] }
      for k in 0..16 {
        bits |= if has_two_bits(words[k], states[k]) { u16(1) << k } else { 0 }
      }

      lanes |= u64(bits) << (quarter * 16)
    }

    // The first few are listed whether they're there or not, since a branch on that is a guess.
    edit out = passed[count..count + block_size]
    passed_count = lanes.count_ones()
    for at in 0..4 {
      out[at] = u16(block * block_size + lanes.trailing_zeros())
      lanes &= lanes -% 1
    }

    for at in 4..passed_count {
      out[at] = u16(block * block_size + lanes.trailing_zeros())
      lanes &= lanes -% 1
    }

    count += passed_count
  }

  count
}

inline fn two_bits(key: u32) -> u32 { (u32(1) << (key & 31)) | (u32(1) << ((key >> 5) & 31)) }

inline fn has_two_bits(word: u32, key: u32) -> Bool {
  word.rotate_right(key & 31) & word.rotate_right((key >> 5) & 31) & 1 != 0
}

inline fn bucket_of(state: u32, bucket_count: Size) -> Int {
  Int((u64(state *% 0x9e37_79b1) * u64(bucket_count)) >> 32)
}
