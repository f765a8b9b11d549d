// A table of states that's shaped for one core's cache, where a sweep's halves meet.
//
// Nearly all lookups miss, and a filter turns those away. The few that pass are tested against
// their bucket's own bits, and then follow its chain.
import ./chains { bucket_of, end_of_chain }
import ./filter { Filter, Passed, has_three_bits, three_bits }
import ./room { Room }
import ./state_table

type Bucket { first: u32, bits: u32 }
type Entry { state: u32, next: u32 }

pub type CoreTable { entries: List<Entry>, buckets: List<Bucket>, filter: Filter }

pub simd fn CoreTable.new(states: [u32], room: Room) -> CoreTable {
  require states.size <= room.size
  claim result.bytes() <= state_table.bytes_per_entry * room.size

  var buckets = List.filled(max(states.size / 2, 1), Bucket { first: end_of_chain, bits: 0 })
  var entries = List.filled(states.size, Entry { state: 0, next: 0 })
  for position, state in states {
    edit bucket = buckets[bucket_of(state, u32(buckets.size))]
    entries[position] = Entry { state, next: bucket.first }
    bucket = Bucket { first: u32(position), bits: bucket.bits | three_bits(rest_of(state)) }
  }

  CoreTable { entries, buckets, filter: Filter.new(states, room) }
}

spec fn CoreTable.bytes(self) -> Int {
  8 * @entries.size + 8 * @buckets.size + 4 * @filter.words.size
}

// Looks up the first `count` probes with the offset added, and calls `found` with the index of the
// probe and the position of the state for each match. A block of any probes has to follow those.
pub inline fn CoreTable.each_match<E>(
  self,
  probes: [u32],
  count: Size,
  offset: u32,
  edit passed: Passed,
  found: fn(Int, Int) fails E,
) {
  bucket_count = u32(@buckets.size)
  @filter.each_stretch(probes, count, offset, edit passed, (first, edit indexes) => {
    stretch = probes[first..]
    var kept: Size = 0
    for at in 0..indexes.size {
      state = stretch[indexes[at]] +% offset
      indexes[kept] = indexes[at]
      kept += Int(has_three_bits(@buckets[bucket_of(state, bucket_count)].bits, rest_of(state)))
    }

    for index in indexes[..kept] {
      state = stretch[index] +% offset
      var position = @buckets[bucket_of(state, bucket_count)].first
      while position != end_of_chain {
        if @entries[position].state == state { found(first + index, position) }
        position = @entries[position].next
      }
    }
  })
}

// A bucket's bits mustn't be the same ones that the filter has already tested.
inline fn rest_of(state: u32) -> u32 { state.rotate_right(17) }
