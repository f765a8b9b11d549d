// A table of states that's shaped for one core's cache, where a sweep's halves meet.
//
// Nearly all lookups miss, and a filter turns those away. The few that pass are tested against
// their bucket's own bits, and then follow its chain.
import ./chains { bucket_of, end_of_chain, home, is_link }
import ./filter {
  Filter, Passed, bits_stay_set, has_bits_of, stretch_size, has_three_bits, three_bits,
}
import ./room { RoomSize }
import ./state_table

type Bucket { first: u32, bits: u32 }
type Entry { state: u32, next: u32 }

pub unique type CoreTable { entries: List<Entry>, buckets: List<Bucket>, filter: Filter }
  claim 1 <= @buckets.size <= end_of_chain and @entries.size <= end_of_chain
  claim holds_first(@entries.size, @states(), @entries, @buckets)
  claim every state in @states() { @filter.passes(state) }

pub spec fn CoreTable.states(self) -> [u32] { @entries.map(entry => entry.state) }

spec fn holds_first(count: Int, states: [u32], entries: [Entry], buckets: [Bucket]) -> Bool {
  size = buckets.size
  0 <= count <= states.size == entries.size
    and 1 <= size <= end_of_chain
    and (every at, bucket in buckets { is_link(bucket.first, states, size, at, count) })
    and (every at in 0..count { entries[at].state == states[at] })
    and (every at in 0..count {
      is_link(entries[at].next, states, size, home(states[at], size), at)
    })
    and every at in 0..count {
      has_bits_of(buckets[home(states[at], size)].bits, rest_of(states[at]))
    }
}

pub simd fn CoreTable.new(states: [u32], room_size: RoomSize) -> CoreTable {
  require states.size <= room_size
  claim result.bytes() <= state_table.bytes_per_entry * room_size
  claim result.states() == states

  var buckets = List.filled(max(states.size / 2, 1), Bucket { first: end_of_chain, bits: 0 })
  var entries = List.filled(states.size, Entry { state: 0, next: 0 })
  for position, state in states {
    invariant holds_first(position, states, entries, buckets)

    proof bits_stay_set(buckets[home(state, buckets.size)].bits, rest_of(state))
    edit bucket = buckets[bucket_of(state, u32(buckets.size))]
    entries[position] = Entry { state, next: bucket.first }
    bucket = Bucket { first: u32(position), bits: bucket.bits | three_bits(rest_of(state)) }
  }

  prove entries.map(entry => entry.state) == states
  CoreTable { entries, buckets, filter: Filter.new(states, room_size) }
}

spec fn CoreTable.bytes(self) -> Int {
  8 * @entries.size + 8 * @buckets.size + 4 * @filter.words.size
}

// Looks up the first `count` probes with the offset added, and calls `found` with the index of the
// probe and the position of the state for each match. A block of any probes has to follow those.
pub inline fn CoreTable.each_match<E>(
  self,
  probes: [u32],
  count: Size,
  offset: u32,
  edit passed: Passed,
  found: fn(Int, Int) fails E,
) {
  claim if succeeds { @has_reported(probes, count, offset) }

  for first in 0..count by stretch_size {
    // Every match in the earlier stretches has been reported.
    invariant @has_reported(probes, min(first, count), offset)

    stretch = probes[first..]
    passed_count =
      @filter.sift_first(stretch, min(stretch_size, count - first), offset, edit passed)
    kept = @keep_likely(stretch, offset, edit passed.indexes[..passed_count])
    indexes = passed.indexes[..kept]
    prove every index in first..min(first + stretch_size, count) {
      not @states().has(probes[index] +% offset)
        or any at in 0..kept { first + indexes[at] == index }
    }

    for at, index in indexes {
      invariant every earlier in indexes[..at] {
        earlier < stretch.size and @has_reported_one(first + earlier, stretch[earlier] +% offset)
      }

      @report_all(first + index, stretch[index] +% offset, found)
    }
  }
}

spec fn CoreTable.has_reported(self, probes: [u32], count: Int, offset: u32) -> Bool {
  count <= probes.size
    and every index in 0..count { @has_reported_one(index, probes[index] +% offset) }
}

spec fn CoreTable.has_reported_one(self, index: Int, state: u32) -> Bool {
  every position, entry in @entries {
    entry.state != state or any report(i, p, _) returned _ { i == index and p == position }
  }
}

// Moves the indexes that pass their bucket's own bits to the front, and returns how many they are.
inline fn CoreTable.keep_likely(self, probes: [u32], offset: u32, edit indexes: [u32]) -> Size {
  claim result <= indexes.size
  claim every index in old indexes {
    index < probes.size
      and (not @states().has(probes[index] +% offset)
        or any at in 0..result { indexes[at] == index })
  }

  bucket_count = u32(@buckets.size)
  var kept: Size = 0
  for at in 0..indexes.size {
    invariant every index in (old indexes)[..at] {
      index < probes.size
        and (not @states().has(probes[index] +% offset) or any i in 0..kept { indexes[i] == index })
    }

    state = probes[indexes[at]] +% offset
    prove bucket_of(state, bucket_count) == home(state, @buckets.size)
    indexes[kept] = indexes[at]
    kept += Int(has_three_bits(@buckets[bucket_of(state, bucket_count)].bits, rest_of(state)))
  }

  kept
}

inline fn CoreTable.report_all<E>(self, index: Int, state: u32, found: fn(Int, Int) fails E) {
  claim if succeeds { @has_reported_one(index, state) }

  var position = @buckets[bucket_of(state, u32(@buckets.size))].first
  prove bucket_of(state, u32(@buckets.size)) == home(state, @buckets.size)
  while position != end_of_chain {
    invariant position == end_of_chain
      or (position < @entries.size
        and home(@states()[position], @buckets.size) == home(state, @buckets.size))
    invariant every at, entry in @entries {
      entry.state != state
        or at <= position < end_of_chain
        or any report(i, p, _) returned _ { i == index and p == at }
    }

    if @entries[position].state == state { report(index, position, found) }
    position = @entries[position].next
  }
}

// The matches all go through here, so that a claim can name them.
inline fn report<E>(index: Int, position: Int, found: fn(Int, Int) fails E) {
  found(index, position)
}

// A bucket's bits mustn't be the same ones that the filter has already tested.
inline fn rest_of(state: u32) -> u32 { state.rotate_right(17) }
