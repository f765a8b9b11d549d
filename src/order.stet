// Sorts positions by packing each below its key in one number, which a vector sort can take.
import sorted/numbers as vector_sort

// Each of the positions below `count`, once.
pub spec fn is_order_of(order: [u32], count: Int) -> Bool {
  is_permutation(order.map(at => Int(at)), range_list(0, count))
}

// Returns the positions in order of their keys, which aren't negative. Equal ones keep their order.
pub inline fn by_number(count: Size, key: readonly fn(Int) -> Int) -> List<u32> {
  require count < 1 << 32
  claim result.size == count and is_order_of(result, count)
  claim every at in result { at < count }
  claim every i in 1..count { key(result[i - 1]) <= key(result[i]) }

  bits = count.bit_width()
  highest = u64.max_value() >> bits
  var packed = List.filled_by(count, at => pack(min(u64(key(at)), highest), at, bits))
  spec unsorted = packed
  vector_sort.sort_u64s(edit packed)
  var order = packed.map(number => position_of(number, bits))

  prove unsorted.map(number => Int(position_of(number, bits))) == range_list(0, count)
  proof permutation_map(packed, unsorted, number => Int(position_of(number, bits)))
  prove order.map(at => Int(at)) == packed.map(number => Int(position_of(number, bits)))
  prove is_order_of(order, count)
  prove every n in unsorted {
    position_of(n, bits) < count and key_of(n, bits) == min(key(position_of(n, bits)), Int(highest))
  }

  prove every i in 0..count {
    order[i] < count and key_of(packed[i], bits) == min(key(order[i]), Int(highest))
  }

  prove every i in 1..count { key_of(packed[i - 1], bits) <= key_of(packed[i], bits) }

  // The keys that were too large to pack are at the end.
  start = packed.partition_point(number => key_of(number, bits) < highest)
  spec rough = order
  prove every i in 0..start { key(order[i]) < highest }
  prove every i in start..count { key(order[i]) >= highest }
  order[start..].sort_by_int(at => key(at))
  prove is_permutation(order, rough)
  proof permutation_map(order, rough, at => Int(at))
  order
}

pub inline fn by_text(count: Size, text: readonly fn(Int) -> [u8]) -> List<u32> {
  bits = count.bit_width()
  var packed =
    List.filled_by(count, at => pack(text(at).load_le64_padded().swap_bytes() >> bits, at, bits))
  vector_sort.sort_u64s(edit packed)

  // Texts that start alike have the same key.
  var order = packed.map(number => position_of(number, bits)), start = 0
  for end in 1..=count {
    if end < count and key_of(packed[end], bits) == key_of(packed[start], bits) { continue }
    if end - start > 1 { order[start..end].sort_with((a, b) => text(a).less(text(b))) }
    start = end
  }

  order
}

inline fn pack(key: u64, position: Int, bits: Int) -> u64 {
  require 0 <= bits <= 32, 0 <= position < 1 << bits, key <= u64.max_value() >> bits
  claim key_of(result, bits) == key and position_of(result, bits) == position

  (key << bits) | u64(position)
}

inline fn key_of(packed: u64, bits: Int) -> u64 { packed >> bits }
inline fn position_of(packed: u64, bits: Int) -> u32 { u32.wrap(packed & ((u64(1) << bits) - 1)) }
