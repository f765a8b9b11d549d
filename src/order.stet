// Sorts positions by packing each below its key in one number, which a vector sort can take.
import sorted/numbers as vector_sort

// `packed_key` is told how many bits the position takes. `untie` gets each run of positions whose
// packed keys are equal, in case those left something out.
inline fn packed_order(
  count: Size,
  packed_key: fn(Int, Int) -> u64,
  untie: fn(u64, edit [u32]),
) -> List<u32> {
  bits = count.bit_width()
  var packed = List.filled_by(count, at => (packed_key(at, bits) << bits) | u64(at))
  vector_sort.sort_u64s(edit packed)

  var order = packed.map(number => u32(number & ((u64(1) << bits) - 1))), start = 0
  for end in 1..=count {
    if end < count and packed[end] >> bits == packed[start] >> bits { continue }
    if end - start > 1 { untie(packed[start] >> bits, edit order[start..end]) }
    start = end
  }

  order
}

// Returns the positions in order of their keys, which aren't negative. Equal ones keep their order.
pub inline fn by_number(count: Size, key: readonly fn(Int) -> Int) -> List<u32> {
  highest = u64.max_value() >> count.bit_width()
  packed_order(
    count,
    (at, _) => min(u64(key(at)), highest),
    (packed_key, edit run) => {
      if packed_key == highest { run.sort_by_int(at => key(at)) }
    },
  )
}

pub inline fn by_text(count: Size, text: readonly fn(Int) -> [u8]) -> List<u32> {
  packed_order(
    count,
    (at, bits) => text(at).load_le64_padded().swap_bytes() >> bits,
    (_, edit run) => { run.sort_with((a, b) => text(a).less(text(b))) },
  )
}
