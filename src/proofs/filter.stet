// Lemmas on a filter's bits, and on the mask of the lanes that pass.
part of filter

pub proof fn bits_stay_set(word: u32, key: u32) {
  claim has_bits_of(word | three_bits(key), key)
  claim every other: u32 {
    not has_bits_of(word, other) or has_bits_of(word | three_bits(key), other)
  } by {
    or_keeps_bits(word, three_bits(key), three_bits(other))
  }
}

proof fn or_keeps_bits(word: u32, added: u32, bits: u32) {
  claim (word | added) & added == added by bits
  claim word & bits != bits or (word | added) & bits == bits by bits
}

proof fn rotation_finds_bits(word: u32, key: u32) {
  claim (word.rotate_left(key) & word.rotate_left(key >> 5) & word.rotate_left(key >> 23)
      >= top_bit)
    == has_bits_of(word, key)

  rotation_finds_bit(word, key)
  rotation_finds_bit(word, key >> 5)
  rotation_finds_bit(word, key >> 23)
  top_bits_agree(word.rotate_left(key), word.rotate_left(key >> 5), word.rotate_left(key >> 23))
  has_each(word, top_bit >> (key & 31), top_bit >> ((key >> 5) & 31), top_bit >> ((key >> 23) & 31))
}

proof fn rotation_finds_bit(word: u32, count: u32) {
  spec bit = top_bit >> (count & 31)
  claim (word.rotate_left(count) >= top_bit) == (word & bit == bit)
}

proof fn top_bits_agree(a: u32, b: u32, c: u32) {
  claim (a & b & c >= top_bit) == (a >= top_bit and b >= top_bit and c >= top_bit) by bits
}

proof fn has_each(word: u32, a: u32, b: u32, c: u32) {
  claim (word & (a | b | c) == a | b | c)
    == (word & a == a and word & b == b and word & c == c) by bits
}

// Each lane that was set is either still to come, or among the first of `out`.
spec fn has_taken(all_lanes: u64, left: u64, first: Int, out: [u32], count: Int) -> Bool {
  0 <= count <= out.size
    and left.count_ones() == all_lanes.count_ones() - count
    and every k in 0..64 {
      not has_bit(all_lanes, k) or has_bit(left, k) or any at in 0..count { out[at] == first + k }
    }
}

proof fn lowest_lane(lanes: u64) {
  claim (lanes & (lanes -% 1)).count_ones() == max(lanes.count_ones() - 1, 0)
  claim (lanes.count_ones() == 0) == (lanes == 0)
  claim every k in 0..64 {
    has_bit(lanes & (lanes -% 1), k) == (has_bit(lanes, k) and k != lanes.trailing_zeros())
  }
}
