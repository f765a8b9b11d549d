// What the two kinds of table have in common: each bucket's states are linked, from the last one
// that was stored back to the first.

pub const end_of_chain: u32 = 0xffff_ffff

// Similar names have similar states, so this scrambles a state by multiplying it, and uses the
// product's high bits.
pub inline fn bucket_of(state: u32, bucket_count: u32) -> u32 {
  claim result < bucket_count or bucket_count == 0

  u32((u64(state *% 0x9e37_79b1) * u64(bucket_count)) >> 32)
}

pub spec fn home(state: u32, bucket_count: Int) -> Int {
  opaque

  claim if 0 < bucket_count <= end_of_chain { 0 <= result < bucket_count }

  Int(bucket_of(state, u32.wrap(bucket_count % (1 << 32))))
}

// Whether the link is to the last of the bucket's states that comes before `end`, if it has one.
pub spec fn is_link(link: u32, states: [u32], bucket_count: Int, bucket: Int, end: Int) -> Bool {
  end <= states.size
    and (link == end_of_chain or (link < end and home(states[link], bucket_count) == bucket))
    and every position in 0..end {
      home(states[position], bucket_count) != bucket or position <= link < end
    }
}
