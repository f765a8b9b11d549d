// Numbers texts in the order that they're first seen.
import hint
import ./strings { Padded, Strings }

// A text's first n words of 8 bytes are hashed and compared with no branch on its size, so n should
// cover most texts. It's at most 8.
pub type Interner<n> {
  pub readonly texts: Strings,
  slots: List<u32>,  // One more than a text's number, or 0. At most a third are in use.
}

const batch_size = 64

const factors: [u64; 8] = [
  0xa076_1d64_78bd_642f, 0xe703_7ed1_a0b4_28db, 0x8ebc_6af0_9c88_c6e3, 0x5899_65cc_7537_4cc3,
  0x9e37_79b9_7f4a_7c15, 0xbf58_476d_1ce4_e5b9, 0x94d0_49bb_1331_11eb, 0xd6e8_feb8_6659_fd93,
]

// From `64 - size` on, these bytes are a mask for a text of that size.
const ones_then_zeros: List<u8> = List.filled_by(128, at => if at < 64 { 0xff } else { 0 })

pub fn Interner.new<n>() -> Interner<n> {
  Interner { texts: Strings.new(), slots: List.filled(64, u32(0)) }
}

pub inline fn Interner.id_of<n>(edit self, key: Padded) -> u32 { @find(key, hash_of<n>(key)) }

// A lookup reads three places in memory, and each says where the next is. So this takes a batch of
// texts through those stages together, and their waits overlap.
pub simd fn Interner.ids_of<n>(edit self, keys: Strings) -> List<u32> {
  var ids = List.filled(keys.count(), u32(0)), hashes = [u64(0); batch_size]
  for first in 0..ids.size by batch_size {
    edit batch = ids[first..min(first + batch_size, ids.size)]
    for k in 0..batch.size {
      hashes[k] = hash_of<n>(keys.padded(first + k))
      @slots.prefetch(@home_of(hashes[k]))
    }

    for k, edit guess in batch {
      guess = max(@slots[@home_of(hashes[k])], 1) - 1
      @texts.prefetch_start(guess)
    }

    for guess in batch { @texts.prefetch_text(guess) }
    for k, edit id in batch { id = @find(keys.padded(first + k), hashes[k]) }
  }

  ids
}

inline fn Interner.find<n>(edit self, key: Padded, hash: u64) -> u32 {
  var at = @home_of(hash)
  while @slots[at] != 0 {
    id = @slots[at] - 1
    if are_equal<n>(key, @texts.padded(id)) { return id }
    at = (at + 1) & (@slots.size - 1)
  }

  @add(key, at)
}

simd fn Interner.add<n>(edit self, key: Padded, at: Int) -> u32 {
  hint.no_inline()

  @texts.append(key)
  id = @texts.end_text()
  @slots[at] = id + 1
  if 3 * @texts.count() > @slots.size { @grow() }
  id
}

fn Interner.grow<n>(edit self) {
  @slots = List.filled(2 * @slots.size, u32(0))
  for id in 0..@texts.count() {
    var at = @home_of(hash_of<n>(@texts.padded(id)))
    while @slots[at] != 0 { at = (at + 1) & (@slots.size - 1) }
    @slots[at] = u32(id + 1)
  }
}

pub fn Interner.into_texts<n>(take self) -> Strings { @texts }

inline fn Interner.home_of<n>(self, hash: u64) -> Int { Int(hash.mul_high(u64(@slots.size))) }

inline fn hash_of<n>(key: Padded) -> u64 {
  mask = ones_then_zeros[64 - min(key.size, 64)..]
  var hash = u64(key.size)
  for k in 0..n {
    hash = hash +% mixed(key.bytes.load_le64(8 * k) & mask.load_le64(8 * k), k)
  }

  for at in 8 * n..key.size by 8 { hash = mixed(hash ^ key.text()[at..].load_le64_padded(), 0) }
  hash *% factors[4]
}

inline fn mixed(word: u64, k: Int) -> u64 { (word *% factors[k]) ^ word.mul_high(factors[k]) }

inline fn are_equal<n>(a: Padded, b: Padded) -> Bool {
  mask = ones_then_zeros[64 - min(a.size, 64)..]
  var difference = u64(a.size ^ b.size)
  for k in 0..n {
    difference |= (a.bytes.load_le64(8 * k) ^ b.bytes.load_le64(8 * k)) & mask.load_le64(8 * k)
  }

  difference == 0 and (a.size <= 8 * n or a.text() == b.text())
}
