// Numbers texts in the order that they're first seen.
import ./strings { Padded, Strings }

// A text that's shorter than n words of 8 bytes is its own key, padded with zeros and with its size
// in the last byte. So it's hashed and compared with no branch on its size, and n should cover most
// texts. A longer one's key has its number among the long texts. n is at most 8.
pub type Interner<n> {
  keys: List<[u64; n]>,
  slots: List<u32>,  // One more than a text's number, or 0. At most a third are in use.
  long_numbers: Map<List<u8>, u32>,
}

const long_flag: u64 = 0xff << 56
const batch_size = 64

// From `64 - size` on, these bytes are a mask for a text of that size.
const ones_then_zeros: List<u8> = List.filled_by(128, at => if at < 64 { 0xff } else { 0 })

pub fn Interner.new<n>() -> Interner<n> {
  Interner { keys: [], slots: List.filled(64, u32(0)), long_numbers: Map() }
}

pub fn Interner.count<n>(self) -> Size { @keys.size }

pub inline fn Interner.key_of<n>(edit self, text: Padded) -> [u64; n] {
  var key = [u64(0); n]
  if text.size >= 8 * n {
    key[n - 1] = long_flag | u64(@long_number(text.text()))
    return key
  }

  for k in 0..n {
    key[k] = text.bytes.load_le64(8 * k) & ones_then_zeros.load_le64(64 - text.size + 8 * k)
  }

  key[n - 1] |= u64(text.size) << 56
  key
}

fn Interner.long_number<n>(edit self, text: [u8]) -> u32 {
  @long_numbers.get_or_insert(text, u32(@long_numbers.size))
}

pub inline fn Interner.id_of<n>(edit self, text: Padded) -> u32 {
  key = @key_of(text)
  @find(key, hash_of(key))
}

pub fn Interner.ids_of<n>(edit self, texts: Strings) -> List<u32> {
  var ids = List<u32>(), keys = List<[u64; n]>()
  for first in 0..texts.count() by 4 * batch_size {
    keys.clear()
    for id in first..min(first + 4 * batch_size, texts.count()) {
      keys.push(@key_of(texts.padded(id)))
    }

    ids.append(@ids_of_keys(keys))
  }

  ids
}

// A lookup reads a slot and then a key. This takes a batch through each of those stages together,
// so that their waits for memory overlap.
pub simd fn Interner.ids_of_keys<n>(edit self, keys: [[u64; n]]) -> List<u32> {
  var ids = List.filled(keys.size, u32(0)), hashes = [u64(0); batch_size]
  for first in 0..keys.size by batch_size {
    batch = keys[first..min(first + batch_size, keys.size)]
    edit found = ids[first..first + batch.size]
    for k, key in batch {
      hashes[k] = hash_of(key)
      @slots.prefetch(@home_of(hashes[k]))
    }

    for hash in hashes[..batch.size] { @keys.prefetch(Int(@slots[@home_of(hash)]) - 1) }
    for k, key in batch { found[k] = @find(key, hashes[k]) }
  }

  ids
}

inline fn Interner.find<n>(edit self, key: [u64; n], hash: u64) -> u32 {
  var at = @home_of(hash)
  while @slots[at] != 0 {
    id = @slots[at] - 1
    var difference: u64 = 0
    for k in 0..n { difference |= key[k] ^ @keys[id][k] }
    if difference == 0 { return id }
    at = (at + 1) & (@slots.size - 1)
  }

  @add(key, at)
}

fn Interner.add<n>(edit self, key: [u64; n], at: Int) -> u32 {
  @keys.push(key)
  @slots[at] = u32(@keys.size)
  if 3 * @keys.size > @slots.size { @grow() }
  u32(@keys.size - 1)
}

fn Interner.grow<n>(edit self) {
  @slots = List.filled(2 * @slots.size, u32(0))
  for id, key in @keys {
    var at = @home_of(hash_of(key))
    while @slots[at] != 0 { at = (at + 1) & (@slots.size - 1) }
    @slots[at] = u32(id + 1)
  }
}

pub simd fn Interner.into_texts<n>(take self) -> Strings {
  long_texts = @long_numbers.keys()
  var texts = Strings.new(), bytes = [u8(0); 128]
  for key in @keys {
    if key[n - 1] >= long_flag {
      _ = texts.add(long_texts[Int(key[n - 1] - long_flag)])
    } else {
      for k in 0..n { bytes.store_le64(8 * k, key[k]) }
      texts.append(Padded { bytes, size: Int(key[n - 1] >> 56) })
      texts.end_text()
    }
  }

  texts
}

inline fn Interner.home_of<n>(self, hash: u64) -> Int { Int(hash.mul_high(u64(@slots.size))) }

inline fn hash_of<n>(key: [u64; n]) -> u64 {
  var hash: u64 = 0
  for k in 0..n {
    hash = (hash.rotate_left(29) ^ key[k]) *% 0x9e37_79b9_7f4a_7c15
  }

  hash
}
