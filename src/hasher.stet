// Runs a hash in one direction over rows of states, which stay in vector registers.
import cpu/simd
import ./hash { Algorithm }
import ./strings { Padded, Span }

// Vector code works on this many states at once, and so may read and write past the last.
pub const block_size = 64

pub type Direction = forward | backward

pub fn Direction.opposite(self) -> Direction {
  if self is :forward { :backward } else { :forward }
}

// Every algorithm's step, in either direction, is one of these.
type Order = xor_then_multiply | multiply_then_xor | multiply_then_add | subtract_then_multiply

pub type Hasher { direction: Direction, order: Order, factor: u32 }

table order_of(algorithm: Algorithm, direction: Direction) -> Order {
  :fnv1a         | :forward  => :xor_then_multiply
  :fnv1a         | :backward => :multiply_then_xor
  :fnv1          | :forward  => :multiply_then_xor
  :fnv1          | :backward => :xor_then_multiply
  :djb2 or :sdbm | :forward  => :multiply_then_add
  :djb2 or :sdbm | :backward => :subtract_then_multiply
}

pub fn Hasher.new(algorithm: Algorithm, direction: Direction) -> Hasher {
  factor = if direction is :forward { algorithm.factor } else { algorithm.inverse }
  Hasher { direction, order: order_of(algorithm, direction), factor }
}

// Two states in one class end up this many times as far apart, after a text of this size.
pub fn Hasher.factor_for(self, text_size: Size) -> u32 {
  var power: u32 = 1
  for _ in 0..text_size { power = power *% @factor }
  power
}

// Visits the places in a sequence of this size, in the order that they're hashed.
pub inline fn Hasher.each_place(self, size: Size, visit: fn(Int)) {
  var at = if @direction is :forward { 0 } else { size - 1 }
  stride = if @direction is :forward { 1 } else { -1 }
  for _ in 0..size {
    visit(at)
    at += stride
  }
}

// Takes one step in each lane, with the byte that's given for that lane.
inline fn step<n>(order: Order, factor: u32, edit row: [u32; n], byte: fn(Int) -> u8) {
  match order {
    :xor_then_multiply => for k in 0..n { row[k] = (row[k] ^ u32(byte(k))) *% factor }
    :multiply_then_xor => for k in 0..n { row[k] = (row[k] *% factor) ^ u32(byte(k)) }
    :multiply_then_add => for k in 0..n { row[k] = row[k] *% factor +% u32(byte(k)) }
    :subtract_then_multiply => for k in 0..n { row[k] = (row[k] -% u32(byte(k))) *% factor }
  }
}

// Compiles the work once for each kind of hasher, so that its loops don't have to ask which.
pub inline fn Hasher.specialized(self, work: fn(Hasher)) {
  factor = @factor
  match (@direction, @order) {
    (:forward, :xor_then_multiply) =>
      work(Hasher { direction: :forward, order: :xor_then_multiply, factor })
    (:forward, :multiply_then_xor) =>
      work(Hasher { direction: :forward, order: :multiply_then_xor, factor })
    (:forward, _) => work(Hasher { direction: :forward, order: :multiply_then_add, factor })
    (:backward, :xor_then_multiply) =>
      work(Hasher { direction: :backward, order: :xor_then_multiply, factor })
    (:backward, :multiply_then_xor) =>
      work(Hasher { direction: :backward, order: :multiply_then_xor, factor })
    (:backward, _) => work(Hasher { direction: :backward, order: :subtract_then_multiply, factor })
  }
}

// Runs the first n states over one text.
pub inline fn Hasher.run<n>(self, states: [u32], text: [u8]) -> [u32; n] {
  require states.size >= n

  var row = [u32(0); n]
  for k in 0..n { row[k] = states[k] }
  if @direction is :forward {
    for byte in text { step(@order, @factor, edit row, _ => byte) }
  } else {
    for byte in reverse text { step(@order, @factor, edit row, _ => byte) }
  }

  row
}

// Runs some whole blocks of states over one text.
pub simd fn Hasher.run_all(self, states: [u32], text: [u8], edit out: [u32]) {
  @specialized(special => {
    var at = 0
    while at + 2 * block_size <= states.size {
      out[at..at + 2 * block_size].copy_from(special.run<128>(states[at..], text))
      at += 2 * block_size
    }

    if at < states.size {
      out[at..at + block_size].copy_from(special.run<block_size>(states[at..], text))
    }
  })
}

// Runs one state over a text in each lane. A column has the texts' bytes from one place.
pub inline fn Hasher.run_columns<n>(self, start: u32, columns: [[u8; n]]) -> [u32; n] {
  var row = [start; n]
  if @direction is :forward {
    for column in columns { step(@order, @factor, edit row, k => column[k]) }
  } else {
    for column in reverse columns { step(@order, @factor, edit row, k => column[k]) }
  }

  row
}

// Hashes some names that are in a text, with one in each lane.
pub simd fn hashes_of(algorithm: Algorithm, text: Padded, names: [Span]) -> List<u32> {
  require text.bytes.size < 1 << 32

  simd.enable_gathers()

  hasher = Hasher.new(algorithm, :forward)
  bytes = text.bytes
  last_word = u32(bytes.size - 4)
  var hashes = List<u32>()
  for first in 0..names.size by block_size {
    block = names[first..min(first + block_size, names.size)]
    var starts = [u32(0); block_size], sizes = [u32(0); block_size], longest: u32 = 0
    for k, name in block {
      (starts[k], sizes[k], longest) = (name.start, name.size, max(longest, name.size))
    }

    // A lane runs on past its name's end, and keeps the state that it had there.
    var states = [algorithm.seed; block_size], ends = [algorithm.seed; block_size]
    for at in 0..longest by 4 {
      var words = [u32(0); block_size]
      for k in 0..block_size {
        words[k] = bytes.load_le32(min(starts[k] +% u32(at), last_word))
      }

      for byte in 0..4 {
        step(hasher.order, hasher.factor, edit states, k => u8.wrap(words[k] >> (8 * byte)))
        size = u32.wrap(at + byte + 1)
        for k in 0..block_size {
          ends[k] = if sizes[k] == size { states[k] } else { ends[k] }
        }
      }
    }

    hashes.extend(ends[..block.size])
  }

  hashes
}
