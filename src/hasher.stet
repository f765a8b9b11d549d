// Runs a hash in one direction over rows of states, which stay in vector registers.
part proofs/hasher

import cpu/simd
import ./hash { Algorithm, advanced, rewound }
import ./strings { Padded, Span }

// Vector code works on this many states at once, and so may read and write past the last.
pub const block_size = 64

pub type Direction = forward | backward

pub fn Direction.opposite(self) -> Direction {
  if self is :forward { :backward } else { :forward }
}

// Every algorithm's step, in either direction, is one of these.
type Order = xor_then_multiply | multiply_then_xor | multiply_then_add | subtract_then_multiply

pub type Hasher { pub readonly direction: Direction, order: Order, factor: u32 }
  claim @order
    != if @direction is :forward { Order.subtract_then_multiply } else { Order.multiply_then_add }

// The state that a text leads to. `is_algorithm` says what that has to do with the hash.
pub spec fn Hasher.through(self, state: u32, text: [u8]) -> u32 {
  if text.size == 0 { return state }
  if @direction is :forward {
    stepped(@order, @factor, @through(state, text[..text.size - 1]), text[text.size - 1])
  } else {
    stepped(@order, @factor, @through(state, text[1..]), text[0])
  }
}

spec fn stepped(order: Order, factor: u32, state: u32, byte: u8) -> u32 {
  match order {
    :xor_then_multiply => (state ^ u32(byte)) *% factor
    :multiply_then_xor => (state *% factor) ^ u32(byte)
    :multiply_then_add => state *% factor +% u32(byte)
    :subtract_then_multiply => (state -% u32(byte)) *% factor
  }
}

pub proof fn is_algorithm(algorithm: Algorithm, state: u32, text: [u8]) {
  claim Hasher.new(algorithm, :forward).through(state, text) == advanced(algorithm, state, text)
  claim Hasher.new(algorithm, :backward).through(state, text) == rewound(algorithm, state, text)

  if text.size > 0 {
    is_algorithm(algorithm, state, text[..text.size - 1])
    is_algorithm(algorithm, state, text[1..])
  }
}

table order_of(algorithm: Algorithm, direction: Direction) -> Order {
  :fnv1a         | :forward  => :xor_then_multiply
  :fnv1a         | :backward => :multiply_then_xor
  :fnv1          | :forward  => :multiply_then_xor
  :fnv1          | :backward => :xor_then_multiply
  :djb2 or :sdbm | :forward  => :multiply_then_add
  :djb2 or :sdbm | :backward => :subtract_then_multiply
}

pub fn Hasher.new(algorithm: Algorithm, direction: Direction) -> Hasher {
  factor = if direction is :forward { algorithm.factor } else { algorithm.inverse }
  Hasher { direction, order: order_of(algorithm, direction), factor }
}

// Two states in one class end up this many times as far apart, after a text of this size.
pub fn Hasher.factor_for(self, text_size: Size) -> u32 {
  claim result == @spread(text_size)

  var power: u32 = 1
  for _ in 0..text_size { power = power *% @factor }
  power
}

pub spec fn Hasher.spread(self, text_size: Int) -> u32 {
  if text_size <= 0 { 1 } else { @spread(text_size - 1) *% @factor }
}

// A class is the states that agree in their lowest bits, which `mask` picks out.
pub spec fn is_class_mask(mask: u32) -> Bool {
  any bits in 7..=16 { mask == (1 << bits) - 1 }
}

// A sweep hashes a text from one state of a class, and gets the others' states by this rule.
pub proof fn class_moves_together(hasher: Hasher, mask: u32, a: u32, b: u32, text: [u8]) {
  require is_class_mask(mask), a & mask == b & mask, every byte in text { byte <= mask }
  claim hasher.through(a, text) == hasher.through(b, text) +% (a -% b) *% hasher.spread(text.size)
  claim hasher.through(a, text) & mask == hasher.through(b, text) & mask

  if text.size > 0 {
    spec is_forward = hasher.direction is :forward
    spec earlier = if is_forward { text[..text.size - 1] } else { text[1..] }
    spec byte = if is_forward { text[text.size - 1] } else { text[0] }
    class_moves_together(hasher, mask, a, b, earlier)
    class_steps_together(
      hasher.order,
      hasher.factor,
      mask,
      hasher.through(a, earlier),
      hasher.through(b, earlier),
      byte,
    )
    regrouped(a -% b, hasher.spread(earlier.size), hasher.factor)
  }
}

pub spec fn Hasher.place(self, done: Int, size: Int) -> Int {
  if @direction is :forward { done } else { size - 1 - done }
}

// Visits the places in a sequence of this size, in the order that they're hashed.
pub inline fn Hasher.each_place(self, size: Size, visit: fn(Int)) {
  var at = if @direction is :forward { 0 } else { size - 1 }
  stride = if @direction is :forward { 1 } else { -1 }
  for _ in 0..size {
    visit(at)
    at += stride
  }
}

// Takes one step in each lane, with the byte that's given for that lane.
inline fn step<n>(order: Order, factor: u32, edit row: [u32; n], byte: fn(Int) -> u8) {
  claim every k in 0..n { row[k] == stepped(order, factor, (old row)[k], byte(k)) }

  match order {
    :xor_then_multiply => for k in 0..n { row[k] = (row[k] ^ u32(byte(k))) *% factor }
    :multiply_then_xor => for k in 0..n { row[k] = (row[k] *% factor) ^ u32(byte(k)) }
    :multiply_then_add => for k in 0..n { row[k] = row[k] *% factor +% u32(byte(k)) }
    :subtract_then_multiply => for k in 0..n { row[k] = (row[k] -% u32(byte(k))) *% factor }
  }
}

// Compiles the work once for each kind of hasher, so that its loops don't have to ask which.
pub inline fn Hasher.specialized(self, work: fn(Hasher)) {
  factor = @factor
  match (@direction, @order) {
    (:forward, :xor_then_multiply) =>
      work(Hasher { direction: :forward, order: :xor_then_multiply, factor })
    (:forward, :multiply_then_xor) =>
      work(Hasher { direction: :forward, order: :multiply_then_xor, factor })
    (:forward, _) => work(Hasher { direction: :forward, order: :multiply_then_add, factor })
    (:backward, :xor_then_multiply) =>
      work(Hasher { direction: :backward, order: :xor_then_multiply, factor })
    (:backward, :multiply_then_xor) =>
      work(Hasher { direction: :backward, order: :multiply_then_xor, factor })
    (:backward, _) => work(Hasher { direction: :backward, order: :subtract_then_multiply, factor })
  }
}

// Runs the first n states over one text.
pub inline fn Hasher.run<n>(self, states: [u32], text: [u8]) -> [u32; n] {
  require states.size >= n
  claim every k in 0..n { result[k] == @through(states[k], text) }

  var row = [u32(0); n]
  for k in 0..n { row[k] = states[k] }
  if @direction is :forward {
    for byte in text { step(@order, @factor, edit row, _ => byte) }
  } else {
    for byte in reverse text { step(@order, @factor, edit row, _ => byte) }
  }

  row
}

// Runs some whole blocks of states over one text.
pub simd fn Hasher.run_all(self, states: [u32], text: [u8], edit out: [u32]) {
  require states.size % block_size == 0, states.size <= out.size
  claim every i in 0..states.size { out[i] == @through(states[i], text) }

  @specialized(special => {
    var at = 0
    while at + 2 * block_size <= states.size {
      invariant at % (2 * block_size) == 0 and at <= states.size and special == self

      out[at..at + 2 * block_size].copy_from(special.run<128>(states[at..], text))
      at += 2 * block_size
    }

    if at < states.size {
      out[at..at + block_size].copy_from(special.run<block_size>(states[at..], text))
    }
  })
}

// Runs one state over a text in each lane. A column has the texts' bytes from one place.
pub inline fn Hasher.run_columns<n>(self, start: u32, columns: [[u8; n]]) -> [u32; n] {
  claim every k in 0..n {
    result[k] == @through(start, columns.map(column => column[k]))
  }

  var row = [start; n]
  if @direction is :forward {
    for column in columns { step(@order, @factor, edit row, k => column[k]) }
  } else {
    for column in reverse columns { step(@order, @factor, edit row, k => column[k]) }
  }

  row
}

// Hashes some names that are in a text, with one in each lane.
pub fn hashes_of(algorithm: Algorithm, text: Padded, names: [Span]) -> List<u32> {
  claim result.size == names.size
  claim every i, name in names {
    leads_to(algorithm, algorithm.seed, text, name.start, name.size, result[i])
  }

  advance_each(algorithm, List.filled(names.size, algorithm.seed), text, names)
}

// The same, but each name has its own state to start from.
pub simd fn advance_each(
  algorithm: Algorithm,
  origins: [u32],
  text: Padded,
  names: [Span],
) -> List<u32> {
  require origins.size == names.size
  require text.bytes.size < 1 << 32, names.all(name => Int(name.start) + name.size <= text.size)
  claim result.size == names.size
  claim every i, name in names {
    leads_to(algorithm, origins[i], text, name.start, name.size, result[i])
  }

  simd.enable_gathers()

  hasher = Hasher.new(algorithm, :forward)
  bytes = text.bytes
  last_word = u32(bytes.size - 4)
  var hashes = List<u32>()
  for first in 0..names.size by block_size {
    block = names[first..min(first + block_size, names.size)]
    var starts = [u32(0); block_size], sizes = [u32(0); block_size], longest: u32 = 0
    for k, name in block {
      invariant longest <= text.size
      invariant every j in 0..k {
        starts[j] == block[j].start and sizes[j] == block[j].size <= longest
      }

      (starts[k], sizes[k], longest) = (name.start, name.size, max(longest, name.size))
    }

    // A lane runs on past its name's end, and keeps the state that it had there.
    var states = [u32(0); block_size]
    states[..block.size].copy_from(origins[first..first + block.size])
    var ends = copy states
    for at in 0..longest by 4 {
      // Each name that has ended has its hash.
      invariant every k, name in block {
        name.size > at
          or leads_to(algorithm, origins[first + k], text, name.start, name.size, ends[k])
      }

      var words = [u32(0); block_size]
      for k in 0..block_size {
        words[k] = bytes.load_le32(min(starts[k] +% u32(at), last_word))
      }

      for byte in 0..4 {
        invariant every k, name in block {
          name.size < at + byte
            or leads_to(algorithm, origins[first + k], text, name.start, at + byte, states[k])
        }

        invariant every k, name in block {
          name.size > at + byte
            or leads_to(algorithm, origins[first + k], text, name.start, name.size, ends[k])
        }

        prove every k, name in block {
          if at + byte < name.size {
            u8.wrap(words[k] >> (8 * byte)) == bytes[name.start + at + byte]
          }
        }

        step(hasher.order, hasher.factor, edit states, k => u8.wrap(words[k] >> (8 * byte)))

        size = u32.wrap(at + byte + 1)
        for k in 0..block_size {
          ends[k] = if sizes[k] == size { states[k] } else { ends[k] }
        }
      }
    }

    hashes.extend(ends[..block.size])
  }

  hashes
}

spec fn leads_to(
  algorithm: Algorithm,
  origin: u32,
  text: Padded,
  start: Int,
  size: Int,
  state: u32,
) -> Bool {
  0 <= start <= start + size <= text.size
    and state == advanced(algorithm, origin, text.bytes[start..start + size])
}
