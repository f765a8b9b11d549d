// The 32-bit name hashes, run in either direction.
//
// Each takes one step for each byte, which multiplies the state by an odd number and mixes the byte
// in. An odd number has an inverse modulo 2^32, so whoever knows the byte can undo the step.

pub table Algorithm | seed: u32   | factor: u32 | inverse: u32 {
  fnv1a             | 0x811c_9dc5 | 16_777_619  | 0x359c_449b
  fnv1              | 0x811c_9dc5 | 16_777_619  | 0x359c_449b
  djb2              | 5381        | 33          | 0x3e0f_83e1
  sdbm              | 0           | 65_599      | 0x8e7a_efbf
}

pub inline fn Algorithm.step(self, state: u32, byte: u8) -> u32 {
  match self {
    :fnv1a => (state ^ u32(byte)) *% @factor
    :fnv1 => (state *% @factor) ^ u32(byte)
    :djb2 | :sdbm => state *% @factor +% u32(byte)
  }
}

pub inline fn Algorithm.step_back(self, state: u32, byte: u8) -> u32 {
  match self {
    :fnv1a => (state *% @inverse) ^ u32(byte)
    :fnv1 => (state ^ u32(byte)) *% @inverse
    :djb2 | :sdbm => (state -% u32(byte)) *% @inverse
  }
}

pub fn Algorithm.hash(self, name: [u8]) -> u32 {
  claim result == advanced(self, @seed, name)

  var state = @seed
  for byte in name { state = @step(state, byte) }

  state
}

// Runs many states forward over the same text. The loop over the states is the inner one, so that
// it's vectorized.
pub simd fn Algorithm.advance_all(self, edit states: [u32], text: [u8]) {
  claim every i in 0..states.size { states[i] == advanced(self, (old states)[i], text) }

  for byte in text {
    for edit state in states { state = @step(state, byte) }
  }
}

// Takes many states back to what they were before the same text.
pub simd fn Algorithm.rewind_all(self, edit states: [u32], text: [u8]) {
  claim every i in 0..states.size { states[i] == rewound(self, (old states)[i], text) }

  for byte in reverse text {
    for edit state in states { state = @step_back(state, byte) }
  }
}

pub spec fn advanced(algorithm: Algorithm, state: u32, text: [u8]) -> u32 {
  last = text.last() else return state
  algorithm.step(advanced(algorithm, state, text[..text.size - 1]), last)
}

pub spec fn rewound(algorithm: Algorithm, state: u32, text: [u8]) -> u32 {
  first = text.first() else return state
  algorithm.step_back(rewound(algorithm, state, text[1..]), first)
}

proof fn inverse_undoes_factor(algorithm: Algorithm, x: u32) {
  claim x *% algorithm.factor *% algorithm.inverse == x
  claim x *% algorithm.inverse *% algorithm.factor == x
}

proof fn steps_undo_each_other(algorithm: Algorithm, state: u32, byte: u8) {
  claim algorithm.step_back(algorithm.step(state, byte), byte) == state
  claim algorithm.step(algorithm.step_back(state, byte), byte) == state

  prove (state ^ u32(byte)) ^ u32(byte) == state by bits

  inverse_undoes_factor(algorithm, state)
  inverse_undoes_factor(algorithm, state ^ u32(byte))
  inverse_undoes_factor(algorithm, state -% u32(byte))
}

// The whole search rests on this: wherever a name is cut in two, its halves reach the same state
// if the name has the target hash, and only then.
pub proof fn halves_meet(algorithm: Algorithm, prefix: [u8], suffix: [u8], target: u32) {
  claim (advanced(algorithm, algorithm.seed, prefix) == rewound(algorithm, target, suffix))
    == (advanced(algorithm, algorithm.seed, prefix + suffix) == target)

  if suffix.first() is some(byte) {
    steps_undo_each_other(algorithm, advanced(algorithm, algorithm.seed, prefix), byte)
    steps_undo_each_other(algorithm, rewound(algorithm, target, suffix[1..]), byte)
    halves_meet(algorithm, prefix + [byte], suffix[1..], target)
  }
}
