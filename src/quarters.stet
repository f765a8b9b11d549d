// Joins the halves of a pattern that's too large for a table, one class of states at a time.
//
// A class is the states that have the same low bits, and halves can only meet within one. Each half
// is cut again, into an outer quarter that's hashed once and an inner one. Hashing the inner
// quarter outward from a class says which outer states lead into that class, and how far from it
// they land (see wide.stet). So every state is made just once, and each class's table fits in the
// cache.
import parallel
import ./buckets { Buckets }
import ./catalog { Entry, Piece }
import ./core_table { CoreTable, Room }
import ./hash { Algorithm }
import ./hasher { Direction, Hasher, block_size }
import ./meeting { Flooded, flood_level }
import ./plan { Side }
import ./states { States, name_number }
import ./wide { Material }

// A step can change any of a state's lowest 8 bits, so a class has to fix them all.
pub type ClassBits = Int where 8 <= it <= 16

// The cuts are numbers of pieces.
pub data Quarters {
  first_cut: Size,
  middle: Size,
  last_cut: Size,
  stored: Side,
  class_bits: ClassBits,
}

const task_count = 64
const probe_batch_size = 1 << 10

// Returns the numbers of the pattern's matches.
pub fn Quarters.run(
  self,
  algorithm: Algorithm,
  material: Material,
  entry: Entry,
  targets: [u32],
  room: Room,
) -> List<Int> {
  pieces = material.catalog.pieces_of(entry)
  (first, second) = (pieces[..@first_cut], pieces[@first_cut..@middle])
  (third, fourth) = (pieces[@middle..@last_cut], pieces[@last_cut..])
  (prefixes, suffixes) = parallel.both_complete(
    () => Half.new(algorithm, :forward, [algorithm.seed], material, first, second, @class_bits),
    () => Half.new(algorithm, :backward, targets, material, fourth, third, @class_bits),
  )

  stored = if @stored is :prefixes { prefixes } else { suffixes }
  probed = if @stored is :prefixes { suffixes } else { prefixes }
  class_size = stored.size().ceil_div(1 << @class_bits)
  table_size = min(2 * class_size + 100, room)
  level = 4 * flood_level(F64(entry.size) * F64(targets.size), probed.size()) / task_count + 256

  by_task = parallel.filled_by(task_count, task => {
    var matches = List<Int>(), block = Batch.new(table_size), probes = Batch.new(probe_batch_size)
    for class in task..1 << @class_bits by task_count {
      block.start(stored, material, u32(class))
      var block_count = 0
      while block.refill(stored) {
        // A weak hash may put nearly all the states in one class.
        block_count += 1
        if block_count > 8 * class_size.ceil_div(table_size) { fail Flooded {} }

        table = CoreTable.new(block.keys[..block.size], room)
        probes.start(probed, material, u32(class))
        while probes.refill(probed) {
          table.each_match(probes.keys, probes.size, 0, (index, position) => {
            if matches.size > level { fail Flooded {} }
            (one, other) = (block.numbers_at(stored, position), probes.numbers_at(probed, index))
            (prefix, suffix) = if @stored is :prefixes { (one, other) } else { (other, one) }
            head = name_number(material.catalog, first, prefix.outer) * prefixes.factors.size
              + prefix.inner
            tail = name_number(material.catalog, third, suffix.inner) * suffixes.numbers.size
              + suffix.outer
            matches.push(head * suffixes.size() + tail)
          })
        }
      }
    }

    matches
  })

  by_task.flatten()
}

type Half {
  class_bits: ClassBits,

  // The outer quarter's states and their numbers, in order of class.
  states: List<u32>,
  numbers: List<u32>,
  class_starts: List<u32>,

  inner: List<Piece>,
  outward: Hasher,
  factors: List<u32>,  // For each of the inner quarter's texts, as they're numbered going outward.
}

fn Half.new(
  algorithm: Algorithm,
  direction: Direction,
  starts: [u32],
  material: Material,
  outer: [Piece],
  inner: [Piece],
  class_bits: ClassBits,
) -> Half {
  inward = Hasher.new(algorithm, direction)
  outward = Hasher.new(algorithm, direction.opposite())
  var states = States.new()
  states.expand(inward, starts, material, outer)
  by_class = Buckets.of(
    1 << class_bits,
    states.size,
    at => Int(states.padded[at]) & ((1 << class_bits) - 1),
    at => u32(at),
  )

  var factors: List<u32> = [1]
  outward.each_place(inner.size, at => {
    var longer = List<u32>()
    for pick in 0..material.catalog.choice_count(inner[at]) {
      factor = inward.factor_for(material.catalog.choice(inner[at], pick).size)
      for earlier in factors { longer.push(earlier *% factor) }
    }

    factors = longer
  })

  Half {
    class_bits,
    states: by_class.items.map(at => states.padded[at]) + [u32(0); block_size],
    numbers: by_class.items,
    class_starts: by_class.starts.map(start => u32(start)),
    inner,
    outward,
    factors,
  }
}

fn Half.size(self) -> Int { @numbers.size * @factors.size }

// Some of a half's states in one class. They're held as keys that vary in their low bits too.
type Batch {
  keys: List<u32>,
  size: Size = 0,
  runs: List<Run> = [],

  class: u32 = 0,
  origins: States,  // For each inner text, the state that it leads from to the class's lowest.
  next_inner: Size = 0,
  taken: Size = 0,  // How many outer states the next inner text has had.
}

// The keys from one inner text and some neighbors among the outer states.
type Run { first_key: u32, inner: u32, first_outer: u32 }

fn Batch.new(limit: Size) -> Batch {
  Batch { keys: List.filled(limit + block_size, u32(0)), origins: States.new() }
}

fn Batch.start(edit self, half: Half, material: Material, class: u32) {
  @origins.expand(half.outward, [class], material, half.inner)
  (@class, @next_inner, @taken) = (class, 0, 0)
}

// Takes the next states, and returns false if there were none.
simd fn Batch.refill(edit self, half: Half) -> Bool {
  if half.numbers.size >> half.class_bits < 12 { @fill<16>(half) } else { @fill<block_size>(half) }
  @size > 0
}

// A run is computed n states at a time, and the next one overwrites what's spare.
inline fn Batch.fill<n>(edit self, half: Half) {
  @runs.clear()
  edit keys = @keys[..]
  origins = @origins.values()
  (limit, class, class_bits) = (keys.size - block_size, @class, half.class_bits)
  var size = 0, inner = @next_inner, taken = @taken
  while inner < origins.size {
    (origin, factor) = (origins[inner], half.factors[inner])
    outer_class = Int(origin) & ((1 << class_bits) - 1)
    first = half.class_starts[outer_class] + taken
    available = half.class_starts[outer_class + 1] - first
    count = min(available, limit - size)
    @runs.push(Run { first_key: u32(size), inner: u32(inner), first_outer: u32(first) })

    offset = class -% origin *% factor
    var at = 0
    loop {
      outer = half.states[first + at..first + at + n]
      var row = [u32(0); n]
      for k in 0..n { row[k] = outer[k] *% factor +% offset }
      for k in 0..n { row[k] ^= row[k] >> class_bits }
      keys[size + at..size + at + n].copy_from(row)
      at += n
      if at >= count { break }
    }

    size += count
    if count < available {
      taken += count
      break
    }

    (inner, taken) = (inner + 1, 0)
  }

  (@size, @next_inner, @taken) = (size, inner, taken)
}

type Numbers { outer: Int, inner: Int }

fn Batch.numbers_at(self, half: Half, index: Int) -> Numbers {
  run = @runs[@runs.partition_point(run => run.first_key <= index) - 1]
  Numbers { outer: half.numbers[run.first_outer + index - run.first_key], inner: run.inner }
}
