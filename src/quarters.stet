// Joins the halves of a pattern that's too large for a table, one class of states at a time.
//
// A class is the states that have the same low bits, and halves can only meet within one. Each half
// is cut again, into an outer quarter that's hashed once and an inner one. Hashing the inner
// quarter outward from a class says which outer states lead into that class, and how far from it
// they land (see wide.stet). So every state is made just once, and each class's table fits in the
// cache.
import parallel
import ./buckets { Buckets }
import ./catalog { Entry, Piece }
import ./filter { Passed }
import ./flood { Flooded }
import ./hash { Algorithm }
import ./hasher { Direction, Hasher }
import ./plan { Side }
import ./room { Room }
import ./states { States, name_number }
import ./strings { Span }
import ./wide { Material }

// A step can change any of a state's lowest 8 bits, so a class has to fix them all.
pub type ClassBits = Int where 8 <= it <= 16

// The cuts are numbers of pieces.
pub data Quarters {
  first_cut: Size,
  middle: Size,
  last_cut: Size,
  stored: Side,
  class_bits: ClassBits,
}

const task_count = 64
const probe_batch_size = 1 << 10

// The most states that are computed at once. It's more than a block, so it pads a batch too.
const max_lanes = 96

// A class that overflows the table has its probes made again for each block. So the table has room
// for twice the average class, and a little more since small classes vary the most.
fn table_size_for(average_class_size: Int) -> Int { 2 * average_class_size + 100 }

// Returns the numbers of the pattern's matches.
pub fn Quarters.run(
  self,
  algorithm: Algorithm,
  material: Material,
  entry: Entry,
  targets: [u32],
  edit room: Room,
) -> List<Int> {
  pieces = material.catalog.pieces_of(entry)
  (first, second) = (pieces[..@first_cut], pieces[@first_cut..@middle])
  (third, fourth) = (pieces[@middle..@last_cut], pieces[@last_cut..])
  (prefixes, suffixes) = parallel.both_complete(
    () => QuarterPair.new(
      algorithm,
      :forward,
      [algorithm.seed],
      material,
      first,
      second,
      @class_bits,
    ),
    () => QuarterPair.new(algorithm, :backward, targets, material, fourth, third, @class_bits),
  )

  (stored, probed) = @stored.stored_and_probe(prefixes, suffixes)
  class_size = stored.size().ceil_div(1 << @class_bits)
  table_size = min(table_size_for(class_size), room.share_size())
  max_blocks = flood.max_blocks_in_class(class_size.ceil_div(table_size))
  job_level = flood.job_level(F64(entry.size) * F64(targets.size), cost: probed.size())
  level = flood.class_task_level(job_level, task_count)

  by_task = room.share_out(task_count, (task, edit share) => {
    var matches = List<Int>(), block = Batch.new(table_size), probes = Batch.new(probe_batch_size)
    var passed = Passed.new()
    for class in task..1 << @class_bits by task_count {
      block.start_class(stored, material, u32(class))
      var block_count = 0
      while block.refill(stored) {
        block_count += 1
        if block_count > max_blocks { fail Flooded {} }

        probes.start_class(probed, material, u32(class))
        var positions = List<u32>(), partners = List<Place>()
        share.with_table(block.keys[..block.size], table => {
          while probes.refill(probed) {
            table.each_match(probes.keys, probes.size, 0, edit passed, (index, position) => {
              if matches.size + positions.size > level { fail Flooded {} }
              positions.push(u32(position))
              partners.push(probes.place_of(probed, index, probes.inner_at(index)))
            })
          }
        })

        for at, inner in block.inners_at(positions) {
          own = block.place_of(stored, positions[at], inner)
          (prefix, suffix) = @stored.prefix_and_suffix(own, partners[at])
          prefix_number = name_number(material.catalog, first, prefixes.numbers[prefix.outer])
              * prefixes.factors.size
            + prefix.inner
          suffix_number = name_number(material.catalog, third, suffix.inner) * suffixes.numbers.size
            + suffixes.numbers[suffix.outer]
          matches.push(prefix_number * suffixes.size() + suffix_number)
        }
      }
    }

    matches
  })

  by_task.flatten()
}

// The outer and the inner quarter that make up one half.
type QuarterPair {
  class_bits: ClassBits,

  // The outer quarter's states and their numbers, in order of class.
  states: List<u32>,
  numbers: List<u32>,
  class_runs: List<Span>,

  inner: List<Piece>,
  outward: Hasher,
  factors: List<u32>,  // For each of the inner quarter's texts, as they're numbered going outward.
}

fn QuarterPair.new(
  algorithm: Algorithm,
  direction: Direction,
  starts: [u32],
  material: Material,
  outer: [Piece],
  inner: [Piece],
  class_bits: ClassBits,
) -> QuarterPair {
  inward = Hasher.new(algorithm, direction)
  outward = Hasher.new(algorithm, direction.opposite())
  var states = States.new()
  states.expand(inward, starts, material, outer)
  by_class = Buckets.of(
    1 << class_bits,
    states.size,
    at => Int(states.padded[at]) & ((1 << class_bits) - 1),
    at => u32(at),
  )

  var factors: List<u32> = [1]
  outward.each_place(inner.size, at => {
    var longer = List<u32>()
    for pick in 0..material.catalog.choice_count(inner[at]) {
      factor = inward.factor_for(material.catalog.choice(inner[at], pick).size)
      for earlier in factors { longer.push(earlier *% factor) }
    }

    factors = longer
  })

  QuarterPair {
    class_bits,
    states: by_class.items.map(at => states.padded[at]) + [u32(0); max_lanes],
    numbers: by_class.items,
    class_runs: List.filled_by(1 << class_bits, class => {
      Span { start: u32(by_class.starts[class]), size: u32(by_class.get(class).size) }
    }),
    inner,
    outward,
    factors,
  }
}

fn QuarterPair.size(self) -> Int { @numbers.size * @factors.size }

inline fn QuarterPair.run_from(self, origin: u32) -> Span {
  @class_runs[Int(origin) & (@class_runs.size - 1)]
}

// Some of a half's states in one class. They're held as keys that vary in their low bits too. A run
// is the keys from one inner text, which has a state for each outer one in its origin's class.
type Batch {
  keys: List<u32>,
  size: Size = 0,
  run_ends: List<u32> = [],  // For each inner text. Only those of this batch are set.

  class: u32 = 0,
  origins: States,  // For each inner text, the state that it leads from to the class's lowest.
  start: Cursor = Cursor {},
  end: Cursor = Cursor {},
}

// An inner text, and how much of its run came before. A run is only cut if no batch could hold it.
type Cursor { inner: Size = 0, taken: Size = 0 }

fn Batch.new(limit: Size) -> Batch {
  Batch { keys: List.filled(limit + max_lanes, u32(0)), origins: States.new() }
}

fn Batch.start_class(edit self, half: QuarterPair, material: Material, class: u32) {
  @origins.expand(half.outward, [class], material, half.inner)
  @run_ends.grow_to(@origins.size, 0)
  (@class, @end) = (class, Cursor {})
}

// A run costs all of its lanes however short it is, and one that's longer needs a slower second
// loop. Runs vary in size, so a batch takes the fewest lanes that exceed the average by more than
// this.
const spare_lanes = 6

// Takes the next states, and returns false if there were none.
simd fn Batch.refill(edit self, half: QuarterPair) -> Bool {
  (@start, @size) = (@end, 0)
  if @start.taken == 0 {
    average_run = half.numbers.size >> half.class_bits
    if average_run < 16 - spare_lanes {
      @add_runs<16>(half)
    } else if average_run < 48 - spare_lanes {
      @add_runs<48>(half)
    } else {
      @add_runs<max_lanes>(half)
    }
  }

  if @size == 0 and @end.inner < @origins.size { @add_part_of_run(half) }
  @size > 0
}

// A run is computed n states at a time, and the next one overwrites what's spare.
inline fn Batch.add_runs<n>(edit self, half: QuarterPair) {
  edit keys = @keys[..]
  edit run_ends = @run_ends[..@origins.size]
  (origins, factors) = (@origins.padded[..run_ends.size], half.factors[..run_ends.size])
  (states, class_runs) = (half.states[..], half.class_runs[..1 << half.class_bits])
  (class, class_bits) = (@class, half.class_bits)
  var size: Size = 0, inner = @start.inner
  while inner < run_ends.size {
    run = class_runs[origins[inner] & u32(class_runs.size - 1)]
    if size + run.size + max_lanes > keys.size { break }

    (factor, offset) = (factors[inner], class -% origins[inner] *% factors[inner])
    write_keys<n>(states[run.start..], factor, offset, class_bits, edit keys[size..])
    if run.size > n {
      write_all_keys(
        states[run.start + n..],
        run.size - n,
        factor,
        offset,
        class_bits,
        edit keys[size + n..],
      )
    }

    size += run.size
    run_ends[inner] = u32(size)
    inner += 1
  }

  (@size, @end) = (size, Cursor { inner })
}

inline fn Batch.add_part_of_run(edit self, half: QuarterPair) {
  @start = @end
  Cursor { inner, taken } = @start
  (origin, factor) = (@origins.padded[inner], half.factors[inner])
  run = half.run_from(origin)
  @size = min(run.size - taken, @keys.size - max_lanes)
  write_all_keys(
    half.states[run.start + taken..],
    @size,
    factor,
    @class -% origin *% factor,
    half.class_bits,
    edit @keys,
  )
  @run_ends[inner] = u32(@size)
  @end = if taken + @size < run.size {
    Cursor { inner, taken: taken + @size }
  } else {
    Cursor { inner: inner + 1 }
  }
}

inline fn write_all_keys(
  states: [u32],
  count: Size,
  factor: u32,
  offset: u32,
  class_bits: ClassBits,
  edit keys: [u32],
) {
  var at = 0
  while at < count {
    write_keys<16>(states[at..], factor, offset, class_bits, edit keys[at..])
    at += 16
  }
}

inline fn write_keys<n>(
  states: [u32],
  factor: u32,
  offset: u32,
  class_bits: ClassBits,
  edit keys: [u32],
) {
  require states.size >= n, keys.size >= n

  var row = [u32(0); n]
  for k in 0..n { row[k] = states[k] *% factor +% offset }
  for k in 0..n { keys[k] = row[k] ^ (row[k] >> class_bits) }
}

// An outer state's place in order of class, and an inner text's number.
type Place { outer: Int, inner: Int }

// Which inner text a key came from.
inline fn Batch.inner_at(self, index: Int) -> Size {
  var inner = @start.inner
  @each_halving(step => inner += step * Int(@run_ends[inner + step - 1] <= index))
  inner
}

// The same for many keys, whose waits for memory then overlap.
fn Batch.inners_at(self, indexes: [u32]) -> List<Size> {
  var inners = List.filled(indexes.size, @start.inner)
  @each_halving(step => {
    for at, edit inner in inners {
      inner += step * Int(@run_ends[inner + step - 1] <= indexes[at])
    }
  })

  inners
}

// The steps of a binary search among the batch's runs, which then needs no branch.
inline fn Batch.each_halving(self, visit: fn(Size)) {
  var count = @end.inner - @start.inner
  while count > 1 {
    visit(count / 2)
    count -= count / 2
  }
}

inline fn Batch.place_of(self, half: QuarterPair, index: Int, inner: Size) -> Place {
  run_start: Int = if inner == @start.inner { -@start.taken } else { @run_ends[inner - 1] }
  Place { outer: half.run_from(@origins.padded[inner]).start + index - run_start, inner }
}
