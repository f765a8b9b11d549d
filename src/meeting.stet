// Joins the halves of some patterns that end alike, by hashing one half through a slot.
import parallel
import ./buckets { Buckets }
import ./catalog { Entry, Piece }
import ./core_table { CoreTable, Room }
import ./hash { Algorithm }
import ./hasher { Direction, Hasher, block_size }
import ./states { States, name_number }
import ./wide { Material, Wide, max_row_size }

// A pattern, its position in the sweep and where its slot is. From there on, all of a job's
// members have the same names.
pub data Member { entry: Entry, position: Size, slot_at: Size }

pub data Job { members: List<Member>, direction: Direction, cost: Int }

// A weak hash can match far more names than any budget would pay for, so a job gives up when it
// has many more matches than chance would give it.
pub data Flooded {}

pub fn flood_level(pair_count: F64, cost: Int) -> Int {
  256 + cost / 256 + (pair_count / F64(1 << 30)).to_int_clamped(0, 1 << 40)
}

// A task is a share of the starts that one core takes.
const cost_of_task = 1 << 19

// Returns each match's position in the sweep, and its number.
pub fn Job.run(
  self,
  algorithm: Algorithm,
  material: Material,
  targets: [u32],
  room: Room,
) -> List<(Size, Int)> {
  catalog = material.catalog
  var heads = List<u32>(), head_ends = List<Size>(), states = States.new()
  for member in @members {
    pieces = catalog.pieces_of(member.entry)[..member.slot_at]
    states.expand(Hasher.new(algorithm, :forward), [algorithm.seed], material, pieces)
    heads.extend(states.values())
    head_ends.push(heads.size)
  }

  ending = catalog.pieces_of(@members[0].entry)[@members[0].slot_at..]
  states.expand(Hasher.new(algorithm, :backward), targets, material, ending[1..])
  tails = states.values()

  is_forward = @direction is :forward
  table = CoreTable.new(if is_forward { tails } else { heads[..] }, room)
  probing = Probing { hasher: Hasher.new(algorithm, @direction), material, slot: ending[0], table }
  count = catalog.choice_count(ending[0])
  level = flood_level(F64(heads.size) * F64(count) * F64(tails.size), @cost)
  probing.hits(if is_forward { heads[..] } else { tails }, @cost, level).map(hit => {
    (head, tail) = if is_forward { (hit.start, hit.position) } else { (hit.position, hit.start) }
    at = head_ends.partition_point(end => end <= head)
    member = @members[at]
    pieces = catalog.pieces_of(member.entry)[..member.slot_at]
    head_name = name_number(catalog, pieces, head - (head_ends.get(at - 1) else 0))
    (member.position, (head_name * count + hit.pick) * tails.size + tail)
  })
}

type Probing { hasher: Hasher, material: read Material, slot: Piece, table: CoreTable }
type Hit { start: u32, pick: u32, position: u32 }

fn Probing.hits(self, starts: [u32], cost: Int, flood_level: Int) -> List<Hit> {
  wide = @material.wide(@slot)
  order = if wide is some(slot) {
    Buckets.of(slot.class_count, starts.size, at => slot.class_of(starts[at]), at => u32(at)).items
  } else {
    List<u32>()
  }

  task_count = (cost / cost_of_task).clamp(1, min(starts.size, 64))
  by_task = parallel.filled_by(task_count, task => {
    (first, end) = (starts.size * task / task_count, starts.size * (task + 1) / task_count)
    var hits = List<Hit>()
    if wide is some(slot) {
      @probe_rows(
        slot,
        starts,
        order[first..end],
        hit => add_hit(edit hits, hit, flood_level, task_count),
      )
    } else {
      @probe_choices(starts, first, end, hit => add_hit(edit hits, hit, flood_level, task_count))
    }

    hits
  })

  by_task.flatten()
}

fn add_hit(edit hits: List<Hit>, hit: Hit, flood_level: Int, task_count: Int) {
  if hits.size > flood_level * min(task_count, 4) / task_count { fail Flooded {} }
  hits.push(hit)
}

// The order has the starts of each class together, so each row is hashed once for a class.
fn Probing.probe_rows(self, wide: Wide, starts: [u32], order: [u32], found: fn(Hit) fails Flooded) {
  var states = [u32(0); max_row_size]
  for class in order.chunks_by(at => wide.class_of(starts[at])) {
    leader = starts[class[0]]
    for row in wide.rows {
      wide.fill(@hasher, row, leader, edit states)
      factor = @hasher.factor_for(row.text_size)
      for start in class {
        @table.each_match(
          states,
          row.count,
          (starts[start] -% leader) *% factor,
          (lane, position) => {
            found(Hit { start, pick: wide.picks[row.first + lane], position: u32(position) })
          },
        )
      }
    }
  }
}

simd fn Probing.probe_choices(
  self,
  starts: [u32],
  first: Size,
  end: Size,
  found: fn(Hit) fails Flooded,
) {
  var batch = [u32(0); max_row_size], states = [u32(0); max_row_size]
  for from in first..end by max_row_size {
    count = min(max_row_size, end - from)
    batch[..count].copy_from(starts[from..from + count])
    for pick in 0..@material.catalog.choice_count(@slot) {
      text = @material.catalog.choice(@slot, pick)
      for at in 0..count by block_size {
        states[at..at + block_size].copy_from(@hasher.run<block_size>(batch[at..], text))
      }

      @table.each_match(states, count, 0, (lane, position) => {
        found(Hit { start: u32(from + lane), pick: u32(pick), position: u32(position) })
      })
    }
  }
}
