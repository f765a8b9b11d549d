// Joins the halves of some patterns that end alike, by hashing one half through a slot.
import parallel
import ./buckets { Buckets }
import ./catalog { Catalog, Entry, Piece }
import ./core_table { CoreTable }
import ./filter { Passed, stretch_size }
import ./flood { Flooded }
import ./hash { Algorithm }
import ./hasher { Direction, Hasher, block_size, class_moves_together }
import ./room { Room }
import ./states { States, name_number }
import ./wide { Material, max_row_size }

// A pattern, its position in the sweep and where its slot is. From there on, all of a job's
// members have the same names.
pub data Member { entry: Entry, position: Size, slot_at: Size }

// The patterns are split into prefixes, one slot and suffixes. Going forward, the suffixes are
// stored and the prefixes are hashed through the slot. Going backward, it's the other way around.
pub data Job { members: List<Member>, split: Split, direction: Direction, cost: Int }

pub data Split { prefixes: Int, count: Int, suffixes: Int }

// The states of a job's patterns on either side of their slot.
pub data Affixes {
  prefixes: States,
  prefix_ends: List<Size>,  // For each member.
  suffixes: States,
}

// A prefix, a choice in the slot and a suffix that make a name with a target's hash.
pub data Meeting { prefix: Size, pick: Size, suffix: Size }

pub fn Job.slot(self, catalog: Catalog) -> Piece {
  catalog.pieces_of(@members[0].entry)[@members[0].slot_at]
}

pub fn Job.affixes(self, algorithm: Algorithm, material: Material, targets: [u32]) -> Affixes {
  var prefixes = States.new(), prefix_ends = List<Size>(), states = States.new()
  for member in @members {
    pieces = material.catalog.pieces_of(member.entry)[..member.slot_at]
    states.expand(Hasher.new(algorithm, :forward), [algorithm.seed], material, pieces)
    if prefixes.size == 0 {
      swap(edit prefixes, edit states)
    } else {
      prefixes.extend(states.values())
    }

    prefix_ends.push(prefixes.size)
  }

  ending = material.catalog.pieces_of(@members[0].entry)[@members[0].slot_at + 1..]
  states.expand(Hasher.new(algorithm, :backward), targets, material, ending)
  Affixes { prefixes, prefix_ends, suffixes: states }
}

// Returns the match's position in the sweep, and its number.
pub fn Job.match_of(self, catalog: Catalog, affixes: Affixes, meeting: Meeting) -> (Size, Int) {
  at = affixes.prefix_ends.partition_point(end => end <= meeting.prefix)
  member = @members[at]
  pieces = catalog.pieces_of(member.entry)
  prefix = name_number(
    catalog,
    pieces[..member.slot_at],
    meeting.prefix - (affixes.prefix_ends.get(at - 1) else 0),
  )
  count = catalog.choice_count(pieces[member.slot_at])
  (member.position, (prefix * count + meeting.pick) * affixes.suffixes.size + meeting.suffix)
}

// A task is a share of a large job's starts, which one core takes.
const cost_of_task = 1 << 18

pub fn Job.is_large(self) -> Bool { @cost >= 16 * cost_of_task }

pub fn Job.run(
  self,
  affixes: Affixes,
  algorithm: Algorithm,
  material: Material,
  edit room: Room,
) -> List<(Size, Int)> {
  is_forward = @direction is :forward
  starts = if is_forward { affixes.prefixes } else { affixes.suffixes }
  stored = if is_forward { affixes.suffixes } else { affixes.prefixes }

  slot = @slot(material.catalog)
  probe_count = starts.size * material.catalog.choice_count(slot)
  level = flood.job_level(F64(probe_count) * F64(stored.size), @cost)
  probing = Probing {
    hasher: Hasher.new(algorithm, @direction),
    material,
    slot,
    starts: starts.values(),
  }

  task_count = if @is_large() { (@cost / cost_of_task).clamp(1, min(starts.size, 64)) } else { 1 }
  hits = if is_worth_a_table(stored.size, probe_count) {
    room.with_table(stored.values(), table => probing.look_up(table, task_count, level))
  } else {
    probing.sift(stored, edit room, level)
  }

  hits.map(hit => {
    (prefix, suffix) = if is_forward {
      (hit.start, hit.position)
    } else {
      (hit.position, hit.start)
    }

    @match_of(material.catalog, affixes, Meeting { prefix, pick: hit.pick, suffix })
  })
}

// A filter is much quicker to make than a table, and slower to use.
pub fn is_worth_a_table(stored_count: Int, probe_count: Int) -> Bool {
  stored_count < 1024 or probe_count > 16 * stored_count
}

type Probing { hasher: Hasher, material: read Material, slot: Piece, starts: [u32] }
type Hit { start: u32, pick: u32, position: u32 }

fn Probing.look_up(self, table: CoreTable, task_count: Int, flood_level: Int) -> List<Hit> {
  order = @order()
  most_hits = flood.task_level(flood_level, task_count)
  by_task = parallel.filled_by(task_count, task => {
    var hits = List<Hit>(), passed = Passed.new()
    @each_row(order[order.size * task / task_count..order.size * (task + 1) / task_count], row => {
      table.each_match(row.states, row.count, row.offset, edit passed, (lane, position) => {
        if hits.size > most_hits { fail Flooded {} }
        hits.push(row.hit(lane, u32(position)))
      })
    })

    hits
  })

  by_task.flatten()
}

// Only the few probes that pass the stored states' filter go in a table, and the stored states are
// looked up in that.
fn Probing.sift(self, stored: States, edit room: Room, flood_level: Int) -> List<Hit> {
  var survivors = List<Hit>(), states = List<u32>(), passed = Passed.new()
  room.with_filter(stored.values(), filter => {
    @each_row(@order(), row => {
      if survivors.size > flood.max_survivors(stored.size) { fail Flooded {} }
      for first in 0..row.count by stretch_size {
        size = min(stretch_size, row.count - first)
        count = filter.sift_first(row.states[first..], size, row.offset, edit passed)
        for lane in passed.indexes[..count] {
          survivors.push(row.hit(first + lane, 0))
          states.push(row.states[first + lane] +% row.offset)
        }
      }
    })
  })

  var hits = List<Hit>()
  for first in 0..states.size by room.size {
    room.with_table(states[first..].first_items(room.size), table => {
      table.each_match(stored.padded, stored.size, 0, edit passed, (position, at) => {
        if hits.size > flood_level { fail Flooded {} }
        hits.push(Hit { ..survivors[first + at], position: u32(position) })
      })
    })
  }

  hits
}

// The starts, with each class together if the slot is wide.
fn Probing.order(self) -> List<u32> {
  wide = @material.wide(@slot) else return List.filled_by(@starts.size, at => u32(at))
  Buckets.of(wide.class_count, @starts.size, at => wide.class_of(@starts[at]), at => u32(at)).items
}

// Some probes, which have either their start or their pick in common.
type Probes {
  states: [u32],
  count: Size,
  offset: u32,  // This is to be added to the states.
  starts: [u32],
  picks: [u32],
}

inline fn Probes.hit(self, lane: Int, position: u32) -> Hit {
  Hit {
    start: @starts[min(lane, @starts.size - 1)],
    pick: @picks[min(lane, @picks.size - 1)],
    position,
  }
}

// Each lane holds the state that its pick leads to from its start.
spec fn Probing.has_right_states(self, probes: Probes) -> Bool {
  probes.count <= probes.states.size
    and probes.starts.size > 0
    and probes.picks.size > 0
    and every lane in 0..probes.count {
      start = probes.starts[min(lane, probes.starts.size - 1)]
      text = @material.catalog.text_at(@slot, probes.picks[min(lane, probes.picks.size - 1)])
      start < @starts.size
        and probes.states[lane] +% probes.offset == @hasher.through(@starts[start], text)
    }
}

// The rows all go through here, so that a claim can name them.
inline fn offer(probes: Probes, visit: fn(Probes) fails Flooded) { visit(probes) }

// Hashes some of the starts through the slot.
inline fn Probing.each_row(self, order: [u32], visit: fn(Probes) fails Flooded) {
  claim before offer(probes, _) { probes.count == 0 or @has_right_states(probes) }

  var states = [u32(0); max_row_size]
  if @material.wide(@slot) is some(wide) {
    for class in order.chunks_by(at => wide.class_of(@starts[at])) {
      leader = @starts[class[0]]
      for row in wide.rows {
        wide.fill(@hasher, row, leader, edit states)
        factor = @hasher.factor_for(row.text_size)
        picks = wide.picks[row.first..row.first + row.count]
        for at, start in class {
          offset = (@starts[start] -% leader) *% factor
          prove wide.class_of(@starts[start]) == wide.class_of(leader)
          prove every lane in 0..row.count {
            states[lane] +% offset
              == @hasher.through(@starts[start], @material.catalog.text_at(@slot, picks[lane]))
          } by {
            prove wide.has_lane(row, lane, @material.catalog.text_at(@slot, picks[lane]))
            class_moves_together(
              @hasher,
              u32(wide.class_count - 1),
              @starts[start],
              leader,
              wide.lane_text(row, lane),
            )
          }

          offer(Probes { states, count: row.count, offset, starts: class[at..=at], picks }, visit)
        }
      }
    }

    return
  }

  var batch = [u32(0); max_row_size]
  for starts in order.chunks(max_row_size) {
    for lane, start in starts {
      invariant every done in 0..lane {
        starts[done] < @starts.size and batch[done] == @starts[starts[done]]
      }

      batch[lane] = @starts[start]
    }

    for pick in 0..@material.catalog.choice_count(@slot) {
      @hasher.run_all(
        batch[..starts.size.round_up(block_size)],
        @material.catalog.choice(@slot, pick),
        edit states,
      )
      offer(Probes { states, count: starts.size, offset: 0, starts, picks: [u32(pick)] }, visit)
    }
  }
}
