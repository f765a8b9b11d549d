// Finds every match in many patterns at once, on all cores and in whatever order is quickest.
//
// A match is a pair of a name and a target, and has the number `name * targets.size + target`.
import parallel
import ./buckets { Buckets }
import ./budget { Steps }
import ./catalog { Catalog, Entry, Piece }
import ./core_table { CoreTable }
import ./filter { Passed }
import ./flood { Flooded }
import ./hash { Algorithm }
import ./hasher { Direction, Hasher }
import ./interner { Interner }
import ./lookup
import ./meeting { Affixes, Job, Member, Split }
import ./quarters { Quarters }
import ./room { CoreCount, Room }
import ./state_table { Capacity }
import ./states { States, name_number }
import ./strategy { Bounds, Choice }
import ./strings { Strings }
import ./tied { TiedJob }
import ./wide { Material, Wide, min_wide_count }

pub data Sweep {
  algorithm: Algorithm,
  catalog: read Catalog,
  targets: [u32],
  capacity: Capacity,  // For all the cores' tables together.
  core_count: CoreCount,
  steps: Steps,  // A pattern that would take more than these isn't swept.
}

// What became of the pattern at this position.
pub data Outcome { at: Size, is_swept: Bool, matches: List<Int> }

// Most patterns have no match, so those are only counted.
type Results { outcomes: List<Outcome> = [], unmatched_count: Size = 0 }

fn Results.add(edit self, take other: Results) {
  @unmatched_count += other.unmatched_count
  @outcomes.append(other.outcomes)
}

// Matches are kept until they're charged for, so a pattern that would have more by chance is handed
// to the join, which needs no room for them. This also keeps a match's number well within an Int.
const max_accidents = 1 << 22

// A core takes the narrow patterns a chunk at a time. Once a flood has left this many matches
// waiting in a chunk, the rest of its narrow patterns are handed to the join too.
const chunk_size = 256
const max_matches_in_chunk = 64 * chunk_size

// Returns the outcomes in order, apart from those of patterns that were swept and had no match.
pub fn Sweep.run(self, entries: [Entry]) -> List<Outcome> {
  // Every table is made in one room of the size that was allowed.
  claim Room.new.calls.size <= 1
  claim before Room.new(capacity, core_count) {
    capacity == @capacity and core_count == @core_count
  }

  var room =
    Room.new(@capacity, @core_count) else return List.filled_by(entries.size, at => unswept(at))
  bounds = @bounds_in(room)
  material = @material_for(entries)
  stored = if bounds.has_target_table { @targets } else { @targets[..0] }
  agenda = room.with_table(stored, table => @take_narrow(entries, material, bounds, table))
  var Results { outcomes, unmatched_count } =
    @take_broad(agenda, entries, material, bounds, edit room)

  // A pattern that was overlooked would pass for one that's finished and has no match.
  if outcomes.size + unmatched_count != entries.size { panic("each pattern is accounted for") }
  outcomes.sort_by_int(outcome => outcome.at)
  outcomes
}

// About how long it would take to sweep the pattern alone, or none if it wouldn't be swept.
pub fn Sweep.cost_of(self, entry: Entry) -> Int? {
  room = try Room.new(@capacity, @core_count)
  @choice_for(entry, @bounds_in(room))?.cost
}

fn Sweep.bounds_in(self, room: Room) -> Bounds {
  Bounds {
    target_count: @targets.size,
    share_size: room.share_size(),
    has_target_table: @targets.size <= @capacity,
  }
}

// Takes the patterns that need tables of their own.
fn Sweep.take_broad(
  self,
  take agenda: Agenda,
  entries: [Entry],
  material: Material,
  bounds: Bounds,
  edit room: Room,
) -> Results {
  var Agenda { results, lone_jobs, large, tied } = take agenda
  var jobs = @merged(lone_jobs, bounds)
  for code, wide in material.wides {
    results.add(@take_lookups(edit jobs, Piece { code }, wide, material, edit room))
  }

  results.add(@take_jobs(jobs, material, edit room))
  results.add(@take_tied(tied, entries, edit room))
  for (at, quarters) in large {
    matches = quarters.run(
      @algorithm,
      material,
      entries[at],
      @targets,
      edit room,
    ) catch Flooded(_) {
      results.outcomes.push(unswept(at))
      continue
    }

    results.outcomes.push(Outcome { at, is_swept: true, matches })
  }

  results
}

// The search hands such a pattern to the join.
fn unswept(at: Size) -> Outcome { Outcome { at, is_swept: false, matches: [] } }

// A core takes a small job by itself, and all the cores share a large one.
fn Sweep.take_jobs(self, take jobs: List<Job>, material: Material, edit room: Room) -> Results {
  jobs.sort_by_int(job => job.cost)
  small_count = jobs.partition_point(job => not job.is_large())
  by_job = room.share_out(small_count, (at, edit share) => {
    @take_job(jobs[at], jobs[at].affixes(@algorithm, material, @targets), material, edit share)
  })

  var results = Results {}
  for found in take by_job { results.add(found) }
  for large in jobs[small_count..].chunks(16) {
    affixes = parallel.map(large, job => job.affixes(@algorithm, material, @targets))
    for at, job in large {
      results.add(@take_job(job, affixes[at], material, edit room))
    }
  }

  results
}

fn Sweep.take_job(
  self,
  job: Job,
  affixes: Affixes,
  material: Material,
  edit room: Room,
) -> Results {
  results_of(job.run(affixes, @algorithm, material, edit room), job.members.size) catch Flooded(_) {
    Results { outcomes: job.members.map(member => unswept(member.position)) }
  }
}

// The cores share out the tasks of all the tied patterns together.
fn Sweep.take_tied(self, cuts: [TiedCut], entries: [Entry], edit room: Room) -> Results {
  jobs = cuts.map(one => TiedJob.new(@catalog, entries[one.at], one.cut, one.cost))
  var tasks = List<(Size, Int)>()
  for at, job in jobs {
    for task in 0..job.task_count { tasks.push((at, task)) }
  }

  by_task = room.share_out(tasks.size, (number, edit share) => {
    (at, task) = tasks[number]
    matches = jobs[at].run(task, @algorithm, @targets, edit share) catch Flooded(_) {
      return unswept(cuts[at].at)
    }

    Outcome { at: cuts[at].at, is_swept: true, matches }
  })

  var results = Results {}
  for parts in by_task.chunks_by(part => part.at) {
    if parts.any(part => not part.is_swept) {
      results.outcomes.push(unswept(parts[0].at))
    } else if parts.all(part => part.matches.is_empty()) {
      results.unmatched_count += 1
    } else {
      matches = parts.flat_map(part => part.matches)
      results.outcomes.push(Outcome { at: parts[0].at, is_swept: true, matches })
    }
  }

  results
}

// Takes the jobs that are cheaper as lookups among a wide slot's choices, if that saves enough.
fn Sweep.take_lookups(
  self,
  edit jobs: List<Job>,
  slot: Piece,
  wide: Wide,
  material: Material,
  edit room: Room,
) -> Results {
  var is_chosen = List.filled(jobs.size, false), saving = 0, state_count = 0
  for at, job in jobs {
    cost = strategy.lookup_cost(job.split, wide)
    if cost < job.cost and job.slot(@catalog) == slot and state_count < @capacity {
      is_chosen[at] = true
      saving += job.cost - cost
      state_count += job.split.prefixes + job.split.suffixes
    }
  }

  if saving < strategy.lookup_tables_cost(wide) or wide.picks.size > room.share_size() {
    return Results {}
  }

  var chosen = List<Job>()
  for at, job in take jobs.take() {
    if is_chosen[at] { chosen.push(job) } else { jobs.push(job) }
  }

  matches = lookup.run(chosen, wide, @algorithm, material, @targets, edit room) catch Flooded(_) {
    jobs.append(chosen)
    return Results {}
  }

  results_of(matches, chosen.sum(job => job.members.size))
}

fn results_of(take matches: List<(Size, Int)>, pattern_count: Size) -> Results {
  matches.sort_by_int(((at, _)) => at)
  outcomes = matches.chunks_by(((at, _)) => at).map(run => {
    Outcome { at: run[0].0, is_swept: true, matches: run.map(((_, pair)) => pair) }
  })

  Results { unmatched_count: pattern_count - outcomes.size, outcomes }
}

fn Sweep.material_for(self, entries: [Entry]) -> Material {
  var pieces = Set<Piece>()
  for entry in entries {
    if entry.size < min_wide_count or @catalog.is_tied(entry) { continue }
    for piece in @catalog.pieces_of(entry) {
      if @catalog.choice_count(piece) >= min_wide_count { pieces.add(piece) }
    }
  }

  Material.new(@catalog, pieces.keys())
}

// How a pattern is best taken by itself, and how it would be split to share a job.
type LoneJob {
  member: Member,
  split: Split,
  direction: Direction,
  cost: Int,
  shared_at: Size,
  shared_split: Split,
}

type TiedCut { at: Size, cut: Size, cost: Int }

type Agenda {
  results: Results = Results {},
  lone_jobs: List<LoneJob> = [],
  large: List<(Size, Quarters)> = [],
  tied: List<TiedCut> = [],
}

// Chooses a method for each pattern, and takes those that only need the table of the targets.
fn Sweep.take_narrow(
  self,
  entries: [Entry],
  material: Material,
  bounds: Bounds,
  table: CoreTable,
) -> Agenda {
  by_chunk = parallel.filled_by(entries.size.ceil_div(chunk_size), chunk => {
    var agenda = Agenda {}, states = States.new(), passed = Passed.new(), match_count = 0
    for at in chunk * chunk_size..min((chunk + 1) * chunk_size, entries.size) {
      entry = entries[at]
      match @choice_for(entry, bounds) {
        some(Choice { method: :every_name, .. }) if match_count <= max_matches_in_chunk => {
          matches = @hash_every_name(entry, material, table, edit states, edit passed)
          match_count += matches.size
          if matches.is_empty() {
            agenda.results.unmatched_count += 1
          } else {
            agenda.results.outcomes.push(Outcome { at, is_swept: true, matches })
          }
        }
        some(Choice { method: :through_slot(slot_at, direction), cost }) => {
          pieces = @catalog.pieces_of(entry)
          shared_at = strategy.slot_to_share(@catalog, pieces)
          shared_split = strategy.split_at(@catalog, pieces, shared_at, @targets.size)
          member = Member { entry, position: at, slot_at }
          agenda.lone_jobs.push(LoneJob {
            member,
            split: strategy.split_at(@catalog, pieces, slot_at, @targets.size),
            direction,
            cost,
            shared_at,
            shared_split,
          })
        }
        some(Choice { method: :by_class(quarters), .. }) => agenda.large.push((at, quarters))
        some(Choice { method: :by_filling(cut), cost }) =>
          agenda.tied.push(TiedCut { at, cut, cost })
        else => agenda.results.outcomes.push(unswept(at))
      }
    }

    agenda
  })

  var whole = Agenda {}
  for agenda in take by_chunk {
    whole.results.add(agenda.results)
    whole.lone_jobs.append(agenda.lone_jobs)
    whole.large.append(agenda.large)
    whole.tied.append(agenda.tied)
  }

  whole
}

fn Sweep.choice_for(self, entry: Entry, bounds: Bounds) -> Choice? {
  claim if result is some(choice) { choice.cost <= @steps }

  pairs = entry.size.saturating_mul(@targets.size)
  if pairs >> 32 > max_accidents { return none }

  choice = try strategy.cheapest(@catalog, entry, bounds)
  if choice.cost <= @steps { choice } else { none }
}

// A narrow pattern is cut at its very end, where all such patterns share one table of the targets.
fn Sweep.hash_every_name(
  self,
  entry: Entry,
  material: Material,
  table: CoreTable,
  edit states: States,
  edit passed: Passed,
) -> List<Int> {
  pieces = @catalog.pieces_of(entry)
  states.expand(Hasher.new(@algorithm, :forward), [@algorithm.seed], material, pieces)

  var pairs = List<Int>()
  table.each_match(states.padded, states.size, 0, edit passed, (number, target) => {
    pairs.push(name_number(@catalog, pieces, number) * @targets.size + target)
  })

  pairs
}

// Gives the patterns that end alike one job, where that's cheaper.
fn Sweep.merged(self, lone_jobs: [LoneJob], bounds: Bounds) -> List<Job> {
  var endings = Strings.new(), interner = Interner<4>.new()
  for lone in lone_jobs {
    @catalog.add_key(@catalog.pieces_of(lone.member.entry)[lone.shared_at..], edit endings)
  }

  ids = interner.ids_of(endings)
  alike = Buckets.of(interner.count(), ids.size, at => ids[at], at => u32(at))
  var jobs = List<Job>()
  for id in 0..interner.count() {
    var rest = alike.get(id)
    while not rest.is_empty() {
      var split = lone_jobs[rest[0]].shared_split, count = 1
      while count < rest.size
          and split.prefixes + lone_jobs[rest[count]].shared_split.prefixes <= bounds.share_size {
        split.prefixes += lone_jobs[rest[count]].shared_split.prefixes
        count += 1
      }

      add_jobs(edit jobs, rest[..count].map(at => lone_jobs[at]), split, bounds)
      rest = rest[count..]
    }
  }

  jobs
}

fn add_jobs(edit jobs: List<Job>, alike: [LoneJob], split: Split, bounds: Bounds) {
  shared = strategy.through_slot(0, split, bounds)
  if shared is some(Choice { method: :through_slot(_, direction), cost })
      and cost < alike.sum(lone => lone.cost) {
    members = alike.map(lone => Member { ..lone.member, slot_at: lone.shared_at })
    jobs.push(Job { members, split, direction, cost })
  } else {
    for lone in alike {
      jobs.push(Job {
        members: [lone.member],
        split: lone.split,
        direction: lone.direction,
        cost: lone.cost,
      })
    }
  }
}
