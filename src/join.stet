// Finds the names in one pattern that have a target hash, by meeting in the middle.
//
// It goes in a fixed order and pays as it goes, so it can take any pattern on any budget. It's used
// for those that aren't swept.
part proofs/join

import parallel
import ./abandon { Allowance }
import ./budget { Budget, Steps, steps_per_entry }
import ./filling {
  Filling, Fillings, added, has_a_filling, keeps_name, product, shares_names, with_fixed,
}
import ./half { Half, has_every_name }
import ./hash { Algorithm, advanced, halves_meet }
import ./pattern { Pattern, are_picks, cut_anywhere, spelled, texts, ways, ways_multiply }
import ./plan { Plan, Side }
import ./state_table { Capacity, StateTable }
import ./tried { Count, Tried }

// A batch of lookups stays in the fastest cache, a job is one core's share at a time, and the
// budget is settled after each round of jobs.
const batch_size = 1 << 11
const job_size = 1 << 15
const round_size = 1 << 22

// Calls `found` with the target's position and the picks of each match, until the budget runs out.
// That returns false once every list is full, and any later matches are only charged for, until the
// pattern must be abandoned. Returns the pairs that were tried.
pub fn find_matches(
  algorithm: Algorithm,
  pattern: Pattern,
  targets: [u32],
  capacity: Capacity,
  edit budget: Budget,
  edit allowance: Allowance,
  found: fn(Int, [Int]) -> Bool,
) -> Tried {
  require targets.size > 0
  claim before StateTable.new(states) { states.size <= capacity }

  // If it says that it tried every pair, it has missed no name that a list had room for.
  claim if result.pair_count() >= pattern.size.value() * targets.size
      and not allowance.are_lists_full {
    every at, target in targets {
      every picks: List<Int> {
        not is_match(algorithm, pattern, picks, target) or has_told(at, picks)
      }
    }
  }

  // And it only takes the lists to be full if it's told so.
  claim are_full_as_told(old allowance, allowance)

  chosen = plan.choose(pattern, targets.size, capacity, budget.remaining)
  join_fillings(algorithm, pattern, targets, chosen, edit budget, edit allowance, found)
}

// Takes the first steps of a join, and only counts its matches. It's given how many names each
// target's list lacks, and returns how many of the lists would still have room.
pub fn run_trial(
  algorithm: Algorithm,
  pattern: Pattern,
  targets: [u32],
  chosen: Plan,
  steps: Steps,
  take lacking: List<Int>,
) -> Int {
  require targets.size > 0
  claim before StateTable.new(states) { states.size <= chosen.block_size }

  // With no allowance, the join stops as soon as the lists are full.
  var budget = Budget.new(steps), allowance = Allowance.new(0), open_count = targets.size
  _ = join_fillings(algorithm, pattern, targets, chosen, edit budget, edit allowance, (at, _) => {
    lacking[at] -= 1
    if lacking[at] == 0 { open_count -= 1 }
    open_count > 0
  })

  open_count
}

fn join_fillings(
  algorithm: Algorithm,
  pattern: Pattern,
  targets: [u32],
  chosen: Plan,
  edit budget: Budget,
  edit allowance: Allowance,
  found: fn(Int, [Int]) -> Bool,
) -> Tried {
  require targets.size > 0
  claim if result.pair_count() >= pattern.size.value() * targets.size
      and not allowance.are_lists_full {
    every at, target in targets {
      every picks: List<Int> {
        not is_match(algorithm, pattern, picks, target) or has_told(at, picks)
      }
    }
  }

  claim are_full_as_told(old allowance, allowance)

  allowance.note_cost(chosen.least_steps)
  fillings = Fillings.new(pattern, chosen.cut)
  count = fillings.count()
  spec (pairs, exact_count) = (pattern.size.value() * targets.size, product(fillings.counts))
  var tried =
    join_filling(algorithm, fillings, 0, targets, chosen, edit budget, edit allowance, found)
  var done = 1
  while done < count and budget.remaining > 0 and not allowance.must_abandon() {
    // If the fillings so far have had their whole share of the pairs, none has missed a name.
    invariant 1 <= done <= count and tried.pair_count() * exact_count <= done * pairs
    invariant are_full_as_told(old allowance, allowance)
    invariant if tried.pair_count() * exact_count >= done * pairs and not allowance.are_lists_full {
      has_joined(algorithm, fillings, targets, 0, done)
    }

    tried.add(
      join_filling(algorithm, fillings, done, targets, chosen, edit budget, edit allowance, found)
    )
    done += 1
  }

  proof needs_every_filling(tried.pair_count(), pairs, done, exact_count)
  prove every picks: List<Int> {
    if are_picks(picks, pattern.slots) { 0 <= fillings.number_of(picks) < exact_count }
  } by {
    has_a_filling(fillings, picks)
  }

  tried
}

// Whether every match in these fillings has been told.
spec fn has_joined(
  algorithm: Algorithm,
  fillings: Fillings,
  targets: [u32],
  first: Int,
  end: Int,
) -> Bool {
  every at, target in targets {
    every picks: List<Int> {
      if is_match(algorithm, fillings.pattern, picks, target)
          and first <= fillings.number_of(picks) < end {
        has_told(at, picks)
      }
    }
  }
}

fn join_filling(
  algorithm: Algorithm,
  fillings: Fillings,
  number: Int,
  targets: [u32],
  chosen: Plan,
  edit budget: Budget,
  edit allowance: Allowance,
  found: fn(Int, [Int]) -> Bool,
) -> Tried {
  spec pairs = fillings.pattern.size.value() * targets.size

  require fillings.cut == chosen.cut

  claim result.pair_count() * product(fillings.counts) <= pairs
  claim are_full_as_told(old allowance, allowance)
  claim if result.pair_count() * product(fillings.counts) >= pairs
      and not allowance.are_lists_full {
    has_joined(algorithm, fillings, targets, number, number + 1)
  }

  filling = fillings.get(number)
  halves = Halves {
    prefixes: Half.prefixes(algorithm, filling.slots[..chosen.cut], filling.repeats),
    suffixes: Half.suffixes(algorithm, filling.slots[chosen.cut..], targets),
    side: chosen.stored,
    fixed: copy filling.picks,
  }

  var tried = Tried { stored: chosen.stored, probe_count: halves.probes().size }
  while tried.whole < halves.stored().size and tried.partial == 0 and not allowance.must_abandon() {
    invariant tried.probe_count == halves.probes().size
      and tried.whole + tried.partial <= halves.stored().size

    // A block is only partial if it missed some probes.
    invariant tried.partial == 0 or tried.probes_done < tried.probe_count
    invariant are_full_as_told(old allowance, allowance)
    invariant allowance.are_lists_full or halves.has_met(0, tried.whole, tried.probe_count)

    count = min(chosen.block_size, halves.stored().size - tried.whole)
    if not budget.spend(count * steps_per_entry) { break }
    tried.add_block(
      count,
      halves.join_block(tried.whole, count, edit budget, edit allowance, found),
    )
  }

  proof ways_multiply(filling.slots, chosen.cut)
  spec (stored_count, probe_count) = (halves.stored().exact_size(), halves.probes().exact_size())
  prove stored_count * probe_count == ways(filling.slots) * targets.size
  proof needs_every_pair(tried, stored_count, probe_count)
  proof shares_names(fillings, filling)
  prove stored_count * probe_count * product(fillings.counts) == pairs
  prove every at, target in targets {
    every picks: List<Int> {
      if tried.whole == stored_count
          and tried.probe_count == probe_count
          and not allowance.are_lists_full
          and is_match(algorithm, fillings.pattern, picks, target)
          and fillings.number_of(picks) == number {
        has_told(at, picks)
      }
    }
  } by {
    has_a_filling(fillings, picks)
    keeps_name(fillings, filling, picks)
    match_has_halves(halves, algorithm, filling, targets, at, fillings.free_part(picks))
  }

  tried
}

spec fn is_match(algorithm: Algorithm, pattern: Pattern, picks: [Int], target: u32) -> Bool {
  are_picks(picks, pattern.slots)
    and advanced(algorithm, algorithm.seed, spelled(pattern.slots, pattern.repeats, picks))
      == target
}

// The matches all go through here, so that a claim can name them.
inline fn tell(target: Int, picks: [Int], found: fn(Int, [Int]) -> Bool) -> Bool {
  found(target, picks)
}

spec fn has_told(target: Int, picks: [Int]) -> Bool {
  any tell(told_target, told_picks, _) returned _ { told_target == target and told_picks == picks }
}

spec fn are_full_as_told(before: Allowance, now: Allowance) -> Bool {
  now.are_lists_full == (before.are_lists_full or tell(_, _, _) returned false)
}

type Halves {
  prefixes: Half,
  suffixes: Half,
  side: Side,        // The one that's stored.
  fixed: List<Int>,  // The filling's picks.
}

fn Halves.stored(self) -> read Half {
  if @side is :prefixes { @prefixes } else { @suffixes }
}

fn Halves.probes(self) -> read Half {
  if @side is :prefixes { @suffixes } else { @prefixes }
}

// Whether a stored state and a probe are the same, and are the halves of this name and target.
spec fn Halves.is_name_of(self, stored: Int, probe: Int, target: Int, picks: [Int]) -> Bool {
  opaque

  (prefix, suffix) = if @side is :prefixes { (stored, probe) } else { (probe, stored) }
  @prefixes.state_at(prefix) == @suffixes.state_at(suffix)
    and target == suffix % @suffixes.walk.starts.size
    and picks == added(@prefixes.picks_at(prefix) + @suffixes.picks_at(suffix), @fixed)
}

spec fn Halves.has_met_pair(self, stored: Int, probe: Int) -> Bool {
  every target: Int {
    every picks: List<Int> {
      not @is_name_of(stored, probe, target, picks) or has_told(target, picks)
    }
  }
}

spec fn Halves.has_met(self, first: Int, end: Int, probe_count: Int) -> Bool {
  every probe in 0..probe_count {
    every stored in first..end { @has_met_pair(stored, probe) }
  }
}

// Stores a block of one half, and looks up the other's states in order. Returns how many of those
// the budget paid for.
//
// The cores run ahead, but steps are paid in the probes' order, so the place where the budget runs
// out doesn't depend on how many cores there are.
fn Halves.join_block(
  self,
  first: Count,
  count: Size,
  edit budget: Budget,
  edit allowance: Allowance,
  found: fn(Int, [Int]) -> Bool,
) -> Count {
  claim result <= @probes().size
  claim result < @probes().size
    or allowance.are_lists_full
    or @has_met(first, first + count, result)
  claim are_full_as_told(old allowance, allowance)

  var block = List.filled(count, u32(0))
  @stored().fill(first, edit block)
  table = StateTable.new(block)
  probes = @probes()
  prove table.states.size == count and every stored in first..first + count {
    table.states[stored - first] == @stored().state_at(stored)
  }

  var done = 0
  while done < probes.size and budget.remaining > 0 {
    // The probes that have been paid for have met the whole block.
    invariant allowance.are_lists_full or @has_met(first, first + count, done)
    invariant 0 <= done <= probes.size and are_full_as_told(old allowance, allowance)

    spec start = done
    end = done + min(min(round_size, probes.size - done), budget.remaining)
    hits = hits_on_all_cores(table, probes, done, end)
    for at, hit in hits {
      invariant are_full_as_told(old allowance, allowance)
      invariant allowance.are_lists_full or @has_met(first, first + count, start)
      invariant allowance.are_lists_full or every earlier in hits[..at] {
        every stored in first..first + count { @has_met_pair(stored, earlier.number) }
      }

      positions = table.positions_of(hit.state)
      done += budget.spend_up_to(hit.number - done)
      if not allowance.pay_for_hit(positions.size, edit budget) { return done }
      if not allowance.are_lists_full and not @report(first, positions, hit.number, found) {
        allowance.note_full_lists()
      }

      prove every stored in first..first + count {
        allowance.are_lists_full or @has_met_pair(stored, hit.number)
      } by {
        prove table.states[stored - first] != hit.state or positions.has(stored - first)
      }

      done += 1
      if allowance.must_abandon() { return done }
    }

    prove every probe in start..end {
      every stored in first..first + count {
        allowance.are_lists_full or @has_met_pair(stored, probe)
      }
    } by {
      prove table.states.has(@stored().state_at(stored))
    }

    done += budget.spend_up_to(end - done)
  }

  done
}

// Returns false as soon as `found` does.
fn Halves.report(
  self,
  first: Count,
  positions: [Int],
  probe: Int,
  found: fn(Int, [Int]) -> Bool,
) -> Bool {
  claim if result {
    every position in positions { @has_met_pair(first + position, probe) }
  }

  claim result == not tell(_, _, _) returned false

  for at, position in positions {
    // The earlier positions' matches have been told.
    invariant every earlier in positions[..at] { @has_met_pair(first + earlier, probe) }

    (prefix, suffix) = @side.prefix_and_suffix(first + position, probe)
    picks = @prefixes.picks_of(prefix) + @suffixes.picks_of(suffix)
    if not tell(@suffixes.start_of(suffix), with_fixed(picks, @fixed), found) { return false }
  }

  true
}

// A probe whose state is in the table.
type Hit { number: Int, state: u32 }

spec fn are_hits(hits: [Hit], table: StateTable, probes: Half, start: Int, end: Int) -> Bool {
  (every hit in hits {
    start <= hit.number < end and hit.state == probes.state_at(hit.number)
  })
    and every number in start..end {
      not table.states.has(probes.state_at(number)) or any hit in hits { hit.number == number }
    }
}

fn hits_on_all_cores(table: StateTable, probes: Half, start: Int, end: Int) -> List<Hit> {
  claim are_hits(result, table, probes, start, end)

  by_job = parallel.filled_by((end - start).ceil_div(job_size), job => {
    first = start + job * job_size
    hits_between(table, probes, first, first + min(job_size, end - first))
  })

  var hits = List<Hit>()
  for job, found in by_job {
    invariant are_hits(hits, table, probes, start, min(start + job * job_size, end))

    hits.extend(found)
  }

  hits
}

fn hits_between(table: StateTable, probes: Half, start: Int, end: Int) -> List<Hit> {
  claim are_hits(result, table, probes, start, end)

  var hits = List<Hit>(), buffer = [u32(0); batch_size]
  for first in start..end by batch_size {
    invariant are_hits(hits, table, probes, start, min(first, end))

    edit batch = buffer[..min(batch_size, end - first)]
    probes.fill(first, edit batch)
    indexes = table.present(batch)
    found = indexes.map(index => Hit { number: first + index, state: batch[index] })
    prove every number in first..first + batch.size {
      not table.states.has(probes.state_at(number)) or any hit in found { hit.number == number }
    } by {
      prove batch[number - first] == probes.state_at(number)
    }

    hits.append(found)
  }

  hits
}
