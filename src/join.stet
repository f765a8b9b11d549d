// Finds the names in one pattern that have a target hash, by meeting in the middle.
//
// It goes in a fixed order and pays as it goes, so it can take any pattern on any budget. It's used
// for those that a sweep leaves out.
import parallel
import ./budget { Budget, steps_per_entry, steps_per_match }
import ./half { Half }
import ./hash { Algorithm }
import ./pattern { Pattern }
import ./plan
import ./state_table { Capacity, StateTable }
import ./tried { Tried }

// A batch of lookups stays in the fastest cache, a job is one core's share at a time, and the
// budget is settled after each round of jobs.
const batch_size = 1 << 11
const job_size = 1 << 15
const round_size = 1 << 22

// Calls `found` with the target's position and the picks of each match, until the budget runs out.
// Returns the pairs that were tried. Every match among those has been reported.
pub fn find_matches(
  algorithm: Algorithm,
  pattern: Pattern,
  targets: [u32],
  capacity: Capacity,
  edit budget: Budget,
  found: fn(Int, [Int]),
) -> Tried {
  require targets.size > 0
  claim before StateTable.new(states) { states.size <= capacity }

  chosen = plan.choose(pattern.slots, targets.size, capacity, budget.left)
  var stored = Half.prefixes(algorithm, pattern.slots[..chosen.cut])
  var probes = Half.suffixes(algorithm, pattern.slots[chosen.cut..], targets)
  if chosen.stored is :suffixes { swap(edit stored, edit probes) }

  var tried = Tried { stored: chosen.stored, probe_count: probes.size }
  while tried.whole < stored.size and tried.partial == 0 {
    first = tried.whole
    count = min(chosen.block_size, stored.size - first)
    if not budget.spend(count * steps_per_entry) { break }

    var block = List.filled(count, u32(0))
    stored.fill(first, edit block)
    probed = probe(StateTable.new(block), probes, edit budget, (position, number) => {
      match chosen.stored {
        :prefixes => report(stored, first + position, probes, number, found)
        :suffixes => report(probes, number, stored, first + position, found)
      }
    })

    tried.add_block(count, probed)
  }

  tried
}

fn report(prefixes: Half, prefix: Int, suffixes: Half, suffix: Int, found: fn(Int, [Int])) {
  found(suffixes.start_of(suffix), prefixes.picks_of(prefix) + suffixes.picks_of(suffix))
}

// Looks up a half's states in order, and returns how many the budget paid for. `met` gets a
// position in the table, and the number of a probe that has the same state.
//
// The cores run ahead, but steps are paid in the probes' order, so the place where the budget runs
// out doesn't depend on how many cores there are.
fn probe(table: StateTable, probes: Half, edit budget: Budget, met: fn(Int, Int)) -> Int {
  var done = 0
  while done < probes.size and budget.left > 0 {
    end = done + min(min(round_size, probes.size - done), budget.left)
    for hit in hits_on_all_cores(table, probes, done, end) {
      positions = table.positions_of(hit.state)
      done += budget.spend_up_to(hit.number - done)
      if not budget.spend(1 + positions.size * steps_per_match) { return done }
      for position in positions { met(position, hit.number) }
      done += 1
    }

    done += budget.spend_up_to(end - done)
  }

  done
}

// A probe whose state is in the table.
type Hit { number: Int, state: u32 }

fn hits_on_all_cores(table: StateTable, probes: Half, start: Int, end: Int) -> List<Hit> {
  by_job = parallel.filled_by((end - start).ceil_div(job_size), job => {
    first = start + job * job_size
    hits_between(table, probes, first, first + min(job_size, end - first))
  })

  by_job.flat_map(hits => hits)
}

fn hits_between(table: StateTable, probes: Half, start: Int, end: Int) -> List<Hit> {
  var hits = List<Hit>(), buffer = [u32(0); batch_size]
  for first in start..end by batch_size {
    edit batch = buffer[..min(batch_size, end - first)]
    probes.fill(first, edit batch)
    for index in table.present(batch) {
      hits.push(Hit { number: first + index, state: batch[index] })
    }
  }

  hits
}
