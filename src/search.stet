// Searches the patterns from narrow to broad, for all of the hashes at once.
import big
import ./budget { Budget, Steps }
import ./hash { Algorithm }
import ./join
import ./pattern { Pattern }
import ./shortlist { Shortlist }
import ./state_table { Capacity }

pub data Limits {
  steps: Steps,
  table_entries: Capacity,
  candidates: Int,  // For each hash.
}

// How far the search of one pattern got.
pub data Attempt {
  pattern: Frozen<Pattern>,
  names_tried: big.Integer,    // For each hash whose list had room, on average.
  running_total: big.Integer,  // The same, with the names of all earlier patterns.
}

pub fn Attempt.is_finished(self) -> Bool { @names_tried == @pattern.size }

pub data Findings {
  shortlists: Map<u32, Shortlist>,
  // In order of rank. It leaves out only the patterns that came after every list was full.
  attempts: List<Attempt>,
  steps_spent: Int,
}

pub fn search(
  algorithm: Algorithm,
  take patterns: List<Pattern>,
  targets: [u32],
  limits: Limits,
) -> Findings {
  claim result.steps_spent <= limits.steps

  var shortlists =
    Map.of(targets, target => (target, Shortlist.new(algorithm, target, limits.candidates)))
  var budget = Budget.new(limits.steps), attempts = List<Attempt>()
  var wanted = shortlists.keys(), running_total = big.Integer.from_int(0)
  for rank, pattern in ranked(patterns) {
    if wanted.is_empty() { break }

    var names_tried = big.Integer.from_int(0), has_filled_a_list = false
    if budget.left > 0 {
      pairs = join.find_matches(
        algorithm,
        pattern.value,
        wanted,
        limits.table_entries,
        edit budget,
        (target, picks) => {
          edit shortlist = shortlists.get(target) else panic("every target has a list")
          shortlist.offer(pattern, rank, picks)
          if shortlist.is_full() { has_filled_a_list = true }
        },
      )

      names_tried = per_target(pairs, wanted.size)
    }

    running_total = running_total.add(names_tried)
    attempts.push(Attempt { pattern, names_tried, running_total })

    // No later pattern can improve a full list, so its hash needs no more work.
    if has_filled_a_list {
      wanted = shortlists.filter_map((target, list) => if list.is_full() { none } else { target })
    }
  }

  Findings { shortlists, attempts, steps_spent: limits.steps - budget.left }
}

// Puts the narrowest first. Patterns of one size stay in their order.
pub fn ranked(take patterns: List<Pattern>) -> List<Frozen<Pattern>> {
  claim result.size == (old patterns).size
  claim every i in 1..result.size { result[i - 1].size.value() <= result[i].size.value() }

  patterns.sort_with((a, b) => a.is_narrower_than(b))
  var frozen = List<Frozen<Pattern>>()
  for pattern in take patterns { frozen.push(Frozen.of(pattern)) }
  frozen
}

// This rounds down, so a pattern isn't finished while even one pair is untried.
fn per_target(pairs: big.Integer, target_count: Size) -> big.Integer {
  division = pairs.div_rem_floor(big.Integer.from_int(target_count)) else panic("there's a target")
  division.quotient
}
