// Searches the patterns from narrow to broad, for all of the hashes at once.
import big
import ./budget { Budget, Steps }
import ./catalog { Catalog }
import ./hash { Algorithm }
import ./join
import ./shortlist { Shortlist }
import ./state_table { Capacity }

pub data Limits {
  steps: Steps,
  table_entries: Capacity,
  candidates: Int,  // For each hash.
}

// How far the search of one pattern got.
pub data Attempt {
  text: Text,
  size: big.Integer,
  names_tried: big.Integer,    // For each hash whose list had room, on average.
  running_total: big.Integer,  // The same, with the names of all earlier patterns.
}

pub fn Attempt.is_finished(self) -> Bool { @names_tried == @size }

pub data Findings {
  catalog: Catalog,  // In order of rank.
  shortlists: Map<u32, Shortlist>,
  // For each attempt. It leaves out only the patterns that came after every list was full.
  running_totals: List<i128>,
  steps_spent: Int,
}

pub fn Findings.attempt(self, rank: Size) -> Attempt {
  entry = @catalog.entries[rank]
  Attempt {
    text: @catalog.text_of(entry),
    size: @catalog.size_of(entry),
    names_tried: big.Integer.from_i128(@names_tried(rank)),
    running_total: big.Integer.from_i128(@running_totals[rank]),
  }
}

// This agrees with the attempt, and is much quicker.
pub fn Findings.is_finished(self, rank: Size) -> Bool {
  size = @catalog.entries[rank].size
  if size < Int.max_value() { return @names_tried(rank) == size }
  @names_tried(rank) > 0 and @attempt(rank).is_finished()
}

fn Findings.names_tried(self, rank: Size) -> i128 {
  @running_totals[rank] - (@running_totals.get(rank - 1) else 0)
}

pub fn search(
  algorithm: Algorithm,
  take catalog: Catalog,
  targets: [u32],
  limits: Limits,
) -> Findings {
  claim result.steps_spent <= limits.steps

  catalog.rank()
  var shortlists =
    Map.of(targets, target => (target, Shortlist.new(algorithm, target, limits.candidates)))
  var budget = Budget.new(limits.steps), notation = copy catalog.notation
  var wanted = shortlists.keys(), running_totals = List<i128>()
  for rank, entry in catalog.entries {
    if wanted.is_empty() { break }

    var names_tried: i128 = 0, has_filled_a_list = false
    if budget.left > 0 {
      pattern = catalog.pattern_of(entry, edit notation)
      pairs = join.find_matches(
        algorithm,
        pattern.value,
        wanted,
        limits.table_entries,
        edit budget,
        (target, picks) => {
          edit shortlist = shortlists.get(target) else panic("every target has a list")
          shortlist.offer(pattern, rank, picks)
          if shortlist.is_full() { has_filled_a_list = true }
        },
      )

      // This rounds down, so a pattern isn't finished while even one pair is untried.
      names_tried = pairs / wanted.size
    }

    running_totals.push((running_totals.last() else 0) + names_tried)

    // No later pattern can improve a full list, so its hash needs no more work.
    if has_filled_a_list {
      wanted = shortlists.filter_map((target, list) => if list.is_full() { none } else { target })
    }
  }

  Findings { catalog, shortlists, running_totals, steps_spent: limits.steps - budget.left }
}
