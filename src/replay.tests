import ./hash { Algorithm }
import ./join
import ./model { Pieces, SmallCapacity, every_name, parsed, pattern_of }

test "it charges and reports just what the join does" (
  algorithm: Algorithm,
  pieces: Pieces,
  chosen: List<u16>,
  capacity: SmallCapacity,
  steps: u16,
) {
  pattern = pattern_of(pieces)
  expect_same_as_join(algorithm, pattern, chosen, capacity, steps)
}

// Here it's cheapest to fill the ties, and each filling may take several blocks.
test "it does so in each filling of a pattern's ties" (
  chosen: List<u16>,
  capacity: SmallCapacity,
  steps: u16,
) {
  (first, second) = (`{@1=az|bY|c8}`, `{@2=|A}`)
  for text in [
    first + `{1..37}_{1..41}{@1}`,
    `{1..19}` + second + `{@2:lower}{1..23}` + first + `{@1}`,
  ] {
    expect_same_as_join(:djb2, parsed(text), chosen.first_items(1), capacity, steps)
  }
}

fn expect_same_as_join(
  algorithm: Algorithm,
  pattern: Pattern,
  chosen: [u16],
  capacity: Capacity,
  steps: u16,
) {
  hashes = every_name(pattern).map(name => algorithm.hash(name))
  targets = Set.of(chosen.first_items(4).map(n => hashes[Int(n) % hashes.size]) + [7]).keys()
  var matches = List<Int>()
  for name, hash in hashes {
    if targets.find(hash) is some(target) { matches.push(name * targets.size + target) }
  }

  // The lists are full after `room` matches, and the patience may end before or after that.
  for allowed in [Int(steps) % 300, Int(steps) % 5000, Int(steps), 1_000_000_000] {
    for (room, patience) in [(Int.max_value(), 0), (1, 0), (1 + Int(steps) % 5, Int(steps) / 3)] {
      var budget = Budget.new(allowed), allowance = Allowance.after(0, allowed, patience)
      var join_budget = copy budget, join_allowance = copy allowance
      var found = List<(u32, List<Int>)>()
      tried = charge(
        pattern,
        matches,
        targets.size,
        capacity,
        edit budget,
        edit allowance,
        (target, picks) => {
          found.push((targets[target], picks))
          found.size < room
        },
      )

      var joined = List<(u32, List<Int>)>()
      join_tried = join.find_matches(
        algorithm,
        pattern,
        targets,
        capacity,
        edit join_budget,
        edit join_allowance,
        (target, picks) => {
          joined.push((targets[target], picks))
          joined.size < room
        },
      )

      expect (found, tried, budget.remaining, allowance.must_abandon())
        == (joined, join_tried, join_budget.remaining, join_allowance.must_abandon())
    }
  }
}
