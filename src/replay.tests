import ./hash { Algorithm }
import ./join
import ./model { Pieces, every_name, pattern_of }

type SmallCapacity = Int where 1 <= it <= 40

test "it charges and reports just what the join does" (
  algorithm: Algorithm,
  pieces: Pieces,
  chosen: List<u16>,
  capacity: SmallCapacity,
  steps: u16,
) {
  pattern = pattern_of(pieces.filter(part => part is :piece(_)))
  hashes = every_name(pattern).map(name => algorithm.hash(name))
  targets = Set.of(chosen.first_items(4).map(n => hashes[Int(n) % hashes.size]) + [7]).keys()
  var matches = List<Int>()
  for name, hash in hashes {
    if targets.find(hash) is some(target) { matches.push(name * targets.size + target) }
  }

  for allowed in [Int(steps) % 300, Int(steps) % 5000, Int(steps), 1_000_000_000] {
    var budget = Budget.new(allowed), found = List<(u32, List<Int>)>()
    tried = charge(pattern, matches, targets.size, capacity, edit budget, (target, picks) => {
      found.push((targets[target], picks))
      true
    })

    var join_budget = Budget.new(allowed), joined = List<(u32, List<Int>)>()
    join_tried = join.find_matches(
      algorithm,
      pattern,
      targets,
      capacity,
      edit join_budget,
      (target, picks) => { joined.push((targets[target], picks)) },
    )

    expect (found, tried, budget.left) == (joined, join_tried, join_budget.left)
  }
}
