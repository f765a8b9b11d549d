import random
import ./hasher { block_size }

// Drawing from a small pool makes repeats and hits common.
test "it finds what a search of the list finds" (
  seed: Int,
  state_count: u8,
  probe_count: u16,
  offset: u32,
  spare: u8,
) {
  var rng = random.new(seed)
  pool = List.filled_by(100, _ => u32.wrap(rng.next())) + [0, end_of_chain]
  states = List.filled_by(state_count % 50, _ => pool[rng.below(pool.size)])
  count = probe_count % 1200
  probes = List.filled_by(Int(count) + block_size, _ => pool[rng.below(pool.size)] -% offset)

  var found = List<(Int, Int)>(), expected = List<(Int, Int)>(), passed = Passed.new()
  table = CoreTable.new(states, max(states.size + spare, 2))
  table.each_match(
    probes,
    count,
    offset,
    edit passed,
    (index, position) => found.push((index, position)),
  )
  for index, probe in probes[..count] {
    for position, state in states {
      if probe +% offset == state { expected.push((index, position)) }
    }
  }

  expect found.sorted() == expected
}
