import random

fn expect_same_as_list(states: [u32], probes: [u32]) {
  table = StateTable.new(states)
  var expected = List<Int>()
  for index, probe in probes {
    positions = List.filled_by(states.size, i => i).filter(i => states[i] == probe)
    expect table.positions_of(probe).sorted() == positions
    if not positions.is_empty() { expected.push(index) }
  }

  expect table.present(probes).map(index => Int(index)) == expected
}

// Drawing from a small pool makes repeats and hits common.
test "it finds what a search of the list finds" (seed: Int, extra_states: u8, probe_count: u8) {
  var rng = random.new(seed)
  pool = List.filled_by(100, _ => u32.wrap(rng.next()))
  states = List.filled_by(1 + Int(extra_states), _ => pool[rng.below(pool.size)])
  expect_same_as_list(states, List.filled_by(probe_count, _ => pool[rng.below(pool.size)]))
}

test "no state is mistaken for an empty bucket" {
  probes = List.filled_by(70, i => u32.wrap(i % 3 - 1))
  expect_same_as_list([0, end_of_chain, 0], probes)
  expect_same_as_list([5], probes)
}
