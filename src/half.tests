import ./model { every_name, parsed }

// From either end, this has slots that are in the base and slots that aren't.
const sample = `{a|bc}/{0..39}_{00..39}{|x|yz}.wav`

// Computes the states in stretches that don't line up with the base.
fn every_state(half: Half) -> List<u32> {
  var states = List.filled(half.size, u32(0))
  for first in 0..half.size by 777 {
    half.fill(first, edit states[first..min(first + 777, half.size)])
  }

  states
}

test "the prefixes have each name once, with its hash" {
  algorithm = each(Algorithm.all)
  pattern = parsed(sample)
  half = Half.prefixes(algorithm, pattern.slots)
  names = List.filled_by(half.size, number => pattern.spell(half.picks_of(number)))
  expect names.sorted() == every_name(pattern).sorted()
  expect every_state(half) == names.map(name => algorithm.hash(name))
}

test "the suffixes have each name once for each target, with the state that leads there" {
  algorithm = each(Algorithm.all)
  pattern = parsed(sample)
  targets: List<u32> = [0, 0xdead_beef]
  half = Half.suffixes(algorithm, pattern.slots, targets)
  var seen = Set<(Int, Text)>()
  for number, state in every_state(half) {
    name = pattern.spell(half.picks_of(number))
    var end = [state]
    algorithm.advance_all(edit end, name)
    expect end[0] == targets[half.start_of(number)]
    seen.add((half.start_of(number), name))
  }

  expect seen.size == 2 * every_name(pattern).size
}

test "a half that's too large to count can still be read" {
  pattern = parsed(`{000..999}`.repeat(10))
  half = Half.prefixes(:fnv1a, pattern.slots)
  var states = [u32(0)]
  half.fill(1_002_003, edit states)
  expect states[0] == Algorithm.fnv1a.hash("003002001" + "0".repeat(21))
}

// With 1,100 states in the base, the first tie's repeat comes after it, and the second's leader
// too.
test "any stretch of prefixes with repeats has its names' hashes" (first: u16, size: u8) {
  pattern = parsed(`{a|B}{@1=1..550}{@1}{@2=é|Xy|}_{@1}{0..2}{@2:title}{@2:upper}`)
  half = Half.prefixes(:fnv1, pattern.slots, pattern.repeats)
  start = Int(first) % (half.size - 255)
  var states = List.filled(size, u32(0))
  half.fill(start, edit states)
  for at, state in states {
    expect state == Algorithm.fnv1.hash(pattern.spell(half.picks_of(start + at)))
  }
}
