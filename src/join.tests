import ./budget { Steps, steps_per_match }
import ./model { Pieces, SmallCapacity, every_name, parsed, pattern_of }

const plenty = 1_000_000_000

type Joined { matches: List<(u32, Text)>, pairs_tried: Int, steps_spent: Int }

fn joined(
  algorithm: Algorithm,
  pattern: Pattern,
  targets: [u32],
  capacity: Capacity,
  steps: Steps,
) -> Joined {
  var budget = Budget.new(steps), allowance = Allowance.new(0), matches = List<(u32, Text)>()
  tried = find_matches(
    algorithm,
    pattern,
    targets,
    capacity,
    edit budget,
    edit allowance,
    (target, picks) => {
      matches.push((targets[target], pattern.spell(picks)))
      true
    },
  )

  Joined {
    matches: matches.sorted(),
    pairs_tried: Int(tried.pair_count()),
    steps_spent: steps - budget.remaining,
  }
}

fn brute_force(algorithm: Algorithm, names: [Text], targets: [u32]) -> List<(u32, Text)> {
  names.map(name => (algorithm.hash(name), name)).filter(((hash, _)) => targets.has(hash)).sorted()
}

test "with a table of any size, it finds what brute force finds" (
  algorithm: Algorithm,
  pieces: Pieces,
  chosen: List<u16>,
  stranger: u32,
  capacity: SmallCapacity,
) {
  pattern = pattern_of(pieces)
  names = every_name(pattern)
  targets = Set.of(chosen.map(n => algorithm.hash(names[Int(n) % names.size])) + [stranger]).keys()
  result = joined(algorithm, pattern, targets, capacity, plenty)
  expect result.matches == brute_force(algorithm, names, targets)
  expect result.pairs_tried == names.size * targets.size

  // Exactly those steps are enough, and with one fewer it doesn't claim to have tried everything.
  expect joined(algorithm, pattern, targets, capacity, result.steps_spent) == result
  short = joined(algorithm, pattern, targets, capacity, result.steps_spent - 1)
  expect short.pairs_tried < result.pairs_tried
}

test "whatever the budget, a match that's missed is among the pairs that weren't tried" (
  pieces: Pieces,
  capacity: SmallCapacity,
  steps: u16,
) {
  pattern = pattern_of(pieces)
  names = every_name(pattern)
  targets = [Algorithm.djb2.hash(names[names.size / 2])]
  expected = brute_force(:djb2, names, targets)
  result = joined(:djb2, pattern, targets, capacity, steps)
  expect result.matches.all(found => expected.has(found))
  expect expected.size - result.matches.size <= names.size - result.pairs_tried
}

test "ten billion names take about a million steps" {
  target = Algorithm.fnv1a.hash("id_3141592653.dds")
  result =
    joined(:fnv1a, parsed("id_" + `{0..9}`.repeat(10) + ".dds"), [target], 1 << 20, 1_200_000)
  expect result.pairs_tried == 10_000_000_000
  expect result.matches.has((target, "id_3141592653.dds"))
}

test "nothing is lost at the edge of a batch, a job or a round" {
  // With a table of one entry, the prefixes are the probes, and a name shows its probe's number.
  number = each(batch_size, job_size, round_size, 4_199_999) - each(0, 1)
  name = "{number % 2000}_{number / 2000}"
  target = Algorithm.fnv1a.hash(name)
  result = joined(:fnv1a, parsed(`{0..1999}_{0..2099}`), [target], 1, plenty)
  expect result.matches == [(target, name)] and result.pairs_tried == 4_200_000
}

test "a pattern whose names all collide stops at the budget" {
  target = Algorithm.djb2.hash("az".repeat(30))
  result = joined(:djb2, parsed(`{az|bY|c8}`.repeat(30)), [target], 100, 1_000_000)
  expect result.matches.size == 900 and result.pairs_tried == 900
}

// Every name has the same hash, so that hash gets a match for each name that's tried for it.
test "wherever the budget ends, each target is told how many names were tried for it" (
  other_count: u8,
  place: u8,
  capacity: SmallCapacity,
  steps: u16,
) {
  var targets = List.filled_by(other_count % 40, n => u32(n))
  at = Int(place) % (targets.size + 1)
  targets.insert(at, Algorithm.djb2.hash("azazazaz"))

  var budget = Budget.new(steps), allowance = Allowance.new(0), match_count = 0
  pattern = parsed(`{az|bY|c8}`.repeat(4))
  tried = find_matches(:djb2, pattern, targets, capacity, edit budget, edit allowance, (_, _) => {
    match_count += 1
    true
  })

  expect tried.names_for(at, targets.size) == match_count
}

// The pattern with one choice written in each labeled slot and its repeats, for each way to do so.
fn plain_patterns(pattern: Pattern) -> List<Pattern> {
  fillings = Fillings.new(pattern, 0)
  List.filled_by(fillings.count(), number => {
    parsed(fillings.get(number).slots.map(slot => "\{{slot.value.join("|")}}").join(""))
  })
}

test "a tied pattern costs no more than trying each name, or a plain pattern for each filling" (
  pieces: Pieces,
  target_count: u8,
  capacity: u8,
) {
  pattern = pattern_of(pieces)
  targets = List.filled_by(1 + Int(target_count) % 20, n => u32(n))
  entries = 1 + Int(capacity) % 40
  steps = joined(:fnv1a, pattern, targets, entries, plenty).steps_spent
  expect entries < targets.size or steps <= every_name(pattern).size + 16 * targets.size
  expect steps <= plain_patterns(pattern)
    .sum(plain => joined(:fnv1a, plain, targets, entries, plenty).steps_spent)
}

test "halves meet inside a tie and after one" {
  (text, name, steps) = each(
    (`{@1=a|B|c}/{0..999}_{000..999}/{@1:lower}`, "B/12_345/b", 3 * 17 * 1000),
    (`{@1=0..999}/{@1}_{000..999}`, "12/12_345", 17 * 1000),
    (`{@1=0..199}/{@2=a|b}{@1}_{00..99}{@2:upper}`, "199/b199_99B", 2 * (16 * 100 + 200)),
  )

  target = Algorithm.fnv1a.hash(name)
  result = joined(:fnv1a, parsed(text), [target], 1 << 20, plenty)
  expect result.matches == [(target, name)] and result.steps_spent == steps + steps_per_match
}

test "each target is told how many names were tried for it, in whichever filling the budget ends" (
  other_count: u8,
  capacity: SmallCapacity,
  steps: u16,
) {
  targets = List.filled_by(other_count % 3, n => u32(n)) + [Algorithm.djb2.hash("az".repeat(7))]
  var budget = Budget.new(Int(steps) * 4), allowance = Allowance.new(0), match_count = 0
  pattern = parsed(`{@1=az|bY|c8}` + `{az|bY|c8}`.repeat(5) + `{@1}`)
  chosen = Plan { cut: 3, stored: each(plan.Side.all), block_size: capacity }
  tried = join_fillings(:djb2, pattern, targets, chosen, edit budget, edit allowance, (_, _) => {
    match_count += 1
    true
  })

  expect tried.names_for(targets.size - 1, targets.size) == match_count
}
