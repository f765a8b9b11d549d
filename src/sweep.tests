import sim
import ./model { catalog_of, every_match, parsed, some_hashes }
import ./pattern

// Wide slots with choices of several sizes, with and without bytes outside ASCII.
const wide_slots = [`{1..600}`, `{é|ü||00..519}`]
const narrow_slots = [`{0..9}`, `{|a|aa}`, `{az|bY|c8}`, "sfx/", ".é"]

// Under djb2, these choices all have one hash.
const colliding = `{az|bY|c8}`

fn any_text(slots: [Str], most: Int) -> Text {
  List.filled_by(Sim.below(most + 1), _ => sim.one_of(slots)).join("")
}

// Sweeps all of the catalog's patterns, on two cores.
fn outcomes_of(
  algorithm: Algorithm,
  catalog: Catalog,
  targets: [u32],
  capacity: Capacity = 1 << 20,
  steps: Steps = 1 << 40,
) -> List<Outcome> {
  Sweep { algorithm, catalog, targets, capacity, core_count: 2, steps }.run(catalog.entries)
}

// Returns how many of the patterns were swept.
fn expect_brute_force(
  algorithm: Algorithm,
  texts: [Text],
  targets: [u32],
  capacity: Capacity,
) -> Int {
  catalog = catalog_of(texts.map(text => parsed(text)))
  outcomes = outcomes_of(algorithm, catalog, targets, capacity)
  expect outcomes.is_sorted_by(outcome => outcome.at)
  for at, text in texts {
    outcome = outcomes.first_where(outcome => outcome.at == at)
    if outcome?.is_swept == false { continue }
    expect (outcome?.matches else []).sorted() == every_match(algorithm, parsed(text), targets)
  }

  texts.size - outcomes.count(outcome => not outcome.is_swept)
}

test "patterns that end alike get the matches that brute force finds" (
  algorithm: Algorithm,
  seed: u8,
) {
  ending = sim.one_of(wide_slots) + any_text(narrow_slots[1..], 1)
  texts = List.filled_by(1 + Sim.below(4), at => "{at % 3}{any_text(narrow_slots[1..], 1)}{ending}")
  targets = some_hashes(algorithm, texts, 1 + Int(seed) % 12)
  expect expect_brute_force(algorithm, texts, targets, sim.one_of([1 << 20, 100])) == texts.size
}

test "any pattern that's swept gets the matches that brute force finds" (
  algorithm: Algorithm,
  capacity: u8,
) {
  texts = List.filled_by(2, _ => any_text(narrow_slots, 4))
  _ = expect_brute_force(
    algorithm,
    texts,
    some_hashes(algorithm, texts, 1 + Sim.below(20)),
    1 + Int(capacity),
  )
}

test "a wide slot is hashed in a prefix, a suffix and a narrow pattern, and many starts are shared out" {
  algorithm = each(Algorithm.fnv1, Algorithm.sdbm)
  texts: List<Text> = [`{0..1100}_{a|b|c}{0..9}`, `{0..39}_{0..598}`, `x{é|0..700}`]
  targets = ["1100_c9", "7_a0", "39_598", "xé"].map(name => algorithm.hash(name))
  more = List.filled_by(each(0, 300), n => algorithm.hash("{n}_b3"))
  expect expect_brute_force(algorithm, texts, targets + more, 1 << 20) == 3
}

test "a pattern that would take more than the remaining steps isn't swept" {
  catalog = catalog_of([`{0..9}`, `{0..999}`, `{0..99}_{0..9999}`].map(text => parsed(text)))
  (steps, unswept_count) = each((19, 3), (1999, 2), (2000, 1), (1_000_000, 0))
  expect outcomes_of(:fnv1a, catalog, [1], steps: steps)
      .filter(outcome => not outcome.is_swept)
      .map(outcome => outcome.at)
    == [Size(0), 1, 2].last_items(unswept_count)
}

// Each method gives up when it has far too many matches. It mustn't then report the ones that it
// had.
test "a flooded pattern is handed to the join, however it was being swept" {
  (text, name, capacity) = each(
    (colliding.repeat(14), "az".repeat(14), 1 << 20),
    (`{1..1100}` + colliding.repeat(8) + `{1..1100}`, "1" + "az".repeat(8) + "1", 1 << 20),
    (colliding.repeat(12), "az".repeat(12), 100),
    (colliding.repeat(20), "az".repeat(20), 1000),
  )

  catalog = catalog_of([parsed(text)])
  targets = [Algorithm.djb2.hash(name)]
  expect outcomes_of(:djb2, catalog, targets, capacity) == [unswept(0)]
}

test "jobs that flood a wide slot's lookups are still swept" {
  set_time_limit(120s)

  // The first pattern's prefixes all collide, and so do its suffixes.
  var notation = pattern.Notation.new()
  end = colliding.repeat(3)
  catalog = catalog_of(List.filled_by(900, n => {
    notation.parse(if n == 0 { end + `{1..3001}` + end } else { `{a|b|c}/{1..3001}_` + "{n}" })
  }))

  targets = ["azazaz7azazaz", "c/3001_899"].map(name => Algorithm.djb2.hash(name))
  first_matches = List.filled_by(27 * 27, n => ((n / 27 * 3001 + 6) * 27 + n % 27) * 2)
  expect outcomes_of(:djb2, catalog, targets)
      .map(outcome => (Int(outcome.at), outcome.matches.sorted()))
    == [(0, first_matches), (899, [(3 * 3001 - 1) * 2 + 1])]
}

test "all the patterns that share a flooded job are handed to the join" {
  set_time_limit(120s)

  end = colliding.repeat(3)
  text = end + `{1..601}` + end
  targets = [Algorithm.djb2.hash("azazaz7azazaz")]
  expect expect_brute_force(:djb2, [text, text], targets, 1 << 20) == 0
}

test "narrow patterns are handed to the join once too many matches are waiting" {
  texts = List.filled(25, colliding.repeat(6))
  targets = [Algorithm.djb2.hash("az".repeat(6))]
  expect expect_brute_force(:djb2, texts, targets, 1 << 20) == max_matches_in_chunk / 729 + 1
}

test "a pattern whose names all collide is handed to the join" {
  targets = [Algorithm.djb2.hash("az".repeat(12))]
  expect expect_brute_force(:djb2, [colliding.repeat(12)], targets, 1 << 20) == 0
}

test "tied patterns are swept among plain ones, and get the matches that brute force finds" (
  algorithm: Algorithm,
  seed: u8,
) {
  texts = List.filled_by(1 + Sim.below(4), _ => {
    tie = sim.one_of([(`{@1=a|Bb|é}`, `{@1:upper}`), (`{@1=1..40}`, `{@1}`), (`{x|y}`, "")])
    any_text(narrow_slots, 1)
      + tie.0
      + any_text(narrow_slots, 1)
      + tie.1
      + any_text(narrow_slots[1..], 1)
  })

  targets = some_hashes(algorithm, texts, 1 + Int(seed) % 12)
  expect expect_brute_force(algorithm, texts, targets, 1 << 20) == texts.size
}

test "a tied pattern is handed to the join if any of its tasks is flooded" {
  text = `{@1=0..99}` + colliding.repeat(8) + `{@1}{1..3}`
  catalog = catalog_of([parsed(text), parsed(text + "_")])
  targets = [Algorithm.djb2.hash("99" + "az".repeat(8) + "993")]
  expect outcomes_of(:djb2, catalog, targets) == [unswept(0)]
}
