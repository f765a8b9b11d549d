import ./model { Pieces, catalog_of, every_name, parsed, pattern_of }
import ./pattern { Pattern }

const roomy = Limits { steps: 1_000_000_000, table_entries: 8, candidates: 1000 }

type FewPatterns = List<Pieces> where it.size <= 4
type FewCandidates = Int where 1 <= it <= 6

fn Findings.attempts(self) -> List<Attempt> {
  List.filled_by(@running_totals.size, rank => {
    attempt = @attempt(rank)
    expect @is_finished(rank) == attempt.is_finished()
    attempt
  })
}

fn middle_hashes(patterns: [Pattern]) -> List<u32> {
  patterns.map(pattern => {
    names = every_name(pattern)
    Algorithm.djb2.hash(names[names.size / 2])
  })
}

// Every name that has the hash, with the size of the narrowest pattern that it's in.
fn brute_force(patterns: [Pattern], target: u32) -> Map<Text, Int> {
  var sizes = Map<Text, Int>()
  for pattern in patterns {
    names = every_name(pattern)
    for name in names.filter(name => Algorithm.djb2.hash(name) == target) {
      sizes[name] = min(sizes.get(name) else names.size, names.size)
    }
  }

  sizes
}

test "each hash gets the names from the narrowest patterns, once each" (
  sources: FewPatterns,
  limit: FewCandidates,
) {
  patterns = sources.map(pieces => pattern_of(pieces))
  targets = middle_hashes(patterns)
  findings = search(:djb2, catalog_of(patterns), targets, Limits { ..roomy, candidates: limit })
  expect findings.shortlists.keys() == Set.of(targets).keys()
  expect findings.attempts().all(attempt => attempt.is_finished())
  for target, shortlist in findings.shortlists {
    sizes = brute_force(patterns, target)
    listed = shortlist.candidates.map(found => (found.name, every_name(found.pattern.value).size))
    expect listed.all(((name, size)) => sizes.get(name) == size)
    expect Set.of(listed).size == listed.size
    expect listed.map(((_, size)) => size) == sizes.values().sorted().first_items(limit)
  }
}

test "whatever the budget, no name is missed from a pattern that's called finished" (
  sources: FewPatterns,
  steps: u16,
) {
  patterns = sources.map(pieces => pattern_of(pieces))
  findings = search(:djb2, catalog_of(patterns), middle_hashes(patterns), Limits { ..roomy, steps })
  expect findings.attempts().size == patterns.size

  finished = findings.attempts()
    .filter(attempt => attempt.is_finished())
    .map(attempt => parsed(attempt.text))
  for target, shortlist in findings.shortlists {
    for name, _ in brute_force(finished, target) {
      expect shortlist.candidates.any(found => found.name == name)
    }
  }
}

test "the budget goes to the narrow patterns, and only names that were tried are counted" {
  patterns = [parsed(`c{0..999}{0..999}`), parsed(`b{0..99}_{0..99}`), parsed(`a{0..9}`)]
  findings = search(:fnv1a, catalog_of(patterns), [1], Limits { ..roomy, steps: 26 + 96 })
  expect findings.attempts().map(attempt => attempt.is_finished()) == [true, false, false]

  // The first takes 26 steps. The rest pay for 3 entries and 48 lookups.
  expect findings.attempts().map(attempt => attempt.running_total.decimal()).join(" ")
    == "10 154 154"
  expect findings.steps_spent == 122
}

test "the search ends when every list is full" {
  patterns = [parsed(`a{0..9}`), parsed(`b{0..99}`), parsed(`c{0..999}`)]
  targets = ["a1", "b2"].map(name => Algorithm.fnv1a.hash(name))
  expect search(:fnv1a, catalog_of(patterns), targets, Limits { ..roomy, candidates: 1 })
      .attempts().size
    == 2
}
