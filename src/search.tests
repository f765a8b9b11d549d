import ./findings { Attempt }
import ./model { Pieces, catalog_of, every_name, parsed, pattern_of }
import ./pattern { Notation }

const roomy = Limits { steps: 1_000_000_000, table_entries: 8, candidates: 1000 }

type FewPatterns = List<Pieces> where it.size <= 4
type FewCandidates = Int where 1 <= it <= 6

fn Findings.attempts(self) -> List<Attempt> {
  List.filled_by(@attempt_count(), rank => @attempt(rank))
}

fn middle_hashes(patterns: [Pattern]) -> List<u32> {
  patterns.map(pattern => {
    names = every_name(pattern)
    Algorithm.djb2.hash(names[names.size / 2])
  })
}

// Every name that has the hash, with the size of the narrowest pattern that it's in.
fn brute_force(patterns: [Pattern], target: u32) -> Map<Text, Int> {
  var sizes = Map<Text, Int>()
  for pattern in patterns {
    names = every_name(pattern)
    for name in names.filter(name => Algorithm.djb2.hash(name) == target) {
      sizes[name] = min(sizes.get(name) else names.size, names.size)
    }
  }

  sizes
}

test "each hash gets the names from the narrowest patterns, once each" (
  sources: FewPatterns,
  limit: FewCandidates,
) {
  patterns = sources.map(pieces => pattern_of(pieces))
  targets = middle_hashes(patterns)
  findings = search(:djb2, catalog_of(patterns), targets, Limits { ..roomy, candidates: limit })
  expect findings.shortlists.map(shortlist => shortlist.target) == Set.of(targets).keys()
  expect findings.attempts().all(attempt => attempt.status is :finished)
  for shortlist in findings.shortlists {
    sizes = brute_force(patterns, shortlist.target)
    listed = shortlist.candidates.map(found => (found.name, every_name(found.pattern.value).size))
    expect listed.all(((name, size)) => sizes.get(name) == size)
    expect Set.of(listed).size == listed.size
    expect listed.map(((_, size)) => size) == sizes.values().sorted().first_items(limit)
  }
}

test "whatever the budget, no name is missed from a pattern that's called finished" (
  sources: FewPatterns,
  steps: u16,
) {
  patterns = sources.map(pieces => pattern_of(pieces))
  findings = search(:djb2, catalog_of(patterns), middle_hashes(patterns), Limits { ..roomy, steps })
  expect findings.attempts().size == patterns.size
  expect findings.unfinished_count == 0 or findings.steps_spent == steps

  finished = findings.attempts()
    .filter(attempt => attempt.status is :finished)
    .map(attempt => parsed(attempt.text))
  for shortlist in findings.shortlists {
    for name, _ in brute_force(finished, shortlist.target) {
      expect shortlist.candidates.any(found => found.name == name)
    }
  }
}

test "the budget goes to the narrow patterns, and only names that were tried are counted" {
  patterns = [parsed(`c{0..999}{0..999}`), parsed(`b{0..99}_{0..99}`), parsed(`a{0..9}`)]
  findings = search(:fnv1a, catalog_of(patterns), [1], Limits { ..roomy, steps: 26 + 96 })
  expect findings.attempts().map(attempt => attempt.status is :finished) == [true, false, false]

  // The first takes 26 steps. The rest pay for 3 entries and 48 lookups.
  expect [1, 2, 3].map(count => findings.names_tried(1, count)) == [10, 154, 154]
  expect findings.steps_spent == 122
}

test "the search ends when every list is full" {
  patterns = [parsed(`a{0..9}`), parsed(`b{0..99}`), parsed(`c{0..999}`)]
  targets = ["a1", "b2"].map(name => Algorithm.fnv1a.hash(name))
  expect search(:fnv1a, catalog_of(patterns), targets, Limits { ..roomy, candidates: 1 })
      .attempts().size
    == 2
}

test "removing some places keeps the other items in order" (are_removed: List<Bool>) {
  all = List.filled_by(are_removed.size, at => at)
  var items = copy all
  remove_all(edit items, all.filter(at => are_removed[at]))
  expect items == all.filter(at => not are_removed[at])
}

// What a search comes to: each hash's names with their ranks, whether each pattern was finished,
// how many names each hash had tried by the end of each pattern that it was in, and the steps.
type Report {
  lists: List<List<(Text, Size)>>,
  are_finished: List<Bool>,
  totals: List<List<i128>>,
  steps_spent: Int,
}

fn names_on(shortlists: [Shortlist]) -> List<List<(Text, Size)>> {
  shortlists.map(list => list.candidates.map(found => (copy found.name, found.rank)))
}

fn Findings.report(self) -> Report {
  Report {
    lists: names_on(@shortlists),
    are_finished: @attempts().map(attempt => attempt.status is :finished),
    totals: @shortlists.map(list => {
      count = if list.is_full() and list.candidates.last() is some(last) {
        last.rank + 1
      } else {
        @attempt_count()
      }

      List.filled_by(count, rank => @names_tried(list.target, rank + 1))
    }),
    steps_spent: @steps_spent,
  }
}

// The plain version joins one pattern at a time.
fn plain_search(
  algorithm: Algorithm,
  patterns: [Pattern],
  targets: [u32],
  limits: Limits,
) -> Report {
  var lists = Set.of(targets).map(target => Shortlist.new(algorithm, target, limits.candidates))
  var budget = Budget.new(limits.steps), are_finished = List<Bool>()
  var totals = lists.map(_ => List<i128>())
  for rank, pattern in patterns.sorted_by(pattern => pattern.size.to_int() else Int.max_value()) {
    wanted = List.filled_by(lists.size, at => at).filter(at => not lists[at].is_full())
    if wanted.is_empty() { break }

    hashes = wanted.map(at => lists[at].target)
    var allowance = Allowance.new(0)  // The join is never told that the lists are full.
    tried = join.find_matches(
      algorithm,
      pattern,
      hashes,
      limits.table_entries,
      edit budget,
      edit allowance,
      (at, picks) => {
        lists[wanted[at]].offer(Frozen.of(pattern), rank, picks)
        true
      },
    )

    for at, list in wanted {
      totals[list].push((totals[list].last() else 0) + tried.names_for(at, wanted.size))
    }

    are_finished.push(pattern.size.to_i128() == tried.pair_count() / wanted.size)
  }

  Report {
    lists: names_on(lists),
    are_finished,
    totals,
    steps_spent: limits.steps - budget.remaining,
  }
}

fn expect_same_as_plain(algorithm: Algorithm, patterns: [Pattern], targets: [u32], limits: Limits) {
  expect search(algorithm, catalog_of(patterns), targets, limits).report()
    == plain_search(algorithm, patterns, targets, limits)
}

test "it finds and charges what the plain version does" (
  sources: FewPatterns,
  candidates: FewCandidates,
  steps: u16,
  entries: u8,
) {
  patterns = sources.map(pieces => pattern_of(pieces))
  for allowed in [Int(steps) % 3000, Int(steps), roomy.steps] {
    limits = Limits { steps: allowed, table_entries: 1 + Int(entries), candidates }
    expect_same_as_plain(:djb2, patterns, middle_hashes(patterns), limits)
  }
}

// The plain version always goes on. With the patience as its budget, it shows whether that's
// enough.
test "a pattern is abandoned just if the lists are full, and it's neither quick nor within the patience" (
  sources: FewPatterns,
  candidates: FewCandidates,
  steps: u16,
  patience: u16,
  entries: u8,
) {
  patterns = sources.map(pieces => pattern_of(pieces)) + [parsed(`{az|bY|c8}`.repeat(4) + `{0..9}`)]
  targets = middle_hashes(patterns.last_items(1 + Int(entries) % 2))
  limits = Limits { steps, table_entries: 1 + Int(entries), candidates, patience }
  patient = plain_search(:djb2, patterns, targets, Limits { ..limits, steps: patience })
  ranked = patterns.sorted_by(pattern => every_name(pattern).size)
  is_enough = patient.are_finished.all(is_finished => is_finished)
  for allowed in [Int(steps), Int(patience), roomy.steps] {
    findings = search(:djb2, catalog_of(patterns), targets, Limits { ..limits, steps: allowed })
    going_on = plain_search(:djb2, patterns, targets, Limits { ..limits, steps: allowed })
    earlier = ranked[..going_on.are_finished.size - 1]
    steps_before =
      plain_search(:djb2, earlier, targets, Limits { ..limits, steps: allowed }).steps_spent
    is_quick =
      going_on.are_finished.last() == true and going_on.steps_spent - steps_before <= patience / 10
    may_abandon =
      not is_enough and not is_quick and going_on.lists.all(list => list.size == candidates)
    if not findings.has_abandoned {
      // A smaller budget may run out before it's clear that the patience would.
      expect findings.report() == going_on and (allowed < patience or not may_abandon)
      continue
    }

    expect may_abandon and names_on(findings.shortlists) == going_on.lists
    expect findings.unfinished_count == 0 and findings.steps_spent <= going_on.steps_spent
    expect findings.finished_count() == going_on.are_finished.size - 1
    sizes = ranked.map(pattern => every_name(pattern).size)
    for at, list in findings.shortlists {
      for found in list.candidates {
        against = findings.names_against(list.target, found.rank).to_int() else panic("it's small")
        expect against == sizes[..=found.rank].sum() and against >= going_on.totals[at][found.rank]
      }
    }
  }
}

test "a pattern that takes just the patience is finished, and with a step less it's abandoned" {
  catalog = catalog_of([parsed(`a{0..9}`), parsed(`{az|bY}{az|bY}{0..9}`)])
  targets = [Algorithm.djb2.hash("azaz0")]
  limits = Limits { ..roomy, candidates: 1 }
  steps = search(:djb2, catalog, targets, limits).steps_spent
  expect not search(:djb2, catalog, targets, Limits { ..limits, patience: steps }).has_abandoned
  expect search(:djb2, catalog, targets, Limits { ..limits, patience: steps - 1 }).has_abandoned
}

// The first pattern uses up the patience on its 16 matches, and the second takes 1,036 steps.
test "past the patience, a pattern that takes a tenth of it is still finished" {
  catalog = catalog_of([parsed(`{az|bY}`.repeat(4)), parsed(`a{0..19}`)])
  targets = ["azazazaz", "a7"].map(name => Algorithm.djb2.hash(name))
  (patience, has_abandoned) = each((10_360, false), (10_359, true))
  expect search(:djb2, catalog, targets, Limits { ..roomy, candidates: 1, patience }).has_abandoned
    == has_abandoned
}

test "the match that shows a pattern to be too broad isn't charged, whatever the budget" {
  catalog = catalog_of([parsed(`{az|bY}`.repeat(4))])
  limits = Limits {
    steps: each(5000, roomy.steps),
    table_entries: 1,
    candidates: 1,
    patience: 5000,
  }

  findings = search(:djb2, catalog, [Algorithm.djb2.hash("az".repeat(4))], limits)
  expect findings.has_abandoned and findings.steps_spent == 16 + 4 * 1001
}

// With a small table, these are taken a class at a time. The smaller budget cuts one short.
test "broad patterns are found and charged as in the plain version" {
  set_time_limit(120s)

  algorithm = each(Algorithm.fnv1a, Algorithm.djb2)
  texts: List<Text> = [`{0..49}_{1..77}{az|bY}{000..299}`, `{00..99}{1..90}/{1..70}{0..49}.é`]
  targets = ["49_77bY299", "0_1az000", "9990/7049.é", "001/10.é"].map(name => algorithm.hash(name))
  limits = Limits {
    steps: each(300_000, 10_000_000),
    table_entries: 400,
    candidates: 2,
    core_count: 2,
  }

  expect_same_as_plain(algorithm, texts.map(text => parsed(text)), targets, limits)
}

test "many patterns around one wide slot are found and charged as in the plain version" {
  set_time_limit(120s)

  var notation = Notation.new()
  patterns = List.filled_by(900, n => notation.parse(`{a|b|c}/{1..3001}_` + "{n}"))
    + [notation.parse(`{a|b|c}/{2..3002}.x`)]  // This slot is just as wide, but isn't the same.

  // With a third target, it would be cheaper to hash every name.
  targets = ["a/1_0", each("c/3001_899", "b/3002.x")].map(name => Algorithm.fnv1.hash(name))
  expect_same_as_plain(:fnv1, patterns, targets, Limits { ..roomy, table_entries: 1 << 20 })
}

// The first hash's list fills early, so the prices change in the middle of the wave, and the budget
// may end in a pattern that has no match.
test "patterns with no match are charged as in the plain version, as the lists fill" (
  sources: FewPatterns,
  steps: u16,
  entries: u8,
) {
  patterns = sources.map(pieces => pattern_of(pieces))
    + [parsed("early"), parsed(`x{0..9}`), parsed(`y{0..29}_{1..7}`), parsed(`z{000..399}`)]
  targets = ["early", "absent", "y29_7", "z399"].map(name => Algorithm.djb2.hash(name))
  for allowed in [1000 + Int(steps) % 300, 2000 + Int(steps) % 1500, roomy.steps] {
    limits = Limits { steps: allowed, table_entries: 1 + Int(entries), candidates: 1 }
    expect_same_as_plain(:djb2, patterns, targets, limits)
  }
}

test "later waves, and a pattern that's too large to count, are searched as in the plain version" {
  set_time_limit(120s)

  texts: List<Text> = [
    `{0..9}`.repeat(30),
    "a" + `{0..9}`.repeat(8),
    "b" + `{0..9}`.repeat(8),
    "c" + `{0..9}`.repeat(8),
  ]

  targets = ["a00000000", "c99999999", "absent"].map(name => Algorithm.fnv1a.hash(name))
  limits = Limits { steps: each(200_000, 600_000), table_entries: 1 << 16, candidates: 1 }
  expect_same_as_plain(:fnv1a, texts.map(text => parsed(text)), targets, limits)
}
