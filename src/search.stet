// Searches the patterns from narrow to broad, for all of the hashes at once.
import parallel
import ./abandon { Allowance }
import ./budget { Budget, Steps, default_steps, steps_per_match }
import ./catalog { Catalog, Entry }
import ./findings { Findings, Origin, are_totals }
import ./hash { Algorithm, advanced }
import ./join
import ./pattern { Pattern }
import ./plan
import ./replay
import ./room { CoreCount }
import ./shortlist { Shortlist }
import ./state_table { Capacity }
import ./sweep { Sweep }
import ./tried { Tried }

pub data Limits {
  steps: Steps,
  table_entries: Capacity,
  candidates: Int,                  // For each hash.
  core_count: CoreCount = 1,        // The table's entries are shared out among this many.
  patience: Steps = default_steps,  // See abandon.stet.
}

// The known names were each tried for every hash as they were read, so they cost no steps.
pub data Known {
  line_count: Size = 0,
  matches: List<Text> = [],  // The lines that have a target hash, in order.
}

pub fn search(
  algorithm: Algorithm,
  take catalog: Catalog,
  targets: [u32],
  limits: Limits,
  known: Known = Known {},
  origin: Origin = :learned,
) -> Findings {
  claim result.steps_spent <= limits.steps

  // The tables get just the memory that was allowed.
  claim before Sweep.run(sweep, _) {
    sweep.capacity == limits.table_entries and sweep.core_count == limits.core_count
  }

  claim before join.find_matches(_, _, _, capacity, _, _, _) { capacity == limits.table_entries }
  claim before join.run_trial(_, _, _, chosen, _, _) { chosen.block_size <= limits.table_entries }

  // Each hash that was asked about has its list, with the room that was asked for.
  claim are_for(result.shortlists, algorithm, Set.of(targets).keys(), limits.candidates)

  // Whatever the budget, a list has every known name with its hash that it has room for.
  claim every list in result.shortlists { has_known_names(list, known.matches) }

  // The patterns are all still there, and are searched from narrow to broad.
  claim is_permutation(result.catalog.entries, (old catalog).entries)
  claim every i in 1..result.catalog.entries.size {
    result.catalog.breadth(result.catalog.entries[i - 1])
      <= result.catalog.breadth(result.catalog.entries[i])
  }

  // A finished pattern counts in full, and any other is unfinished unless no list wanted it.
  claim are_totals(result.running_totals, result.catalog)
  claim result.known_count == known.line_count and result.origin == origin
  claim result.attempt_count() == result.catalog.entries.size or result.shortlists.all(list => {
    list.known.size + list.candidates.size >= limits.candidates
      or (origin is :learned and list.known.size > 0)
  })

  claim result.cut_short.is_empty() or result.unfinished_count > 0

  // A pattern is only abandoned when no list wants more, and then none is unfinished.
  claim if result.has_abandoned {
    result.unfinished_count == 0
      and result.finished_count() < result.catalog.entries.size
      and result.shortlists.all(list => {
        list.known.size + list.candidates.size >= limits.candidates
          or (origin is :learned and list.known.size > 0)
      })
  }

  // The learned patterns aren't searched at all if every hash has a known name.
  claim if origin is :learned and result.shortlists.all(list => list.known.size > 0) {
    result.steps_spent == 0 and result.attempt_count() == 0
  }

  catalog.rank()
  distinct = Set.of(targets).keys()
  shortlists = shortlists_for(algorithm, distinct, limits.candidates, known.matches)
  wanted =
    List.filled_by(distinct.size, at => Size(at)).filter(at => wants_more(shortlists[at], origin))
  spec started = shortlists
  spec are_all_known = origin is :learned and started.all(list => list.known.size > 0)
  prove if are_all_known { wanted.is_empty() }
  var progress = Progress {
    algorithm,
    limits,
    budget: Budget.new(limits.steps),
    shortlists,
    targets: wanted.map(at => distinct[at]),
    wanted,
  }

  while progress.can_go_on() and progress.running_totals.size < catalog.entries.size {
    invariant progress.limits == limits
    invariant progress.is_sound(catalog) and keeps_hashes(progress.shortlists, started)
    invariant if are_all_known { progress.is_idle() }

    progress.search_wave(catalog)
  }

  // The patterns that the budget never reached are unfinished too, unless no list wanted them.
  are_satisfied = progress.shortlists.all(shortlist => not wants_more(shortlist, origin))
  unfinished_count = if are_satisfied {
    Int(not progress.cut_short.is_empty())
  } else {
    catalog.entries.size - progress.running_totals.size
  }

  Findings {
    catalog,
    origin,
    known_count: known.line_count,
    shortlists: take progress.shortlists,
    running_totals: take progress.running_totals,
    unfinished_count,
    has_abandoned: are_satisfied and progress.has_abandoned,
    cut_short: take progress.cut_short,
    steps_spent: progress.steps_spent(),
  }
}

fn shortlists_for(
  algorithm: Algorithm,
  targets: [u32],
  limit: Int,
  known: [Text],
) -> List<Shortlist> {
  claim are_for(result, algorithm, targets, limit)
  claim every list in result { has_known_names(list, known) }

  by_hash = known.group_by(name => algorithm.hash(name))
  targets.map(target => Shortlist.new(algorithm, target, limit, by_hash.get(target) else []))
}

fn wants_more(shortlist: Shortlist, origin: Origin) -> Bool {
  origin.is_searched_for(shortlist) and not shortlist.is_full()
}

spec fn are_for(shortlists: [Shortlist], algorithm: Algorithm, targets: [u32], limit: Int) -> Bool {
  shortlists.size == targets.size and every at, list in shortlists {
    list.algorithm == algorithm and list.target == targets[at] and list.limit == limit
  }
}

spec fn has_known_names(list: Shortlist, names: [Text]) -> Bool {
  (every name in list.known { names.has(name) }) and every name in names {
    advanced(list.algorithm, list.algorithm.seed, name.bytes) != list.target
      or list.knows(name)
      or list.known.size >= list.limit
  }
}

spec fn keeps_hashes(now: [Shortlist], was: [Shortlist]) -> Bool {
  now.size == was.size and every at, list in now {
    list.algorithm == was[at].algorithm
      and list.target == was[at].target
      and list.limit == was[at].limit
      and list.known == was[at].known
  }
}

type Progress {
  algorithm: Algorithm,
  limits: Limits,
  budget: Budget,
  shortlists: List<Shortlist>,
  // The lists that want more names, and their hashes. No later pattern can improve a full list.
  wanted: List<Size>,
  targets: List<u32>,
  running_totals: List<i128> = [],
  cut_short: Map<u32, i128> = Map(),
  has_abandoned: Bool = false,
}

spec fn Progress.is_sound(self, catalog: Catalog) -> Bool {
  are_totals(@running_totals, catalog)
    and (@cut_short.is_empty() or @running_totals.size < catalog.entries.size)
    and if @has_abandoned {
      @cut_short.is_empty() and @running_totals.size < catalog.entries.size
    }
}

spec fn Progress.is_idle(self) -> Bool {
  @wanted.is_empty()
    and @budget.remaining == @limits.steps
    and @running_totals.is_empty()
    and @cut_short.is_empty()
}

fn Progress.can_go_on(self) -> Bool {
  @budget.remaining > 0 and not @wanted.is_empty() and @cut_short.is_empty() and not @has_abandoned
}

fn Progress.total(self) -> i128 { @running_totals.last() else 0 }
fn Progress.steps_spent(self) -> Int { @limits.steps - @budget.remaining }

fn Progress.next_allowance(self) -> Allowance {
  Allowance.after(@steps_spent(), @budget.remaining, @limits.patience)
}

// Sweeps the next patterns together, and then goes through them in order of rank.
fn Progress.search_wave(edit self, catalog: Catalog) {
  proved require @is_sound(catalog) and @can_go_on()
  claim @is_sound(catalog) and keeps_hashes(@shortlists, old @shortlists)
  claim before Sweep.run(sweep, entries) {
    sweep.steps == old @budget.remaining
      and last Progress.prices_of_wave returned prices
      and entries == catalog.entries[old @running_totals.size..][..prices.size]
      and is_within_reach(prices, sweep.steps)
  }

  first = @running_totals.size
  swept_lists = copy @wanted
  prices = @prices_of_wave(catalog)
  entries = catalog.entries[first..first + prices.size]
  sweep = Sweep {
    algorithm: @algorithm,
    catalog,
    targets: @targets,
    capacity: @limits.table_entries,
    core_count: @limits.core_count,
    steps: @budget.remaining,
  }

  if @choose_by_trial(sweep, entries[0]) is :join {
    @attempt(catalog, patterns_of(catalog, entries[..1])[0], none)
    return
  }

  var swept = sweep.run(entries)
  patterns = patterns_of(catalog, swept.map(outcome => entries[outcome.at]))

  var next = 0, notation = copy catalog.notation
  for at, entry in entries {
    invariant @is_sound(catalog) and keeps_hashes(@shortlists, old @shortlists)
    invariant @running_totals.size == first + at or not @can_go_on()

    if not @can_go_on() { return }

    if edit swept.get(next) is some(outcome) and outcome.at == at {
      matches = if outcome.is_swept {
        @renumbered(outcome.matches.take(), swept_lists)
      } else {
        none
      }

      @attempt(catalog, patterns[next], matches)
      next += 1
      continue
    }

    price = if @wanted.size == swept_lists.size { prices[at] } else { @price_of(catalog, entry) }
    if price is some(steps) and steps <= @budget.remaining and @budget.spend(steps) {
      @running_totals.push(@total() + entry.size)
    } else {
      @attempt(catalog, catalog.pattern_of(entry, edit notation), List<Int>())
    }
  }
}

// A step of the join takes ten or twenty times as long as a unit of a sweep's cost, so a trial that
// fails adds about a tenth to the time.
const sweep_cost_per_trial_step = 128

type Route = sweep | join

// A sweep can't stop when the lists are full. So if they'd make the search abandon this pattern,
// this runs the join on it briefly, and chooses the join if that gets there. The trial isn't
// charged, and only decides how long the search takes.
fn Progress.choose_by_trial(self, sweep: Sweep, entry: Entry) -> Route {
  cost = sweep.cost_of(entry) else return :sweep
  var notation = copy sweep.catalog.notation
  pattern = sweep.catalog.pattern_of(entry, edit notation)
  chosen = plan.choose(pattern.value, @targets.size, @limits.table_entries, @budget.remaining)
  if chosen.least_steps <= @next_allowance().steps { return :sweep }

  lacking = @wanted.map(at => @shortlists[at].limit - @shortlists[at].size())
  steps = cost / sweep_cost_per_trial_step
  open_count = join.run_trial(@algorithm, pattern.value, @targets, chosen, steps, lacking)
  if open_count == 0 { :join } else { :sweep }
}

fn Progress.price_of(self, catalog: Catalog, entry: Entry) -> Steps? {
  plan.price(catalog, entry, @wanted.size, @limits.table_entries)
}

// The real names are mostly in the narrow patterns, and may fill every list.
const names_in_first_wave = 1 << 26

// A sweep may take a second or more over a pattern with this price. So that starts a wave, and
// isn't swept unless the earlier patterns leave a list with room.
const slow_price = default_steps / 10

// A larger wave shares more work, but wastes what's past the end of the search. So it has about as
// many names as would fill a list by accident, or a little more than the budget pays for now, since
// the prices fall as lists fill.
fn Progress.prices_of_wave(self, catalog: Catalog) -> List<Steps?> {
  claim is_within_reach(result, @budget.remaining)
  claim result.size <= catalog.entries.size - @running_totals.size
  claim every at, price in result {
    price == @price_of(catalog, catalog.entries[@running_totals.size + at])
  }

  rest = catalog.entries[@running_totals.size..]
  name_limit = if @running_totals.is_empty() {
    names_in_first_wave
  } else {
    @limits.candidates.saturating_mul(1 << 32)
  }

  count = count_to_reach(name_limit, rest.size, at => rest[at].size)
  prices = parallel.map(rest[..count], entry => @price_of(catalog, entry))

  reach = @budget.remaining.saturating_add(@budget.remaining / 4)
  var steps = 0
  for at, price in prices {
    invariant at == 0 or price_of_first(prices, at) <= steps < reach
    invariant steps >= 0

    if at > 0 and (price else slow_price) >= slow_price { return prices[..at] }

    accidents = rest[at].size.saturating_mul(@wanted.size) >> 32
    steps =
      steps.saturating_add(price else Int.max_value()).saturating_add(accidents * steps_per_match)
    if steps >= reach { return prices[..=at] }
  }

  prices
}

// How far a sweep may look ahead: apart from its last pattern, a wave's price is at most a quarter
// more than the remaining steps. Sweep.choice_for limits the last.
spec fn is_within_reach(prices: [Steps?], steps_remaining: Int) -> Bool {
  4 * price_of_first(prices, prices.size - 1) <= 5 * steps_remaining
}

// A pattern that has no price is too large for any budget here.
spec fn price_of_first(prices: [Steps?], count: Int) -> Int {
  price = prices.get(count - 1) else return 0
  price_of_first(prices, count - 1) + if price is some(steps) { steps } else { 2 * Int.max_value() }
}

// How many of the amounts it takes to reach the limit, or all of them.
inline fn count_to_reach(limit: Int, count: Size, amount: fn(Int) -> Int) -> Size {
  var sum = 0
  for at in 0..count {
    sum = sum.saturating_add(amount(at))
    if sum >= limit { return at + 1 }
  }

  count
}

fn patterns_of(catalog: Catalog, entries: [Entry]) -> List<Frozen<Pattern>> {
  by_chunk = parallel.map(entries.chunks(128).list(), chunk => {
    var notation = copy catalog.notation
    chunk.map(entry => catalog.pattern_of(entry, edit notation))
  })

  by_chunk.flatten()
}

// Leaves out the matches of hashes whose lists have filled since they were swept.
fn Progress.renumbered(self, take pairs: List<Int>, swept: [Size]) -> List<Int> {
  if swept.size == @wanted.size { return pairs }

  pairs.filter_map(pair => {
    list = swept[pair % swept.size]
    if @shortlists[list].is_full() { return none }
    pair / swept.size * @wanted.size + @wanted.partition_point(other => other < list)
  })
}

// Charges for the next pattern, and offers its matches. If it wasn't swept, this finds them too.
fn Progress.attempt(
  edit self,
  catalog: Catalog,
  pattern: Frozen<Pattern>,
  take matches: List<Int>?,
) {
  proved require @is_sound(catalog) and @can_go_on() and @running_totals.size < catalog.entries.size
  claim @is_sound(catalog) and keeps_hashes(@shortlists, old @shortlists)
  claim @running_totals.size == old @running_totals.size + 1 or not @can_go_on()

  // The pattern only counts as finished if each of its names was tried for each hash.
  claim @running_totals.size == old @running_totals.size or {
    pairs = catalog.breadth(catalog.entries[old @running_totals.size]) * old @wanted.size
    (any join.find_matches returned tried { tried.pair_count() >= pairs })
      or any replay.charge returned tried { tried.pair_count() >= pairs }
  }

  rank = @running_totals.size
  var allowance = @next_allowance(), newly_full = List<Int>()
  tried = replay_or_join(
    @algorithm,
    pattern.value,
    matches,
    @targets,
    @limits.table_entries,
    edit @budget,
    edit allowance,
    (at, picks) => {
      invariant keeps_hashes(@shortlists, old @shortlists)

      edit shortlist = @shortlists[@wanted[at]]
      if not shortlist.is_full() {
        shortlist.offer(pattern, rank, picks)
        if shortlist.is_full() { newly_full.push(at) }
      }

      newly_full.size < @wanted.size
    },
  )

  if allowance.must_abandon() {
    @has_abandoned = true
    return
  }

  // A pattern isn't finished while even one pair is untried.
  if catalog.size_of(catalog.entries[rank]).to_i128() is some(size)
      and tried.pair_count() / @wanted.size == size {
    @running_totals.push(@total() + size)
  } else {
    for at in 0..@wanted.size {
      invariant at == 0 or not @cut_short.is_empty()

      @cut_short[@targets[at]] = tried.names_for(at, @wanted.size)
    }
  }

  newly_full.sort()
  remove_all(edit @wanted, newly_full)
  remove_all(edit @targets, newly_full)
}

// Replays the matches that a sweep has found, or else joins the pattern. The outcome is the same.
inline fn replay_or_join(
  algorithm: Algorithm,
  pattern: Pattern,
  take swept_matches: List<Int>?,
  targets: [u32],
  capacity: Capacity,
  edit budget: Budget,
  edit allowance: Allowance,
  found: fn(Int, [Int]) -> Bool,
) -> Tried {
  match take swept_matches {
    some(matches) =>
      replay.charge(pattern, matches, targets.size, capacity, edit budget, edit allowance, found)
    none =>
      join.find_matches(algorithm, pattern, targets, capacity, edit budget, edit allowance, found)
  }
}

// The places are in order. No item is moved twice, however many they are.
fn remove_all<T: Plain>(edit items: List<T>, places: [Int]) {
  for removed_count, place in places {
    end = places.get(removed_count + 1) else items.size
    items.copy_items(place + 1, place - removed_count, end - place - 1)
  }

  items.truncate(items.size - places.size)
}
