// What a search came to: the names that it found, and all that it tried.
import big
import ./catalog { Catalog }
import ./shortlist { Shortlist }

// Where a search's patterns came from.
pub type Origin = learned | given

// A known name is the end of the search, unless the user has given patterns to look for another.
pub fn Origin.is_searched_for(self, shortlist: Shortlist) -> Bool {
  self is :given or shortlist.known.is_empty()
}

// The finished patterns are the first, and the unfinished ones follow. Any others came after every
// list that they were to be searched for was full, apart from one that may have been abandoned
// then.
pub data Findings {
  catalog: Catalog,  // In order of rank.
  origin: Origin,
  known_count: Size,  // The known names were each tried for every hash, before any pattern.
  shortlists: List<Shortlist>,
  running_totals: List<i128>,  // For each finished pattern, its names and all the earlier ones'.
  unfinished_count: Size,
  has_abandoned: Bool,  // The pattern after the finished ones filled the lists, and was abandoned.
  // The names that were tried in the first unfinished pattern, for each hash whose list had room.
  cut_short: Map<u32, i128>,
  steps_spent: Int,
} where not has_abandoned or unfinished_count == 0

pub spec fn are_totals(totals: [i128], catalog: Catalog) -> Bool {
  totals.size <= catalog.entries.size
    and every rank, total in totals { total == names_in_first(catalog, rank + 1) }
}

spec fn names_in_first(catalog: Catalog, pattern_count: Int) -> Int {
  last = catalog.entries.get(pattern_count - 1) else return 0
  names_in_first(catalog, pattern_count - 1) + catalog.breadth(last)
}

// How far the search of one pattern got.
pub data Attempt { text: Text, size: big.Integer, status: Status }

pub type Status = finished | abandoned | unfinished(names_tried: i128)

pub fn Findings.finished_count(self) -> Size { @running_totals.size }
pub fn Findings.attempt_count(self) -> Size { @finished_count() + @unfinished_count }

pub fn Findings.is_abandoned(self, rank: Size) -> Bool {
  @has_abandoned and rank == @finished_count()
}

// How many patterns count toward the estimate of a list that still has room.
pub fn Findings.attempt_count_for(self, shortlist: Shortlist) -> Size {
  if @origin.is_searched_for(shortlist) { @attempt_count() } else { 0 }
}

// With no hash, the names tried are the average for those whose lists had room.
pub fn Findings.attempt(self, rank: Size, target: u32? = none) -> Attempt {
  claim (result.status is :finished) == (rank < @finished_count())
  claim (result.status is :abandoned) == @is_abandoned(rank)

  entry = @catalog.entries[rank]
  Attempt {
    text: @catalog.text_of(entry),
    size: @catalog.size_of(entry),
    status: @status_of(rank, target),
  }
}

fn Findings.status_of(self, rank: Size, target: u32?) -> Status {
  if rank < @finished_count() { return :finished }
  if @is_abandoned(rank) { return :abandoned }
  if rank > @finished_count() or @cut_short.is_empty() { return :unfinished(0) }

  match target {
    some(hash) => :unfinished(@cut_short.get(hash) else 0)
    none => :unfinished(@cut_short.values().sum() / @cut_short.size)
  }
}

// How many names were tried up to the end of the first patterns, for a hash whose list had room in
// all of them.
pub fn Findings.names_tried(self, target: u32, pattern_count: Size) -> i128 {
  claim if are_totals(@running_totals, @catalog) {
    result
      == @known_count
        + names_in_first(@catalog, min(pattern_count, @finished_count()))
        + if pattern_count > @finished_count() { @cut_short.get(target) else 0 } else { 0 }
  }

  finished = @known_count + (@running_totals.get(min(pattern_count, @finished_count()) - 1) else 0)
  if pattern_count <= @finished_count() { return finished }
  finished + (@cut_short.get(target) else 0)
}

// The names that count against a candidate: all the narrower patterns were chances for an accident
// too. A pattern that was abandoned counts in full, so that stopping early never improves a
// verdict.
pub fn Findings.names_against(self, target: u32, rank: Size) -> big.Integer {
  claim if are_totals(@running_totals, @catalog)
      and (rank < @finished_count() or (@is_abandoned(rank) and @cut_short.is_empty())) {
    result.value() == @known_count + names_in_first(@catalog, rank + 1)
  }

  claim result.value() >= @names_tried(target, rank + 1)

  tried = big.Integer.from_i128(@names_tried(target, rank + 1))
  if @is_abandoned(rank) { tried.add(@catalog.size_of(@catalog.entries[rank])) } else { tried }
}
