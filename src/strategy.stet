// Chooses how a sweep takes each pattern. Costs here are in lookups that hit the fastest cache, and
// only affect speed. What the budget is charged is in plan.stet.
import ./catalog { Catalog, Entry, Piece }
import ./core_table { Room }
import ./hasher { Direction }
import ./wide { min_wide_count }

const cost_of_hashing = 1
const cost_of_storing = 6
const cost_of_job = 2000

const max_narrow_size = 1 << 14

pub data Bounds {
  target_count: Size,
  room: Room,  // For each core's table. Its lists are no longer, unless they're just the targets.
  has_target_table: Bool,
}

// A pattern is split into heads, one slot and tails. Going forward, the tails are stored and the
// heads are hashed through the slot. Going backward, it's the other way around.
pub data Split { heads: Int, count: Int, tails: Int }

pub type Method = every_name | through_slot(at: Size, direction: Direction)

pub data Choice { method: Method, cost: Int }

// Returns none if the pattern is too large for every method.
pub fn cheapest(catalog: Catalog, entry: Entry, bounds: Bounds) -> Choice? {
  var best: Choice? = none
  if bounds.has_target_table and entry.size <= max_narrow_size {
    cost = entry.size * (1 + cost_of_hashing)
    best = Choice { method: :every_name, cost }
    if cost <= cost_of_job { return best }
  }

  pieces = catalog.pieces_of(entry)
  for at, piece in pieces {
    if catalog.choice_count(piece) == 1 { continue }
    choice =
      through_slot(at, split_at(catalog, pieces, at, bounds.target_count), bounds) else continue
    if choice.cost < (best?.cost else Int.max_value()) { best = choice }
  }

  best
}

pub fn split_at(catalog: Catalog, pieces: [Piece], at: Size, target_count: Size) -> Split {
  Split {
    heads: catalog.combinations(pieces[..at]),
    count: catalog.choice_count(pieces[at]),
    tails: catalog.combinations(pieces[at + 1..]) * target_count,
  }
}

pub fn through_slot(at: Size, split: Split, bounds: Bounds) -> Choice? {
  if split.heads > bounds.room or split.tails > max(bounds.room, bounds.target_count) {
    return none
  }

  backward = Choice {
    method: :through_slot(at, :backward),
    cost: job_cost(split.tails, split.count, split.heads),
  }

  forward = Choice {
    method: :through_slot(at, :forward),
    cost: job_cost(split.heads, split.count, split.tails),
  }

  if split.tails <= bounds.room and forward.cost <= backward.cost { forward } else { backward }
}

fn job_cost(starts: Int, count: Int, stored: Int) -> Int {
  hashed_starts = if count >= min_wide_count { min(starts, 128) } else { starts }
  cost_of_job
    + (starts + stored) * cost_of_hashing
    + stored * cost_of_storing
    + (starts + hashed_starts * cost_of_hashing) * count
}

// Patterns that end alike from this slot on may be taken as one, with all their heads together.
// It's the widest slot, or the last if none is wide.
pub fn slot_to_share(catalog: Catalog, pieces: [Piece]) -> Size {
  var chosen = 0, widest = min_wide_count
  for at, piece in pieces {
    count = catalog.choice_count(piece)
    if count >= widest or (count > 1 and catalog.choice_count(pieces[chosen]) < min_wide_count) {
      (chosen, widest) = (at, max(count, widest))
    }
  }

  chosen
}
