// Chooses how a sweep takes each pattern. Costs here are in lookups that hit the fastest cache, and
// only affect speed. What the budget is charged is in plan.stet.
import ./catalog { Catalog, Entry, Piece }
import ./hasher { Direction, block_size }
import ./meeting { Split, is_worth_a_table }
import ./plan { Side }
import ./quarters { ClassBits, Quarters }
import ./room { RoomSize }
import ./wide { Wide, min_wide_count }

const cost_of_hashing = 1
const cost_of_sifting = 4
const cost_of_storing = 8
const cost_of_job = 2000
const cost_of_run = 10
const cost_of_filling = 200

// About how many times as long the plain join takes for the same cut.
const join_slowness = 8

const max_narrow_size = 1 << 14
const min_cost_for_classes = 1 << 22

// The most states that a class should store. More would crowd the cache, and fewer make short runs.
const class_size = 1 << 15

pub data Bounds {
  target_count: Size,
  // For each core's table. Its lists are no longer, unless they're just the targets.
  share_size: RoomSize,
  has_target_table: Bool,
}

pub type Method =
  | every_name
  | through_slot(at: Size, direction: Direction)
  | by_class(Quarters)
  | by_filling(cut: Size)  // This is the only one for a pattern that has ties.

pub data Choice { method: Method, cost: Int }

// Returns none if the pattern is too large for every method.
pub fn cheapest(catalog: Catalog, entry: Entry, bounds: Bounds) -> Choice? {
  if catalog.is_tied(entry) { return by_filling(catalog, entry, bounds) }

  var best: Choice? = none
  if bounds.has_target_table and entry.size <= max_narrow_size {
    cost = entry.size * (1 + cost_of_hashing)
    best = Choice { method: :every_name, cost }
    if cost <= cost_of_job { return best }
  }

  pieces = catalog.pieces_of(entry)
  for at, piece in pieces {
    if catalog.choice_count(piece) == 1 { continue }
    choice =
      through_slot(at, split_at(catalog, pieces, at, bounds.target_count), bounds) else continue
    if choice.cost < (best?.cost else Int.max_value()) { best = choice }
  }

  if (best?.cost else Int.max_value()) > min_cost_for_classes {
    each_quartering(catalog, pieces, bounds, choice => {
      if choice.cost < (best?.cost else Int.max_value()) { best = choice }
    })
  }

  best
}

// Returns none if the join would be quicker, since it can take suffixes that don't fit in a table.
fn by_filling(catalog: Catalog, entry: Entry, bounds: Bounds) -> Choice? {
  pairs = entry.size * bounds.target_count
  var best: Choice? = none, least = Int.max_value()
  plan.each_cut(catalog, entry, (cut, fillings, prefixes) => {
    suffixes = pairs / (fillings * prefixes)
    fits = suffixes <= bounds.share_size
    each =
      cost_of_filling + suffixes * (cost_of_hashing + cost_of_storing) + prefixes * cost_of_hashing
    cost = fillings.saturating_mul(if fits { each } else { each * join_slowness })
    if cost < least {
      (best, least) = (if fits { Choice { method: :by_filling(cut), cost } } else { none }, cost)
    }
  })

  best
}

fn each_quartering(catalog: Catalog, pieces: [Piece], bounds: Bounds, visit: fn(Choice)) {
  // Each cut has the number of names before it.
  var cuts: List<(Size, Int)> = [(0, 1)], size = 1
  for at, piece in pieces {
    size *= catalog.choice_count(piece)
    if catalog.choice_count(piece) > 1 { cuts.push((at + 1, size)) }
  }

  max_outer = max(4 * bounds.share_size, bounds.target_count)
  for i, (first_cut, first) in cuts {
    for j, (middle, prefixes) in cuts[i..] {
      for (last_cut, before_last) in cuts[i + j..] {
        (second, third) = (prefixes / first, before_last / prefixes)
        fourth = size / before_last * bounds.target_count
        if max(first, fourth) > max_outer or max(second, third) > bounds.share_size { continue }

        suffixes = third * fourth
        stored: Side = if prefixes < suffixes { :prefixes } else { :suffixes }
        (stored_count, probe_count) = (min(prefixes, suffixes), max(prefixes, suffixes))
        class_bits: ClassBits =
          ((stored_count - 1) / min(class_size, bounds.share_size)).bit_width().clamp(8, 16)
        block_count = (stored_count >> class_bits) / bounds.share_size + 1
        cost = F64(block_count) * F64(
          probe_count + (second + third) * cost_of_run * (1 << class_bits)
        ) + F64(stored_count + first + fourth) * F64(cost_of_storing)
        quarters = Quarters { first_cut, middle, last_cut, stored, class_bits }
        visit(Choice { method: :by_class(quarters), cost: cost.to_int_clamped(0, Int.max_value()) })
      }
    }
  }
}

pub fn split_at(catalog: Catalog, pieces: [Piece], at: Size, target_count: Size) -> Split {
  Split {
    prefixes: catalog.combinations(pieces[..at]),
    count: catalog.choice_count(pieces[at]),
    suffixes: catalog.combinations(pieces[at + 1..]) * target_count,
  }
}

pub fn through_slot(at: Size, split: Split, bounds: Bounds) -> Choice? {
  if split.prefixes > bounds.share_size
      or split.suffixes > max(bounds.share_size, bounds.target_count) {
    return none
  }

  backward = Choice {
    method: :through_slot(at, :backward),
    cost: job_cost(split.suffixes, split.count, split.prefixes),
  }

  forward = Choice {
    method: :through_slot(at, :forward),
    cost: job_cost(split.prefixes, split.count, split.suffixes),
  }

  if split.suffixes <= bounds.share_size and forward.cost <= backward.cost {
    forward
  } else {
    backward
  }
}

fn job_cost(starts: Int, count: Int, stored: Int) -> Int {
  hashed_starts = if count >= min_wide_count { min(starts, 128) } else { starts }
  storing = if is_worth_a_table(stored, starts * count) { cost_of_storing } else { cost_of_sifting }
  cost_of_job
    + (starts + stored) * cost_of_hashing
    + stored * storing
    + (starts + hashed_starts * cost_of_hashing) * count
}

// What a job adds to the cost of looking up a wide slot's choices, and what that costs to start
// with.
pub fn lookup_cost(split: Split, wide: Wide) -> Int {
  cost_of_job + split.prefixes * wide.sizes.size * (split.suffixes + 2 * block_size)
}

pub fn lookup_tables_cost(wide: Wide) -> Int {
  wide.class_count * wide.picks.size * (cost_of_hashing + cost_of_storing)
}

// Patterns that end alike from this slot on may be taken as one, with all their prefixes together.
// It's the widest slot, or the last if none is wide.
pub fn slot_to_share(catalog: Catalog, pieces: [Piece]) -> Size {
  var chosen = 0, widest = min_wide_count
  for at, piece in pieces {
    count = catalog.choice_count(piece)
    if count >= widest or (count > 1 and catalog.choice_count(pieces[chosen]) < min_wide_count) {
      (chosen, widest) = (at, max(count, widest))
    }
  }

  chosen
}
