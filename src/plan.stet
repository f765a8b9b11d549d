// Chooses where to cut a pattern, and which half goes in the table.
//
// The stored half is taken a block at a time, and the whole of the other half is looked up in each
// block. So a smaller table makes a search slower, but doesn't make it miss anything.
import ./budget { Steps, steps_per_entry }
import ./catalog { Catalog, Entry }
import ./half { size_with }
import ./pattern { Slot }
import ./state_table { Capacity }

pub type Side = prefixes | suffixes

pub data Plan {
  cut: Size,  // How many slots the prefixes have.
  stored: Side,
  block_size: Capacity,
}

type PricedPlan { plan: Plan, steps: F64, pairs: F64 }

pub fn choose(slots: [Slot], target_count: Size, capacity: Capacity, steps_left: Steps) -> Plan {
  require target_count > 0
  claim result.block_size <= capacity

  best = cheapest(slots, target_count, capacity)
  if best.steps <= F64(steps_left) { return best.plan }

  // The pattern can't be finished. Splitting the steps evenly between storing and looking up tries
  // the most names.
  cheapest(slots, target_count, (steps_left / 2 / steps_per_entry).clamp(1, capacity)).plan
}

// Above this many pairs, `choose` may round its way to a plan that isn't quite the cheapest.
const max_exactly_priced = 1 << 44

// The steps that it takes to finish a pattern that has no match, if that's quick to work out.
pub fn price(catalog: Catalog, entry: Entry, target_count: Size, capacity: Capacity) -> Steps? {
  claim if result is not none and target_count > 0 { entry.size < Int.max_value() }

  pairs = entry.size.saturating_mul(target_count)
  if pairs > max_exactly_priced { return none }

  var prefixes = 1, least = price_of_cut(1, pairs, capacity)
  for piece in catalog.pieces_of(entry) {
    prefixes *= catalog.choice_count(piece)
    if catalog.ends_slot(piece) {
      least = min(least, price_of_cut(prefixes, pairs / prefixes, capacity))
    }
  }

  least
}

inline fn price_of_cut(a: Int, b: Int, capacity: Capacity) -> Int {
  if max(a, b) <= capacity { return steps_per_entry * min(a, b) + max(a, b) }
  min(
    steps_per_entry * a + a.ceil_div(capacity) * b,
    steps_per_entry * b + b.ceil_div(capacity) * a,
  )
}

fn cheapest(slots: [Slot], target_count: Size, capacity: Capacity) -> PricedPlan {
  claim result.plan.block_size <= capacity

  prefix_counts = running_sizes(1, slots)
  suffix_counts = running_sizes(target_count, slots.reversed()).reversed()

  // A tie goes to the earlier plan, which has fewer slots to hash for each lookup.
  var plans = List<PricedPlan>()
  for cut in 0..=slots.size {
    plans.push(priced(cut, :suffixes, suffix_counts[cut], prefix_counts[cut], capacity))
    mirrored = slots.size - cut
    plans.push(
      priced(mirrored, :prefixes, prefix_counts[mirrored], suffix_counts[mirrored], capacity)
    )
  }

  // A half's size stops at the largest Int, so the plans may not cover the same number of pairs.
  plans.min_by(plan => plan.steps / plan.pairs) else panic("there's always a place to cut")
}

fn priced(
  cut: Size,
  stored: Side,
  stored_count: Int,
  probe_count: Int,
  capacity: Capacity,
) -> PricedPlan {
  block_size = min(stored_count, capacity)
  PricedPlan {
    plan: Plan { cut, stored, block_size },
    steps: F64(steps_per_entry) * F64(stored_count)
      + F64(stored_count.ceil_div(block_size)) * F64(probe_count),
    pairs: F64(stored_count) * F64(probe_count),
  }
}

// Item n is the size of a half that has the first n slots.
fn running_sizes(start_count: Int, slots: [Slot]) -> List<Int> {
  var sizes: List<Int> = [start_count]
  for at, slot in slots { sizes.push(size_with(sizes[at], slot)) }
  sizes
}
