// Chooses where to cut a pattern, and which half goes in the table.
//
// The stored half is taken a block at a time, and the whole of the other half is looked up in each
// block. So a smaller table makes a search slower, but doesn't make it miss anything.
import ./budget { Steps, steps_per_entry }
import ./catalog { Catalog, Entry }
import ./pattern { Pattern }
import ./state_table { Capacity }

// The half that's stored. The other one's states are the probes.
pub type Side = prefixes | suffixes

pub inline fn Side.stored_and_probe<T>(self, prefix: T, suffix: T) -> (read T, read T) {
  if self is :prefixes { (prefix, suffix) } else { (suffix, prefix) }
}

pub inline fn Side.prefix_and_suffix<T: Plain>(self, stored: T, probe: T) -> (T, T) {
  if self is :prefixes { (stored, probe) } else { (probe, stored) }
}

pub data Plan {
  cut: Size,  // How many slots the prefixes have.
  stored: Side,
  block_size: Capacity,
  // What the cheapest plan takes if there's no match. It stops at the largest Int.
  least_steps: Steps = 0,
}

type PricedPlan { plan: Plan, steps: F64, pairs: F64 }

pub fn choose(
  pattern: Pattern,
  target_count: Size,
  capacity: Capacity,
  steps_remaining: Steps,
) -> Plan {
  require target_count > 0
  claim result.block_size <= capacity

  best = cheapest(pattern, target_count, capacity)
  least_steps = best.steps.to_int_clamped(0, Int.max_value())
  if best.steps <= F64(steps_remaining) { return Plan { ..best.plan, least_steps } }

  // The pattern can't be finished. Splitting the steps evenly between storing and looking up tries
  // the most names.
  block_size = (steps_remaining / 2 / steps_per_entry).clamp(1, capacity)
  Plan { ..cheapest(pattern, target_count, block_size).plan, least_steps }
}

// Above this many pairs, `choose` may round its way to a plan that isn't quite the cheapest.
const max_exactly_priced = 1 << 44

// The steps that it takes to finish a pattern that has no match, if that's quick to work out.
//
// The search charges this in place of a join, so it has to equal the steps of the plan that
// `choose` would make, as plan.tests checks. It goes by the catalog's pieces, to save making a
// Pattern.
pub fn price(catalog: Catalog, entry: Entry, target_count: Size, capacity: Capacity) -> Steps? {
  claim if result is not none and target_count > 0 { entry.size < Int.max_value() }

  pairs = entry.size.saturating_mul(target_count)
  if pairs > max_exactly_priced { return none }

  pieces = catalog.pieces_of(entry)
  var least = Int.max_value()
  each_cut(catalog, entry, (cut, fillings, prefixes) => {
    if cut == 0 or catalog.ends_slot(pieces[cut - 1]) {
      least = min(least, fillings * price_of_cut(prefixes, pairs / (fillings * prefixes), capacity))
    }
  })

  least
}

// The lesser of `join_steps(a, b)` and `join_steps(b, a)`, which this must agree with. It's in
// integers because they're quicker, and every pattern is priced.
inline fn price_of_cut(a: Int, b: Int, capacity: Capacity) -> Int {
  if max(a, b) <= capacity { return steps_per_entry * min(a, b) + max(a, b) }
  min(
    steps_per_entry * a + a.ceil_div(capacity) * b,
    steps_per_entry * b + b.ceil_div(capacity) * a,
  )
}

// What it takes to join one filling that has no match. Each stored state goes in the table once,
// and each probe is looked up in every block. It's a float since it may be too large for an Int.
// `price_of_cut` must agree with it.
fn join_steps(stored_count: Int, probe_count: Int, capacity: Capacity) -> F64 {
  F64(steps_per_entry) * F64(stored_count) + F64(stored_count.ceil_div(capacity)) * F64(probe_count)
}

// Visits each cut between a pattern's pieces, with the number of ways to fill the ties that reach
// past it, and the prefixes that each of those has. The pattern's size has to be exact.
pub inline fn each_cut(catalog: Catalog, entry: Entry, visit: fn(Size, Int, Int)) {
  ties = catalog.ties_of(entry)
  var fillings = 1, prefixes = 1
  for tie in ties { fillings *= tie.count }

  visit(0, fillings, prefixes)
  for at, piece in catalog.pieces_of(entry) {
    if ties.first_where(tie => tie.last == at) is some(tie) {
      (fillings, prefixes) = (fillings / tie.count, prefixes * tie.count)
    } else if not ties.any(tie => tie.leader == at) {
      prefixes *= catalog.choice_count(piece)
    }

    visit(at + 1, fillings, prefixes)
  }
}

fn cheapest(pattern: Pattern, target_count: Size, capacity: Capacity) -> PricedPlan {
  claim result.plan.block_size <= capacity

  by_cut = sizes_by_cut(pattern, target_count)

  // Of equal plans the earlier one wins, which has fewer slots to hash for each lookup.
  var plans = List<PricedPlan>()
  for cut, sizes in by_cut {
    plans.push(priced(sizes, :suffixes, capacity))
    plans.push(priced(by_cut[pattern.slots.size - cut], :prefixes, capacity))
  }

  // A half's size stops at the largest Int, so the plans may not cover the same number of pairs.
  plans.min_by(plan => plan.steps / plan.pairs) else panic("there's always a place to cut")
}

// The halves' sizes are for each way to fill the ties that reach past the cut (see filling.stet).
type CutSizes { cut: Size, fillings: F64, prefixes: Int, suffixes: Int }

fn sizes_by_cut(pattern: Pattern, target_count: Size) -> List<CutSizes> {
  ties = pattern.ties()
  var counts = pattern.slots.map(slot => Int(slot.value.size))
  for tie in ties { counts[tie.leader] = 1 }

  prefix_counts = running_sizes(1, counts)
  suffix_counts = running_sizes(target_count, counts.reversed()).reversed()
  List.filled_by(counts.size + 1, cut => {
    var fillings = 1.0, prefixes = prefix_counts[cut]
    for tie in ties {
      if tie.last < cut {
        prefixes = prefixes.saturating_mul(tie.count)
      } else {
        fillings *= F64(tie.count)
      }
    }

    CutSizes { cut, fillings, prefixes, suffixes: suffix_counts[cut] }
  })
}

fn priced(sizes: CutSizes, stored: Side, capacity: Capacity) -> PricedPlan {
  (stored_count, probe_count) = stored.stored_and_probe(sizes.prefixes, sizes.suffixes)
  PricedPlan {
    plan: Plan { cut: sizes.cut, stored, block_size: min(stored_count, capacity) },
    steps: sizes.fillings * join_steps(stored_count, probe_count, capacity),
    pairs: sizes.fillings * F64(stored_count) * F64(probe_count),
  }
}

// Item n is the size of a half that has the first n slots. Like a Half's, it stops at the largest
// Int.
fn running_sizes(start_count: Int, counts: [Int]) -> List<Int> {
  var sizes: List<Int> = [start_count]
  for at, count in counts { sizes.push(sizes[at].saturating_mul(count)) }
  sizes
}
