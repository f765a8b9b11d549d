// Charges for a pattern whose matches a sweep has already found.
//
// The steps, the order of the matches and the place where the budget runs out are all those of
// join.find_matches. So what's printed doesn't depend on how the matches were found.
import sorted/numbers as vector_sort
import ./budget { Budget, steps_per_entry, steps_per_match }
import ./pattern { Pattern }
import ./plan { Plan, stored_first }
import ./state_table { Capacity }
import ./tried { Tried }

// Takes the pattern's matches, numbered as a sweep does. It calls `found` with each one's target
// and picks until that returns false, and returns the pairs that were tried.
pub fn charge(
  pattern: Pattern,
  take matches: List<Int>,
  target_count: Size,
  capacity: Capacity,
  edit budget: Budget,
  found: fn(Int, [Int]) -> Bool,
) -> Tried {
  order =
    Order.new(pattern, plan.choose(pattern, target_count, capacity, budget.left), target_count)
  matches.parallel_chunks(1 << 14, (_, edit chunk) => {
    for edit pair in chunk { pair = order.turn_of(pair) }
  })

  vector_sort.sort_ints(edit matches)
  (paid_count, tried) = order.pay(matches, edit budget)
  for turn in matches[..paid_count] {
    (target, picks) = order.match_at(turn)
    if not found(target, picks) { break }
  }

  tried
}

// The join comes to its matches by block, then by probe, and then from the end of the block. A turn
// is a number with those three digits.
type Order {
  plan: Plan,
  counts: List<Int>,  // Of each slot's choices.
  target_count: Int,
  suffix_names: Int,
  stored_count: Int,
  probe_count: Int,
}

fn Order.new(pattern: Pattern, plan: Plan, target_count: Int) -> Order {
  counts = pattern.slots.map(slot => slot.value.size)
  var prefixes = 1, suffix_names = 1
  for count in counts[..plan.cut] { prefixes *= count }
  for count in counts[plan.cut..] { suffix_names *= count }
  (stored_count, probe_count) = stored_first(plan.stored, prefixes, suffix_names * target_count)
  Order { plan, counts, target_count, suffix_names, stored_count, probe_count }
}

fn Order.turn_of(self, pair: Int) -> Int {
  suffix_count = @suffix_names * @target_count
  var prefix = 0, digits = pair / suffix_count
  for count in reverse @counts[..@plan.cut] {
    if count == 1 { continue }
    prefix = prefix * count + digits % count
    digits /= count
  }

  (stored, probe) = stored_first(@plan.stored, prefix, pair % suffix_count)
  size = @plan.block_size
  (stored / size * @probe_count + probe) * size + (size - 1 - stored % size)
}

fn Order.match_at(self, turn: Int) -> (Int, List<Int>) {
  size = @plan.block_size
  stored = turn / size / @probe_count * size + (size - 1 - turn % size)
  var (prefix, suffix) = stored_first(@plan.stored, stored, turn / size % @probe_count)
  target = suffix % @target_count
  suffix /= @target_count

  var picks = List.filled(@counts.size, 0)
  for at in 0..@plan.cut {
    (prefix, picks[at]) = (prefix / @counts[at], prefix % @counts[at])
  }

  for at in reverse @plan.cut..@counts.size {
    (suffix, picks[at]) = (suffix / @counts[at], suffix % @counts[at])
  }

  (target, picks)
}

// Returns how many of the turns the budget pays for, and the pairs that it tries.
fn Order.pay(self, turns: [Int], edit budget: Budget) -> (Size, Tried) {
  size = @plan.block_size
  block_count = @stored_count.ceil_div(size)
  whole = i128(@stored_count) * steps_per_entry
    + i128(block_count) * @probe_count
    + i128(turns.size) * steps_per_match
  var tried = Tried { stored: @plan.stored, probe_count: @probe_count }
  if whole <= budget.left and budget.spend(Int(whole)) {
    tried.add_block(@stored_count, @probe_count)
    return (turns.size, tried)
  }

  var paid: Size = 0
  for block in 0..block_count {
    count = min(size, @stored_count - block * size)
    if not budget.spend(count * steps_per_entry) { break }

    var done = 0
    while turns.get(paid) is some(turn) and turn / size / @probe_count == block {
      var end = paid + 1
      while end < turns.size and turns[end] / size == turn / size { end += 1 }
      done += budget.spend_up_to(turn / size % @probe_count - done)
      if not budget.spend(1 + (end - paid) * steps_per_match) { break }
      (paid, done) = (end, done + 1)
    }

    done += budget.spend_up_to(@probe_count - done)
    tried.add_block(count, done)
  }

  (paid, tried)
}
