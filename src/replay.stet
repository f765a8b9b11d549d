// Charges for a pattern whose matches a sweep has already found.
//
// The steps, the order of the matches and the place where the search stops are all those of
// join.find_matches. So what's printed doesn't depend on how the matches were found.
import sorted/numbers as vector_sort
import ./abandon { Allowance }
import ./budget { Budget, steps_per_entry, steps_per_match }
import ./filling { Fillings, with_fixed }
import ./pattern { Pattern }
import ./plan { Plan }
import ./state_table { Capacity }
import ./tried { Tried }

// Takes the pattern's matches, numbered as a sweep does. It calls `found` with each one's target
// and picks until that returns false, and returns the pairs that were tried.
pub fn charge(
  pattern: Pattern,
  take matches: List<Int>,
  target_count: Size,
  capacity: Capacity,
  edit budget: Budget,
  edit allowance: Allowance,
  found: fn(Int, [Int]) -> Bool,
) -> Tried {
  order =
    Order.new(pattern, plan.choose(pattern, target_count, capacity, budget.remaining), target_count)
  matches.parallel_chunks(1 << 14, (_, edit chunk) => {
    for edit pair in chunk { pair = order.turn_of(pair) }
  })

  vector_sort.sort_ints(edit matches)
  order.pay(matches, edit budget, edit allowance, found)
}

// The join comes to its matches by block, then by probe, and then from the end of the block. A turn
// is a number with those three digits. Each filling's blocks follow the last one's.
type Order {
  plan: Plan,
  fillings: Fillings,
  filling_count: Int,
  block_count: Int,   // This and the rest are for one filling.
  counts: List<Int>,  // Of each slot's choices.
  target_count: Int,
  suffix_names: Int,
  stored_count: Int,
  probe_count: Int,
}

fn Order.new(pattern: Pattern, plan: Plan, target_count: Int) -> Order {
  fillings = Fillings.new(pattern, plan.cut)
  counts =
    List.filled_by(pattern.slots.size, at => pattern.slots[at].value.size / fillings.counts[at])
  var prefixes = 1, suffix_names = 1
  for count in counts[..plan.cut] { prefixes *= count }
  for count in counts[plan.cut..] { suffix_names *= count }
  (stored_count, probe_count) = plan.stored.stored_and_probe(prefixes, suffix_names * target_count)
  Order {
    plan,
    filling_count: fillings.count(),
    fillings,
    block_count: stored_count.ceil_div(plan.block_size),
    counts,
    target_count,
    suffix_names,
    stored_count,
    probe_count,
  }
}

// Returns a match's filling, and its number within that.
fn Order.within_filling(self, pair: Int) -> (Int, Int) {
  if @filling_count == 1 { return (0, pair) }

  var filling = 0
  var within = pair % @target_count
  var digits = pair / @target_count
  var unit = @target_count
  for at, fixed_count in reverse @fillings.counts {
    filling = filling * fixed_count + digits % fixed_count
    digits /= fixed_count
    within += digits % @counts[at] * unit
    digits /= @counts[at]
    unit *= @counts[at]
  }

  (filling, within)
}

fn Order.turn_of(self, number: Int) -> Int {
  (filling, pair) = @within_filling(number)
  suffix_count = @suffix_names * @target_count
  var prefix = 0, digits = pair / suffix_count
  for count in reverse @counts[..@plan.cut] {
    if count == 1 { continue }
    prefix = prefix * count + digits % count
    digits /= count
  }

  (stored, probe) = @plan.stored.stored_and_probe(prefix, pair % suffix_count)
  size = @plan.block_size
  block = filling * @block_count + stored / size
  (block * @probe_count + probe) * size + (size - 1 - stored % size)
}

fn Order.match_at(self, turn: Int) -> (Int, List<Int>) {
  size = @plan.block_size
  block = turn / size / @probe_count
  stored = block % @block_count * size + (size - 1 - turn % size)
  var (prefix, suffix) = @plan.stored.prefix_and_suffix(stored, turn / size % @probe_count)
  target = suffix % @target_count
  suffix /= @target_count

  var picks = List.filled(@counts.size, 0)
  for at in 0..@plan.cut {
    (prefix, picks[at]) = (prefix / @counts[at], prefix % @counts[at])
  }

  for at in reverse @plan.cut..@counts.size {
    (suffix, picks[at]) = (suffix / @counts[at], suffix % @counts[at])
  }

  if @filling_count > 1 {
    picks = with_fixed(picks, @fillings.picks_of(block / @block_count))
  }

  (target, picks)
}

fn Order.report(self, turns: [Int], edit allowance: Allowance, found: fn(Int, [Int]) -> Bool) {
  for turn in turns {
    if allowance.are_lists_full { return }
    (target, picks) = @match_at(turn)
    if not found(target, picks) { allowance.note_full_lists() }
  }
}

// Reports the turns that the budget pays for, and returns the pairs that it tries.
fn Order.pay(
  self,
  turns: [Int],
  edit budget: Budget,
  edit allowance: Allowance,
  found: fn(Int, [Int]) -> Bool,
) -> Tried {
  allowance.note_cost(@plan.least_steps)
  size = @plan.block_size
  (stored_count, block_count) = (@filling_count * @stored_count, @filling_count * @block_count)
  whole = i128(stored_count) * steps_per_entry
    + i128(block_count) * @probe_count
    + i128(turns.size) * steps_per_match
  var tried = Tried { stored: @plan.stored, probe_count: @probe_count }
  if whole <= min(budget.remaining, allowance.steps) and budget.spend(Int(whole)) {
    @report(turns, edit allowance, found)
    tried.add_block(stored_count, @probe_count)
    return tried
  }

  var paid: Size = 0
  for block in 0..block_count {
    count = min(size, @stored_count - block % @block_count * size)
    if allowance.must_abandon() or not budget.spend(count * steps_per_entry) { break }

    var done = 0
    while turns.get(paid) is some(turn) and turn / size / @probe_count == block {
      var end = paid + 1
      while end < turns.size and turns[end] / size == turn / size { end += 1 }
      done += budget.spend_up_to(turn / size % @probe_count - done)
      if not allowance.pay_for_hit(end - paid, edit budget) { break }
      @report(turns[paid..end], edit allowance, found)
      (paid, done) = (end, done + 1)
      if allowance.must_abandon() { break }
    }

    if not allowance.must_abandon() { done += budget.spend_up_to(@probe_count - done) }
    tried.add_block(count, done)
  }

  tried
}
