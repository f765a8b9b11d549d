// Work is counted in steps and not by the clock, so a search gives the same answer on any machine.
//
// A step is one lookup in join.stet's table. The other prices are rounded from timings of that join
// on four cores, with names of ordinary length. A sweep finds the same matches sooner, and is
// charged the same (see replay.stet).
pub const steps_per_entry = 16    // Storing a state in the table.
pub const steps_per_match = 1000  // Spelling out a name, checking it and ranking it.

pub type Steps = Int where it >= 0

pub const default_steps = 5_000_000_000

// Once every list is full, more steps can only earn a pattern the word "finished". A search goes on
// for that while it may end within its patience, and otherwise leaves the pattern.
pub type Budget {
  steps: Steps,
  pub readonly remaining: Steps,
  patience: Steps,
  // What this pattern's allowance has to spare for more matches. It's negative once it falls short.
  spare: Int = 0,
  pub readonly are_lists_full: Bool = false,
}

pub fn Budget.new(steps: Steps, patience: Steps = default_steps) -> Budget {
  Budget { steps, remaining: steps, patience }
}

// The most steps that the next pattern may take, and still be finished for full lists. Even past
// the patience, there's no call to leave one that's quick and can be paid for.
pub fn Budget.allowance(self) -> Steps {
  max(@patience - (@steps - @remaining), min(@remaining, @patience / 10))
}

// The price is what it takes to finish the pattern if it has no match.
pub fn Budget.start_pattern(edit self, price: Steps) { @spare = @allowance() - price }

pub fn Budget.note_full_lists(edit self) { @are_lists_full = true }
pub fn Budget.must_leave(self) -> Bool { @are_lists_full and @spare < 0 }

// Pays for a lookup that has matches, as `spend` does. If they show that the pattern must be left,
// it returns false and pays nothing.
pub fn Budget.spend_on_hit(edit self, match_count: Size) -> Bool {
  if @spare >= 0 { @spare -= match_count * steps_per_match }
  not @must_leave() and @spend(1 + match_count * steps_per_match)
}

// Returns false if the steps can't be paid for. That ends the whole search, so that the remainder
// doesn't go to a broader pattern than the one that was cut short.
pub fn Budget.spend(edit self, steps: Steps) -> Bool {
  claim result == (steps <= old @remaining)
  claim @remaining == if result { old @remaining - steps } else { 0 }

  is_affordable = steps <= @remaining
  @remaining = if is_affordable { @remaining - steps } else { 0 }
  is_affordable
}

// Pays for as many of the steps as it can, and returns how many that is.
pub fn Budget.spend_up_to(edit self, steps: Steps) -> Steps {
  claim result == min(steps, old @remaining) and @remaining == old @remaining - result

  paid = min(steps, @remaining)
  @remaining -= paid
  paid
}
