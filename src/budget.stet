// Work is counted in steps and not by the clock, so a search gives the same answer on any machine.
//
// A step is one lookup in join.stet's table. The other prices are rounded from timings of that join
// on four cores, with names of ordinary length. A sweep finds the same matches sooner, and is
// charged the same (see replay.stet).
pub const steps_per_entry = 16    // Storing a state in the table.
pub const steps_per_match = 1000  // Spelling out a name, checking it and ranking it.

pub type Steps = Int where it >= 0

pub const default_steps = 5_000_000_000

pub type Budget { pub readonly remaining: Steps }

pub fn Budget.new(steps: Steps) -> Budget { Budget { remaining: steps } }

// Returns false if the steps can't be paid for. That ends the whole search, so that the remainder
// doesn't go to a broader pattern than the one that was cut short.
pub fn Budget.spend(edit self, steps: Steps) -> Bool {
  claim result == (steps <= old @remaining)
  claim @remaining == if result { old @remaining - steps } else { 0 }

  is_affordable = steps <= @remaining
  @remaining = if is_affordable { @remaining - steps } else { 0 }
  is_affordable
}

// Pays for as many of the steps as it can, and returns how many that is.
pub fn Budget.spend_up_to(edit self, steps: Steps) -> Steps {
  claim result == min(steps, old @remaining) and @remaining == old @remaining - result

  paid = min(steps, @remaining)
  @remaining -= paid
  paid
}
