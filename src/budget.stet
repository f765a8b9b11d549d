// Work is counted in steps and not by the clock, so a search gives the same answer on any machine.
//
// A step is one lookup in join.stet's table. The other prices are rounded from timings of that join
// on four cores, with names of ordinary length. A sweep finds the same matches sooner, and is
// charged the same (see replay.stet).
pub const steps_per_entry = 16    // Storing a state in the table.
pub const steps_per_match = 1000  // Spelling out a name, checking it and ranking it.

pub type Steps = Int where it >= 0

pub type Budget { pub readonly left: Steps }

pub fn Budget.new(steps: Steps) -> Budget { Budget { left: steps } }

// Returns false if the steps can't be paid for. That ends the whole search, so that the remainder
// doesn't go to a broader pattern than the one that was cut short.
pub fn Budget.spend(edit self, steps: Steps) -> Bool {
  claim result == (steps <= old @left)
  claim @left == if result { old @left - steps } else { 0 }

  is_affordable = steps <= @left
  @left = if is_affordable { @left - steps } else { 0 }
  is_affordable
}

// Pays for as many of the steps as it can, and returns how many that is.
pub fn Budget.spend_up_to(edit self, steps: Steps) -> Steps {
  claim result == min(steps, old @left) and @left == old @left - result

  paid = min(steps, @left)
  @left -= paid
  paid
}
