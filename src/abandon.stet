// When a search gives up on a pattern because every list is full. --verbose says of such a pattern
// that it was "left once every list was full".
//
// From then on, more steps can find no name, and can only earn the pattern the word "finished". How
// far the search goes for that is the pattern's allowance, which is the larger of these:
// - What the narrower patterns haven't used of the search's patience. That's the default budget, so
//   a search that the default budget finishes abandons nothing, and a larger budget takes no
//   longer.
// - A tenth of the patience, as far as the budget can pay for it, so that a quick pattern is still
//   finished.
//
// A pattern is abandoned once the lists are full and it's sure to take more than its allowance.
// It's never abandoned on a guess: only its price and the matches that have been met so far count.
//
// join.stet and replay.stet follow this rule step for step. A sweep can't stop partway, so
// search.stet first gives the join a trial on a pattern that may be abandoned. findings.stet counts
// an abandoned pattern as neither finished nor unfinished, and judges its names by its full size.
import ./budget { Budget, Steps, steps_per_match }

// Each pattern gets a new one.
pub type Allowance {
  pub readonly steps: Steps,
  spare: Int,  // After what the pattern is sure to take. It's negative once the steps fall short.
  pub readonly are_lists_full: Bool = false,
}

pub fn Allowance.new(steps: Steps) -> Allowance { Allowance { steps, spare: steps } }

// The allowance of the next pattern in a search that has spent this much.
pub fn Allowance.after(spent: Steps, remaining: Steps, patience: Steps) -> Allowance {
  Allowance.new(max(patience - spent, min(remaining, patience / 10)))
}

// Notes steps that it will take to finish the pattern, whether or not they've been paid yet.
pub fn Allowance.note_cost(edit self, steps: Steps) {
  if @spare >= 0 { @spare -= steps }
}

pub fn Allowance.note_full_lists(edit self) { @are_lists_full = true }
pub fn Allowance.must_abandon(self) -> Bool { @are_lists_full and @spare < 0 }

// Pays for a lookup that has matches, as `Budget.spend` does. If they show that the pattern must be
// abandoned, it returns false and pays nothing.
pub fn Allowance.pay_for_hit(edit self, match_count: Size, edit budget: Budget) -> Bool {
  @note_cost(match_count * steps_per_match)
  not @must_abandon() and budget.spend(1 + match_count * steps_per_match)
}
