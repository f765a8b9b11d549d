// The ways to fill a pattern's ties, for a join.
//
// Halves can only be hashed apart if neither depends on the other's choices. So a join fixes a
// choice for each tie, and takes what's left as a plain pattern.
import ./pattern { Pattern, Slot, only }

pub type Fillings {
  pattern: read Pattern,
  // For each slot, its choices if it's fixed, or else 1. They're the radixes of a filling's number.
  pub readonly counts: List<Int>,
}

pub data Filling {
  slots: List<Slot>,  // Those that are fixed have just their one text.
  picks: List<Int>,   // What was fixed, and 0 for the other slots.
}

pub fn Fillings.new(pattern: Pattern) -> Fillings {
  var counts = List.filled(pattern.slots.size, 1)
  for tie in pattern.ties() { counts[tie.leader] = tie.count }
  Fillings { pattern, counts }
}

// This stops at the largest Int. A pattern with no ties has one filling, which fixes nothing.
pub fn Fillings.count(self) -> Int {
  var product = 1
  for count in @counts { product = product.saturating_mul(count) }
  product
}

pub fn Fillings.picks_of(self, number: Int) -> List<Int> {
  var picks = List<Int>(), digits = number
  for count in @counts {
    picks.push(digits % count)
    digits /= count
  }

  picks
}

pub fn Fillings.get(self, number: Int) -> Filling {
  picks = @picks_of(number)
  slots = List.filled_by(picks.size, at => {
    if @pattern.repeats[at] is some(repeat) { return only(@pattern.repeated(repeat, picks)) }
    slot = @pattern.slots[at]
    if @counts[at] > 1 { only(slot.value[picks[at]]) } else { slot }
  })

  Filling { slots, picks }
}

// Turns picks for a filling's slots into picks for the pattern's.
pub fn with_fixed(picks: [Int], fixed: [Int]) -> List<Int> {
  List.filled_by(picks.size, at => picks[at] + fixed[at])
}
