// The ways to fill the ties that reach past a cut in a pattern.
//
// Halves can only be hashed apart if neither depends on the other's choices. So a join fixes a
// choice for each tie that has a repeat among the suffixes, and meets the halves once for each way
// to do that. The other ties stay free, within the prefixes.
import ./pattern { Pattern, Repeat, Slot, only }

pub type Fillings {
  pattern: read Pattern,
  cut: Size,
  // For each slot, its choices if it's fixed, or else 1. They're the radixes of a filling's number.
  pub readonly counts: List<Int>,
}

pub data Filling {
  slots: List<Slot>,       // Those that are fixed have just their one text.
  repeats: List<Repeat?>,  // For the slots before the cut.
  picks: List<Int>,        // What was fixed, and 0 for the other slots.
}

pub fn Fillings.new(pattern: Pattern, cut: Size) -> Fillings {
  var counts = List.filled(pattern.slots.size, 1)
  for repeat in pattern.repeats[cut..] {
    if repeat?.leader is some(leader) { counts[leader] = pattern.slots[leader].value.size }
  }

  Fillings { pattern, cut, counts }
}

// This stops at the largest Int. A pattern with no ties has one filling, which fixes nothing.
pub fn Fillings.count(self) -> Int {
  var product = 1
  for count in @counts { product = product.saturating_mul(count) }
  product
}

pub fn Fillings.picks_of(self, number: Int) -> List<Int> {
  var picks = List<Int>(), digits = number
  for count in @counts {
    picks.push(digits % count)
    digits /= count
  }

  picks
}

pub fn Fillings.get(self, number: Int) -> Filling {
  picks = @picks_of(number)
  slots = List.filled_by(picks.size, at => {
    if at >= @cut and @pattern.repeats[at] is some(repeat) {
      return only(@pattern.repeated(repeat, picks))
    }

    slot = @pattern.slots[at]
    if @counts[at] > 1 { only(slot.value[picks[at]]) } else { slot }
  })

  Filling { slots, repeats: @pattern.repeats[..@cut], picks }
}

// Turns picks for a filling's slots into picks for the pattern's.
pub fn with_fixed(picks: [Int], fixed: [Int]) -> List<Int> {
  List.filled_by(picks.size, at => picks[at] + fixed[at])
}
