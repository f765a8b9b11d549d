// The ways to fill the ties that reach past a cut in a pattern.
//
// Halves can only be hashed apart if neither depends on the other's choices. So a join fixes a
// choice for each tie that has a repeat among the suffixes, and meets the halves once for each way
// to do that. The other ties stay free, within the prefixes.
part proofs/filling

import ./pattern {
  Pattern, Repeat, Slot, are_picks, are_repeats, choice_in, only, text_at, texts, ways,
}
import ./proofs/division { divides_in_turn, shifts_quotient }

pub type Fillings {
  pub readonly pattern: read Pattern,
  pub readonly cut: Size,
  // For each slot, its choices if it's fixed, or else 1. They're the radixes of a filling's number.
  pub readonly counts: List<Int>,
}
  claim @cut <= @pattern.slots.size and are_counts(@counts, @pattern)
  claim fixes_leaders(@counts, @pattern, @cut, @pattern.slots.size)

spec fn are_counts(counts: [Int], pattern: Pattern) -> Bool {
  counts.size == pattern.slots.size
    and every at, count in counts { count == 1 or count == pattern.slots[at].value.size }
}

spec fn fixes_leaders(counts: [Int], pattern: Pattern, first: Int, end: Int) -> Bool {
  counts.size == pattern.slots.size and every at, place in pattern.repeats {
    if first <= at < end and place is some(repeat) {
      counts[repeat.leader] == pattern.slots[repeat.leader].value.size
    }
  }
}

pub data Filling {
  slots: List<Slot>,       // Those that are fixed have just their one text.
  repeats: List<Repeat?>,  // For the slots before the cut.
  picks: List<Int>,        // What was fixed, and 0 for the other slots.
}

pub fn Fillings.new(pattern: Pattern, cut: Size) -> Fillings {
  require cut <= pattern.slots.size
  claim result.pattern == pattern and result.cut == cut

  var counts = List.filled(pattern.slots.size, 1)
  for at in cut..counts.size {
    if pattern.repeats[at] is some(repeat) {
      counts[repeat.leader] = pattern.slots[repeat.leader].value.size
    }
  }

  Fillings { pattern, cut, counts }
}

pub spec fn product(counts: [Int]) -> Int {
  claim result >= 1

  last = counts.last() else return 1
  product(counts[..counts.size - 1]) * max(last, 1)
}

// This stops at the largest Int. A pattern with no ties has one filling, which fixes nothing.
pub fn Fillings.count(self) -> Int {
  claim result == min(product(@counts), Int.max_value())

  var total = 1
  for count in @counts { total = total.saturating_mul(count) }

  total
}

// The first slot has the lowest digit.
pub spec fn digits_of(number: Int, counts: [Int]) -> [Int] {
  range_list(0, counts.size).map(at => number / product(counts[..at]) % max(counts[at], 1))
}

pub fn Fillings.picks_of(self, number: Int) -> List<Int> {
  require number >= 0
  claim result == digits_of(number, @counts)

  var picks = List<Int>(), digits = number
  for at, count in @counts {
    invariant digits == number / product(@counts[..at])
      and picks == digits_of(number, @counts)[..at]

    proof divides_in_turn(number, product(@counts[..at]), count)
    picks.push(digits % count)
    digits /= count
  }

  picks
}

pub fn Fillings.get(self, number: Int) -> Filling {
  require number >= 0
  claim result.picks == digits_of(number, @counts) and @has(result)

  picks = @picks_of(number)
  Filling {
    slots: List.filled_by(picks.size, at => @slot_at(at, picks)),
    repeats: @pattern.repeats[..@cut],
    picks,
  }
}

fn Fillings.slot_at(self, at: Int, picks: [Int]) -> Slot {
  require 0 <= at < picks.size == @counts.size
  claim @has_slot(at, picks, result)

  if at >= @cut and @pattern.repeats[at] is some(repeat) {
    return only(@pattern.repeated(repeat, picks))
  }

  slot = @pattern.slots[at]
  if @counts[at] > 1 { only(slot.value[picks[at]]) } else { slot }
}

// Whether this is what's left of the pattern once its picks are fixed.
pub spec fn Fillings.has(self, filling: Filling) -> Bool {
  filling.slots.size == filling.picks.size == @counts.size
    and filling.repeats == @pattern.repeats[..@cut]
    and every at, slot in filling.slots { @has_slot(at, filling.picks, slot) }
}

spec fn Fillings.has_slot(self, at: Int, picks: [Int], slot: Slot) -> Bool {
  if not 0 <= at < @counts.size { return false }
  if @counts[at] > 1 or (at >= @cut and @pattern.repeats[at] is not none) {
    slot.value.size == 1
      and choice_in(slot, 0) == text_at(@pattern.slots, @pattern.repeats, picks, at)
  } else {
    slot == @pattern.slots[at]
  }
}

pub spec fn added(picks: [Int], fixed: [Int]) -> [Int] {
  range_list(0, picks.size).map(at => picks[at] + (fixed.get(at) else 0))
}

// Turns picks for a filling's slots into picks for the pattern's.
pub fn with_fixed(picks: [Int], fixed: [Int]) -> List<Int> {
  require picks.size == fixed.size
  claim result == added(picks, fixed)

  List.filled_by(picks.size, at => picks[at] + fixed[at])
}

// A name's picks are those that its filling fixes, and those that it leaves free.
pub spec fn Fillings.fixed_part(self, picks: [Int]) -> [Int] {
  range_list(0, @counts.size).map(at => if @counts[at] > 1 { picks.get(at) else 0 } else { 0 })
}

pub spec fn Fillings.free_part(self, picks: [Int]) -> [Int] {
  range_list(0, @counts.size).map(at => if @counts[at] > 1 { 0 } else { picks.get(at) else 0 })
}

pub spec fn Fillings.number_of(self, picks: [Int]) -> Int {
  number_with(@fixed_part(picks), @counts)
}

spec fn number_with(digits: [Int], counts: [Int]) -> Int {
  if digits.size == 0 or digits.size != counts.size { return 0 }
  last = digits.size - 1
  number_with(digits[..last], counts[..last]) + digits[last] * product(counts[..last])
}

// Each of the pattern's names has a filling's number.
pub proof fn has_a_filling(fillings: Fillings, picks: [Int]) {
  spec number = fillings.number_of(picks)

  require are_picks(picks, fillings.pattern.slots)

  claim 0 <= number < product(fillings.counts)
  claim digits_of(number, fillings.counts) == fillings.fixed_part(picks)

  has_digits(fillings.fixed_part(picks), fillings.counts)
}

// And that filling has the same name.
pub proof fn keeps_name(fillings: Fillings, filling: Filling, picks: [Int]) {
  spec (pattern, free) = (fillings.pattern, fillings.free_part(picks))

  require are_picks(picks, pattern.slots),
    fillings.has(filling),
    filling.picks == fillings.fixed_part(picks)

  claim are_picks(free, filling.slots) and added(free, filling.picks) == picks
  claim texts(filling.slots, filling.repeats, free) == texts(pattern.slots, pattern.repeats, picks)

  prove every at in 0..picks.size {
    text_at(filling.slots, filling.repeats, free, at)
      == text_at(pattern.slots, pattern.repeats, picks, at)
  }
}

// The fillings share out the pattern's names evenly.
pub proof fn shares_names(fillings: Fillings, filling: Filling) {
  require fillings.has(filling)
  claim product(fillings.counts) * ways(filling.slots) == ways(fillings.pattern.slots)

  ways_divide(fillings.pattern.slots, filling.slots, fillings.counts)
}
