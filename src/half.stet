// One side of a pattern that's been cut in two, as a numbered sequence of hash states.
//
// The prefixes run forward from the hash's seed, and the suffixes run backward from each target.
// The sequence isn't stored, and any stretch of it can be computed by itself. A state's number is
// in mixed radix: its lowest digit picks the starting state, and the others pick a choice in each
// slot, from the outer end of the name toward the cut.
import ./hash { Algorithm }
import ./hasher { Direction }
import ./pattern { Slot }

// The states after the outermost slots are computed once, and are called the base. Neighbors in the
// sequence then differ only in their base state, so a whole run of them is hashed over the same
// text, in vector lanes.
const good_base_size = 1 << 10
const max_base_size = 1 << 20

pub type Half {
  algorithm: Algorithm,
  direction: Direction,
  start_count: Size,
  slots: List<Slot>,  // In the order that they're hashed.
  base: List<u32>,
  base_slot_count: Size,
  pub readonly size: Int,
}

pub fn Half.prefixes(algorithm: Algorithm, slots: [Slot]) -> Half {
  Half.new(algorithm, :forward, [algorithm.seed], slots)
}

pub fn Half.suffixes(algorithm: Algorithm, slots: [Slot], targets: [u32]) -> Half {
  Half.new(algorithm, :backward, targets, slots.reversed())
}

fn Half.new(algorithm: Algorithm, direction: Direction, starts: [u32], slots: [Slot]) -> Half {
  var half = Half {
    algorithm,
    direction,
    start_count: starts.size,
    slots,
    base: starts,
    base_slot_count: 0,
    size: starts.size,
  }

  for slot in slots { half.size = size_with(half.size, slot) }
  for slot in slots {
    if half.base.size >= good_base_size or size_with(half.base.size, slot) > max_base_size { break }
    half.add_to_base(slot)
  }

  half
}

// The size of a half that has one more slot. It stops at the largest Int, since no budget can pay
// for the states beyond that.
pub fn size_with(size: Int, slot: Slot) -> Int { size.saturating_mul(slot.value.size) }

fn Half.add_to_base(edit self, slot: Slot) {
  var larger = List<u32>()
  for choice in slot.value {
    start = larger.size
    larger.extend(@base)
    @run(edit larger[start..], choice)
  }

  @base = larger
  @base_slot_count += 1
}

fn Half.run(self, edit states: [u32], text: Str) {
  match @direction {
    :forward => @algorithm.advance_all(edit states, text)
    :backward => @algorithm.rewind_all(edit states, text)
  }
}

// Computes the states from number `first` on.
pub fn Half.fill(self, first: Int, edit states: [u32]) {
  require 0 <= first <= @size - states.size

  var done = 0
  while done < states.size {
    offset = (first + done) % @base.size
    count = min(@base.size - offset, states.size - done)
    edit run = states[done..done + count]
    run.copy_from(@base[offset..offset + count])

    var digits = (first + done) / @base.size
    for slot in @slots[@base_slot_count..] {
      @run(edit run, slot.value[digits % slot.value.size])
      digits /= slot.value.size
    }

    done += count
  }
}

// Which of the starting states a state came from. For the suffixes, that's a target's position.
pub fn Half.start_of(self, number: Int) -> Int { number % @start_count }

// Which choices led to a state, in the order that they stand in the name.
pub fn Half.picks_of(self, number: Int) -> List<Int> {
  var picks = List<Int>(), digits = number / @start_count
  for slot in @slots {
    picks.push(digits % slot.value.size)
    digits /= slot.value.size
  }

  if @direction is :backward { picks.reverse() }
  picks
}
