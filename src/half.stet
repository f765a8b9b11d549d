// One side of a pattern that's been cut in two, as a numbered sequence of hash states.
//
// The prefixes run forward from the hash's seed, and the suffixes run backward from each target.
// The sequence isn't stored, and any stretch of it can be computed by itself. A state's number is
// in mixed radix: its lowest digit picks the starting state, and the others pick a choice in each
// slot, from the outer end of the name toward the cut. A repeat's digit is always 0, and its text
// comes from its leader's digit. Only the prefixes have repeats (see filling.stet).
part proofs/half

import ./hash { Algorithm, advanced, rewound }
import ./hasher { Direction }
import ./pattern {
  Repeat, Slot, are_picks, are_repeats, choice_in, cut_anywhere, in_case, joined, spelled, texts,
  ways, ways_multiply,
}
import ./proofs/division { shifts_quotient }
import ./token { Case }

// The states after the outermost slots are computed once, and are called the base. Neighbors in the
// sequence then differ only in their base state, so a whole run of them is hashed over the same
// text, in vector lanes.
const good_base_size = 1 << 10
const max_base_size = 1 << 20

// Fewer states than this are quicker to hash one at a time.
const min_lanes = 8

pub type Half { pub readonly walk: Walk, base: List<u32>, base_depth: Size, pub readonly size: Int }
  claim @size == min(@walk.starts.size * ways(@walk.slots), Int.max_value())
  claim @walk.is_base(@base, @base_depth)

// What a half hashes. A depth is how many of the slots have been hashed.
pub data Walk {
  algorithm: Algorithm,
  direction: Direction,
  starts: Starts,
  slots: List<Slot>,
  repeats: List<Repeat?>,
} where are_repeats(repeats, slots), direction is :forward or repeats.is_empty()

type Starts = List<u32> where it.size > 0

fn Walk.place(self, depth: Int) -> Int {
  if @direction is :forward { depth } else { @slots.size - 1 - depth }
}

// How many states there are at this depth.
pub spec fn Walk.span(self, depth: Int) -> Int {
  claim result >= 1

  if not 0 < depth <= @slots.size { return @starts.size }
  @span(depth - 1) * @slot(depth - 1).value.size
}

spec fn Walk.slot(self, depth: Int) -> Slot {
  require 0 <= depth < @slots.size

  @slots[if @direction is :forward { depth } else { @slots.size - 1 - depth }]
}

spec fn Walk.pick(self, depth: Int, number: Int) -> Int {
  opaque

  if not 0 <= depth < @slots.size { return 0 }
  number / @span(depth) % @slot(depth).value.size
}

spec fn Walk.state(self, depth: Int, number: Int) -> u32 {
  if not 0 < depth <= @slots.size { return @starts[max(number, 0) % @starts.size] }
  @after(@state(depth - 1, number), @text(depth - 1, number))
}

spec fn Walk.text(self, depth: Int, number: Int) -> [u8] {
  if @repeat_at(depth) is some(repeat) {
    in_case(repeat.case, @choice(repeat.leader, number))
  } else {
    @choice(depth, number)
  }
}

spec fn Walk.choice(self, depth: Int, number: Int) -> [u8] {
  if 0 <= depth < @slots.size { choice_in(@slot(depth), @pick(depth, number)) } else { [] }
}

pub spec fn Walk.after(self, state: u32, text: [u8]) -> u32 {
  if @direction is :forward {
    advanced(@algorithm, state, text)
  } else {
    rewound(@algorithm, state, text)
  }
}

spec fn Walk.is_base(self, base: [u32], depth: Int) -> Bool {
  0 <= depth <= @slots.size
    and base.size == @span(depth)
    and every number, state in base { state == @state(depth, number) }
}

pub spec fn Half.exact_size(self) -> Int { @walk.starts.size * ways(@walk.slots) }

pub spec fn Half.state_at(self, number: Int) -> u32 {
  opaque

  @walk.state(@walk.slots.size, number)
}

pub spec fn Half.picks_at(self, number: Int) -> [Int] {
  count = @walk.slots.size
  range_list(0, count)
    .map(at => @walk.pick(if @walk.direction is :forward { at } else { count - 1 - at }, number))
}

pub spec fn Walk.number_of(self, start: Int, picks: [Int], depth: Int) -> Int {
  if not 0 < depth <= picks.size { return start }
  pick = picks[if @direction is :forward { depth - 1 } else { picks.size - depth }]
  @number_of(start, picks, depth - 1) + pick * @span(depth - 1)
}

// Each start and each way to fill the slots has a number, which has the right state.
pub proof fn has_every_name(half: Half, start: Int, picks: [Int]) {
  spec walk = half.walk
  spec number = walk.number_of(start, picks, picks.size)

  require 0 <= start < walk.starts.size, are_picks(picks, walk.slots)

  claim 0 <= number < half.exact_size()
  claim number % walk.starts.size == start and half.picks_at(number) == picks
  claim half.state_at(number)
    == walk.after(walk.starts[start], spelled(walk.slots, walk.repeats, picks))

  number_has_picks(walk, start, picks, picks.size)
  state_follows_picks(walk, number, picks, picks.size)
  span_is_ways(walk, picks.size)
}

pub fn Half.prefixes(algorithm: Algorithm, slots: [Slot], repeats: [Repeat?] = []) -> Half {
  Half.new(Walk { algorithm, direction: :forward, starts: [algorithm.seed], slots, repeats })
}

pub fn Half.suffixes(algorithm: Algorithm, slots: [Slot], targets: [u32]) -> Half {
  Half.new(Walk { algorithm, direction: :backward, starts: targets, slots, repeats: [] })
}

fn Half.new(take walk: Walk) -> Half {
  claim result.walk == old walk

  size = walk.size_at(walk.slots.size)
  proof span_is_ways(walk, walk.slots.size)
  var base: List<u32> = walk.starts, base_depth: Size = 0
  while base_depth < walk.slots.size {
    larger_size = size_with(base.size, walk.slots[walk.place(base_depth)])
    if larger_size > base.size and (base.size >= good_base_size or larger_size > max_base_size) {
      break
    }

    base = walk.deeper(base, base_depth)
    base_depth += 1
  }

  Half { walk, base, base_depth, size }
}

fn Walk.size_at(self, end: Size) -> Int {
  require end <= @slots.size
  claim result == min(@span(end), Int.max_value())

  var size = Int(@starts.size)
  for depth in 0..end { size = size_with(size, @slots[@place(depth)]) }

  size
}

// The size of a half that has one more slot. It stops at the largest Int, since no budget can pay
// for the states beyond that.
fn size_with(size: Int, slot: Slot) -> Int { size.saturating_mul(slot.value.size) }

fn Walk.deeper(self, base: [u32], depth: Size) -> List<u32> {
  proved require @is_base(base, depth) and depth < @slots.size
  claim @is_base(result, depth + 1)

  var larger = List<u32>()
  if @repeat_at(depth) is some(repeat) {
    larger.extend(base)
    @run_repeat(edit larger, 0, repeat)
    return larger
  }

  for pick, choice in @slots[@place(depth)].value {
    invariant larger.size == pick * base.size

    start = larger.size
    larger.extend(base)
    @run(edit larger[start..], choice)
    prove every number in start..start + base.size {
      larger[number] == @state(depth + 1, number)
    } by {
      adds_digit(self, depth, number - start, pick)
    }
  }

  larger
}

fn Walk.run(self, edit states: [u32], text: Str) {
  claim every i in 0..states.size { states[i] == @after((old states)[i], text.bytes) }

  match @direction {
    :forward if states.size < min_lanes => advance_in_case(@algorithm, edit states, text, none)
    :forward => @algorithm.advance_all(edit states, text)
    :backward => @algorithm.rewind_all(edit states, text)
  }
}

fn Walk.repeat_at(self, depth: Int) -> Repeat? {
  if 0 <= depth < @repeats.size { @repeats[depth] } else { none }
}

// Runs the states from number `first` on over a repeat. They come in stretches that have the same
// pick in its leader.
fn Walk.run_repeat(self, edit states: [u32], first: Int, repeat: Repeat) {
  require @direction is :forward, 0 <= first <= Int.max_value() - states.size
  claim every i in 0..states.size {
    states[i] == @after((old states)[i], in_case(repeat.case, @choice(repeat.leader, first + i)))
  }

  stride = @size_at(repeat.leader)
  choices = @slots[repeat.leader].value
  spec var turn = first / stride
  var done = 0, pick = first / stride % choices.size, left = stride - first % stride
  while done < states.size {
    invariant 0 <= done <= states.size and turn >= 0 and pick == turn % choices.size
    invariant done == states.size
      or (0 < left <= stride and first + done + left == (turn + 1) * stride)
    invariant every i in done..states.size { states[i] == (old states)[i] }
    invariant every i in 0..done {
      states[i] == @after((old states)[i], in_case(repeat.case, @choice(repeat.leader, first + i)))
    }

    count = min(left, states.size - done)
    prove every i in done..done + count { @pick(repeat.leader, first + i) == pick } by {
      pick_in_turn(self, repeat.leader, first + i, stride, turn)
    }

    edit stretch = states[done..done + count]
    if count < min_lanes {
      advance_in_case(@algorithm, edit stretch, choices[pick], repeat.case)
    } else {
      @run(edit stretch, repeat.of(choices[pick]))
    }

    done += count
    spec turn += 1
    (pick, left) = (if pick + 1 < choices.size { pick + 1 } else { 0 }, stride)
  }
}

inline fn advance_in_case(algorithm: Algorithm, edit states: [u32], text: [u8], case: Case?) {
  claim every i in 0..states.size {
    states[i] == advanced(algorithm, (old states)[i], in_case(case, text))
  }

  for edit state in states { state = advanced_in_case(algorithm, state, text, case) }
}

inline fn advanced_in_case(algorithm: Algorithm, start: u32, text: [u8], case: Case?) -> u32 {
  claim result == advanced(algorithm, start, in_case(case, text))

  var state = start
  for at, byte in text {
    invariant state == advanced(algorithm, start, in_case(case, text)[..at])

    state = algorithm.step(state, if case is some(one) { one.byte_at(at, byte) } else { byte })
  }

  state
}

// Computes the states from number `first` on.
pub fn Half.fill(self, first: Int, edit states: [u32]) {
  require 0 <= first <= @size - states.size
  claim every i in 0..states.size { states[i] == @state_at(first + i) }

  var done = 0
  while done < states.size {
    count = min(@base.size - (first + done) % @base.size, states.size - done)
    @fill_run(first + done, edit states[done..done + count])
    done += count
  }
}

// The same for states that differ only in their base state.
fn Half.fill_run(self, first: Int, edit run: [u32]) {
  proved require first >= 0
  claim every i in 0..run.size { run[i] == @state_at(first + i) }

  offset = first % @base.size
  run.copy_from(@base[offset..offset + run.size])
  var digits = first / @base.size
  prove every i in 0..run.size {
    run[i] == @walk.state(@base_depth, first + i)
      and (first + i) / @walk.span(@base_depth) == digits
  } by {
    ignores_higher_digits(@walk, @base_depth, offset + i, digits)
  }

  for depth in @base_depth..@walk.slots.size {
    invariant every i in 0..run.size {
      run[i] == @walk.state(depth, first + i) and (first + i) / @walk.span(depth) == digits
    }

    slot = @walk.slots[@walk.place(depth)]
    prove every i in 0..run.size {
      @walk.pick(depth, first + i) == digits % slot.value.size
        and (first + i) / @walk.span(depth + 1) == digits / slot.value.size
    } by {
      next_digit(@walk, depth, first + i)
    }

    if @walk.repeat_at(depth) is some(repeat) {
      @walk.run_repeat(edit run, first, repeat)
    } else {
      @walk.run(edit run, slot.value[digits % slot.value.size])
    }

    digits /= slot.value.size
  }
}

// Which of the starting states a state came from. For the suffixes, that's a target's position.
pub fn Half.start_of(self, number: Int) -> Int { number % @walk.starts.size }

// Which choices led to a state, in the order that they stand in the name.
pub fn Half.picks_of(self, number: Int) -> List<Int> {
  require number >= 0
  claim result == @picks_at(number)

  var picks = List<Int>(), digits = number / @walk.starts.size
  for depth in 0..@walk.slots.size {
    invariant digits == number / @walk.span(depth) and picks.size == depth
    invariant every at, pick in picks { pick == @walk.pick(at, number) }

    proof next_digit(@walk, depth, number)
    count = @walk.slots[@walk.place(depth)].value.size
    picks.push(digits % count)
    digits /= count
  }

  if @walk.direction is :backward { picks.reverse() }
  picks
}
