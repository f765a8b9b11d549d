// Lemmas on the digits of a state's number.
part of half

proof fn next_digit(walk: Walk, depth: Int, number: Int) {
  require 0 <= depth < walk.slots.size, number >= 0
  claim walk.pick(depth, number) == number / walk.span(depth) % walk.slot(depth).value.size
  claim number / walk.span(depth + 1) == number / walk.span(depth) / walk.slot(depth).value.size
}

// A stride that stopped at the largest Int is still beyond every number.
proof fn pick_in_turn(walk: Walk, depth: Int, number: Int, stride: Int, turn: Int) {
  require 0 <= depth < walk.slots.size, stride == min(walk.span(depth), Int.max_value())
  require turn >= 0, turn * stride <= number < min((turn + 1) * stride, Int.max_value())
  claim walk.pick(depth, number) == turn % walk.slot(depth).value.size

  prove number / walk.span(depth) == turn
}

proof fn ignores_higher_digits(walk: Walk, depth: Int, number: Int, higher: Int) {
  spec larger = number + higher * walk.span(depth)

  require 0 <= depth <= walk.slots.size, number >= 0, higher >= 0

  claim walk.state(depth, larger) == walk.state(depth, number)
  claim larger % walk.starts.size == number % walk.starts.size
  claim every at in 0..depth { walk.pick(at, larger) == walk.pick(at, number) }

  decreases depth

  if depth == 0 {
    shifts_quotient(number, higher, walk.starts.size)
  } else {
    spec count = walk.slot(depth - 1).value.size
    ignores_higher_digits(walk, depth - 1, number, higher * count)
    shifts_quotient(number, higher * count, walk.span(depth - 1))
    shifts_quotient(number / walk.span(depth - 1), higher, count)
  }
}

proof fn adds_digit(walk: Walk, depth: Int, number: Int, pick: Int) {
  spec larger = number + pick * walk.span(depth)

  require 0 <= depth < walk.slots.size, 0 <= number < walk.span(depth)
  require 0 <= pick < walk.slot(depth).value.size

  claim walk.pick(depth, larger) == pick and 0 <= larger < walk.span(depth + 1)
  claim walk.repeat_at(depth) is not none
    or walk.state(depth + 1, larger)
      == walk.after(walk.state(depth, number), choice_in(walk.slot(depth), pick))

  ignores_higher_digits(walk, depth, number, pick)
}

spec fn has_picks(walk: Walk, number: Int, picks: [Int], depth: Int) -> Bool {
  depth <= picks.size and every at in 0..depth {
    walk.pick(at, number)
      == picks[if walk.direction is :forward { at } else { picks.size - 1 - at }]
  }
}

proof fn number_has_picks(walk: Walk, start: Int, picks: [Int], depth: Int) {
  spec number = walk.number_of(start, picks, depth)

  require 0 <= start < walk.starts.size, are_picks(picks, walk.slots), 0 <= depth <= picks.size

  claim 0 <= number < walk.span(depth) and number % walk.starts.size == start
  claim has_picks(walk, number, picks, depth)

  if depth > 0 {
    spec pick = picks[if walk.direction is :forward { depth - 1 } else { picks.size - depth }]
    number_has_picks(walk, start, picks, depth - 1)
    ignores_higher_digits(walk, depth - 1, walk.number_of(start, picks, depth - 1), pick)
    adds_digit(walk, depth - 1, walk.number_of(start, picks, depth - 1), pick)
  }
}

spec fn hashed_text(walk: Walk, picks: [Int], depth: Int) -> [u8] {
  all = texts(walk.slots, walk.repeats, picks)
  if not 0 <= depth <= all.size { return [] }
  joined(if walk.direction is :forward { all[..depth] } else { all[all.size - depth..] })
}

proof fn state_follows_picks(walk: Walk, number: Int, picks: [Int], depth: Int) {
  require number >= 0,
    picks.size == walk.slots.size,
    depth >= 0,
    has_picks(walk, number, picks, depth)
  claim walk.state(depth, number)
    == walk.after(walk.starts[number % walk.starts.size], hashed_text(walk, picks, depth))

  if depth > 0 {
    spec earlier = hashed_text(walk, picks, depth - 1)
    spec all = texts(walk.slots, walk.repeats, picks)
    spec text = walk.text(depth - 1, number)
    prove text == all[if walk.direction is :forward { depth - 1 } else { all.size - depth }]
    state_follows_picks(walk, number, picks, depth - 1)
    cut_anywhere(all[all.size - depth..], 1)
    after_both(walk, walk.starts[number % walk.starts.size], earlier, text)
  }
}

proof fn after_both(walk: Walk, state: u32, first: [u8], second: [u8]) {
  claim walk.after(walk.after(state, first), second)
    == walk.after(state, if walk.direction is :forward { first + second } else { second + first })

  if second.size > 0 {
    after_both(
      walk,
      state,
      first,
      if walk.direction is :forward { second[..second.size - 1] } else { second[1..] },
    )
  }
}

proof fn span_is_ways(walk: Walk, depth: Int) {
  spec count = walk.slots.size

  require 0 <= depth <= count

  claim walk.span(depth)
    == walk.starts.size * ways(
      if walk.direction is :forward { walk.slots[..depth] } else { walk.slots[count - depth..] }
    )

  if depth > 0 {
    span_is_ways(walk, depth - 1)
    ways_multiply(walk.slots[count - depth..], 1)
  }
}
