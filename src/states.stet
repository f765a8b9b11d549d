// Hashes every way to fill a run of pieces.
//
// The states are numbered as a Half's are: the lowest digit picks the starting state, and the
// others pick a choice in each piece, in the order that they're hashed.
part proofs/states

import cpu/simd
import ./catalog { Catalog, Piece }
import ./hash { Algorithm }
import ./hasher { Hasher, advance_each, block_size }
import ./strings { Padded, Span, Strings }
import ./wide { Material, Wide, fills_each_choice }

pub type States {
  pub readonly size: Size = 0,
  pub readonly padded: List<u32> = [],  // A block longer than the states, or more.
  spare: List<u32> = [],
  by_size: List<u32> = [],
}

pub fn States.new() -> States { States {} }

pub fn States.values(self) -> [u32] { @padded[..@size] }

pub fn States.extend(edit self, more: [u32]) {
  claim @size == old @size + more.size <= @padded.size
  claim every i in 0..more.size { @padded[old @size + i] == more[i] }
  claim every i in 0..min(old @size, (old @padded).size) { @padded[i] == (old @padded)[i] }

  @padded.grow_to(@size + more.size + block_size, 0)
  @padded[@size..@size + more.size].copy_from(more)
  @size += more.size
}

pub fn States.restart(edit self, starts: [u32]) {
  @size = 0
  @extend(starts)
}

// Replaces the states with those that they lead to through some of a piece's choices.
pub simd fn States.add_span(
  edit self,
  hasher: Hasher,
  catalog: Catalog,
  piece: Piece,
  picks: Span,
) {
  require @size <= @padded.size

  hasher.specialized(special => {
    if picks.size == 1 {
      @add_literal(special, catalog.choice(piece, picks.start))
    } else {
      @add_slot(special, catalog.texts, catalog.choice_ids(piece)[picks.start..][..picks.size])
    }
  })
}

// Runs each state forward over one text. The texts take turns, with `stride` states in a turn.
pub fn States.run_in_turn(
  edit self,
  algorithm: Algorithm,
  whole: Padded,
  texts: [Span],
  stride: Size,
) {
  round = if stride == 1 {
    copy texts
  } else {
    List.filled_by(texts.size * stride, at => texts[at / stride])
  }

  @restart(advance_each(algorithm, @values(), whole, cycled(round, @size)))
}

// Replaces the states with those that they lead to through each of the texts, with a text in each
// lane. That's quicker than `add_span` if the states are few.
pub fn States.add_in_lanes(edit self, algorithm: Algorithm, whole: Padded, texts: [Span]) {
  stride = @size
  @restart(cycled(@values(), stride * texts.size))
  @run_in_turn(algorithm, whole, texts, stride)
}

// Repeats the items until there are that many.
fn cycled<T: Plain>(take items: List<T>, size: Size) -> List<T> {
  var done = items.size
  items.grow_to(size, items[0])
  while done < size {
    items.copy_items(0, done, min(done, size - done))
    done *= 2
  }

  items
}

// Replaces the states with those that the starts lead to.
pub simd fn States.expand(
  edit self,
  hasher: Hasher,
  starts: [u32],
  material: Material,
  pieces: [Piece],
) {
  claim @size <= @padded.size
  claim @padded[..@size] == expanded(hasher, starts, material.catalog, pieces, pieces.size)

  catalog = material.catalog
  @restart(starts)
  spec var done = 0
  hasher.specialized(special => special.each_place(pieces.size, at => {
    invariant 0 <= done <= pieces.size and at == hasher.place(done, pieces.size)
    invariant @size <= @padded.size
      and @padded[..@size] == expanded(hasher, starts, catalog, pieces, done)

    spec earlier = @padded[..@size]
    count = catalog.choice_count(pieces[at])
    if count == 1 {
      @add_literal(special, catalog.choice(pieces[at], 0))
    } else if @size < block_size / 2 and material.wide(pieces[at]) is some(wide) {
      @add_wide(hasher, wide, catalog, pieces[at])
    } else {
      @add_slot(special, catalog.texts, catalog.choice_ids(pieces[at]))
    }

    prove @size <= @padded.size
      and @padded[..@size] == through_piece(hasher, earlier, catalog, pieces[at])
    spec done += 1
  }))
}

// The states after the first pieces, in the order that they're hashed.
pub spec fn expanded(
  hasher: Hasher,
  starts: [u32],
  catalog: Catalog,
  pieces: [Piece],
  count: Int,
) -> [u32] {
  if not 0 < count <= pieces.size { return starts }
  earlier = expanded(hasher, starts, catalog, pieces, count - 1)
  through_piece(hasher, earlier, catalog, pieces[hasher.place(count - 1, pieces.size)])
}

// Each of the states through the first choice, then each through the second, and so on.
pub spec fn through_piece(hasher: Hasher, states: [u32], catalog: Catalog, piece: Piece) -> [u32] {
  if states.size == 0 { return [] }
  range_list(0, states.size * catalog.count_of(piece)).map(number => {
    hasher.through(states[number % states.size], catalog.text_at(piece, number / states.size))
  })
}

// No name is left out: each start and each way to fill the pieces has its state among those.
pub proof fn expands_every_name(
  hasher: Hasher,
  starts: [u32],
  catalog: Catalog,
  pieces: [Piece],
  start: Int,
  picks: [Int],
) {
  require 0 <= start < starts.size, picks.size == pieces.size
  require every at, pick in picks { 0 <= pick < catalog.count_of(pieces[at]) }
  claim expanded(hasher, starts, catalog, pieces, pieces.size)
    .has(hasher.through(starts[start], spelled(catalog, pieces, picks, 0, pieces.size)))

  expands_first_pieces(hasher, starts, catalog, pieces, start, picks, pieces.size)
}

// The text of the pieces from `first` up to `end`.
pub spec fn spelled(catalog: Catalog, pieces: [Piece], picks: [Int], first: Int, end: Int) -> [u8] {
  decreases end - first

  if not 0 <= first < end <= min(pieces.size, picks.size) { return [] }
  spelled(catalog, pieces, picks, first, end - 1) + catalog.text_at(pieces[end - 1], picks[end - 1])
}

inline fn States.add_literal(edit self, hasher: Hasher, text: [u8]) {
  proved require @size <= @padded.size
  claim @size == old @size and @padded.size == (old @padded).size
  claim every i in 0..@size { @padded[i] == hasher.through((old @padded)[i], text) }

  edit states = @padded[..]
  if @size == 1 {
    states[0] = hasher.run<1>(states, text)[0]
  } else if @size <= 16 {
    row = hasher.run<16>(states, text)
    states[..16].copy_from(row)
  } else {
    for at in 0..@size by block_size {
      invariant every i in 0..states.size {
        states[i] == if i < at { hasher.through((old @padded)[i], text) } else { (old @padded)[i] }
      }

      row = hasher.run<block_size>(states[at..], text)
      states[at..at + block_size].copy_from(row)
    }
  }
}

inline fn States.add_slot(edit self, hasher: Hasher, texts: Strings, ids: [u32]) {
  proved require @size <= @padded.size
  claim @size == old @size * ids.size <= @padded.size
  claim has_slot(@padded, @size, hasher, (old @padded)[..old @size], texts, ids)

  (size, states) = (@size, @padded[..])
  @spare.grow_to(size * ids.size + block_size, 0)
  edit out = @spare[..]
  if size == 1 {
    for pick, id in ids { out[pick] = hasher.run<1>(states, texts.get(id))[0] }
  } else if size <= 16 {
    for pick, id in ids {
      out[pick * size..pick * size + 16].copy_from(hasher.run<16>(states, texts.get(id)))
    }
  } else {
    for pick, id in ids {
      // Every state has been run through the earlier choices.
      invariant has_slot(out, pick * size, hasher, states[..size], texts, ids)

      text = texts.get(id)
      for at in 0..size by block_size {
        invariant has_slot(out, pick * size + min(at, size), hasher, states[..size], texts, ids)

        start = pick * size + at
        out[start..start + block_size].copy_from(hasher.run<block_size>(states[at..], text))
      }
    }
  }

  @size *= ids.size
  swap(edit @padded, edit @spare)
}

// The first `count` of `out` are the states that a slot leads to.
spec fn has_slot(
  out: [u32],
  count: Int,
  hasher: Hasher,
  states: [u32],
  texts: Strings,
  ids: [u32],
) -> Bool {
  count <= out.size and every number in 0..count {
    states.size > 0
      and number / states.size < ids.size
      and out[number]
        == hasher.through(states[number % states.size], texts.text(ids[number / states.size]))
  }
}

// With too few states to fill the lanes, each lane takes a choice.
fn States.add_wide(edit self, hasher: Hasher, wide: Wide, catalog: Catalog, piece: Piece) {
  proved require @size <= @padded.size and wide.holds(catalog, piece)
  claim @size <= @padded.size
  claim @padded[..@size] == through_piece(hasher, (old @padded)[..old @size], catalog, piece)

  spec starts = @padded[..@size]
  count = wide.picks.size
  @spare.grow_to(@size * count + block_size, 0)
  @by_size.grow_to(count + block_size, 0)
  for at, start in @padded[..@size] {
    invariant every number in 0..@size * count {
      number % @size >= at
        or @spare[number]
          == hasher.through(starts[number % @size], catalog.text_at(piece, number / @size))
    }

    wide.fill_all(hasher, start, edit @by_size)
    proof fills_each_choice(wide, catalog, piece, @by_size, hasher, start)
    spec earlier = @spare
    if @size == 1 {
      gather(@by_size, wide.places, edit @spare[..count])
    } else {
      for pick, place in wide.places {
        invariant every number in 0..@size * count {
          @spare[number]
            == if number % @size == at and number / @size < pick {
              hasher.through(start, catalog.text_at(piece, number / @size))
            } else {
              earlier[number]
            }
        }

        @spare[pick * @size + at] = @by_size[place]
      }
    }
  }

  @size *= count
  swap(edit @padded, edit @spare)
}

simd fn gather(from: [u32], places: [u32], edit to: [u32]) {
  require places.size == to.size
  claim every at, place in places { place < from.size and to[at] == from[place] }

  simd.enable_gathers()

  whole = to.size.round_down(16)
  for first in 0..whole by 16 {
    var row = [u32(0); 16]
    for k in 0..16 { row[k] = from[places[first + k]] }
    to[first..first + 16].copy_from(row)
  }

  for at in whole..to.size { to[at] = from[places[at]] }
}

// Names are numbered with the last piece as the lowest digit, which is also how they're hashed
// backward. This converts the number of a state that was hashed forward.
pub fn name_number(catalog: Catalog, pieces: [Piece], forward_number: Int) -> Int {
  var number = 0, digits = forward_number
  for piece in pieces {
    count = catalog.choice_count(piece)
    if count == 1 { continue }
    number = number * count + digits % count
    digits /= count
  }

  number
}
