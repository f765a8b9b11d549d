// Lemmas on how the states are numbered.
part of states

proof fn expands_first_pieces(
  hasher: Hasher,
  starts: [u32],
  catalog: Catalog,
  pieces: [Piece],
  start: Int,
  picks: [Int],
  count: Int,
) {
  require 0 <= start < starts.size, picks.size == pieces.size, 0 <= count <= pieces.size
  require every at, pick in picks { 0 <= pick < catalog.count_of(pieces[at]) }
  claim expanded(hasher, starts, catalog, pieces, count)
    .has(hasher.through(starts[start], hashed_text(hasher, catalog, pieces, picks, count)))

  if count > 0 {
    expands_first_pieces(hasher, starts, catalog, pieces, start, picks, count - 1)
    spec at = hasher.place(count - 1, pieces.size)
    spec earlier = hashed_text(hasher, catalog, pieces, picks, count - 1)
    piece_keeps_every_state(
      hasher,
      expanded(hasher, starts, catalog, pieces, count - 1),
      catalog,
      pieces[at],
      hasher.through(starts[start], earlier),
      picks[at],
    )
    through_both(hasher, starts[start], earlier, catalog.text_at(pieces[at], picks[at]))
    spelled_from_front(catalog, pieces, picks, at, pieces.size)
  }
}

spec fn hashed_text(
  hasher: Hasher,
  catalog: Catalog,
  pieces: [Piece],
  picks: [Int],
  count: Int,
) -> [u8] {
  if hasher.direction is :forward {
    spelled(catalog, pieces, picks, 0, count)
  } else {
    spelled(catalog, pieces, picks, pieces.size - count, pieces.size)
  }
}

proof fn spelled_from_front(catalog: Catalog, pieces: [Piece], picks: [Int], first: Int, end: Int) {
  require 0 <= first < end <= pieces.size, picks.size == pieces.size
  claim spelled(catalog, pieces, picks, first, end)
    == catalog.text_at(pieces[first], picks[first])
      + spelled(catalog, pieces, picks, first + 1, end)
  decreases end

  if first + 1 < end { spelled_from_front(catalog, pieces, picks, first, end - 1) }
}

proof fn piece_keeps_every_state(
  hasher: Hasher,
  states: [u32],
  catalog: Catalog,
  piece: Piece,
  state: u32,
  pick: Int,
) {
  require states.has(state), 0 <= pick < catalog.count_of(piece)
  claim through_piece(hasher, states, catalog, piece)
    .has(hasher.through(state, catalog.text_at(piece, pick)))

  if states.find(state) is some(at) {
    spec number = pick * states.size + at
    prove through_piece(hasher, states, catalog, piece)[number]
      == hasher.through(state, catalog.text_at(piece, pick))
  }
}

proof fn through_both(hasher: Hasher, state: u32, first: [u8], second: [u8]) {
  claim hasher.through(hasher.through(state, first), second) == hasher.through(
    state,
    if hasher.direction is :forward { first + second } else { second + first },
  )

  if second.size > 0 {
    through_both(
      hasher,
      state,
      first,
      if hasher.direction is :forward { second[..second.size - 1] } else { second[1..] },
    )
  }
}
