// Why filling every row gives each choice its state.
part of wide

proof fn fills_first_rows(
  wide: Wide,
  catalog: Catalog,
  piece: Piece,
  states: [u32],
  hasher: Hasher,
  start: u32,
  count: Int,
) {
  require wide.holds(catalog, piece),
    every row in wide.rows { wide.is_filled(row, states, hasher, start) }
  require 0 <= count <= wide.rows.size
  claim wide.start_of(count) <= min(states.size, wide.picks.size)
  claim every place in 0..wide.start_of(count) {
    states[place] == hasher.through(start, catalog.text_at(piece, wide.picks[place]))
  }

  if count > 0 {
    fills_first_rows(wide, catalog, piece, states, hasher, start, count - 1)
  }
}
