import ./model { catalog_of, every_name, parsed }

test "patterns are ranked by their exact sizes, and equal ones keep their order" {
  vast = `{0..999}`.repeat(7)
  texts = [vast + `{a|b|c}`, `{a|b}`, vast + `{a|b}`, "", `{c|d}`, "x", vast + `{c|d}`]
  var catalog = catalog_of(texts.map(text => parsed(text)))
  catalog.rank()
  expect catalog.entries.map(entry => catalog.text_of(entry))
    == [3, 5, 1, 4, 2, 6, 0].map(at => copy texts[at])
}

test "ranking keeps each pattern, in the order of a stable sort by size" (
  shapes: List<(u8, Bool)>,
) {
  // With 18 digits a pattern is too large to pack, and some are then too large for an Int.
  texts = shapes.first_items(12).map(((n, is_large)) => {
    `{0..9}`.repeat(if is_large { 18 } else { 0 }) + "\{0..{n % 12}}{n}"
  })

  var catalog = catalog_of(texts.map(text => parsed(text)))
  catalog.rank()
  expect catalog.entries.map(entry => catalog.text_of(entry))
    == texts.sorted_by(text => parsed(text).size.decimal().pad_start(30))
}

test "a pattern of pieces reads back from its text with the same choices" {
  var catalog = Catalog.new(Notation.new())
  words = ["ant", "bee"].map(word => catalog.literal(word).code)
  pieces = [
    catalog.literal(`a{`),
    catalog.inline_slot(words),
    catalog.numbered_list(words),
    catalog.written_slot("8..10"),
  ]

  catalog.replace_patterns(pieces, [Span { start: 0, size: 4 }])
  entry = catalog.entries[0]
  var notation = copy catalog.notation
  pattern = catalog.pattern_of(entry, edit notation)
  expect pattern.text == `a{{{ant|bee}{@list1}{8..10}` and entry.size == 12
  expect pattern.slots.map(slot => copy slot.value)
    == pieces.map(piece => catalog.choices_of(piece))
  expect catalog.parse(`{@list2}`, edit notation) fails :unknown_list("list2")
  expect catalog.parse(`{@list01}`, edit notation) fails :unknown_list("list01")
}

test "a range is split into digits, and keeps its names in order" {
  (text, piece_count) = each(
    (`{000..299}`, 3),
    (`{0..59}`, 2),
    (`{a1|a2|b1|b2}`, 2),
    (`{1..60}`, 1),
    (`{a1|a2|b2|b1}`, 1),
  )
  catalog = catalog_of([parsed(text)])
  pieces = catalog.pieces_of(catalog.entries[0])
  var names: List<Text> = [""]
  for piece in pieces {
    names = names.flat_map(name => catalog.choices_of(piece).map(choice => name + choice))
  }

  expect names == every_name(parsed(text)) and pieces.size == piece_count
}

test "repeats are labeled from left to right, and read back with the same leaders" {
  var catalog = Catalog.new(Notation.new())
  words = ["Ant", "Bee"].map(word => catalog.literal(word).code)
  var pieces: List<Piece> = [
    catalog.inline_slot(words),
    catalog.literal(`{`),
    catalog.literal("cow"),
  ]
  pieces.push(catalog.add_repeat(pieces, Repeat { leader: 2, case: none }))
  pieces.push(catalog.add_repeat(pieces, Repeat { leader: 0, case: :upper }))
  expect [0, 1].map(pick => catalog.texts.str(catalog.choice_id(pieces[4], pick))) == ["ANT", "BEE"]

  catalog.replace_patterns(pieces, [Span { start: 0, size: 5 }])
  var notation = copy catalog.notation
  pattern = catalog.pattern_of(catalog.entries[0], edit notation)
  expect pattern.text == `{@1=Ant|Bee}{{{@2=cow}{@2}{@1:upper}` and catalog.entries[0].size == 2
  expect every_name(pattern.value) == [`Ant{cowcowANT`, `Bee{cowcowBEE`]
}
