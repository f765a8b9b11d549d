import ./strings { padding }

// The texts differ in one byte or in their size, on either side of the words that are read at once.
test "it numbers texts as a Map does, whatever follows them" (keys: List<(u8, u8, u8)>) {
  var interner = Interner<2>.new(), model = Map<List<u8>, Int>()
  for (size, place, junk) in keys + keys {
    var text = List.filled(size % 72, u8(0))
    if edit text.get(place % 80) is some(byte) { byte = 1 }
    bytes = text + List.filled(padding, junk)
    id = interner.id_of(Padded { bytes, size: text.size })
    expect id == model.get_or_insert(text, model.size)
  }

  texts = interner.into_texts()
  expect List.filled_by(texts.count(), id => texts.get(id).list()) == model.keys()
}

test "numbers last as the table grows" {
  var texts = Strings.new(), interner = Interner<2>.new()
  for n in 0..1000 { _ = texts.add("text {n}") }
  for _ in 0..2 {
    expect interner.ids_of(texts) == List.filled_by(1000, n => u32(n))
  }
}
