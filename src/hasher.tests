import ./strings { padding }

test "each kind of hasher takes its algorithm's steps" (
  algorithm: Algorithm,
  start: u32,
  text: List<u8>,
) {
  var forward = [start], backward = [start]
  algorithm.advance_all(edit forward, text)
  algorithm.rewind_all(edit backward, text)
  for (direction, expected) in [(Direction.forward, forward), (Direction.backward, backward)] {
    Hasher.new(algorithm, direction).specialized(hasher => {
      expect hasher.run<1>([start], text) == expected
      expect hasher.run_columns(start, text.map(byte => [byte])) == expected
    })
  }
}

test "names that are hashed side by side get their own hashes" (
  algorithm: Algorithm,
  names: List<List<u8>>,
) {
  var bytes = List<u8>(), spans = List<Span>()
  for name in names.repeat(5) {
    spans.push(Span { start: u32(bytes.size), size: u32(name.size) })
    bytes.extend(name)
  }

  padded = bytes + [u8(0); padding]
  expect hashes_of(algorithm, Padded { bytes: padded, size: bytes.size }, spans)
    == names.repeat(5).map(name => algorithm.hash(name))
}
