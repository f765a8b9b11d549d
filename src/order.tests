fn positions(count: Size) -> List<u32> { List.filled_by(count, at => u32(at)) }

test "numbers are ordered as a stable sort does, however large" (picks: List<(u8, Bool)>) {
  keys = picks.map(((n, is_large)) => if is_large { Int.max_value() - n % 5 } else { Int(n % 5) })
  expect by_number(keys.size, at => keys[at]) == positions(keys.size).sorted_by(at => keys[at])
}

test "texts are ordered as a stable sort does, however alike they start" (
  picks: List<(u8, List<u8>)>,
) {
  texts = picks.map(((n, end)) => List.filled(n % 10, u8(0)) + end)
  expect by_text(texts.size, at => texts[at][..])
    == positions(texts.size).sorted_by(at => texts[at][..])
}
