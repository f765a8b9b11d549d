test "unseen languages are tried in capitals only if a known one is written so" {
  expect with_unseen(Set.of<Text>(["EN"])).has("PL")
  small = with_unseen(Set.of<Text>(["pt-BR"]))
  expect small.has("pt-BR") and small.has("pl") and not small.has("PL")
}
