import ./model { every_name, parsed }

fn names_of(text: Str) -> Text { every_name(parsed(text)).join(" ") }

test "braces hold choices, which may be empty and count only once" {
  expect names_of(`a/{b|c}_{|x|x}.wav`) == "a/b_.wav a/b_x.wav a/c_.wav a/c_x.wav"
  expect names_of(`{..|a..b}`) == ".. a..b"
}

test "a range is padded to the width of its first number" {
  expect names_of(`{8..11}`) == "8 9 10 11"
  expect names_of(`{008..11}`) == "008 009 010 011"
  expect names_of(`{9..10|09..10}`) == "9 10 09"
}

test "a named list can stand among other choices" {
  var notation = Notation.new()
  notation.define("pets", ["cat", "dog"])
  expect every_name(notation.parse(`{@pets|eel|cat}`)).join(" ") == "cat dog eel"
}

test "the size is exact, however large" {
  expect parsed("").size.decimal() == "1"
  expect parsed(`{000..999}`.repeat(20) + `{a|b|c}`).size.decimal() == "3" + "0".repeat(60)
}

test "spell takes one choice from each slot" {
  expect parsed(`{a|b}_{0..9}`).spell([1, 0, 7]) == "b_7"
}

test "a malformed pattern is refused" {
  expect parsed(`a{b`) fails :unclosed_brace
  expect parsed(`{a{b}}`) fails :unclosed_brace
  expect parsed(`{9..1}`) fails :bad_range("9..1")
  expect parsed(`{0..1000000}`) fails :bad_range("0..1000000")
  expect parsed(`{@pets}`) fails :unknown_list("pets")
}

test "an escaped text stands for itself" (text: Text) {
  name = text + `{{a|b}{` + text
  expect every_name(parsed(escaped(name))) == [name]
}
