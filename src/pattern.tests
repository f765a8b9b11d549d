import ./model { every_name, parsed }

fn names_of(text: Str) -> Text { every_name(parsed(text)).join(" ") }

test "braces hold choices, which may be empty and count only once" {
  expect names_of(`a/{b|c}_{|x|x}.wav`) == "a/b_.wav a/b_x.wav a/c_.wav a/c_x.wav"
  expect names_of(`{..|a..b}`) == ".. a..b"
}

test "a range is padded to the width of its first number" {
  expect names_of(`{8..11}`) == "8 9 10 11"
  expect names_of(`{008..11}`) == "008 009 010 011"
  expect names_of(`{9..10|09..10}`) == "9 10 09"
}

test "a named list can stand among other choices" {
  var notation = Notation.new()
  notation.define("pets", ["cat", "dog"])
  expect every_name(notation.parse(`{@pets|eel|cat}`)).join(" ") == "cat dog eel"
}

test "the size is exact, however large" {
  expect parsed("").size.decimal() == "1"
  expect parsed(`{000..999}`.repeat(20) + `{a|b|c}`).size.decimal() == "3" + "0".repeat(60)
}

test "spell takes one choice from each slot" {
  expect parsed(`{a|b}_{0..9}`).spell([1, 0, 7]) == "b_7"
}

test "a malformed pattern is refused" {
  expect parsed(`a{b`) fails :unclosed_brace
  expect parsed(`{a{b}}`) fails :unclosed_brace
  expect parsed(`{9..1}`) fails :bad_range("9..1")
  expect parsed(`{0..1000000}`) fails :bad_range("0..1000000")
  expect parsed(`{@pets}`) fails :unknown_list("pets")
}

test "an escaped text stands for itself" (text: Text) {
  name = text + `{{a|b}{` + text
  expect every_name(parsed(escaped(name))) == [name]
}

test "a repeat has what was chosen at its label, and adds nothing to the size" {
  expect names_of(`{@1=a|b|c}/{@1}.png`) == "a/a.png b/b.png c/c.png"
  expect parsed(`{@1=a|b|c}/{@1}.png`).size.decimal() == "3"
  expect names_of(`{@9=8..9}{@2=|x}{@9}{@2}{@9}`) == "888 8x8x8 999 9x9x9"
  expect names_of(`{@1=a|b}{@2=}{{{@2}`) == `a{ b{`
}

test "a repeat's case changes just the ASCII letters, as a word's does" {
  cases = parsed(`{@1=McCoy|éA|1a|} {@1} {@1:lower} {@1:upper} {@1:title}`)
  expect [0, 1, 2, 3].map(pick => cases.spell([pick, 0, 0, 0, 0, 0, 0, 0, 0]))
    == ["McCoy McCoy mccoy MCCOY Mccoy", "éA éA éa éA éa", "1a 1a 1a 1A 1a", "    "]
}

test "what looks like a tie but doesn't start with @ is still a text" {
  expect names_of(`@1={1=a|1:lower|x@1}`) == "@1=1=a @1=1:lower @1=x@1"
  expect names_of(`{@1=a=b|c:d}{@1}`) == "a=ba=b c:dc:d"
}

test "a label belongs to its own pattern" {
  var notation = Notation.new()
  notation.define("pets", ["cat", "dog"])
  expect every_name(notation.parse(`{@1=@pets}{@1}`)).join(" ") == "catcat dogdog"
  expect every_name(notation.parse(`x{@1=@pets|eel}{@1}`)).join(" ") == "xcatcat xdogdog xeeleel"
  expect notation.parse(`{@1}`) fails :unknown_label(1)
}

test "a malformed tie is refused" {
  expect parsed(`{@1}{@1=a}`) fails :unknown_label(1)
  expect parsed(`{@1=a}{@2:lower}`) fails :unknown_label(2)
  expect parsed(`{@1=a}{@1=a}`) fails :label_given_twice(1)
  for label in ["0", "10", "01", "+1", "x", ""] {
    expect parsed("\{@{label}=a}") fails :bad_label(label)
    expect parsed("\{@1=a}\{@{label}:lower}") fails :bad_label(label)
  }

  expect parsed(`{@1=a}{@10}`) fails :bad_label("10")
  for case in ["Lower", "capitalized", "lower:upper", ""] {
    expect parsed("\{@1=a}\{@1:{case}}") fails :bad_case(case)
  }

  for slot in [`{@1|b}`, `{b|@1}`, `{@1:upper|}`, `{@2=b|@1}`, `{@2=@1}`] {
    expect parsed(`{@1=a}` + slot) fails :repeat_among_choices(1)
  }

  expect parsed(`{a|@1=b}`) fails :label_among_choices(1)
}
