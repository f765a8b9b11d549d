import ./census
import ./model { Fragment, name_of, printable }
import ./tally { Survey }

fn learned(names: [Text]) -> List<Pattern> {
  survey = Survey { algorithm: :fnv1a, targets: none, finds_words: true }
  var notation = vocabulary(census.of_bytes(names.join("\n"), survey, 2))
  patterns(names, edit notation)
}

fn learned_texts(names: [Text]) -> List<Text> { learned(names).map(found => found.text) }

test "a series varies its numbers and languages, a folder its files' words, and a layout all" {
  texts = learned_texts(["vo/cat/hello_01_en.wav", "vo/cat/bye_02_fr.wav", "vo/dog/bark_12_en.wav"])
  expect texts.has(`vo/cat/hello_{00..09}_{@languages}.wav`)
  expect texts.has(`vo/cat/{bye|hello}_{00..09}_{@languages}.wav`)
  expect texts.has(`vo/{cat|dog}/{bark|bye|hello}_{00..19}_{@languages}.wav`)
}

test "ranges go past the known numbers, and keep their padding" {
  expect number_ranges(["1", "6"]).join("|") == "0..9"
  expect number_ranges(["9"]).join("|") == "0..19"
  expect number_ranges(["03", "40"]).join("|") == "00..69"
  expect number_ranges(["007", "5", "998"]).join("|") == "0..999|000..999"
}

test "a long number's range has no gaps" {
  expect learned_texts(["tile_004210", "tile_118377"]).has(`tile_{000..179}{000..999}`)
}

test "a long list of words gets one name" {
  names = "a b c d e f g".words().list().flat_map(word => ["x/{word}.dds", "y/{word}.png"])
  texts = learned_texts(names)
  expect texts.has(`x/{@list1}.dds`) and texts.has(`y/{@list1}.png`)
}

test "there's no pattern where nothing can vary" {
  expect learned([]).is_empty() and learned(["_.txt"]).is_empty()
}

fn can_spell(slots: [pattern.Slot], name: Str) -> Bool {
  first = slots.first() else return name.is_empty()
  first.value.any(choice => name.strip_prefix(choice) is some(rest) and can_spell(slots[1..], rest))
}

// Each name starts with a number, so that even one that's alone in its groups has a pattern.
test "every known name fits a learned pattern" (sources: List<List<Fragment>>, odd: Text) {
  tails = sources.map(fragments => name_of(fragments)) + [printable(odd)]
  names = tails.map(tail => "7/{tail}")
  found = learned(names)
  for name in names { expect found.any(one => can_spell(one.slots, name)) }
}

test "broader patterns open one word, all of a file's words, or the language" {
  expect learned_texts(["ui/OkBUTTON_en.png"]).join(" ")
    == [
      `ui/OkBUTTON_{@all_languages}.png`,
      `ui/{@Words}BUTTON_{@languages}.png`,
      `ui/Ok{@WORDS}_{@languages}.png`,
      `ui/{@Words}{@WORDS}_{@languages}.png`,
      `{@words}/OkBUTTON_{@languages}.png`,
    ].join(" ")
}

test "unseen languages are tried in capitals only if a known one is written so" {
  expect with_unseen(Set.of<Text>(["EN"])).has("PL")
  small = with_unseen(Set.of<Text>(["pt-BR"]))
  expect small.has("pt-BR") and small.has("pl") and not small.has("PL")
}
