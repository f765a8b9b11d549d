import sim
import ./census
import ./input
import ./model { Fragment, name_of, printable }
import ./pattern { Pattern }
import ./plain_learn
import ./tally { Survey }
import ./token { Case }

const demo: [u8] = embed "../demo/names.txt"

fn learned_catalog(names: [Text], extra_words: [Text], part_count: Int) -> Catalog {
  survey = Survey { depth: :groups }
  catalog_from(census.of_bytes(names.join("\n"), survey, part_count), :groups, extra_words)
}

fn learned(names: [Text]) -> List<Pattern> {
  catalog = learned_catalog(names, [], 2)
  var notation = copy catalog.notation
  catalog.entries.map(entry => catalog.pattern_of(entry, edit notation).into_owned())
}

fn number_ranges(numbers: [Str]) -> Text {
  learned_texts(numbers.map(number => copy number))[0].trim_chars(ascii_set("\{}"))
}

fn learned_texts(names: [Text]) -> List<Text> { learned(names).map(found => found.text) }

test "a series varies its numbers and languages, a folder its files' words, and a layout all" {
  texts = learned_texts(["vo/cat/hello_01_en.wav", "vo/cat/bye_02_fr.wav", "vo/dog/bark_12_en.wav"])
  expect texts.has(`vo/cat/hello_{00..09}_{@languages}.wav`)
  expect texts.has(`vo/cat/{bye|hello}_{00..09}_{@languages}.wav`)
  expect texts.has(`vo/{cat|dog}/{bark|bye|hello}_{00..19}_{@languages}.wav`)
}

test "ranges go past the known numbers, and keep their padding" {
  expect number_ranges(["1", "6"]) == "0..9"
  expect number_ranges(["9"]) == "0..19"
  expect number_ranges(["03", "40"]) == "00..69"
  expect number_ranges(["007", "5", "998"]) == "0..999|000..999"
}

test "a long number's range has no gaps" {
  expect learned_texts(["tile_004210", "tile_118377"]).has(`tile_{000..179}{000..999}`)
}

test "a long list of words gets one name" {
  names = "a b c d e f g".words().list().flat_map(word => ["x/{word}.dds", "y/{word}.png"])
  texts = learned_texts(names)
  expect texts.has(`x/{@list1}.dds`) and texts.has(`y/{@list1}.png`)
}

test "there's no pattern where nothing can vary" {
  expect learned([]).is_empty() and learned(["_.txt"]).is_empty()
}

fn can_spell(slots: [pattern.Slot], name: Str) -> Bool {
  first = slots.first() else return name.is_empty()
  first.value.any(choice => name.strip_prefix(choice) is some(rest) and can_spell(slots[1..], rest))
}

// Each name starts with a number, so that even one that's alone in its groups has a pattern.
test "every known name fits a learned pattern" (sources: List<List<Fragment>>, odd: Text) {
  unmarked = printable(odd).replace(input.byte_order_mark, "")  // A mark inside a name is refused.
  tails = sources.map(fragments => name_of(fragments)) + [unmarked]
  names = tails.map(tail => copy "7/{tail}".first_bytes(input.max_name_size))
  found = learned(names)
  for name in names { expect found.any(one => can_spell(one.slots, name)) }
}

test "broader patterns open one word, all of a file's words, or the language" {
  expect learned_texts(["ui/OkBUTTON_en.png"]).join(" ")
    == [
      `ui/OkBUTTON_{@all_languages}.png`,
      `ui/{@Words}BUTTON_{@languages}.png`,
      `ui/Ok{@WORDS}_{@languages}.png`,
      `ui/{@Words}{@WORDS}_{@languages}.png`,
      `{@words}/OkBUTTON_{@languages}.png`,
    ].join(" ")
}

test "a manifest that's short enough for a name takes memory in proportion to its size" {
  line = "[" + `"a/b",`.repeat(170) + "]"
  catalog = learned_catalog([line], [], 1)
  expect catalog.entries.sum(entry => catalog.pieces_of(entry).size) <= 100 * line.size
}

fn expect_same_as_plain(names: [Text], extra_words: [Text], part_count: Int) {
  catalog = learned_catalog(names, extra_words, part_count)
  var notation = plain_learn.vocabulary(names, extra_words)
  plain = plain_learn.patterns(names, edit notation)
  expect catalog.entries.map(entry => (catalog.text_of(entry), catalog.size_of(entry)))
    == plain.map(one => (one.text, one.size))

  var lists = List<(Text, List<Text>)>()
  catalog.each_list((name, choices) => lists.push((name, choices)))
  expect lists == notation.lists.map((name, slot) => (copy name, slot.value[..].list()))
}

// Varies a name's tokens and keeps their kinds, so that its variants fall into the same groups.
fn variant_of(fragments: [Fragment]) -> Text {
  texts = fragments.map(fragment => match fragment {
    :lower => "o{Char(u8(97 + Sim.below(9)))}"
    :capitalized => sim.one_of(["Cat", "Dog"])
    :language => sim.one_of(["en", "FR"])
    :number => Sim.below(sim.one_of([10, 100, 10_000])).zero_pad(Sim.below(4))
    else => fragment.text
  })

  texts.join("")
}

type Sources = List<List<Fragment>> where 1 <= it.size <= 4

test "it learns what the plain version does, in the same order" (
  sources: Sources,
  odd: Text,
  parts: u8,
) {
  names = List.filled_by(Sim.below(40), _ => {
    source = sources[Sim.below(sources.size)].first_items(8)
    "{variant_of(source)}{variant_of(sim.one_of([[Fragment.underscore, :lower].list(), [:slash, :number], []]))}"
  })

  extra_words = ["Z_{printable(odd)}"].first_items(odd.size % 2)
  expect_same_as_plain(names.filter(name => not name.is_empty()), extra_words, 1 + parts % 4)
}

// Few words in many cases, so that most names have repeats, and some have more than nine.
fn repetitive_name(size: Int, word_count: Int) -> Text {
  parts = List.filled_by(size, _ => {
    word = sim.one_of([
      "o{Char(u8(97 + Sim.below(word_count)))}",
      "o{Char(u8(97 + Sim.below(word_count)))}",
      "oé",
    ])
    sim.one_of([
      word,
      word,
      word,
      sim.one_of(Case.all).apply(word),
      sim.one_of(["en", "EN", "pt-BR"]),
      "{Sim.below(2000)}",
    ])
  })

  parts.join(sim.one_of(["/", "/", "_", `{`]))
}

test "it learns the ties that the plain version does, in the same order" (
  is_long: Bool,
  has_words: Bool,
  parts: u8,
) {
  names = List.filled_by(if is_long { 3 } else { 60 }, _ => {
    if is_long {
      repetitive_name(60, 14)
    } else {
      "{repetitive_name(1 + Sim.below(2), 9)}/{repetitive_name(1 + Sim.below(2), 9)}.x"
    }
  })

  expect_same_as_plain(names, if has_words { ["McCoy", "oa"] } else { [] }, 1 + parts % 4)
}

fn tied_texts(names: [Text], extra_words: [Text] = []) -> List<Text> {
  catalog = learned_catalog(names, extra_words, 1)
  catalog.entries.filter(entry => catalog.is_tied(entry)).map(entry => catalog.text_of(entry))
}

test "a group of ties has its own pattern, and then opens each tied word and each tied language" {
  names: List<Text> = [
    "en/Elf/hi/ELF_hi_1_en.wav", "en/Imp/hi/BAT_go_9_de.wav", "fr/Orc/hi/ORC_hi_2_fr.wav",
  ]
  expect tied_texts(names, ["troll"]) == [
    `{@1=en|fr}/{@2=Elf|Orc}/{@3=hi}/{@2:upper}_{@3}_{0..9}_{@1}.wav`,
    `{@1=en|fr}/{@2=@Given}/{@3=hi}/{@2:upper}_{@3}_{0..9}_{@1}.wav`,
    `{@1=en|fr}/{@2=@Words}/{@3=hi}/{@2:upper}_{@3}_{0..9}_{@1}.wav`,
    `{@1=en|fr}/{@2=Elf|Orc}/{@3=@given}/{@2:upper}_{@3}_{0..9}_{@1}.wav`,
    `{@1=en|fr}/{@2=Elf|Orc}/{@3=@words}/{@2:upper}_{@3}_{0..9}_{@1}.wav`,
    `{@1=@all_languages}/{@2=Elf|Orc}/{@3=hi}/{@2:upper}_{@3}_{0..9}_{@1}.wav`,
  ]
}

test "one name is enough for a tie, and only a pattern that just spells it is left out" {
  expect tied_texts(["elf/Elf.mesh"], ["elf"])
    == [`{@1=@given}/{@1:title}.mesh`, `{@1=@words}/{@1:title}.mesh`]
}

test "a group of ties has its new lists numbered after the others" {
  names = "a b c d e f g".words().list().map(word => "{word}/{word}.dds") + ["h/i.dds"]
  expect learned_texts(names).has(`{@list1}/{@list2}.dds`)
  expect tied_texts(names)[0] == `{@1=@list3}/{@1}.dds`
}

test "it learns what the plain version does from the demo" {
  expect_same_as_plain(input.parse_names(demo), [], each(1, 3))
}

// A folder's patterns count the words of the file's name, and a layout's count them all.
test "up to 100 words are opened, as in the plain version" {
  (file_words, other_folder) = (each(99, 100, 101), each("a", "b"))
  names = ["a/" + "x_".repeat(file_words), "{other_folder}/" + "y_".repeat(file_words)]
  expect_same_as_plain(names, [], 1)

  texts = learned_texts(names)
  expect texts.any(text => text.starts_with(`a/{@words}`)) == (file_words <= 100)
  expect texts.any(text => text.starts_with(`{@words}/`)) == (file_words < 100)
}
