// The lists of words and languages that any pattern can name, as in `{@words}`.
import parallel
import ./order
import ./pattern { Notation }
import ./strings { Strings }
import ./token { Case }

pub table NamedList | spelling: Str {
  lower_words       | "words"
  capitalized_words | "Words"
  upper_words       | "WORDS"
  lower_given       | "given"
  capitalized_given | "Given"
  upper_given       | "GIVEN"
  languages         | "languages"
  all_languages     | "all_languages"
}

// The known words and the user's together.
pub table word_list(case: Case) -> NamedList {
  :lower       => :lower_words
  :capitalized => :capitalized_words
  :upper       => :upper_words
}

// Just the user's own words.
pub table given_list(case: Case) -> NamedList {
  :lower       => :lower_given
  :capitalized => :capitalized_given
  :upper       => :upper_given
}

// Defines each of the lists that isn't empty.
pub fn notation_for(known_words: Strings, extra_words: [Text], languages: Set<Text>) -> Notation {
  lists = parallel.map(Case.all, case => {
    var words = List.filled_by(known_words.count(), id => case.apply(known_words.str(id)))
    given = distinct(extra_words.map(word => case.apply(word)))
    words.extend(given)
    (distinct(words), given)
  })

  var notation = Notation.new()
  for at, (words, given) in take lists {
    if not words.is_empty() { notation.define(word_list(Case.all[at]).spelling, words) }
    if not given.is_empty() { notation.define(given_list(Case.all[at]).spelling, given) }
  }

  if not languages.is_empty() {
    notation.define(NamedList.languages.spelling, languages.keys().sorted())
  }

  notation.define(NamedList.all_languages.spelling, with_unseen(copy languages))
  notation
}

// Sorts the words, and leaves out those that repeat.
fn distinct(take words: List<Text>) -> List<Text> {
  var sorted =
    order.by_text(words.size, at => words[at].bytes).map(at => replace(edit words[at], ""))
  sorted.dedup()
  sorted
}

// A whole language may be missing from the known names, so this adds the common codes.
fn with_unseen(take languages: Set<Text>) -> List<Text> {
  if languages.any(language => language == language.upper_ascii()) {
    languages.extend(token.language_codes.map(code => code.upper_ascii()))
  }

  languages.extend(token.language_codes)
  languages.keys().sorted()
}
