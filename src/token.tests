import ./model { Fragment, name_of }
import ./plain_token { Token }
import ./strings { padding }

fn tokenize(name: Str) -> List<Token> {
  bytes = concat([name, [u8('a'); padding]])
  whole = Padded { bytes, size: name.size }
  file_start = name.bytes.find_last_where(byte => is_slash(byte)).map(at => at + 1) else 0
  file = whole.part(file_start, name.size)
  stem_end = file_start + stem_size(file, file.text().find_last('.') else -1)

  var tokens = List<Token>(), at = 0
  for (start, end) in [(0, file_start), (file_start, stem_end)] {
    each_token(whole.part(start, end), (kind, text) => {
      tokens.push(Token { kind, text: name[at..at + text.size], is_in_folder: at < file_start })
      at += text.size
    })
  }

  if at < name.size {
    tokens.push(Token { kind: :fixed, text: name[at..], is_in_folder: false })
  }

  tokens
}

fn marked(name: Str) -> Text {
  tokenize(name)
    .map(token => match token.kind {
      :fixed => "{token.text}"
      :word(_) => "({token.text})"
      :number => "#{token.text}"
      :digit_group => ",{token.text}"
      :language => "<{token.text}>"
    })
    .join("")
}

test "a name splits into words, numbers and languages" {
  expect marked("vo/guard2/alert_03_en.mp3") == "(vo)/(guard)#2/(alert)_#03_<en>.mp3"
  expect marked(`UI\HUDIconBig café`) == `(UI)\(HUD)(Icon)(Big) (café)`
  expect marked("line1234567") == "(line)#1,234,567"
}

test "only a file has an extension, and it isn't a number" {
  expect marked("v1.beta/readme") == "(v)#1.(beta)/(readme)"
  expect marked("movie.001") == "(movie).#001"
}

test "a language ends a file's name or a folder's" {
  expect marked("text/pt-BR/menu.FR.json") == "(text)/<pt-BR>/(menu).<FR>.json"
  expect marked("vo_german/bye_en_us") == "(vo)_<german>/(bye)_<en_us>"
  expect marked("tour_de_force_den_hi.dds") == "(tour)_(de)_(force)_(den)_(hi).dds"
}

test "the tokens make up the name, and each word is in the case that it's given" (name: Text) {
  tokens = tokenize(name)
  expect tokens.map(token => token.text).join("") == name
  for token in tokens {
    if token.kind is :word(case) { expect case.apply(token.text.lower_ascii()) == token.text }
  }
}

fn expect_plain_tokens(name: Str) { expect tokenize(name) == plain_token.tokenize(name) }

test "it splits a name as the plain version does" (fragments: List<Fragment>, odd: Text) {
  for end in 0..=fragments.size { expect_plain_tokens(name_of(fragments[..end])) }
  expect_plain_tokens(odd)
}

test "it knows the same languages as the plain version" {
  letters = "abcdefghijklmnopqrstuvwxyzEN".chars.map(c => "{c}")
  for word in letters.flat_map(a => letters.map(b => a + b)) + languages + ["é", "ţ", "germane"] {
    expect_plain_tokens("x_{word}")
  }
}
