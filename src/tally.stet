// What one core makes of its part of the known names, in a single pass that keeps no copy of them.
import hint
import masks
import ./hash { Algorithm }
import ./input
import ./interner { Interner }
import ./state_table { StateTable }
import ./strings { Padded, padding }
import ./token { each_token, is_slash, stem_size }

// What's wanted from the names. Every line is checked in any case.
pub data Survey {
  algorithm: Algorithm,
  targets: StateTable?,  // Find the names that have these hashes.
  finds_words: Bool,
}

// A name's form is its folders as they're written, and then its file's name with a marker in place
// of each word, number and language. So a game has far fewer forms than names.
pub type Tally {
  pub readonly line_count: Int = 0,
  pub readonly has_bad_line: Bool = false,  // It's the last line that was counted.
  pub readonly matches: List<Text> = [],
  pub readonly words: Interner<2>,  // This and the languages leave out what's only in folders.
  pub readonly languages: Interner<2>,
  pub readonly forms: Interner<6>,
}

pub fn Tally.new() -> Tally {
  Tally { words: Interner.new(), languages: Interner.new(), forms: Interner.new() }
}

pub inline fn folders_of(form: Padded) -> Padded {
  form.part(0, form.text().find_last_where(byte => is_slash(byte)).map(at => at + 1) else 0)
}

// The lines are whole, so the last byte is a line feed.
pub simd fn Tally.add_lines(edit self, lines: Padded, survey: Survey) {
  var form = List.filled(lines.size + padding, u8(0)), start: Size = 0
  while start < lines.size {
    line = line_at(lines.bytes[start..])
    name = lines.part(start, start + line.name_size)
    start += line.size
    @line_count += 1
    if not line.is_plain {
      hint.cold_path()
      match input.line_kind(name.text()) {
        :name => {}
        :blank => continue
        :unprintable => {
          @has_bad_line = true
          return
        }
      }
    }

    if survey.finds_words { @add_name(name, line, edit form) }
    if survey.targets is some(targets) and targets.has(survey.algorithm.hash(name.text())) {
      @matches.push(name.text().utf8() else panic("the line was checked"))
    }
  }
}

inline fn Tally.add_name(edit self, name: Padded, line: Line, edit form: [u8]) {
  file = name.part(line.file_start, name.size)
  stem = stem_size(file, line.last_dot - line.file_start)

  var size: Size = 0
  append(edit form, edit size, name.part(0, line.file_start))
  each_token(file.part(0, stem), (kind, text) => {
    form[size] = if kind is :fixed { text.bytes[0] } else { token.marker(kind) }
    size += 1
    match kind {
      :word(_) => _ = @words.id_of(text)
      :language => _ = @languages.id_of(text)
      :fixed | :number | :digit_group => {}
    }
  })

  append(edit form, edit size, file.part(stem, file.size))
  _ = @forms.id_of(Padded { bytes: form, size })
}

// This copies whole blocks, and so writes past the text's end.
inline fn append(edit bytes: [u8], edit size: Size, text: Padded) {
  bytes[size..size + 32].copy_from(text.bytes[..32])
  for at in 32..text.size by 32 {
    bytes[size + at..size + at + 32].copy_from(text.bytes[at..at + 32])
  }

  size += text.size
}

type Line {
  size: Size,
  name_size: Size,  // Without the line's ending.
  file_start: Size,
  last_dot: Int,   // This is negative if there's none.
  is_plain: Bool,  // It's all printable ASCII, and plainly isn't blank.
}

// Measures the first line, which must have a line feed and padding after that.
inline fn line_at(bytes: [u8]) -> Line {
  var at: Size = 0, file_start: Size = 0, last_dot = -1, odd_count = 0
  loop {
    block = bytes[at..at + 64]
    line_feeds = masks.bitmask_x64(k => block[k] == '\n')
    in_line = (line_feeds -% 1) & ~line_feeds
    slashes = masks.bitmask_x64(k => is_slash(block[k])) & in_line
    dots = masks.bitmask_x64(k => block[k] == '.') & in_line
    odd_count += (masks.bitmask_x64(k => block[k] -% ' ' > '~' - ' ') & in_line).count_ones()
    file_start = if slashes != 0 { at + slashes.bit_width() } else { file_start }
    last_dot = if dots != 0 { at + dots.bit_width() - 1 } else { last_dot }
    at += line_feeds.trailing_zeros()
    if line_feeds != 0 { break }
  }

  returns = Int(at > 0 and bytes[at - 1] == '\r')
  is_plain = (odd_count == returns) & (bytes[0] > ' ')
  Line { size: at + 1, name_size: at - returns, file_start, last_dot, is_plain }
}
