// What one core makes of its part of the known names, in a single pass that keeps no copy of them.
//
// A form is a name with markers in place of some of its tokens. The names that differ only in
// their files' words, numbers and languages have one form, and a row each for what's left.
import hint
import masks
import ./hash { Algorithm }
import ./input
import ./interner { Interner }
import ./numbers { Numbers }
import ./state_table { StateTable }
import ./strings { Padded, Strings }
import ./token { each_token, is_slash, marker, stem_size }

// What's wanted from the names. Every line is checked in any case.
pub data Survey {
  algorithm: Algorithm,
  targets: StateTable?,  // Find the names that have these hashes.
  depth: Depth,
}

pub type Depth = hashes | words | groups

// A row has the place of its form's previous row, then its words' ids and then its numbers.
pub data Chain { last_row: u32 = 0, row_count: u32 = 0 }

pub type Tally {
  pub line_count: Int = 0,
  pub has_bad_line: Bool = false,  // It's the last line that was counted.
  pub matches: List<Text> = [],
  pub words: Interner<2>,  // This and the languages leave out what's only in folders.
  pub languages: Interner<2>,
  pub forms: Interner<6>,
  pub chains: List<Chain> = [],  // For each form.
  pub rows: List<u32> = [],
  batch: Batch,
}

// Names that have been split, and whose words and forms are yet to be looked up.
type Batch { forms: Strings, words: Strings, numbers: List<Numbers>, ends: List<(u32, u32)> }

const batch_size = 256

pub fn Tally.new() -> Tally {
  Tally {
    words: Interner.new(),
    languages: Interner.new(),
    forms: Interner.new(),
    batch: Batch { forms: Strings.new(), words: Strings.new(), numbers: [], ends: [] },
  }
}

// The lines are whole, so the last byte is a line feed.
pub simd fn Tally.add_lines(edit self, lines: Padded, survey: Survey) {
  var start: Size = 0
  while start < lines.size {
    line = line_at(lines.bytes[start..])
    name = lines.part(start, start + line.name_size)
    start += line.size
    @line_count += 1
    if not line.is_plain {
      hint.cold_path()
      match input.line_kind(name.text()) {
        :name => {}
        :blank => continue
        :unprintable => {
          @has_bad_line = true
          return
        }
      }
    }

    if survey.depth is not :hashes { @split(name, line) }
    if @batch.ends.size == batch_size { @look_up_batch(survey.depth) }
    if survey.targets is some(targets) and targets.has(survey.algorithm.hash(name.text())) {
      @matches.push(name.text().utf8() else panic("the line was checked"))
    }
  }

  @look_up_batch(survey.depth)
}

inline fn Tally.split(edit self, name: Padded, line: Line) {
  file = name.part(line.file_start, name.size)
  stem = stem_size(file, line.last_dot - line.file_start)

  edit batch = @batch
  batch.forms.append(name.part(0, line.file_start))
  each_token(file.part(0, stem), (kind, text) => {
    batch.forms.append_byte(if kind is :fixed { text.bytes[0] } else { marker(kind) })
    match kind {
      :word(_) => {
        batch.words.append(text)
        batch.words.end_text()
      }
      :number => batch.numbers.push(Numbers.of(text))
      :language => _ = @languages.id_of(text)
      :fixed | :digit_group => {}
    }
  })

  batch.forms.append(file.part(stem, file.size))
  batch.forms.end_text()
  batch.ends.push((u32(batch.words.count()), u32(batch.numbers.size)))
}

fn Tally.look_up_batch(edit self, depth: Depth) {
  forms = @forms.ids_of(@batch.forms)
  words = @words.ids_of(@batch.words)
  @chains.grow_to(@forms.texts.count(), Chain {})
  if depth is :groups { @add_rows(forms, words) }

  @batch.forms.clear()
  @batch.words.clear()
  @batch.numbers.clear()
  @batch.ends.clear()
}

fn Tally.add_rows(edit self, forms: [u32], words: [u32]) {
  var word = 0, number = 0
  for at, (words_end, numbers_end) in @batch.ends {
    edit chain = @chains[forms[at]]
    row = u32(@rows.size)
    @rows.push(chain.last_row)
    chain = Chain { last_row: row, row_count: chain.row_count + 1 }
    for id in words[word..words_end] { @rows.push(id) }
    for seen in @batch.numbers[number..numbers_end] { @rows.push(seen.bits) }
    (word, number) = (words_end, numbers_end)
  }
}

type Line {
  size: Size,
  name_size: Size,  // Without the line's ending.
  file_start: Size,
  last_dot: Int,   // This is negative if there's none.
  is_plain: Bool,  // It's all printable ASCII, and plainly isn't blank.
}

// Measures the first line, which must have a line feed and padding after that.
inline fn line_at(bytes: [u8]) -> Line {
  var at: Size = 0, file_start: Size = 0, last_dot = -1, odd_count = 0
  loop {
    block = bytes[at..at + 64]
    line_feeds = masks.bitmask_x64(k => block[k] == '\n')
    in_line = (line_feeds -% 1) & ~line_feeds
    slashes = masks.bitmask_x64(k => is_slash(block[k])) & in_line
    dots = masks.bitmask_x64(k => block[k] == '.') & in_line
    odd_count += (masks.bitmask_x64(k => block[k] -% ' ' > '~' - ' ') & in_line).count_ones()
    file_start = if slashes != 0 { at + slashes.bit_width() } else { file_start }
    last_dot = if dots != 0 { at + dots.bit_width() - 1 } else { last_dot }
    at += line_feeds.trailing_zeros()
    if line_feeds != 0 { break }
  }

  returns = Int(at > 0 and bytes[at - 1] == '\r')
  is_plain = (odd_count == returns) & (bytes[0] > ' ')
  Line { size: at + 1, name_size: at - returns, file_start, last_dot, is_plain }
}
