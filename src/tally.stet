// What one core makes of its part of the known names, in a single pass that keeps no copy of them.
//
// A form is a name with markers in place of some of its tokens. The names that differ only in
// their files' words, numbers and languages have one form, and a row each for what's left.
import masks
import cpu/simd512
import ./hash { Algorithm }
import ./hasher
import ./input { Problem, max_name_size }
import ./interner { Interner }
import ./numbers { Numbers }
import ./state_table { StateTable }
import ./strings { Padded, Span, Strings, copy_padded }
import ./token { each_token, is_slash, marker, stem_size }

// What's wanted from the names. Every line is checked in any case.
pub data Survey { depth: Depth, targets: Targets? = none }

// The names that have these hashes are to be found.
pub data Targets { algorithm: Algorithm, hashes: StateTable }

pub type Depth = hashes | words | groups

// A row has the place of its form's previous row, then its words' ids, its numbers and its
// languages' ids.
pub data Chain { last_row: u32 = 0, row_count: u32 = 0 }

pub type Tally {
  pub line_count: Int = 0,
  pub name_count: Size = 0,
  pub problem: Problem? = none,  // With the last line that was counted.
  pub matches: List<Text> = [],
  pub words: Interner<2>,  // This and the languages leave out what's only in folders.
  pub languages: Interner<2>,
  pub forms: Interner<6>,
  pub chains: List<Chain> = [],  // For each form.
  pub rows: List<u32> = [],
}

// Names that have been split, and whose words and forms are yet to be looked up.
type Batch {
  names: List<Span> = [],
  forms: Strings,
  words: List<[u64; 2]> = [],
  numbers: List<Numbers> = [],
  languages: List<u32> = [],
  ends: List<(u32, u32, u32)> = [],  // Of each name's words, numbers and languages.
}

const batch_size = 256

pub fn Tally.new() -> Tally {
  Tally { words: Interner.new(), languages: Interner.new(), forms: Interner.new() }
}

// The lines are whole, so the last byte is a line feed.
pub fn Tally.add_lines(edit self, lines: Padded, survey: Survey) {
  var batch = Batch { forms: Strings.new() }, start: Size = 0
  while start < lines.size and @problem is none {
    start = @fill_batch(edit batch, lines, start, survey.depth)
    @name_count += batch.names.size
    if survey.targets is some(targets) { @find_matches(lines, batch.names, targets) }

    forms = @forms.ids_of(batch.forms)
    words = @words.ids_of_keys(batch.words)
    @chains.grow_to(@forms.count(), Chain {})
    if survey.depth is :groups { @add_rows(batch, forms, words) }

    batch.names.clear()
    batch.forms.clear()
    batch.words.clear()
    batch.numbers.clear()
    batch.languages.clear()
    batch.ends.clear()
  }
}

// Returns where the next batch starts.
simd fn Tally.fill_batch(
  edit self,
  edit batch: Batch,
  lines: Padded,
  first: Size,
  depth: Depth,
) -> Size {
  simd512.enable()

  var start = first
  while start < lines.size and batch.names.size < batch_size {
    start += input.marks_size(lines.bytes[start..])
    line = line_at(lines.bytes[start..])
    span = Span { start: u32(start), size: u32(line.name_size) }
    name = lines.part(start, start + line.name_size)
    start += line.size
    @line_count += 1
    if not line.is_plain or line.name_size > max_name_size {
      match input.line_kind(name.text()) {
        :name => {}
        :blank => continue
        :bad(problem) => {
          @problem = problem
          break
        }
      }
    }

    batch.names.push(span)
    if depth is not :hashes { @split(edit batch, name, line) }
  }

  start
}

inline fn Tally.split(edit self, edit batch: Batch, name: Padded, line: Line) {
  file = name.part(line.file_start, name.size)
  stem = stem_size(file, line.last_dot - line.file_start)

  // A form is never longer than its name.
  batch.forms.write(name.size, (edit form) => {
    copy_padded(name.part(0, line.file_start), edit form)
    var size = line.file_start
    each_token(file.part(0, stem), (kind, text) => {
      form[size] = if kind is :fixed { text.bytes[0] } else { marker(kind) }
      size += 1
      match kind {
        :word(_) => batch.words.push(@words.key_of(text))
        :number => batch.numbers.push(Numbers.of(text))
        :language => batch.languages.push(@languages.id_of(text))
        :fixed | :digit_group => {}
      }
    })

    copy_padded(file.part(stem, file.size), edit form[size..])
    size + file.size - stem
  })

  batch.forms.end_text()
  batch.ends.push((u32(batch.words.size), u32(batch.numbers.size), u32(batch.languages.size)))
}

fn Tally.find_matches(edit self, lines: Padded, names: [Span], targets: Targets) {
  for at in targets.hashes.present(hasher.hashes_of(targets.algorithm, lines, names)) {
    name = lines.bytes[names[at].start..names[at].start + names[at].size]
    @matches.push(name.utf8() else panic("the line was checked"))
  }
}

fn Tally.add_rows(edit self, batch: Batch, forms: [u32], words: [u32]) {
  var end = @rows.size, word = 0, number = 0, language = 0
  @rows.grow_by(forms.size + words.size + batch.numbers.size + batch.languages.size, 0)
  for at, (words_end, numbers_end, languages_end) in batch.ends {
    edit chain = @chains[forms[at]]
    @rows[end] = chain.last_row
    chain = Chain { last_row: u32(end), row_count: chain.row_count + 1 }
    end += 1
    while word < words_end { (@rows[end], end, word) = (words[word], end + 1, word + 1) }
    while number < numbers_end {
      (@rows[end], end, number) = (batch.numbers[number].bits, end + 1, number + 1)
    }

    while language < languages_end {
      (@rows[end], end, language) = (batch.languages[language], end + 1, language + 1)
    }
  }
}

type Line {
  size: Size,
  name_size: Size,  // Without the line's ending.
  file_start: Size,
  last_dot: Int,   // This is negative if there's none.
  is_plain: Bool,  // It's all printable ASCII, and plainly isn't blank.
}

// Measures the first line, which must have a line feed and padding after that.
inline fn line_at(bytes: [u8]) -> Line {
  var at: Size = 0, file_start: Size = 0, last_dot = -1, odd_count = 0
  loop {
    block = bytes[at..at + 64]
    line_feeds = masks.bitmask_x64(k => block[k] == '\n')
    in_line = (line_feeds -% 1) & ~line_feeds
    slashes = masks.bitmask_x64(k => is_slash(block[k])) & in_line
    dots = masks.bitmask_x64(k => block[k] == '.') & in_line
    odd_count += (masks.bitmask_x64(k => block[k] -% ' ' > '~' - ' ') & in_line).count_ones()
    file_start = if slashes != 0 { at + slashes.bit_width() } else { file_start }
    last_dot = if dots != 0 { at + dots.bit_width() - 1 } else { last_dot }
    at += line_feeds.trailing_zeros()
    if line_feeds != 0 { break }
  }

  returns = Int(at > 0 and bytes[at - 1] == '\r')
  is_plain = (odd_count == returns) & (bytes[0] > ' ')
  Line { size: at + 1, name_size: at - returns, file_start, last_dot, is_plain }
}
