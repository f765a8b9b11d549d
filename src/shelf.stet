// What was seen in some groups of names. A game has tens of thousands of groups, so they're kept
// together on shelves, each of which one core fills.
import sorted/numbers as vector_sort
import ./numbers { Numbers }

// A group has a set of words for each of its form's markers for a word, and the Numbers for each
// marker for a number. Each of its series has one word or Numbers for each of those markers.
pub data Group {
  first_set: Size,
  word_count: Size,
  first_number: Size,
  number_count: Size,
  first_series: Size,
  series_count: Size,
  first_value: Size,
}

pub type Shelf {
  pub readonly groups: List<Group> = [],
  words: List<u32> = [],
  set_starts: List<Size> = [0],
  numbers: List<Numbers> = [],
  series_values: List<u32> = [],
  first_seen: List<Int> = [],
}

pub data Series {
  words: [u32],
  numbers: [u32],   // The bits of each Numbers.
  first_seen: Int,  // This grows with the line of its first name.
}

pub fn Shelf.new() -> Shelf { Shelf {} }

pub inline fn Shelf.words_of(self, group: Group, column: Size) -> [u32] {
  @words[@set_starts[group.first_set + column]..@set_starts[group.first_set + column + 1]]
}

pub inline fn Shelf.numbers_of(self, group: Group) -> [Numbers] {
  @numbers[group.first_number..group.first_number + group.number_count]
}

pub inline fn Shelf.series_of(self, group: Group, at: Size) -> Series {
  values = @series_values[group.first_value + at * (group.word_count + group.number_count)..]
  Series {
    words: values[..group.word_count],
    numbers: values[group.word_count..group.word_count + group.number_count],
    first_seen: @first_seen[group.first_series + at],
  }
}

// What's added from here on belongs to the new group.
pub fn Shelf.start_group(edit self) {
  @groups.push(Group {
    first_set: @set_starts.size - 1,
    word_count: 0,
    first_number: @numbers.size,
    number_count: 0,
    first_series: @first_seen.size,
    series_count: 0,
    first_value: @series_values.size,
  })
}

// This sorts the words, and leaves out those that repeat.
pub fn Shelf.add_words(edit self, edit words: List<u32>) {
  if words.size > 1 {
    vector_sort.sort_u32s(edit words)
    words.dedup()
  }

  @words.extend(words)
  @set_starts.push(@words.size)
  @groups[@groups.size - 1].word_count += 1
}

pub fn Shelf.add_numbers(edit self, numbers: Numbers) {
  @numbers.push(numbers)
  @groups[@groups.size - 1].number_count += 1
}

pub fn Shelf.add_series(edit self, values: [u32], first_seen: [Int]) {
  @series_values.extend(values)
  @first_seen.extend(first_seen)
  @groups[@groups.size - 1].series_count += first_seen.size
}
