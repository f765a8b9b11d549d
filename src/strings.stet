// Many short texts, kept in one block of memory and known by their numbers.

// This many bytes can be read past the end of a padded text, so it's handled a block at a time.
pub const padding = 64

// The text is the first `size` of the bytes, and the rest may hold anything.
pub data Padded { bytes: [u8], size: Size } where size + padding <= bytes.size

pub inline fn Padded.text(self) -> [u8] { @bytes[..@size] }

pub inline fn Padded.part(self, start: Size, end: Size) -> Padded {
  require start <= end <= @size

  Padded { bytes: @bytes[start..], size: end - start }
}

// This copies a whole block, and so may write past the text's end.
pub inline fn copy_padded(text: Padded, edit to: [u8]) {
  if text.size <= padding {
    to[..padding].copy_from(text.bytes[..padding])
  } else {
    to[..text.size].copy_from(text.text())
  }
}

// A stretch of some text or list.
pub data Span { start: u32, size: u32 }

pub type Strings {
  bytes: List<u8>,
  used: Size,
  starts: List<Size>,  // The last is where the next text starts.
}

pub fn Strings.new() -> Strings {
  Strings { bytes: List.filled(padding, u8(0)), used: 0, starts: [0] }
}

pub fn Strings.count(self) -> Size { @starts.size - 1 }

pub inline fn Strings.get(self, id: Int) -> [u8] {
  claim result == @text(id)

  @bytes[@starts[id]..@starts[id + 1]]
}

pub spec fn Strings.text(self, id: Int) -> [u8] {
  opaque

  if not 0 <= id < @starts.size - 1 or not @starts[id] <= @starts[id + 1] <= @bytes.size {
    return []
  }

  @bytes[@starts[id]..@starts[id + 1]]
}

// This is for a text that was UTF-8 when it was added.
pub fn Strings.str(self, id: Int) -> Str { @get(id).utf8() else panic("this text is UTF-8") }

pub inline fn Strings.padded(self, id: Int) -> Padded {
  Padded { bytes: @bytes[@starts[id]..], size: @starts[id + 1] - @starts[id] }
}

// All the texts together, and where one of them is in that.
pub fn Strings.whole(self) -> Padded { Padded { bytes: @bytes, size: @used } }

pub inline fn Strings.span(self, id: Int) -> Span {
  Span { start: u32(@starts[id]), size: u32(@starts[id + 1] - @starts[id]) }
}

pub fn Strings.add(edit self, text: [u8]) -> u32 {
  @make_room(text.size)
  @bytes[@used..@used + text.size].copy_from(text)
  @used += text.size
  @end_text()
}

// A text can also be built from parts, and then ended.
pub inline fn Strings.append(edit self, text: Padded) {
  @write(text.size, (edit rest) => {
    copy_padded(text, edit rest)
    text.size
  })
}

// `fill` gets room for the most that it may write and for padding, and returns what it did write.
pub inline fn Strings.write(edit self, most: Size, fill: fn(edit [u8]) -> Size) {
  @make_room(most)
  @used += fill(edit @bytes[@used..])
}

pub inline fn Strings.append_byte(edit self, byte: u8) {
  @make_room(1)
  @bytes[@used] = byte
  @used += 1
}

pub inline fn Strings.append_u32(edit self, number: u32) {
  @make_room(4)
  @bytes.store_le32(@used, number)
  @used += 4
}

pub inline fn Strings.end_text(edit self) -> ignorable u32 {
  @starts.push(@used)
  u32(@count() - 1)
}

inline fn Strings.make_room(edit self, size: Size) {
  if @used + size + padding > @bytes.size { @bytes.grow_by(size + 1024, 0) }
}

pub fn Strings.clear(edit self) {
  @used = 0
  @starts.truncate(1)
}

pub fn Strings.list(self) -> List<Text> { List.filled_by(@count(), id => @str(id)) }
