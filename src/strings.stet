// Many short texts, kept in one block of memory and known by their numbers.

// This many bytes can be read past the end of a padded text, so it's handled a block at a time.
pub const padding = 64

// The text is the first `size` of the bytes, and the rest may hold anything.
pub data Padded { bytes: [u8], size: Size } where size + padding <= bytes.size

pub inline fn Padded.text(self) -> [u8] { @bytes[..@size] }

pub inline fn Padded.part(self, start: Size, end: Size) -> Padded {
  require start <= end <= @size

  Padded { bytes: @bytes[start..], size: end - start }
}

pub type Strings { bytes: List<u8>, starts: List<Size> }

pub fn Strings.new() -> Strings { Strings { bytes: List.filled(padding, u8(0)), starts: [0] } }

pub fn Strings.count(self) -> Size { @starts.size - 1 }

pub inline fn Strings.get(self, id: Int) -> [u8] { @bytes[@starts[id]..@starts[id + 1]] }

// This is for a text that was UTF-8 when it was added.
pub fn Strings.str(self, id: Int) -> Str { @get(id).utf8() else panic("this text is UTF-8") }

pub inline fn Strings.padded(self, id: Int) -> Padded {
  Padded { bytes: @bytes[@starts[id]..], size: @starts[id + 1] - @starts[id] }
}

pub fn Strings.add(edit self, text: [u8]) -> u32 {
  start = @bytes.size - padding
  @bytes.grow_by(text.size, 0)
  @bytes[start..start + text.size].copy_from(text)
  @starts.push(start + text.size)
  u32(@count() - 1)
}

pub fn Strings.list(self) -> List<Text> { List.filled_by(@count(), id => @str(id)) }
