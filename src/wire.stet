// The pieces that a save's body is made of. Every count, position and number is a word of 8 bytes,
// with the lowest first, so a save doesn't grow as its counts do. A number is its bits. A list or a
// name is its size, and then its items or its UTF-8.

import ./envelope { BadSave }

const word_bytes = 8

pub data Writer { bytes: List<u8> = [] }

pub fn Writer.word(edit self, word: u64) { @bytes.put_le64(word) }

pub fn Writer.size(edit self, size: Size) { @word(u64(size)) }

pub fn Writer.number(edit self, number: F64) { @word(number.bits()) }

// The reader has to know how many there are.
pub fn Writer.counts(edit self, counts: [Size]) {
  for count in counts { @size(count) }
}

pub fn Writer.sized(edit self, bytes: [u8]) {
  @size(bytes.size)
  @bytes.extend(bytes)
}

pub fn Writer.name(edit self, name: Str) { @sized(name) }

pub fn Writer.names(edit self, names: [Text]) {
  @size(names.size)
  for name in names { @name(name) }
}

// Refuses a save that breaks a rule.
pub fn check(holds: Bool) fails BadSave {
  if not holds { fail :damaged }
}

// A list grows only as its items are read, so a size that's merely stated takes no memory.
pub data Reader { rest: [u8] }

fn Reader.bytes(edit self, size: Size) -> [u8] fails BadSave {
  check(size <= @rest.size)
  bytes = @rest[..size]
  @rest = @rest[size..]
  bytes
}

pub fn Reader.word(edit self) -> u64 fails BadSave { @bytes(word_bytes).load_le64(0) }

pub fn Reader.size(edit self, most: Int = Size.largest()) -> Size fails BadSave {
  size = Size.of(@word()) else fail :damaged
  check(size <= most)
  size
}

pub fn Reader.number(edit self) -> F64 fails BadSave { F64.from_bits(@word()) }

// Reads this many counts, which add up to no more than `most`.
pub fn Reader.counts(edit self, size: Size, most: Size) -> List<Size> fails BadSave {
  claim never panics
  claim if succeeds { result.size == size and result.sum() <= most }

  var counts = List<Size>(), left = most
  for done in 0..size {
    invariant counts.size == done
      and counts.sum() + left == most
      and done + @rest.size <= old @rest.size

    count = @size(most: left)
    counts.push(count)
    left -= count
  }

  counts
}

pub fn Reader.sized(edit self) -> [u8] fails BadSave { @bytes(@size()) }

pub fn Reader.name(edit self) -> Text fails BadSave { @sized().utf8() else fail :damaged }

pub fn Reader.names(edit self) -> List<Text> fails BadSave {
  var names = List<Text>()
  for _ in 0..@size() { names.push(@name()) }
  names
}

// Words that are read where they lie, without a copy.
pub type Words { bytes: [u8] }

pub fn Reader.words(edit self, count: i128) -> Words fails BadSave {
  size = Size.of(count) else fail :damaged
  Words { bytes: @bytes(Size.of(size * word_bytes) else fail :damaged) }
}

pub fn Words.size(self) -> Size { @bytes.size / word_bytes }

pub fn Words.get(self, position: Int) -> u64 {
  require 0 <= position < @size()

  claim never panics
  claim result == @cell(position)

  @bytes.load_le64(position * word_bytes)
}

pub spec fn Words.cell(self, position: Int) -> u64 {
  opaque

  if 0 <= position < @size() { @bytes.load_le64(position * word_bytes) } else { 0 }
}
