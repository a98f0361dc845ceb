// A list whose memory is all taken at the start. A List's spare room is lost when it's copied, and
// it then grows by doubling. Here the spare room is made of items, so a copy has it too.

pub type FixedList<T: Plain> { slots: List<T>, pub readonly size: Size }
  claim @size <= @slots.size

// `filler` goes in the slots that aren't in use.
pub fn FixedList.new(capacity: Size, filler: T) -> FixedList<T> {
  FixedList { slots: List.filled(capacity, filler), size: 0 }
}

pub fn FixedList.capacity(self) -> Size { @slots.size }

pub fn FixedList.items(self) -> edit [T] { @slots[..@size] }

pub fn FixedList.insert(edit self, at: Size, item: T) {
  require at <= @size < @capacity()

  claim identical(@items(), (old self).items()[..at] + [item] + (old self).items()[at..])
  claim @capacity() == (old self).capacity()

  @slots.copy_items(at, at + 1, @size - at)
  @slots[at] = item
  @size += 1
}

pub fn FixedList.remove(edit self, at: Size) -> T {
  require at < @size

  claim identical(result, (old self).items()[at])
  claim identical(@items(), (old self).items()[..at] + (old self).items()[at + 1..])
  claim @capacity() == (old self).capacity()

  item = @slots[at]
  @size -= 1
  @slots.copy_items(at + 1, at, @size - at)
  item
}
