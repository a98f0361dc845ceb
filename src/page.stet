// A run of counts, each in as few bytes as the largest of them has needed. That's seldom more than
// two, since a leaf with mixed labels usually splits long before a count reaches 65,536.
//
// The functions in learning's inner loops are inline, for speed, as count_list.stet explains.

pub type Page = short(List<u16>) | medium(List<u32>) | long(List<Size>)

pub fn Page.new(size: Size) -> Page {
  claim result.size() == size and every at in 0..size { result.cell(at) == 0 }

  :short(List.filled(size, u16(0)))
}

pub fn Page.size(self) -> Size {
  match self {
    :short(cells) => cells.size
    :medium(cells) => cells.size
    :long(cells) => cells.size
  }
}

pub spec fn Page.cell(self, at: Int) -> Int {
  opaque

  match self {
    :short(cells) => cells.get(at) else 0
    :medium(cells) => cells.get(at) else 0
    :long(cells) => cells.get(at) else 0
  }
}

pub spec fn Page.held_bytes(self) -> Int {
  opaque

  claim result <= 8 * @size()

  match self {
    :short(cells) => 2 * cells.size
    :medium(cells) => 4 * cells.size
    :long(cells) => 8 * cells.size
  }
}

pub inline fn Page.get(self, at: Int) -> Size {
  claim result == @cell(at)

  match self {
    :short(cells) => cells[at]
    :medium(cells) => cells[at]
    :long(cells) => cells[at]
  }
}

// Fills `counts` with those that begin at `start`.
pub inline fn Page.copy_to(self, start: Int, edit counts: [Size]) {
  claim every at, count in counts { count == @cell(start + at) }

  for at in 0..counts.size { counts[at] = @get(start + at) }
}

pub inline fn Page.add(edit self, at: Int, more: Int) {
  claim 0 <= at < @size() == (old self).size()
  claim every other in 0..@size() {
    @cell(other) == (old self).cell(other) + if other == at { more } else { 0 }
  }

  if edit self is :short(cells) and u16.of(cells[at] + more) is some(sum) {
    cells[at] = sum
  } else {
    @set(at, @get(at) + more)
  }
}

// Widens the page first, if the count wouldn't fit.
fn Page.set(edit self, at: Int, count: Size) {
  claim @size() == (old self).size()
  claim every other in 0..@size() {
    @cell(other) == if other == at { count } else { (old self).cell(other) }
  }

  if self is :short(cells) and count > u16.max_value() {
    self = :medium(cells.map(cell => u32(cell)))
  }

  if self is :medium(cells) and count > u32.max_value() {
    self = :long(cells.map(cell => Size(cell)))
  }

  match edit self {
    :short(cells) => cells[at] = u16(count)
    :medium(cells) => cells[at] = u32(count)
    :long(cells) => cells[at] = count
  }
}

// Adds counts of 0 at the end.
pub fn Page.grow_by(edit self, more: Size) {
  claim @size() == (old self).size() + more
  claim every at in 0..@size() {
    @cell(at) == if at < (old self).size() { (old self).cell(at) } else { 0 }
  }

  match edit self {
    :short(cells) => grow_exactly(edit cells, more, 0)
    :medium(cells) => grow_exactly(edit cells, more, 0)
    :long(cells) => grow_exactly(edit cells, more, 0)
  }
}

// Left to itself, a list would double, and pass its charge.
fn grow_exactly<T: Plain>(edit cells: List<T>, more: Size, zero: T) {
  cells.reserve_exact(more)
  cells.grow_by(more, zero)
}
