// A list of counts that can grow without leaving much memory behind.
//
// An added category makes a row in every active leaf, and suspends some leaves to pay for that. But
// the allocator can seldom reuse what's freed for a list of another size. So the counts are in
// pages of one size, which never move once they're full. A suspended leaf's bins are of other
// sizes, and may lie idle. There's room for that, because a page takes much less than it's charged.
//
// Reading, copying and adding to counts are learning's inner loops, and a call would cost about as
// much as the work. So those functions are inline, here and in page.stet and count_table.stet. The
// compiler inlines some of them unasked, so taking it off one may show nothing. With it off all of
// them, learning from ten fields took 5% more instructions.

import ./page { Page }

const page_bits = 7
const page_size = 1 << page_bits

pub type CountList { pub readonly size: Size, pages: List<Page> }
  claim @size <= page_size * @pages.size < @size + page_size
  claim every at, page in @pages { page.size() == min(page_size, @size - at * page_size) }

pub spec fn CountList.cell(self, at: Int) -> Int {
  opaque

  @pages.get(at / page_size)?.cell(at % page_size) else 0
}

pub spec fn CountList.held_bytes(self) -> Int {
  opaque

  claim result <= 8 * @size

  prove every n in 0..=@pages.size {
    @pages[..n].sum(page => page.held_bytes()) <= 8 * min(page_size * n, @size)
  }

  @pages.sum(page => page.held_bytes())
}

pub fn CountList.new(size: Size) -> CountList {
  claim result.size == size and every at in 0..size { result.cell(at) == 0 }

  var list = CountList { size: 0, pages: [] }
  list.grow_by(size)
  list
}

pub inline fn CountList.get(self, at: Int) -> Size {
  claim 0 <= at < @size and result == @cell(at)

  @pages[at >> page_bits].get(at & (page_size - 1))
}

// Fills `counts` with those that begin at `start`.
pub inline fn CountList.copy_to(self, start: Int, edit counts: [Size]) {
  claim every at, count in counts { count == @cell(start + at) }

  var done = 0
  loop {
    // The counts before `done` are copied, and each pass takes what one page has of the rest.
    invariant 0 <= done <= counts.size and every at in 0..done { counts[at] == @cell(start + at) }
    decreases counts.size - done

    (page, first) = ((start + done) >> page_bits, (start + done) & (page_size - 1))
    end = done + page_size - first
    if end >= counts.size { return @pages[page].copy_to(first, edit counts[done..]) }
    @pages[page].copy_to(first, edit counts[done..end])
    done = end
  }
}

pub inline fn CountList.add(edit self, at: Int, more: Int) {
  claim 0 <= at < @size == old @size
  claim every other in 0..@size {
    @cell(other) == (old self).cell(other) + if other == at { more } else { 0 }
  }

  @pages[at >> page_bits].add(at & (page_size - 1), more)
}

// Adds counts of 0 at the end.
pub fn CountList.grow_by(edit self, more: Size) {
  claim @size == old @size + more
  claim every at in 0..@size {
    @cell(at) == if at < old @size { (old self).cell(at) } else { 0 }
  }

  end = @size + more
  @pages.reserve_exact(end.ceil_div(page_size) - @pages.size)
  while @size < end {
    decreases end - @size

    if @size % page_size == 0 { @pages.push(Page(0)) }
    step = min(end - @size, page_size - @size % page_size)
    @pages[@size / page_size].grow_by(step)
    @size += step
  }
}
