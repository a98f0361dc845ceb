import sim

fn counts_of(page: Page) -> List<Size> {
  var counts = List.filled(page.size(), Size(0))
  page.copy_to(0, edit counts)
  counts
}

test "a count goes on past each width, and its neighbors stay as they were" {
  start = each(0, 65_534, 65_535, 65_536, 4_294_967_294, 4_294_967_295, 1 << 55)
  var page = Page(3)
  page.add(0, 7)
  page.add(1, start)
  for more in 1..=3 {
    page.add(1, 1)
    expect counts_of(page) == [7, start + more, 0] and page.get(1) == start + more
  }

  page.add(1, -start)
  page.grow_by(2)
  expect counts_of(page) == [7, 3, 0, 0, 0]
}

test "a page takes the bytes that its largest count needs, and has no spare room" {
  (largest, bytes) = each((65_535, 2), (65_536, 4), (4_294_967_295, 4), (4_294_967_296, 8))
  var page = Page(20)
  page.add(0, largest)
  expect sim.bytes_allocated(() => page.grow_by(3)) == 3 * bytes
}
