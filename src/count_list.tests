import random

test "a paged list holds the counts that a plain list does, across pages of any width" (seed: u8) {
  var rng = random.new(seed), plain = List.filled(each(0, 1, 127, 128, 129, 300), Size(0))
  var paged = CountList(plain.size)
  for _ in 0..8 {
    more = [1, 2, 127, 128, 200][rng.below(5)]
    plain.grow_by(more, 0)
    paged.grow_by(more)

    for _ in 0..5 {
      (at, count) = (rng.below(plain.size), [1, 1, 1, 65_535, 1 << 32][rng.below(5)])
      plain[at] += count
      paged.add(at, count)
    }

    start = rng.below(plain.size)
    var copied = List.filled(1 + rng.below(plain.size - start), Size(9))
    paged.copy_to(start, edit copied)
    expect copied == plain[start..][..copied.size]
  }

  expect List.filled_by(paged.size, at => paged.get(at)) == plain
}

test "a run of counts that ends at the end of the last page can be copied" {
  var paged = CountList(2 * page_size), copied = List.filled(each(1, 128, 129, 256), Size(9))
  paged.add(paged.size - 1, 5)
  paged.copy_to(paged.size - copied.size, edit copied)
  expect copied.sum() == 5 and copied.last() == 5
}
