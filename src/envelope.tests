fn sealed(body: [u8], format: u64 = 1) -> List<u8> {
  var save = unsealed()
  save.store_le64(format_at, format)
  save.extend(body)
  seal(edit save)
  save
}

test "a body comes back out of its envelope" (body: List<u8>) {
  expect body_of(sealed(body)) == body
}

test "bytes without the mark aren't a saved tree" {
  expect body_of(each("", "Hoef", "hello, this is not a tree")) fails :not_a_tree
}

test "a save that's cut short, or goes on after its end, is damaged" (body: List<u8>, extra: u8) {
  save = sealed(body)
  for size in mark.size..save.size { expect body_of(save[..size]) fails :damaged }
  expect body_of(save + [extra]) fails :damaged
}

test "a save with any byte changed after its mark is damaged, even in the format number" {
  save = sealed("a body")
  for at in 0..save.size {
    for flipped in 1..256 {
      var changed = copy save
      changed[at] ^= u8(flipped)
      if at < mark.size {
        expect body_of(changed) fails :not_a_tree
      } else {
        expect body_of(changed) fails :damaged
      }
    }
  }
}

test "an intact save in a later format is newer, and there never was a format 0" {
  expect body_of(sealed("a body", 2)) fails :newer_format(2)
  expect body_of(sealed("a body", 0)) fails :damaged
}
