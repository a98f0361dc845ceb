// What goes around a saved tree, so that it can be recognized and any damage to it shows:
//
//     mark      the 8 bytes "HoefTree"
//     format    8 bytes
//     size      8 bytes, that of the whole save
//     body      as the format has it
//     check     4 bytes, the CRC-32 of all that comes before
//
// Numbers have their lowest byte first. Every later format has to keep this envelope, since that's
// how this version tells a newer save from a damaged one.

import crc

pub type BadSave = not_a_tree | newer_format(u64) | damaged

BadSave is Shown {
  fn text(self) -> Text {
    match self {
      :not_a_tree => "this isn't a saved tree"
      :newer_format(format) =>
        "this tree was saved in format {format}, and this version reads up to {latest_format}"
      :damaged => "this saved tree is damaged"
    }
  }
}

const mark = "HoefTree"
const latest_format = 1
const format_at = 8
const size_at = 16
const body_at = 24
const check_bytes = 4

// Returns the start of a save. Add the body to it, and then call `seal`.
pub fn unsealed() -> List<u8> {
  var save = copy mark.bytes
  save.put_le64(latest_format)
  save.put_le64(0)
  save
}

pub fn seal(edit save: List<u8>) {
  require save.size >= body_at

  claim is_intact(save)

  save.store_le64(size_at, u64(save.size + check_bytes))
  save.put_le32(crc.crc32(0, save))
}

pub fn body_of(save: [u8]) -> [u8] fails BadSave {
  claim if succeeds { is_intact(save) }

  if not save.starts_with(mark) { fail :not_a_tree }

  end = save.size - check_bytes
  if end < body_at or save.load_le64(size_at) != u64(save.size) { fail :damaged }
  if save.load_le32(end) != crc.crc32(0, save[..end]) { fail :damaged }

  format = save.load_le64(format_at)
  if format > latest_format { fail :newer_format(format) }
  if format == 0 { fail :damaged }
  save[body_at..end]
}

// Whether a save has the size that it states, and passes its check.
pub spec fn is_intact(save: [u8]) -> Bool {
  save.size >= 28
    and save.load_le64(16) == save.size
    and save.load_le32(save.size - 4) == crc.crc32_of(0, save[..save.size - 4])
}

// Whether it's the save cut short, or with more after its end, or with one byte changed.
pub spec fn is_spoiled(spoiled: [u8], save: [u8]) -> Bool {
  if spoiled.size != save.size {
    return spoiled.is_prefix_of(save) or save.is_prefix_of(spoiled)
  }

  any at in 0..save.size {
    spoiled[at] != save[at] and spoiled == save.with_item_at(at, spoiled[at])
  }
}

pub proof fn spoiling_shows(spoiled: [u8], save: [u8]) {
  require is_intact(save) and is_spoiled(spoiled, save)

  claim not is_intact(spoiled)

  if spoiled.size == save.size {
    spec end = save.size - 4
    prove every at in 0..save.size {
      if spoiled[at] != save[at] and spoiled == save.with_item_at(at, spoiled[at]) {
        not is_intact(spoiled)
      }
    } by {
      if at < end { crc.crc32_shows_change(0, save[..end], at, spoiled[at]) }
    }
  }
}
