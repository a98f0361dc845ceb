// Reads saved rows of counts back.

part of count_table

// Rows of counts by label that are still in a save's bytes.
pub type SavedTable { pub readonly row_count: Size, pub readonly label_count: Size, cells: Words }

// Refuses the rows unless each label's counts add up to its total.
pub fn SavedTable.read(edit input: Reader, row_count: Size, totals: [Size]) -> SavedTable
    fails BadSave {
  from input

  label_count = totals.size
  saved = SavedTable { row_count, label_count, cells: input.words(i128(row_count) * label_count) }
  for label, total in totals {
    var counted: i128 = 0
    for row in 0..row_count { counted += saved.count(row, label) }
    check(counted == total)
  }

  saved
}

pub fn SavedTable.count(self, row: Size, label: Size) -> u64 {
  @cells.at(row * @label_count + label)
}

pub fn SavedTable.row_total(self, row: Size) -> i128 {
  var total: i128 = 0
  for label in 0..@label_count { total += @count(row, label) }
  total
}

// Any rows beyond the saved ones are empty.
pub fn CountTable.restore(saved: SavedTable, row_count: Size) -> CountTable {
  var cells = zeros(row_count * saved.label_count)
  for at in 0..saved.cells.size() { cells[at] = Size(saved.cells.at(at)) }
  CountTable { row_count, label_count: saved.label_count, cells }
}
