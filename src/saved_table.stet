// Saves rows of counts, and reads them back.

part of count_table

pub fn CountTable.save_rows(self, first: Size, end: Size, edit out: Writer) {
  for at in first * @label_count..end * @label_count { out.size(@cells.get(at)) }
}

// Rows of counts by label that are still in a save's bytes.
pub type SavedTable { pub readonly row_count: Size, pub readonly label_count: Size, cells: Words }
  claim @cells.size() == @row_count * @label_count

pub spec fn SavedTable.cell(self, row: Int, label: Int) -> Int {
  opaque

  claim result >= 0

  @cells.cell(row * @label_count + label)
}

// A label's count in the first few rows.
spec fn SavedTable.total(self, label: Int, rows: Int) -> Int {
  if rows <= 0 { 0 } else { @total(label, rows - 1) + @cell(rows - 1, label) }
}

pub spec fn SavedTable.adds_up_to(self, totals: [Size]) -> Bool {
  @label_count == totals.size
    and every label, total in totals { @total(label, @row_count) == total }
}

// Refuses the rows unless each label's counts add up to its total.
pub fn SavedTable.decode(edit input: Reader, row_count: Size, totals: [Size]) -> SavedTable
    fails BadSave {
  from input

  claim never panics
  claim if succeeds { result.row_count == row_count and result.adds_up_to(totals) }

  label_count = totals.size
  saved = SavedTable { row_count, label_count, cells: input.words(i128(row_count) * label_count) }
  for label, total in totals {
    var counted: i128 = 0
    for row in 0..row_count {
      invariant counted == saved.total(label, row) and 0 <= counted <= row * 0xffff_ffff_ffff_ffff

      counted += saved.get(row, label)
    }

    check(counted == total)
  }

  saved
}

fn SavedTable.get(self, row: Size, label: Size) -> u64 {
  require row < @row_count and label < @label_count

  claim never panics
  claim result == @cell(row, label)

  @cells.get(row * @label_count + label)
}

pub fn SavedTable.row_total(self, row: Size) -> i128 {
  require row < @row_count

  claim never panics

  var total: i128 = 0
  for label in 0..@label_count {
    invariant 0 <= total <= label * 0xffff_ffff_ffff_ffff

    total += @get(row, label)
  }

  total
}

// Any rows beyond the saved ones are empty.
pub fn CountTable.from_saved(saved: SavedTable, row_count: Size) -> CountTable {
  claim result.row_count == row_count and result.label_count == saved.label_count
  claim every row in 0..row_count {
    every label in 0..saved.label_count {
      result.cell(row, label) == if row < saved.row_count { saved.cell(row, label) } else { 0 }
    }
  }

  var cells = CountList(row_count * saved.label_count)
  for at in 0..saved.cells.size() {
    invariant cells.size == row_count * saved.label_count and every other in 0..cells.size {
      cells.cell(other) == if other < at { saved.cells.cell(other) } else { 0 }
    }

    count = Size(saved.cells.get(at))
    if count > 0 { cells.add(at, count) }
  }

  CountTable { row_count, label_count: saved.label_count, cells }
}

// ## For proofs
// The claims on tallies are about the examples that they count, and a save doesn't have those. But
// if each field's rows add up to the same totals, some list of examples has just those counts. It's
// made by lining up the fields' entries.

// Where one example is counted.
pub data Entry { row: Size, label: Size }

// An entry for each example, in order of label.
pub spec fn SavedTable.entries(self) -> [Entry] { @entries_below(@label_count) }

// The labels of examples that have these totals, in order.
pub spec fn labels_in_order(totals: [Size], labels: Size) -> [Size] {
  require labels <= totals.size

  claim every label in result { label < labels }
  claim every label in 0..labels { result.count(one => one == label) == totals[label] }

  if labels == 0 { return [] }
  labels_in_order(totals, labels - 1) + copies(Size(labels - 1), totals[labels - 1])
}

pub proof fn SavedTable.entries_line_up(self, totals: [Size]) {
  require @adds_up_to(totals)

  claim @entries().map(entry => entry.label) == labels_in_order(totals, totals.size)

  prove every labels in 0..=totals.size {
    @entries_below(labels).map(entry => entry.label) == labels_in_order(totals, labels)
  }
}

pub proof fn SavedTable.entries_are_counted(self) {
  claim every entry in @entries() { entry.row < @row_count }
  claim every row in 0..@row_count {
    every label in 0..@label_count {
      @entries().count(entry => entry.row == row and entry.label == label) == @cell(row, label)
    }
  }
}

spec fn SavedTable.entries_below(self, labels: Size) -> [Entry] {
  claim every entry in result { entry.row < @row_count and entry.label < labels }
  claim every row in 0..@row_count {
    every label in 0..labels {
      result.count(entry => entry.row == row and entry.label == label) == @cell(row, label)
    }
  }

  if labels == 0 { return [] }
  @entries_below(labels - 1) + @entries_of(labels - 1, @row_count)
}

spec fn SavedTable.entries_of(self, label: Size, rows: Size) -> [Entry] {
  claim result.size == @total(label, rows)
  claim every entry in result { entry.row < rows and entry.label == label }
  claim every row in 0..rows {
    result.count(entry => entry.row == row and entry.label == label) == @cell(row, label)
  }

  if rows == 0 { return [] }
  @entries_of(label, rows - 1) + copies(Entry { row: rows - 1, label }, @cell(rows - 1, label))
}

spec fn copies<T: Exact>(item: T, times: Int) -> [T] {
  claim result.size == max(times, 0) and every one in result { identical(one, item) }

  if times <= 0 { [] } else { copies(item, times - 1) + [item] }
}
