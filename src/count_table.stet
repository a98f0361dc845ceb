// Rows of counts by label, in one list that has no spare room.
//
// In this module and those that it stores counts in, code reads one with `get`, and claims name it
// with `cell`.

part saved_table

import ./count_list { CountList }
import ./envelope { BadSave }
import ./wire { Reader, Words, Writer, check }

pub type CountTable {
  pub readonly row_count: Size,
  pub readonly label_count: Size,
  pub readonly cells: CountList,
}
  claim @cells.size == @row_count * @label_count

pub spec fn CountTable.cell(self, row: Int, label: Int) -> Int {
  opaque

  @cells.cell(row * @label_count + label)
}

pub fn CountTable.new(row_count: Size, label_count: Size) -> CountTable {
  claim result.row_count == row_count and result.label_count == label_count
  claim every row in 0..row_count {
    every label in 0..label_count { result.cell(row, label) == 0 }
  }

  CountTable { row_count, label_count, cells: CountList(row_count * label_count) }
}

// This is inline, down to the page, since each attempt to split copies every category's row.
pub inline fn CountTable.copy_row(self, row: Size, edit counts: [Size]) {
  require counts.size == @label_count

  claim every label, count in counts { count == @cell(row, label) }

  @cells.copy_to(row * @label_count, edit counts)
}

pub fn CountTable.add_row_to(self, row: Size, edit counts: [Size]) {
  require counts.size == @label_count

  claim every label, count in counts { count == (old counts)[label] + @cell(row, label) }

  for label in 0..counts.size { counts[label] += @cells.get(row * @label_count + label) }
}

// This is inline, down to the page, since it runs for each field of each example.
pub inline fn CountTable.increment(edit self, at: Size, own: Size) {
  require own < @label_count

  claim at < @row_count
  claim @row_count == old @row_count and @label_count == old @label_count
  claim every row in 0..@row_count {
    every label in 0..@label_count {
      @cell(row, label) == (old self).cell(row, label) + Int(row == at and label == own)
    }
  }

  @cells.add(at * @label_count + own, 1)
}

// Adds an empty row after the others.
pub fn CountTable.add_row(edit self) {
  claim @row_count == old @row_count + 1 and @label_count == old @label_count
  claim every row in 0..@row_count {
    every label in 0..@label_count {
      @cell(row, label) == if row < old @row_count { (old self).cell(row, label) } else { 0 }
    }
  }

  @cells.grow_by(@label_count)
  @row_count += 1
}

// Adds one row's counts to another's, and leaves it empty.
pub fn CountTable.move_row(edit self, source: Size, target: Size) {
  require source != target

  claim @row_count == old @row_count and @label_count == old @label_count
  claim @has_moved(old self, source, target, @label_count)

  for label in 0..@label_count {
    invariant @has_moved(old self, source, target, label)

    moved = @cells.get(source * @label_count + label)
    if moved == 0 { continue }
    @cells.add(source * @label_count + label, -moved)
    @cells.add(target * @label_count + label, moved)
  }
}

// Whether the counts of the first `labels` labels have moved, and nothing else has changed.
pub spec fn CountTable.has_moved(
  self,
  before: CountTable,
  source: Int,
  target: Int,
  labels: Int,
) -> Bool {
  every row in 0..@row_count {
    every label in 0..@label_count {
      moved = if label < labels { before.cell(source, label) } else { 0 }
      @cell(row, label)
        == before.cell(row, label)
          + if row == target { moved } else if row == source { -moved } else { 0 }
    }
  }
}
