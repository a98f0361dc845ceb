import sim

import ./charge { category_charge, leaf_charge }
import ./schema { Field }

const doubt = 1e-7

// Each example is a wind speed, a sky and a label.
fn tallies_of(examples: [(F64, Size, Size)], times: Size) -> Tallies {
  fields: List<Field> = [Field.numeric("wind"), Field.categorical("sky", ["sun", "fog", "rain"])]
  var tallies = Tallies(Schema(fields, ["sail", "stay", "swim"]), 8)
  for _ in 0..times {
    for (wind, sky, label) in examples { tallies.add([:number(wind), :category(sky)], label) }
  }

  tallies
}

test "a clear winner splits as soon as it leads by more than the bound" {
  // The wind tells one bit and the sky none. The bound is 1.004 at 8 examples, and 0.898 at 10.
  examples = [(5.0, Size(0), Size(0)), (25.0, 0, 1)]
  expect tallies_of(examples, 4).justified_split(doubt, 0.05) is none
  expect tallies_of(examples, 5).justified_split(doubt, 0.05) is some(split)
    and split.question == Question { field: 0, test: :at_most(15.0) }
    and split.yes == [5, 0, 0]
    and split.no == [0, 5, 0]
}

test "a category is asked about against all the others" {
  tallies = tallies_of([(5.0, 0, 0), (5.0, 1, 1), (5.0, 2, 0)], 50)
  expect tallies.justified_split(doubt, 0.05) is some(split)
    and split.question == Question { field: 1, test: :equals(1) }
    and split.yes == [0, 50, 0]
    and split.no == [100, 0, 0]
}

test "two fields that are as good as each other wait for the tie limit" {
  examples = [(5.0, Size(0), Size(0)), (25.0, 2, 1)]
  expect tallies_of(examples, 1611).justified_split(doubt, 0.05) is none
  expect tallies_of(examples, 1612).justified_split(doubt, 0.05)?.question.field == 0
  expect tallies_of(examples, 1612).justified_split(doubt, 0.0) is none
}

test "examples that share a label never split, whatever the tie limit" {
  expect tallies_of([(5.0, 0, 1), (25.0, 2, 1)], 5000).justified_split(0.5, 100.0) is none
}

test "examples that no question divides never split" {
  expect tallies_of([(5.0, 0, 0), (5.0, 0, 1)], 5000).justified_split(0.5, 100.0) is none
}

fn names(count: Size) -> List<Text> { List.filled_by(count, n => "{n}") }

test "tallies at their widest come to about their charge, and ask for no more as they fill" {
  (bins, label_count, categories) = (each(2, 5, 32, 100), each(1, 3, 40), each(1, 300))
  fields: List<Field> = [Field.numeric("x"), Field.categorical("c", names(categories))]
  schema = Schema(fields, names(label_count))
  var made: Tallies? = none
  asked = sim.bytes_allocated(() => made = Tallies(schema, BinLimit(bins)))

  // Each count in a row takes 2 bytes for now, but is charged for 8. A quarter more is for the
  // allocator's rounding, which checks/memory.stet measures. A full page of 128 is never rounded,
  // so its quarter pays for its header.
  tables = [(bins + 1) * label_count, categories * label_count]
  at_widest = asked + tables.sum(counts => 6 * counts - 32 * ((counts - 1) / 128))
  expect asked <= at_widest
  spare = leaf_charge(schema, BinLimit(bins)) - at_widest * 5 / 4
  expect 0 <= spare < 400

  edit tallies = made else panic("the tallies were made")
  for n in 0..300 {
    example: List<Reading> = [:number(F64(n)), :category(n % categories)]
    expect sim.bytes_allocated(() => tallies.add(example, n % label_count)) == 0
  }
}

test "a copy of full tallies stays within what it's charged when it counts a new number" {
  schema = Schema([Field.numeric("x")], ["a", "b"])
  var original = Tallies(schema, 32), copied: Tallies? = none
  for n in 0..32 { original.add([:number(F64(n))], 0) }

  asked = sim.bytes_allocated(() => {
    copied = copy original
    if edit copied is some(tallies) { tallies.add([:number(99.0)], 0) }
  })

  expect asked * 5 / 4 <= leaf_charge(schema, 32)
  expect original.counts == [32, 0] and copied?.counts == [33, 0]
}

test "a copy stays within its charge as it fills, however full the tallies were" {
  (bins, label_count) = (BinLimit(each(2, 3, 5, 32, 33, 100)), each(1, 3))
  copied_at = each(0..=bins + 1)
  fields: List<Field> = [Field.numeric("x"), Field.categorical("c", names(3)), Field.numeric("y")]
  schema = Schema(fields, names(label_count))
  examples = List.filled_by(2 * bins + 2, n => {
    [Reading.number(F64(n)), :category(n % 3), :number(F64(n / 2))]
  })

  var original = Tallies(schema, bins), copied: Tallies? = none
  for example in examples[..copied_at] { original.add(example, 0) }

  // When a list grows, only the difference is counted. So this is all that the copy ends up with.
  asked = sim.bytes_allocated(() => {
    copied = copy original
    edit tallies = copied else panic("the tallies were copied")
    for example in examples[copied_at..] { tallies.add(example, 0) }
  })

  expect asked * 5 / 4 <= leaf_charge(schema, bins)
  expect original.counts.sum() == copied_at and copied?.counts.sum() == examples.size
}

fn shops(count: Size, label_count: Size) -> Schema {
  Schema([Field.numeric("x"), Field.categorical("shop", names(count))], names(label_count))
}

test "tallies that are given a category are those that had it from the start" {
  var late = Tallies(shops(2, 3), 4), early = Tallies(shops(3, 3), 4)
  for n in 0..60 {
    if n == 30 { late.add_category(1) }
    example: List<Reading> = [:number(F64(n)), :category(n % if n < 30 { 2 } else { 3 })]
    late.add(example, n % 3)
    early.add(example, n % 3)
  }

  expect late == early
}

test "a category asks for just its row, and is charged as if it had been declared" {
  (count, label_count) = (each(1, 2, 126, 300), each(1, 3, 40))
  first = shops(count, label_count)
  var tallies = Tallies(first, 4)
  for added in 1..=5 {
    // A row that starts a page needs its header too, and no list takes less than 16 bytes.
    expect sim.bytes_allocated(() => tallies.add_category(1)) <= 2 * label_count + 32 + 16
    expect leaf_charge(first, 4) + added * category_charge(first)
      == leaf_charge(shops(count + added, label_count), 4)
  }
}
