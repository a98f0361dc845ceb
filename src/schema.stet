// What a tree's examples look like. This is the one place where outside input is checked, and where
// the names of labels and categories become positions.

import ./envelope { BadSave }
import ./wire { Reader, Writer }

pub data Field { name: Text, kind: Kind }
pub type Kind = numeric | categorical(List<Text>)

pub fn Field.numeric(name: Str) -> Field { Field { name, kind: :numeric } }

pub fn Field.categorical(name: Str, take categories: List<Text>) -> Field {
  Field { name, kind: :categorical(categories) }
}

// One field of an example, as the user gives it.
pub type Value = number(F64) | category(Text)

// A value that has been checked. A number is finite, and a category is its position in its field.
pub type Reading = number(F64) | category(Size)

pub type BadSchema = no_fields | no_labels | no_categories(Text) | repeated_name(Text)

BadSchema is Shown {
  fn text(self) -> Text {
    match self {
      :no_fields => "a tree needs at least one field"
      :no_labels => "a tree needs at least one label"
      :no_categories(field) => "the field {field} has no categories"
      :repeated_name(name) => "{name} is declared twice"
    }
  }
}

pub type BadExample =
  | wrong_size(expected: Size, given: Size)
  | needs_number(field: Text)
  | needs_category(field: Text)
  | not_finite(field: Text)
  | unknown_category(field: Text, category: Text)
  | unknown_label(label: Text)

BadExample is Shown {
  fn text(self) -> Text {
    match self {
      :wrong_size(expected, given) =>
        "expected {expected.with_noun("value", "values")}, not {given}"
      :needs_number(field) => "{field} needs a number"
      :needs_category(field) => "{field} needs a category"
      :not_finite(field) => "{field} isn't a finite number"
      :unknown_category(field, category) => "{category} isn't a category of {field}"
      :unknown_label(label) => "{label} isn't a declared label"
    }
  }
}

pub type BadCategory =
  | unknown_field(field: Text)
  | numeric_field(field: Text)
  | repeated_category(field: Text, category: Text)

BadCategory is Shown {
  fn text(self) -> Text {
    match self {
      :unknown_field(field) => "{field} isn't a declared field"
      :numeric_field(field) => "{field} is numeric, so it has no categories"
      :repeated_category(field, category) => "{category} is already a category of {field}"
    }
  }
}

pub type Schema {
  pub readonly fields: List<Field>,
  pub readonly labels: List<Text>,
  label_positions: Map<Text, Size>,
  category_positions: List<Map<Text, Size>>,  // A numeric field's is empty.
}
  claim not @fields.is_empty() and has_positions(@label_positions, @labels)
  claim @category_positions.size == @fields.size and every at, field in @fields {
    if field.kind is :categorical(names) { has_positions(@category_positions[at], names) }
  }

// Whether the map has just these names, each with its position.
spec fn has_positions(positions: Map<Text, Size>, names: [Text]) -> Bool {
  (every at, name in names { positions.get(name) == at })
    and every name, position in positions { names.get(position) == name }
}

// Whether there's a finite number for each numeric field, and a declared category for each other.
pub spec fn Schema.accepts(self, values: [Value]) -> Bool {
  values.size == @fields.size and every at, field in @fields { field.accepts(values[at]) }
}

spec fn Field.accepts(self, value: Value) -> Bool {
  match value {
    :number(number) => @kind is :numeric and number.is_finite()
    :category(name) => @kind is :categorical(names) and names.has(name)
  }
}

spec fn Field.reads_as(self, value: Value, reading: Reading) -> Bool {
  match reading {
    :number(number) =>
      value is :number(given) and number == given and identical(number, given + 0.0)
    :category(at) =>
      value is :category(name) and @kind is :categorical(names) and names.get(at) == name
  }
}

pub fn Schema.new(take fields: List<Field>, take labels: List<Text>) -> Schema fails BadSchema {
  if fields.is_empty() { fail :no_fields }
  if labels.is_empty() { fail :no_labels }
  _ = positions_of(fields.map(field => field.name))

  var category_positions = List<Map<Text, Size>>()
  for field in fields {
    category_positions.push(match field.kind {
      :numeric => Map()
      :categorical([]) => fail :no_categories(field.name)
      :categorical(categories) => positions_of(categories)
    })
  }

  label_positions = positions_of(labels)
  Schema { fields, labels, label_positions, category_positions }
}

fn positions_of(names: [Text]) -> Map<Text, Size> fails BadSchema {
  claim if succeeds { has_positions(result, names) }

  var positions = Map<Text, Size>()
  for position, name in names {
    if positions.has(name) { fail :repeated_name(name) }
    positions[name] = position
  }

  positions
}

// Whether there's a categorical field of this name, which doesn't have this category yet.
pub spec fn Schema.can_add(self, field: Str, category: Str) -> Bool {
  @fields.first_where(one => one.name == field) is some(found) and found.lacks(category)
}

spec fn Field.lacks(self, category: Str) -> Bool {
  @kind is :categorical(names) and not names.has(category)
}

// Whether these are the declarations from `before`, with one more category at the end of a field.
pub spec fn Schema.has_one_more(self, before: Schema, field: Size) -> Bool {
  @labels == before.labels
    and field < @fields.size == before.fields.size
    and @fields[field].name == before.fields[field].name
    and @fields[field].kind is :categorical(names)
    and before.fields[field].kind is :categorical(earlier)
    and names.size == earlier.size + 1
    and names[..earlier.size] == earlier
    and every at, other in @fields { at == field or identical(other, before.fields[at]) }
}

// Returns the field's position, if this category can be added to it.
pub fn Schema.check_addition(self, field: Str, category: Str) -> Size fails BadCategory {
  claim succeeds == @can_add(field, category)
  claim if succeeds {
    result < @fields.size and @fields[result].name == field and @fields[result].lacks(category)
  }

  at = @fields.find_where(one => one.name == field) else fail :unknown_field(field)
  if @fields[at].kind is :numeric { fail :numeric_field(field) }
  if @category_positions[at].has(category) { fail :repeated_category(field, category) }
  at
}

// Puts the category last in its field, so that the others keep their positions.
pub fn Schema.add_category(edit self, field: Size, category: Str) {
  proved require field < @fields.size and @fields[field].lacks(category)

  claim @has_one_more(old self, field)
  claim @fields[field].kind is :categorical(names) and names.last() == category
  claim every values: List<Value> {
    if (old self).read(values) returns before {
      @read(values) returns after and identical(after, before)
    }
  }

  match edit @fields[field].kind {
    :numeric => panic("the addition was checked")
    :categorical(names) => {
      @category_positions[field][category] = names.size
      names.push(category)
    }
  }
}

pub fn Schema.read_label(self, label: Str) -> Size fails BadExample {
  claim succeeds == @labels.has(label)

  @label_positions.get(label) else fail :unknown_label(label)
}

pub fn Schema.read(self, values: [Value]) -> List<Reading> fails BadExample {
  claim succeeds == @accepts(values)
  claim if succeeds {
    result.size == values.size
      and every at, field in @fields { field.reads_as(values[at], result[at]) }
  }

  if values.size != @fields.size { fail :wrong_size(@fields.size, values.size) }

  // This runs for every example, so the list gets its room all at once. With `List.filled_by`,
  // learning from ten fields took 7% more instructions.
  var readings = List<Reading>()
  readings.reserve_exact(values.size)
  for at, value in values {
    invariant readings.size == at
      and every done, reading in readings { identical(reading, @read_value(done, values[done])) }

    readings.push(@read_value(at, value))
  }

  readings
}

fn Schema.read_value(self, at: Size, value: Value) -> Reading fails BadExample {
  claim succeeds == @fields[at].accepts(value)
  claim if succeeds { @fields[at].reads_as(value, result) }

  field = @fields[at]
  match value {
    :number(number) => {
      if field.kind is not :numeric { fail :needs_category(field.name) }
      if not number.is_finite() { fail :not_finite(field.name) }
      :number(number + 0.0)  // The sum turns -0 into 0, so that equal numbers have equal bits.
    }
    :category(name) => {
      if field.kind is :numeric { fail :needs_number(field.name) }
      :category(@category_positions[at].get(name) else fail :unknown_category(field.name, name))
    }
  }
}

// Writes the list of fields and the list of labels. A field is its name and a list of categories,
// which is empty if it's numeric.
pub fn Schema.save(self, edit out: Writer) {
  out.size(@fields.size)
  for field in @fields {
    out.name(field.name)
    match field.kind {
      :numeric => out.names([])
      :categorical(categories) => out.names(categories)
    }
  }

  out.names(@labels)
}

pub fn Schema.decode(edit input: Reader) -> Schema fails BadSave {
  var fields = List<Field>()
  for _ in 0..input.size() {
    name = input.name()
    categories = input.names()
    fields.push(Field {
      name,
      kind: if categories.is_empty() { :numeric } else { :categorical(categories) },
    })
  }

  labels = input.names()
  Schema(fields, labels) catch _ { fail :damaged }
}
