fn weather() -> Schema {
  Schema([Field.numeric("wind"), Field.categorical("sky", ["clear", "rain"])], ["sail", "stay"])
}

test "names are read as their positions" {
  expect weather().read([:number(4.5), :category("rain")]) == [:number(4.5), :category(1)]
  expect weather().read_label("sail") == 0 and weather().read_label("stay") == 1
}

test "an example that doesn't fit the fields is refused" {
  schema = weather()
  expect schema.read([:number(1.0)]) fails :wrong_size(2, 1)
  expect schema.read([:category("rain"), :category("rain")]) fails :needs_number("wind")
  expect schema.read([:number(1.0), :number(1.0)]) fails :needs_category("sky")
  expect schema.read([:number(1.0), :category("fog")]) fails :unknown_category("sky", "fog")
  expect schema.read_label("swim") fails :unknown_label("swim")
}

test "a number has to be finite" {
  number = each(F64.nan(), F64.infinity(), -F64.infinity())
  expect weather().read([:number(number), :category("rain")]) fails :not_finite("wind")
}

test "negative zero is read as zero" {
  expect weather().read([:number(-0.0), :category("rain")])[0] is :number(zero) and zero.bits() == 0
}

test "a declaration can't be empty or repeat a name" {
  wind = Field.numeric("wind")
  expect Schema([], ["a"]) fails :no_fields
  expect Schema([wind], []) fails :no_labels
  expect Schema([Field.categorical("sky", [])], ["a"]) fails :no_categories("sky")
  expect Schema([wind, wind], ["a"]) fails :repeated_name("wind")
  expect Schema([wind], ["a", "b", "a"]) fails :repeated_name("a")
  expect Schema([Field.categorical("sky", ["fog", "fog"])], ["a"]) fails :repeated_name("fog")
}

test "an added category is read as if it had been declared last" {
  var schema = weather()
  schema.add_category(schema.check_addition("sky", "fog"), "fog")
  expect schema.read([:number(4.5), :category("fog")]) == [:number(4.5), :category(2)]
  expect schema == Schema(
    [Field.numeric("wind"), Field.categorical("sky", ["clear", "rain", "fog"])],
    ["sail", "stay"],
  )
}

test "only a categorical field can be given a category, and only one that it lacks" {
  schema = weather()
  expect schema.check_addition("Sky", "fog") fails :unknown_field("Sky")
  expect schema.check_addition("wind", "fog") fails :numeric_field("wind")
  expect schema.check_addition("sky", "rain") fails :repeated_category("sky", "rain")
  expect schema.check_addition("sky", each("Rain", "rain ", "sky", "sail", "")) == 1
}
