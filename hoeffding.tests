fn sailing() -> Tree {
  Tree([Field.numeric("wind"), Field.categorical("sky", ["clear", "rain"])], ["sail", "stay"])
}

fn day(wind: F64, sky: Str) -> List<Value> { [:number(wind), :category(sky)] }

test "a new tree has no prediction and no accuracy" {
  tree = sailing()
  expect tree.predict(day(5.0, "clear")) is none and tree.accuracy() is none
}

test "an example is tested before it's learned" {
  var tree = sailing()
  expect tree.learn(day(5.0, "clear"), "stay") is none
  expect tree.learn(day(5.0, "clear"), "sail")
    == Prediction { label: "stay", votes: 1, examples: 1 }
  expect tree.accuracy() == 0.0

  // The labels are level now, so the one that was declared first wins.
  expect tree.learn(day(5.0, "clear"), "sail")?.label == "sail"
  expect tree.correct == 1 and tree.examples == 3 and tree.accuracy() == 1.0 / 3.0
  expect tree.predict(day(5.0, "clear"))?.confidence() == 2.0 / 3.0
}

test "a refused example changes nothing" {
  var tree = sailing()
  _ = tree.learn(day(5.0, "clear"), "sail")
  before = tree
  expect tree.learn(day(5.0, "clear"), "swim") fails :unknown_label("swim")
  expect tree.learn(day(5.0, "fog"), "sail") fails :unknown_category("sky", "fog")
  expect tree.learn(day(F64.nan(), "rain"), "sail") fails :not_finite("wind")
  expect tree.predict([]) fails :wrong_size(2, 0)
  expect tree == before
}
