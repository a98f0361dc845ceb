import ./question { Test }
import ./shape { Place }

// Each split is a node, its leaf's number, a field and a test. There's a list of votes for each
// leaf.
fn rule_lines(splits: [(Size, Size, Size, Test)], votes: [List<Size>]) -> List<Text> {
  sky = Field.categorical("sky", ["sun", "fog", "rain", "hail"])
  var shape = Shape()
  for at, (node, leaf, field, test) in splits {
    shape.split(Place { node, leaf }, Question { field, test }, at + 1)
  }

  leaves = votes.map(counts => Leaf(counts, 0))
  rules_of(shape, leaves, Schema([Field.numeric("wind"), sky], ["sail", "stay"]))
    .map(rule => "{rule}")
}

test "a tree with no questions has one rule, once it has an example" {
  expect rule_lines([], [[0, 0]]).is_empty()
  expect rule_lines([], [[200, 1000]]) == ["always stay (1,000 of 1,200)"]
}

test "questions about one number become a range" {
  expect rule_lines([(0, 0, 0, :at_most(25.5)), (1, 0, 0, :at_most(5.0))], [[0, 3], [1, 4], [9, 1]])
    == [
      "if wind <= 5 then stay (3 of 3)",
      "if 5 < wind <= 25.5 then sail (9 of 10)",
      "if wind > 25.5 then stay (4 of 5)",
    ]
}

test "a rule names the categories that are ruled out, or the only one left" {
  splits: List<(Size, Size, Size, Test)> = [
    (0, 0, 1, :equals(2)),
    (2, 1, 1, :equals(0)),
    (4, 2, 1, :equals(3)),
  ]
  expect rule_lines(splits[..1], [[0, 1], [1, 0]])[1] == "if sky is not rain then sail (1 of 1)"
  expect rule_lines(splits[..2], [[0, 1], [1, 0], [0, 1]])[2]
    == "if sky is neither rain nor sun then stay (1 of 1)"
  expect rule_lines(splits, [[0, 1], [1, 0], [0, 1], [1, 0]])[3]
    == "if sky is fog then sail (1 of 1)"
}

test "a question that doesn't change the label is left out" {
  expect rule_lines([(0, 0, 0, :at_most(25.0)), (1, 0, 1, :equals(0))], [[5, 1], [0, 2], [3, 2]])
    == ["if wind <= 25 then sail (8 of 11)", "if wind > 25 then stay (2 of 2)"]
}

fn printed(limit: Limit) -> Text { "{Condition { field: "answer", limit }}" }

test "a category isn't mistaken for ruling out others" {
  expect printed(:exactly("not married")) != printed(:none_of(["married"]))
  expect printed(:exactly("neither agree nor disagree")) != printed(:none_of(["agree", "disagree"]))
}

type Threshold = F64 where it.is_finite()

fn expect_printed_exactly(low: F64, high: F64) {
  limit = each(Limit.at_most(high), Limit.above(low), Limit.between(low, high))
  numbers = printed(limit).words().filter_map(word => word.to_float())
  expect numbers == match limit {
    :at_most(_) => [high]
    :above(_) => [low]
    else => [low, high]
  }
}

test "a printed threshold reads back as the very number that the tree asks about" (
  low: Threshold,
  high: Threshold,
) {
  expect_printed_exactly(low, high)
  expect_printed_exactly(1e-300, 0.1 + 0.2)
}
