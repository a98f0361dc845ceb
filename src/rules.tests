import json
import random

import ./question { Test }
import ./shape { Place }

// Each split is a node, its leaf's number, a field and a test. There's a list of votes for each
// leaf.
fn rule_lines(splits: [(Size, Size, Size, Test)], votes: [List<Size>]) -> List<Text> {
  sky = Field.categorical("sky", ["sun", "fog", "rain", "hail"])
  var shape = Shape()
  for at, (node, leaf, field, test) in splits {
    shape.split(Place { node, leaf }, Question { field, test }, at + 1)
  }

  leaves = votes.map(counts => Leaf(counts, 0))
  rules_of(shape, leaves, Schema([Field.numeric("wind"), sky], ["sail", "stay"]))
    .map(rule => "{rule}")
}

test "a tree with no questions has one rule, once it has an example" {
  expect rule_lines([], [[0, 0]]).is_empty()
  expect rule_lines([], [[200, 1000]]) == ["always stay (1,000 of 1,200)"]
}

test "questions about one number become a range" {
  expect rule_lines([(0, 0, 0, :at_most(25.5)), (1, 0, 0, :at_most(5.0))], [[0, 3], [1, 4], [9, 1]])
    == [
      "if wind <= 5 then stay (3 of 3)",
      "if 5 < wind <= 25.5 then sail (9 of 10)",
      "if wind > 25.5 then stay (4 of 5)",
    ]
}

test "a rule names the categories that are ruled out, or the only one left" {
  splits: List<(Size, Size, Size, Test)> = [
    (0, 0, 1, :equals(2)),
    (2, 1, 1, :equals(0)),
    (4, 2, 1, :equals(3)),
  ]
  expect rule_lines(splits[..1], [[0, 1], [1, 0]])[1] == "if sky is not rain then sail (1 of 1)"
  expect rule_lines(splits[..2], [[0, 1], [1, 0], [0, 1]])[2]
    == "if sky is neither rain nor sun then stay (1 of 1)"
  expect rule_lines(splits, [[0, 1], [1, 0], [0, 1], [1, 0]])[3]
    == "if sky is fog then sail (1 of 1)"
}

test "a question that doesn't change the label is left out" {
  expect rule_lines([(0, 0, 0, :at_most(25.0)), (1, 0, 1, :equals(0))], [[5, 1], [0, 2], [3, 2]])
    == ["if wind <= 25 then sail (8 of 11)", "if wind > 25 then stay (2 of 2)"]
}

fn printed(limit: Limit) -> Text { "{Condition { field: "answer", limit }}" }

test "a category isn't mistaken for ruling out others" {
  expect printed(:exactly("not married")) != printed(:none_of(["married"]))
  expect printed(:exactly("neither agree nor disagree")) != printed(:none_of(["agree", "disagree"]))
}

test "only a name that could mislead is quoted" {
  expect printed(:exactly("no answer")) == "answer is no answer"
  expect printed(:exactly("<=50K")) == "answer is <=50K"
  expect printed(:exactly("not married")) == `answer is "not married"`
  expect printed(:none_of(["", "café"])) == `answer is neither "" nor café`
}

type Threshold = F64 where it.is_finite()

fn expect_printed_exactly(low: F64, high: F64) {
  limit = each(Limit.at_most(high), Limit.above(low), Limit.between(low, high))
  numbers = printed(limit).words().filter_map(word => word.to_float())
  expect numbers == match limit {
    :at_most(_) => [high]
    :above(_) => [low]
    else => [low, high]
  }
}

test "a printed threshold reads back as the very number that the tree asks about" (
  low: Threshold,
  high: Threshold,
) {
  expect_printed_exactly(low, high)
  expect_printed_exactly(1e-300, 0.1 + 0.2)
}

// Splits a line at its spaces, except those in quotes.
fn words_of(line: Str) -> List<Text> {
  var words = List<Text>(), word = "", is_quoted = false, is_escaped = false
  for char in line.chars {
    if char == ' ' and not is_quoted {
      if not word.is_empty() { words.push(replace(edit word, "")) }
      continue
    }

    if char == '"' and not is_escaped { is_quoted = not is_quoted }
    is_escaped = is_quoted and char == '\\' and not is_escaped
    word.push_char(char)
  }

  words + [word]
}

fn parts_of(words: [Text], joint: Str) -> List<List<Text>> {
  var parts: List<List<Text>> = [[]]
  for word in words {
    if word == joint { parts.push([]) } else { parts[parts.size - 1].push(word) }
  }

  parts
}

fn read_name(words: [Text]) -> Text? {
  name = words.join(" ")
  if name.is_empty() { return none }
  if name.starts_with("\"") { json.try_decode<Text>(name) } else { name }
}

fn read_number(words: [Text]) -> F64? { words.join(" ").to_float() }

fn read_categories(words: [Text]) -> Limit? {
  if words.first() == "not" { return :none_of([try read_name(words[1..])]) }
  if words.first() != "neither" { return :exactly(try read_name(words)) }
  :none_of(parts_of(words[1..], "nor").filter_map(part => read_name(part)))
}

fn read_condition(words: [Text]) -> Condition? {
  if parts_of(words, "is") is [field, rest] {
    return Condition { field: try read_name(field), limit: try read_categories(rest) }
  }

  if parts_of(words, ">") is [field, low] {
    return Condition { field: try read_name(field), limit: :above(try read_number(low)) }
  }

  [start, end] = parts_of(words, "<=") else return none
  high = try read_number(end)
  if parts_of(start, "<") is [low, field] {
    return Condition { field: try read_name(field), limit: :between(try read_number(low), high) }
  }

  Condition { field: try read_name(start), limit: :at_most(high) }
}

// Reads a rule as a person would, who takes "and", "not" and the like to mean what they say.
fn read_rule(line: Str) -> Rule? {
  words = words_of(try line.strip_suffix(" (3 of 4)"))
  var conditions = List<Condition>(), label = copy words[1..]
  if words[0] != "always" {
    [opening, ending] = parts_of(words[1..], "then") else return none
    for part in parts_of(opening, "and") { conditions.push(try read_condition(part)) }
    label = ending
  }

  Rule { conditions, prediction: Prediction { label: try read_name(label), votes: 3, examples: 4 } }
}

// Names are made of the words that rules are made of, and of what's hard to see.
const pieces: List<Text> =
  "if and then always is not neither nor < <= > 5 (3 of 4) a é \" \\".words()
      .map(word => Text(word))
    + ["", "\n", "\t"]

fn draw_name(edit rng: random.Rng) -> Text {
  List.filled_by(rng.between(1, 3), _ => pieces[rng.below(pieces.size)]).join(" ")
}

fn draw_condition(edit rng: random.Rng) -> Condition {
  limit: Limit = match rng.below(5) {
    0 => :at_most(rng.normal())
    1 => :above(rng.normal())
    2 => :between(-rng.float(), rng.float())
    3 => :exactly(draw_name(edit rng))
    else => :none_of(List.filled_by(rng.between(1, 3), _ => draw_name(edit rng)))
  }

  Condition { field: draw_name(edit rng), limit }
}

test "a printed rule is one line that reads back as that rule, whatever the names" (
  seed: u32,
  any_name: Text,
) {
  var rng = random.new(seed)
  for label in [any_name] + List.filled_by(20, _ => draw_name(edit rng)) {
    conditions = List.filled_by(rng.below(3), _ => draw_condition(edit rng))
    rule = Rule { conditions, prediction: Prediction { label, votes: 3, examples: 4 } }
    expect read_rule("{rule}") == rule
    expect "{rule}".lines().size == 1
  }
}
