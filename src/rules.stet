// Turns a tree into rules for people to read.

import json

import ./leaf { Leaf }
import ./prediction { Prediction, prediction_from }
import ./question { Question }
import ./schema { Field, Schema }
import ./shape { Shape }

// An example that meets all the conditions gets the prediction's label. A field has at most one.
pub data Rule { conditions: List<Condition>, prediction: Prediction }

pub data Condition { field: Text, limit: Limit }

pub type Limit =
  | at_most(F64)
  | above(F64)
  | between(above: F64, at_most: F64)
  | exactly(Text)
  | none_of(List<Text>)

Rule is Shown {
  fn text(self) -> Text {
    conditions = @conditions.map(condition => "{condition}").join(" and ")
    opening = if @conditions.is_empty() { "always" } else { "if {conditions} then" }
    support = "{@prediction.votes.with_commas()} of {@prediction.examples.with_commas()}"
    "{opening} {written(@prediction.label)} ({support})"
  }
}

Condition is Shown {
  fn text(self) -> Text {
    field = written(@field)
    match @limit {
      :at_most(high) => "{field} <= {high}"
      :above(low) => "{field} > {low}"
      :between(low, high) => "{low} < {field} <= {high}"
      :exactly(category) => "{field} is {written(category)}"
      :none_of([category]) => "{field} is not {written(category)}"
      :none_of(categories) => "{field} is neither {categories.map(written).join(" nor ")}"
    }
  }
}

const rule_words: List<Text> = [
  "always", "if", "and", "then", "is", "not", "neither", "nor", "<", "<=", ">",
]

// Quotes a name that could be taken for part of the rule, or whose ends would be hard to see.
fn written(name: Str) -> Text {
  if name.split(' ').all(is_plain_word) { name } else { json.quote(name) }
}

fn is_plain_word(word: Str) -> Bool {
  not word.is_empty()
    and not rule_words.has(word)
    and not word.char_list()
      .any(char => char == '"' or char.is_space() or char.is_unsafe_to_print())
}

// There's one rule for each largest part of the tree whose leaves all predict the same label.
pub fn rules_of(shape: Shape, leaves: [Leaf], schema: Schema) -> List<Rule> {
  agreed = agreed_predictions(shape, leaves, schema.labels)
  var rules = List<Rule>(), pending: List<(Size, List<Condition>)> = [(0, [])]
  while pending.pop() is some((node, conditions)) {
    if agreed[node] is some(prediction) {
      rules.push(Rule { conditions, prediction })
    } else if shape.nodes[node] is :branch(question, yes, no) {
      pending.push((no, narrowed(conditions, schema, question, false)))
      pending.push((yes, narrowed(conditions, schema, question, true)))
    }
  }

  rules
}

// For each node, the label that all the leaves below it predict, with their support added up.
fn agreed_predictions(shape: Shape, leaves: [Leaf], labels: [Text]) -> List<Prediction?> {
  var agreed = List<Prediction?>.filled(shape.nodes.size, none)
  for at, node in reverse shape.nodes {
    agreed[at] = match node {
      :leaf(leaf) => prediction_from(leaves[leaf].votes, labels)
      :branch(_, yes, no) => combined(agreed[yes], agreed[no])
    }
  }

  agreed
}

fn combined(left: Prediction?, right: Prediction?) -> Prediction? {
  (a, b) = (try left, try right)
  if a.label != b.label { return none }
  Prediction { label: a.label, votes: a.votes + b.votes, examples: a.examples + b.examples }
}

// Adds an answer to a path's conditions. A question always divides the examples that reach it, so
// its answer is tighter than what the path has said before.
fn narrowed(
  conditions: [Condition],
  schema: Schema,
  question: Question,
  answer: Bool,
) -> List<Condition> {
  field = schema.fields[question.field]
  earlier = conditions.first_where(condition => condition.field == field.name)?.limit
  limit = match question.test {
    :at_most(threshold) => narrowed_range(earlier, threshold, answer)
    :equals(category) => narrowed_categories(earlier, field, category, answer)
  }

  conditions.filter(condition => condition.field != field.name)
    + [Condition { field: field.name, limit }]
}

fn narrowed_range(earlier: Limit?, threshold: F64, is_at_most: Bool) -> Limit {
  match earlier {
    some(:above(low)) | some(:between(low, _)) if is_at_most => :between(low, threshold)
    some(:at_most(high)) | some(:between(_, high)) if not is_at_most => :between(threshold, high)
    else => if is_at_most { :at_most(threshold) } else { :above(threshold) }
  }
}

fn narrowed_categories(earlier: Limit?, field: Field, category: Size, is_equal: Bool) -> Limit {
  :categorical(categories) =
    field.kind else panic("only a categorical field is asked for a category")
  if is_equal { return :exactly(categories[category]) }

  var excluded: List<Text> = if earlier is some(:none_of(names)) { names } else { [] }
  excluded.push(categories[category])
  if excluded.size == categories.size - 1
      and categories.first_where(name => not excluded.has(name)) is some(last) {
    return :exactly(last)
  }

  :none_of(excluded)
}
