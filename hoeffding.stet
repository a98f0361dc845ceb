// A decision tree that learns from a stream of labeled examples, and sees each one only once.

pub module

import ./src/counts { majority }
import ./src/leaf { Leaf }
import ./src/schema { Schema }

pub type Kind = schema.Kind

pub type Field = schema.Field
pub type Value = schema.Value
pub type BadSchema = schema.BadSchema
pub type BadExample = schema.BadExample

// A label, and its support: of the `examples` like this one that were counted, `votes` had it.
pub data Prediction { label: Text, votes: Size, examples: Size }

// The share of those examples that had the label, from 0 to 1.
pub fn Prediction.confidence(self) -> F64 { F64(@votes) / F64(@examples) }

pub type Tree {
  schema: Schema,
  leaf: Leaf,
  pub readonly examples: Size = 0,  // How many examples have been learned.
  pub readonly correct: Size = 0,   // How many of those were predicted before they were learned.
}
  claim @correct <= @examples

pub fn Tree.new(take fields: List<Field>, take labels: List<Text>) -> Tree fails BadSchema {
  leaf = Leaf(labels.size)
  Tree { schema: Schema(fields, labels), leaf }
}

// Takes a value for each field, in the order that they were declared. Returns none until the tree
// has learned an example.
pub fn Tree.predict(self, values: [Value]) -> Prediction? fails BadExample {
  _ = @schema.read(values)
  prediction_from(@leaf.votes, @schema.labels)
}

// Tests the tree on an example, and then learns it. Returns what the tree predicted in the test.
pub fn Tree.learn(edit self, values: [Value], label: Str) -> Prediction? fails BadExample {
  claim if fails { identical(self, old self) }
  claim if succeeds { result == (old self).predict(values) }
  claim if succeeds { @examples == old @examples + 1 }
  claim if succeeds {
    @correct == old @correct + Int(result is some(guess) and guess.label == label)
  }

  _ = @schema.read(values)
  position = @schema.read_label(label)

  prediction = prediction_from(@leaf.votes, @schema.labels)
  @examples += 1
  if prediction is some(guess) and guess.label == label { @correct += 1 }

  @leaf.tally(position)
  prediction
}

// The share of examples that were predicted before they were learned, or none before the first.
pub fn Tree.accuracy(self) -> F64? {
  if @examples == 0 { none } else { F64(@correct) / F64(@examples) }
}

fn prediction_from(votes: [Size], labels: [Text]) -> Prediction? {
  label = try majority(votes)
  Prediction { label: labels[label], votes: votes[label], examples: votes.sum() }
}
