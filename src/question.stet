// The yes-or-no questions that a tree asks about an example.

import ./schema { Reading }

pub data Question { field: Size, test: Test }
pub type Test = at_most(F64) | equals(Size)

// A labeled example. Only proofs keep these.
pub data Seen { example: List<Reading>, label: Size }

pub spec fn passes(example: [Reading], question: Question) -> Bool {
  match example.get(question.field) {
    some(:number(number)) => question.test is :at_most(threshold) and number <= threshold
    some(:category(category)) => question.test is :equals(wanted) and category == wanted
    none => false
  }
}

// How many of these examples have this label, and give this answer to the question.
pub spec fn count_answering(seen: [Seen], question: Question, answer: Bool, label: Int) -> Int {
  seen.count(one => one.label == label and passes(one.example, question) == answer)
}

pub fn Question.is_true_of(self, example: [Reading]) -> Bool {
  claim result == passes(example, self)

  match @test {
    :at_most(threshold) => example[@field] is :number(number) and number <= threshold
    :equals(wanted) => example[@field] is :category(category) and category == wanted
  }
}

expect Question { field: 0, test: :at_most(2.0) }.is_true_of([:number(2.0)])
expect not Question { field: 0, test: :at_most(2.0) }.is_true_of([:number(2.1)])
expect Question { field: 1, test: :equals(3) }.is_true_of([:number(0.0), :category(3)])
expect not Question { field: 0, test: :equals(3) }.is_true_of([:category(2)])
