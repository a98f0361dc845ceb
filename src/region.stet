// Checks that a saved shape is a tree, in which each question divides what can reach it. The rules
// rely on that, and would otherwise say something that the tree doesn't predict.

import ./envelope { BadSave }
import ./question { Question }
import ./schema { Reading, Schema }
import ./shape { Shape }
import ./wire { check }

// What the answers on a path leave open about one field.
type Open = numbers(above: F64, at_most: F64) | categories(count: Size) | only(Size)

// The values that can reach a node. One of these is edited all through a walk, since a copy for
// each node would take longer the deeper it is.
pub type Region {
  fields: List<Open>,
  // The categories that the path has asked about, by field.
  was_asked: List<List<Bool>>,
}
  claim @fields.size == @was_asked.size

// Whether it has this field, and a flag for this many of its categories.
pub spec fn Region.knows(self, field: Int, categories: Int) -> Bool {
  0 <= field < @was_asked.size and categories <= @was_asked[field].size
}

spec fn Region.is_made_for(self, schema: Schema) -> Bool {
  @fields.size == schema.fields.size and every at, field in schema.fields {
    if field.kind is :categorical(names) { @knows(at, names.size) }
  }
}

fn Region.new(schema: Schema) -> Region {
  claim result.is_made_for(schema)

  var fields = List<Open>(), was_asked = List<List<Bool>>()
  for field in schema.fields {
    count = if field.kind is :categorical(names) { names.size } else { 0 }
    fields.push(
      if count == 0 { :numbers(-F64.infinity(), F64.max_value()) } else { :categories(count) }
    )
    was_asked.push(List.filled(count, false))
  }

  Region { fields, was_asked }
}

// It has no number that isn't finite.
pub fn Region.has(self, field: Size, reading: Reading) -> Bool {
  match @fields[field] {
    :numbers(low, high) => reading is :number(number) and low < number <= high
    :categories(_) => reading is :category(category) and not @was_asked[field][category]
    :only(category) => reading == :category(category)
  }
}

// Returns what's left open by a yes and by a no, or none unless both answers are possible.
fn Region.divided_by(self, question: Question) -> (Open, Open)? {
  open = try @fields.get(question.field)
  match question.test {
    :at_most(cut) if open is :numbers(low, high) and low < cut < high =>
      (:numbers(low, cut), :numbers(cut, high))
    :equals(category)
      if open is :categories(count)
        and count > 1
        and @was_asked[question.field].get(category) == false =>
          (:only(category), :categories(count - 1))
    else => none
  }
}

fn Region.set_asked(edit self, question: Question, was_asked: Bool) {
  if question.test is :equals(category) { @was_asked[question.field][category] = was_asked }
}

type Step = enter(node: Size, field: Size, open: Open) | leave(question: Question, open: Open)

spec fn Step.is_within(self, region: Region, shape: Shape) -> Bool {
  match self {
    :enter(node, field, _) => node < shape.nodes.size and field < region.fields.size
    :leave(question, _) => region.knows(
      question.field,
      if question.test is :equals(category) { category + 1 } else { 0 },
    )
  }
}

// Refuses the shape unless it leads to each node and each leaf's number just once, by questions
// that divide their regions. Calls `check_leaf` with each leaf's number and region.
pub fn check_paths(shape: Shape, schema: Schema, check_leaf: fn(Size, Region) fails BadSave)
    fails BadSave {
  var region = Region(schema), steps: List<Step> = [:enter(0, 0, region.fields[0])]
  var is_reached = List.filled(shape.nodes.size, false)
  var is_placed = List.filled(shape.leaf_count(), false)
  while steps.pop() is some(step) {
    invariant region.is_made_for(schema) and steps.all(one => one.is_within(region, shape))

    // There's a mark for each node, and for each leaf's number.
    invariant is_reached.size == shape.nodes.size and is_placed.size == shape.leaf_count()
    decreases 3 * is_reached.count(is_marked => not is_marked) + steps.size

    match step {
      :enter(node, field, open) => {
        mark_once(edit is_reached, node)
        region.fields[field] = open
        match shape.nodes[node] {
          :leaf(leaf) => {
            mark_once(edit is_placed, leaf)
            check_leaf(leaf, region)
          }
          :branch(question, yes, no) => {
            (if_yes, if_no) = region.divided_by(question) else fail :damaged
            steps.push(:leave(question, region.fields[question.field]))
            steps.push(:enter(no, question.field, if_no))
            steps.push(:enter(yes, question.field, if_yes))
            region.set_asked(question, true)
          }
        }
      }
      :leave(question, open) => {
        region.fields[question.field] = open
        region.set_asked(question, false)
      }
    }
  }

  check(not is_reached.has(false))
}

fn mark_once(edit marks: [Bool], at: Size) fails BadSave {
  check(marks.get(at) == false)
  marks[at] = true
}
