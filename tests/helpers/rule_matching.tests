// Applies a tree's rules to examples, as a user would.

import hoeffding { Condition, Field, Tree, Value }

// Each example has to meet exactly one rule, which has the label that the tree predicts for it.
pub fn expect_rules_to_agree(tree: Tree, examples: [List<Value>]) {
  rules = tree.rules()
  for values in examples {
    met = rules.filter(rule => rule.conditions.all(one => meets(values, tree.fields(), one)))
    expect met.size == 1 and tree.predict(values)?.label == met[0].prediction.label
  }
}

fn meets(values: [Value], fields: [Field], condition: Condition) -> Bool {
  at = fields.find_where(field => field.name == condition.field) else panic("a rule names a field")
  match (condition.limit, values[at]) {
    (:at_most(high), :number(number)) => number <= high
    (:above(low), :number(number)) => number > low
    (:between(low, high), :number(number)) => low < number <= high
    (:exactly(wanted), :category(name)) => name == wanted
    (:none_of(excluded), :category(name)) => not excluded.has(name)
    else => panic("a rule's limit suits its field's kind")
  }
}
