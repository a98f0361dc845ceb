import random

import ./counts { zeros }

// How many times the commonest item appears.
fn most_alike(items: [Size]) -> Int {
  items.map(item => Int(items.count(other => other == item))).max() else 0
}

test "a leaf's promise covers what splitting could gain, and not noise among like examples" (
  seed: u8,
) {
  (size, odd_share) = (each(1, 2, 5, 200), each(0.0, 0.01, 0.2, 1.0))
  var rng = random.new(seed), leaf = Leaf(zeros(3), 0)
  var values = List<Size>(), labels = List<Size>(), labels_by_value = List.filled(5, List<Size>())
  for _ in 0..size {
    value = Size(if rng.chance(odd_share) { rng.below(5) } else { 0 })
    label = Size(if rng.chance(0.5) { value % 3 } else { rng.below(3) })
    leaf.tally([:category(value)], label)
    values.push(value)
    labels.push(label)
    labels_by_value[value].push(label)
  }

  // At best, splits would give each value a leaf of its own.
  best_gain = labels_by_value.sum(group => most_alike(group)) - most_alike(labels)
  mistakes = size - most_alike(labels)
  odd_ones = size - most_alike(values)

  now = 1024  // A power of two, so that shares of it are exact.
  promised = leaf.promise(now) * F64(now)
  expect F64(best_gain) <= promised <= F64(mistakes)

  // No split can do more than set the odd ones apart. A leaf can only estimate their number.
  expect promised <= 2.0 * F64(odd_ones)
}
