// Counts of examples by label. Each list has one count for each of the schema's labels, in order.

pub fn zeros(size: Size) -> List<Size> { List.filled(size, Size(0)) }

// Returns the commonest label, or the first of those that tie. It's none if nothing was counted.
pub fn majority(counts: [Size]) -> Size? {
  claim (result is none) == counts.all(count => count == 0)
  claim if result is some(label) {
    label < counts.size and every other, count in counts {
      if other < label { count < counts[label] } else { count <= counts[label] }
    }
  }

  label = try counts.find_max_by(count => count)
  if counts[label] > 0 { label } else { none }
}

expect majority([1, 3, 3, 2]) == 1
expect majority([0, 0]) is none

// How many different labels were counted.
pub fn labels_seen(counts: [Size]) -> Size { counts.count(count => count > 0) }

expect labels_seen([4, 0, 1]) == 2
