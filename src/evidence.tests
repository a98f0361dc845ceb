import random

fn gains(all: [Size], yes: [Size], bits: F64) -> Bool {
  information_gain(all, yes) is some(gain) and (gain - bits).abs() < 0.0005
}

test "a gain is from nothing to one bit" {
  expect gains([8, 8], [8, 0], 1.0)
  expect gains([8, 4], [2, 1], 0.0)
  expect gains([5, 5, 5, 5], [5, 0, 5, 0], 1.0)
}

test "the gains of humidity and wind are those in Quinlan's weather example" {
  expect gains([9, 5], [3, 4], 0.152)
  expect gains([9, 5], [6, 2], 0.048)
}

test "a question that everyone answers alike isn't scored" {
  expect information_gain([3, 4], [3, 4]) is none and information_gain([3, 4], [0, 0]) is none
}

test "the bound is sqrt(R² ln(1 / doubt) / 2n)" {
  expect (bound(200, 2, 1e-7) - 0.200737).abs() < 1e-6
  expect (bound(800, 4, 1e-7) - 0.200737).abs() < 1e-6
  expect bound(3223, 2, 1e-7) > 0.05 and bound(3224, 2, 1e-7) < 0.05
}

test "evidence has to pass the bound or the tie limit, and not just reach it" {
  expect Evidence { gain: 0.76, rival_gain: 0.5, bound: 0.25 }.is_enough(0.0)
  expect not Evidence { gain: 0.75, rival_gain: 0.5, bound: 0.25 }.is_enough(0.25)
  expect Evidence { gain: 0.5, rival_gain: 0.5, bound: 0.25 }.is_enough(0.26)
}

fn entropy(counts: [Size]) -> F64 {
  var bits = 0.0
  for count in counts {
    share = F64(count) / F64(counts.sum())
    if count > 0 { bits -= share * share.log2() }
  }

  bits
}

test "a gain is the fall in entropy, for many labels and long streams too" (seed: u8) {
  (labels, most) = (each(2, 5, 40), each(3, 1000, 1 << 40))
  var rng = random.new(seed)
  yes = List.filled_by(labels, _ => Size(rng.below(most)))
  no = List.filled_by(labels, _ => Size(rng.below(most)))
  all = List.filled_by(labels, label => Size(yes[label] + no[label]))
  if yes.sum() == 0 or no.sum() == 0 {
    expect information_gain(all, yes) is none
  } else {
    left = (F64(yes.sum()) * entropy(yes) + F64(no.sum()) * entropy(no)) / F64(all.sum())
    expect information_gain(all, yes) is some(gain) and (gain - (entropy(all) - left)).abs() < 1e-12
  }
}

test "Hoeffding's inequality turns the bound back into the doubt" {
  (examples, labels) = (each(1, 200, 1 << 40), each(2, 3, 5, 1000))
  doubt = each(1e-300, 1e-7, 0.5, 0.999)
  margin = bound(examples, labels, Probability(doubt)) / F64(labels).log2()
  expect ((-2.0 * F64(examples) * margin * margin).exp() / doubt - 1.0).abs() < 1e-9
}

fn plain_n_log_n(n: Size) -> F64 {
  if n == 0 { 0.0 } else { F64(n) * F64(n).log2() }
}

test "n log n has the same bits whether it's looked up or worked out" {
  for n in 0..small_n_log_n.size + 2 { expect n_log_n(n).bits() == plain_n_log_n(n).bits() }
}

// A last bit could decide a split, and so change a saved tree.
test "a gain has the very bits that working out every label's term gives" (seed: u8) {
  (labels, most) = (each(2, 5, 200), each(2, 1000, 5000, 1 << 40))
  var rng = random.new(seed)
  yes = List.filled_by(labels, _ => Size(if rng.chance(0.7) { 0 } else { rng.below(most) }))
  all = yes.map(count => Size(count + rng.below(most)))
  gain = information_gain(all, yes) else return

  (size, yes_size) = (all.sum(), yes.sum())
  var saved = plain_n_log_n(size) - (plain_n_log_n(yes_size) + plain_n_log_n(size - yes_size))
  for label, count in all {
    saved -= plain_n_log_n(count) - (plain_n_log_n(yes[label]) + plain_n_log_n(count - yes[label]))
  }

  expect gain.bits() == (saved / F64(size)).bits()
}
