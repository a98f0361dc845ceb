// A plain tree that keeps every example, and works each decision out again from them. It shares no
// code with the package. It's told what the real tree chose, and checks that the choice was right.

// Two numbers, and then a category's position.
pub data Example { values: List<F64>, label: Int }

pub const category_field = 2

// Asks whether a number is at most `value`, or whether the category is `value`.
pub data Ask { field: Int, value: F64 }

fn Ask.passes(self, example: Example) -> Bool {
  given = example.values[@field]
  if @field == category_field { given == @value } else { given <= @value }
}

pub data PlainLeaf {
  path: List<(Ask, Bool)> = [],
  inherited: List<Example> = [],
  own: List<Example> = [],
  since: Int = 0,  // When the inherited examples began to be counted.
  is_active: Bool = false,
  tallied: List<Example> = [],
  tallied_since: Int = 0,
}

pub data Audit { bins: Int, leaves: List<PlainLeaf> = [PlainLeaf {}], now: Int = 0 }

pub fn Audit.leaf_of(self, example: Example) -> Int {
  matching = List.filled_by(@leaves.size, at => at).filter(at => {
    @leaves[at].path.all(((ask, answer)) => ask.passes(example) == answer)
  })

  expect matching.size == 1
  matching[0]
}

pub fn PlainLeaf.votes(self) -> List<Int> { label_counts(@inherited + @own) }

fn label_counts(examples: [Example]) -> List<Int> {
  List.filled_by(3, label => examples.count(example => example.label == label))
}

pub fn Audit.learn(edit self, example: Example) {
  at = @leaf_of(example)
  @leaves[at].own.push(example)
  if @leaves[at].is_active { @leaves[at].tallied.push(example) }
  @now += 1
}

fn entropy(examples: [Example]) -> F64 {
  var bits = 0.0
  for count in label_counts(examples) {
    share = F64(count) / F64(examples.size)
    if count > 0 { bits -= share * share.log2() }
  }

  bits
}

fn gain(examples: [Example], ask: Ask) -> F64? {
  yes = examples.filter(example => ask.passes(example))
  no = examples.filter(example => not ask.passes(example))
  if yes.is_empty() or no.is_empty() { return none }
  entropy(examples)
    - (F64(yes.size) * entropy(yes) + F64(no.size) * entropy(no)) / F64(examples.size)
}

// Puts numbers in at most `limit` bins, in the order that they came. Each bin is a sorted list.
fn binned(numbers: [F64], limit: Int) -> List<List<F64>> {
  var bins = List<List<F64>>()
  for number in numbers {
    at = bins.count(bin => bin[bin.size - 1] < number)
    if at == bins.size or number < bins[at][0] { bins.insert(at, []) }
    place = bins[at].count(other => other < number)
    bins[at].insert(place, number)

    if bins.size > limit {
      pair_sizes = List.filled_by(limit, lower => bins[lower].size + bins[lower + 1].size)
      lower = pair_sizes.find_min_by(size => size) else 0
      upper = bins.remove(lower + 1)
      bins[lower].append(upper)
    }
  }

  bins
}

// The questions that a leaf can ask about a field. A number can only be cut at the top of a bin.
fn asks_about(examples: [Example], field: Int, bins: Int) -> List<Ask> {
  if field == category_field { return [0.0, 1.0, 2.0].map(value => Ask { field, value }) }
  binned(examples.map(example => example.values[field]), bins)
    .map(bin => Ask { field, value: bin[bin.size - 1] })
}

// The best gain of each field that divides the examples, from the highest.
fn best_gains(examples: [Example], bins: Int) -> List<F64> {
  var gains = List<F64>()
  for field in 0..3 {
    scores = asks_about(examples, field, bins).filter_map(ask => gain(examples, ask))
    if scores.max_by(score => score) is some(best) { gains.push(best) }
  }

  gains.sorted_by(score => -score)
}

pub fn PlainLeaf.deserves_split(self, bins: Int, doubt: F64, tie_limit: F64) -> Bool {
  labels = label_counts(@tallied).count(count => count > 0)
  gains = best_gains(@tallied, bins)
  if labels < 2 or gains.is_empty() { return false }

  range = F64(labels).log2()
  epsilon = (range * range * (1.0 / doubt).ln() / (2.0 * F64(@tallied.size))).sqrt()
  gains[0] - (gains.get(1) else 0.0) > epsilon or epsilon < tie_limit
}

// The earliest question whose gain is within a billionth of a bit of the highest.
fn first_of_the_best(examples: [Example], bins: Int) -> Ask? {
  highest = best_gains(examples, bins)[0]
  asks = [0, 1, 2].flat_map(field => asks_about(examples, field, bins))
  asks.first_where(ask => gain(examples, ask) is some(score) and highest - score <= 1e-9)
}

pub fn Audit.split(edit self, at: Int, ask: Ask) {
  parent = copy @leaves[at]
  expect first_of_the_best(parent.tallied, @bins) is some(due)
    and due.field == ask.field
    and parent.tallied.all(example => due.passes(example) == ask.passes(example))

  @leaves[at] = parent.child(ask, true)
  @leaves.push(parent.child(ask, false))
}

fn PlainLeaf.child(self, ask: Ask, answer: Bool) -> PlainLeaf {
  inherited = @tallied.filter(example => ask.passes(example) == answer)
  PlainLeaf { path: @path + [(ask, answer)], inherited, since: @tallied_since }
}

// Pairs each example off with an earlier one that differs, and counts those that found a partner.
fn paired_off(examples: [Example]) -> Int {
  var waiting = List<Example>()
  for example in examples {
    if waiting.last() is some(earlier) and earlier.values != example.values {
      waiting.pop()
    } else {
      waiting.push(example)
    }
  }

  examples.size - waiting.size
}

fn PlainLeaf.promise(self, now: Int) -> F64 {
  votes = @votes().sorted()
  mistakes = F64(votes[0] + votes[1])
  unusual = if @own.is_empty() {
    mistakes
  } else {
    F64(votes.sum() * paired_off(@own)) / F64(@own.size)
  }

  min(mistakes, unusual) / F64(max(now - @since, 1))
}

// Checks that the leaves that are active after a review are the most promising, with the promise
// doubled of those that were active before it.
pub fn Audit.review(edit self, active: [Bool], capacity: Int) {
  expect active.count(is_active => is_active) == min(capacity, @leaves.size)
  promises = @leaves.map(leaf => leaf.promise(@now) * if leaf.is_active { 2.0 } else { 1.0 })
  for kept in 0..active.size {
    for dropped in 0..active.size {
      if not active[kept] or active[dropped] { continue }
      expect promises[kept] >= promises[dropped]
      if @leaves[dropped].is_active and not @leaves[kept].is_active {
        expect promises[kept] > promises[dropped]
      }
    }
  }

  for at, is_active in active {
    edit leaf = @leaves[at]
    if not (is_active and leaf.is_active) { (leaf.tallied, leaf.tallied_since) = ([], @now) }
    leaf.is_active = is_active
  }
}

// The plain tree has had every category from the start. All that an addition may do to it is to
// suspend its least promising active leaves, and only those that there's no room for.
pub fn Audit.make_room(edit self, active: [Bool], capacity: Int) {
  expect active.count(is_active => is_active) == min(capacity, @leaves.count(one => one.is_active))
  for kept, leaf in @leaves {
    if not active[kept] { continue }
    expect leaf.is_active
    for dropped, other in @leaves {
      if other.is_active and not active[dropped] {
        expect leaf.promise(@now) >= other.promise(@now)
      }
    }
  }

  for at, is_active in active {
    if not is_active { (@leaves[at].is_active, @leaves[at].tallied) = (false, []) }
  }
}
