// The end of a path through the tree, where examples are counted and predictions come from.
//
// An active leaf has tallies, and may split. A suspended one has given them up to save memory, but
// still counts labels and predicts. Time is measured in the examples that the whole tree has
// learned.

import ./envelope { BadSave }
import ./histogram { BinLimit }
import ./question { Question, Seen, count_answering }
import ./schema { Reading, Schema }
import ./tallies { Tallies }
import ./wire { Reader, Writer, check }

// The values that most of a leaf's examples have, if there are any, found by Boyer and Moore's
// majority vote. At least `lead` examples have had this hash.
type Usual { hash: u64 = 0, lead: Size = 0 }

fn Usual.count(edit self, hash: u64) {
  if @lead == 0 { @hash = hash }
  if hash == @hash { @lead += 1 } else { @lead -= 1 }
}

// This rules out a NaN, which couldn't be ranked.
pub type Share = F64 where it >= 0.0

pub type Leaf {
  // The examples that its prediction rests on, by label: its own, and its side of its parent's.
  pub readonly votes: List<Size>,
  votes_since: Size,
  pub readonly tallied: Size = 0,  // How many examples have ended at this leaf.
  usual: Usual = Usual {},
  pub readonly tallies: Tallies? = none,
  pub readonly tallies_since: Size = 0,
}

// A leaf starts out suspended.
pub fn Leaf.new(take votes: List<Size>, votes_since: Size) -> Leaf { Leaf { votes, votes_since } }

pub fn Leaf.is_active(self) -> Bool { @tallies is not none }

// The examples that its tallies count, field by field.
pub spec fn Leaf.seen(self) -> [Seen] {
  if @tallies is some(tallies) { tallies.seen } else { [] }
}

// Whether its votes are those of the examples that give this answer.
pub spec fn Leaf.has_votes_of(self, seen: [Seen], question: Question, answer: Bool) -> Bool {
  seen.all(one => one.label < @votes.size)
    and every label, count in @votes { count == count_answering(seen, question, answer, label) }
}

pub spec fn Leaf.is_made_for(self, schema: Schema, bins: BinLimit) -> Bool {
  if @tallies is some(tallies) { tallies.is_made_for(schema, bins) }
}

// Whether it has the same votes as another, and as many examples have ended at it.
pub spec fn Leaf.has_counts_of(self, other: Leaf) -> Bool {
  @votes == other.votes and @tallied == other.tallied
}

// Whether it has learned just what it had before, apart from any tallies that it lost by being
// suspended. So if it has resumed, its tallies are empty.
pub spec fn Leaf.is_kept_from(self, before: Leaf) -> Bool {
  @has_counts_of(before) and (not @is_active() or identical(@seen(), before.seen()))
}

pub spec fn Leaf.held_bytes(self) -> Int { @tallies?.held_bytes() else 0 }

pub fn Leaf.suspend(edit self) { @tallies = none }

pub fn Leaf.activate(edit self, schema: Schema, bins: BinLimit, now: Size) {
  if @is_active() { return }
  @tallies = Tallies(schema, bins)
  @tallies_since = now
}

pub fn Leaf.add_category(edit self, field: Size) {
  if edit @tallies is some(tallies) { tallies.add_category(field) }
}

// Gives a field one more category in all these leaves' tallies.
pub fn add_category_to_all(edit leaves: [Leaf], field: Size) {
  claim every at, leaf in leaves {
    leaf.is_kept_from((old leaves)[at]) and leaf.is_active() == (old leaves)[at].is_active()
  }

  claim every before: Schema {
    every after: Schema {
      every bins: BinLimit {
        every at, leaf in leaves {
          if (old leaves)[at].is_made_for(before, bins) and after.has_one_more(before, field) {
            leaf.is_made_for(after, bins)
          }
        }
      }
    }
  }

  for edit leaf in leaves { leaf.add_category(field) }
}

pub fn Leaf.tally(edit self, example: [Reading], label: Size) {
  claim @is_active() == (old self).is_active()
  claim if @is_active() {
    identical(@seen(), (old self).seen() + [Seen { example, label }])
  }

  @votes[label] += 1
  @tallied += 1
  if edit @tallies is some(tallies) { tallies.add(example, label) }
  @usual.count(hash_of(example))
}

// The most that splitting could add to the tree's accuracy: the share of the whole stream that
// comes here and has another label than the majority's, or unusual values if that's less.
pub fn Leaf.promise(self, now: Size) -> Share {
  counted = @votes.sum()
  var fixable = F64(counted - (@votes.max() else 0))

  // No question can divide identical examples, so splits gain no more than the others are worth. If
  // noise counted as promise, this leaf could hold its memory forever, and keep it from one that
  // would grow. Its own examples stand in for those that it inherited.
  if @tallied > 0 {
    fixable = min(fixable, F64(counted) * F64(@tallied - @usual.lead) / F64(@tallied))
  }

  if fixable == 0.0 { 0.0 } else { fixable / F64(now - @votes_since) }
}

// Writes all but its tallies.
pub fn Leaf.save(self, edit out: Writer) {
  out.size(@votes_since)
  out.counts(@votes)
  out.size(@tallied)
  out.word(@usual.hash)
  out.size(@usual.lead)
}

// Returns a suspended leaf.
pub fn Leaf.decode(edit input: Reader, label_count: Size, now: Size) -> Leaf fails BadSave {
  claim never panics
  claim if succeeds {
    not result.is_active() and result.votes.size == label_count and result.votes.sum() <= now
  }

  votes_since = input.size(most: now)
  votes = input.counts(label_count, now - votes_since)
  tallied = input.size(most: votes.sum())
  usual = Usual { hash: input.word(), lead: input.size(most: tallied) }
  check((tallied - usual.lead) % 2 == 0)  // The rest were paired off.
  Leaf { votes, votes_since, tallied, usual }
}

// Whether it could have tallied examples with these labels, and no others, since that time.
pub fn Leaf.could_have_tallied(self, counts: [Size], since: Size, now: Size) -> Bool {
  require counts.size == @votes.size
  proved require counts.sum() <= Size.largest() and @votes.sum() <= Size.largest()

  claim never panics

  for label, count in counts {
    if count > @votes[label] { return false }
  }

  counted = counts.sum()
  counted <= @tallied and @votes_since + (@votes.sum() - counted) <= since <= now - counted
}

// Gives a restored leaf the tallies that it had.
pub fn Leaf.put_back_tallies(edit self, take tallies: Tallies, since: Size) {
  @tallies = tallies
  @tallies_since = since
}

// A collision makes two examples seem alike, which only affects a leaf's promise. Saves hold these
// hashes, so the function can't change.
fn hash_of(example: [Reading]) -> u64 {
  var hash: u64 = 0
  for reading in example {
    bits = match reading {
      :number(number) => number.bits()
      :category(category) => u64(category)
    }

    hash = (hash ^ bits) *% 0x9e37_79b9_7f4a_7c15
    hash ^= hash >> 32
  }

  hash
}
