# Notes

## Open questions about the spec
- **Should a promise be exactly twice another whenever it is on paper?** Promises are compared just
  as they're worked out, in floating point. One that's capped by a leaf's unusual examples is rounded
  twice, so at exactly twice on paper, its last digit can decide whether an active leaf stays.
  Dividing only once would settle that, but would change how promise is worked out.

## Rules that must always hold
1. A leaf never splits while all its examples share a label.
2. A leaf never splits before its best question leads by more than the Hoeffding bound, or the bound
   has fallen below the tie limit.
3. Each example is tested before it's learned, so the accuracy never flatters the tree.
4. Each example is tallied in exactly one leaf, and one that's refused changes nothing.
5. The tree never has more nodes than its budget.
6. The tallies never outgrow their memory budget, and a review uses all the room there is while the
   tree can still grow. When the budget shrinks, the least promising active leaves go first.
7. An active leaf never loses its tallies to a suspended leaf that has at most twice its promise, and
   no review leaves a leaf suspended that has more than twice the promise of an active one.
8. The rules that I read say just what the tree predicts.
9. Of equally good questions, the earliest is asked.

## Other rules that a user would notice
- The first example can't be predicted, and counts as a miss in the accuracy.
- Of labels with equal counts, the one that was declared first is predicted.
- The best question's rival is the best one about another field, or asking nothing if there's no
  other. Two cuts of one field aren't rivals, since neighbors always score about the same.
- A split always has examples on both sides. A tie splits even if no question gains anything, since
  two fields may only matter together. So noise slowly uses up nodes, unless `tie_limit` is 0.
- A new leaf predicts from its side of its parent's tallies, as well as from its own examples. Only
  its own count toward a split.
- Which leaves are active is reviewed after each split and each change of budget, and otherwise every
  1,000 examples, or twice the node count if that's more.
- The two leaves that a split makes have no tallies yet, so they rank as suspended ones.
- A leaf's promise is the share of the stream that it gets wrong, but no more than the share that
  differs from its usual values, since nothing can divide identical examples. That second share is an
  estimate, which may be up to double.
- With `tie_limit` at 0, a noisy leaf may never split, and so keep its memory for good.
- Once the node budget has no room for a split, every leaf is suspended.
- `leaf_bytes` is the most that a leaf's tallies take, including the allocator's rounding, so a full
  budget may use less than it allows.
- A memory budget that can't hold one leaf's tallies is refused.
- A printed rule puts a name in quotes, escaped as in JSON, if it has one of the rule's own words, as
  in `status is "not married"`. So it does if the name is empty, or has a quote, a control character
  or any spacing other than single spaces between words.
- A part of the tree whose leaves all predict one label is a single rule, with their counts added up.
