# Notes

## Open questions about the spec
None.

## Rules that must always hold
1. A leaf never splits while all its examples share a label.
2. A leaf never splits before its best question leads by more than the Hoeffding bound, or the bound
   has fallen below the tie limit.
3. Each example is tested before it's learned, so the accuracy never flatters the tree.
4. Each example is tallied in exactly one leaf, and one that's refused changes nothing.
5. The tree never has more nodes than its budget.
6. The tallies' real memory never outgrows their budget, whether categories are declared or added. A
   review uses all the room there is while the tree can still grow. When the budget shrinks, the least
   promising active leaves go first.
7. An active leaf never loses its tallies to a suspended leaf that has at most twice its promise, and
   no review leaves a leaf suspended that has more than twice the promise of an active one.
8. The rules that I read say just what the tree predicts.
9. Of equally good questions, the earliest is asked.
10. Saving in full and restoring, at any point and however often, changes no later answer.
11. Restoring either refuses, or gives a tree that keeps all these rules. Bad bytes never cause a
    panic or a hang, and the tallies keep to the budget while it restores, too.
12. A light save predicts just what the original did.
13. The same calls give the same bytes on any machine, and every later version reads today's saves.
14. Adding a category changes no prediction for an example that was accepted before.
15. An addition that's refused changes nothing.
16. An addition suspends the least promising active leaves if they no longer all fit. It's refused if
    the budget wouldn't hold one leaf, even in a tree that's full.
17. A program that adds the package can be released, whichever calls it makes.

## Other rules that a user would notice
- The first example can't be predicted, and counts as a miss in the accuracy.
- Of labels with equal counts, the one that was declared first is predicted.
- The best question's rival is the best one about another field, or asking nothing if there's no
  other. Two cuts of one field aren't rivals, since neighbors always score about the same.
- A split always has examples on both sides. A tie splits even if no question gains anything, since
  two fields may only matter together. So noise slowly uses up nodes, unless `tie_limit` is 0.
- A new leaf predicts from its side of its parent's tallies, as well as from its own examples. Only
  its own count toward a split.
- Which leaves are active is reviewed after each split and each change of budget, and otherwise every
  1,000 examples, or twice the node count if that's more.
- The two leaves that a split makes have no tallies yet, so they rank as suspended ones.
- A leaf's promise is the share of the stream that it gets wrong, but no more than the share that
  differs from its usual values, since nothing can divide identical examples. That second share is an
  estimate, which may be up to double.
- Promises are compared as they're worked out, in floating point, so rounding may decide at exactly
  twice.
- With `tie_limit` at 0, a noisy leaf may never split, and so keep its memory for good.
- Once the node budget has no room for a split, every leaf is suspended.
- `leaf_bytes` is the most that a leaf's tallies take, including the allocator's rounding. A count is
  charged for 8 bytes and usually takes 2, so a full budget may use far less than it allows.
- A memory budget that can't hold one leaf's tallies is refused.
- Adding a category isn't a review, even if it suspends leaves. It suspends as few as it can, resumes
  none, and leaves the next review when it was due.
- An addition that's wrong in itself is refused as such, even if the budget is too small as well.
- A printed rule puts a name in quotes, escaped as in JSON, if it has one of the rule's own words, as
  in `status is "not married"`. So it does if the name is empty, or has a quote, a control character
  or any spacing other than single spaces between words.
- A part of the tree whose leaves all predict one label is a single rule, with their counts added up.
- Bytes that don't begin with a save's whole eight-byte mark aren't a saved tree. Any other change is
  damage, even to the format number: only a save that's intact is called newer.
- A save that's bad is refused as such, even if the budget that's given is too small as well. The
  tallies that a smaller budget leaves out are still checked.
- Restoring has no ceiling of its own. With no budget given, the save's applies, so one that's forged
  to have a vast budget and vast bins runs out of memory, just as `Tree` would with those options.
- A save is damaged if it has fewer active leaves than a review would have left it, or a question or a
  tally that the branches above it rule out.
- A save of more than 2^55 examples is damaged. No stream is that long, and the counts need room to
  go on.
