# Notes

## Open questions about the spec
None.

## Rules that must always hold
1. A leaf never splits while all its examples share a label, or before its best question leads by more
   than the Hoeffding bound or the bound has fallen below the tie limit.
2. Of equally good questions, the earliest is asked.
3. Each example is tested before it's learned, and is tallied in exactly one leaf.
4. An example or an addition that's refused changes nothing.
5. The tree never has more nodes than its budget.
6. The tallies' real memory never outgrows their budget, even while a category is added or a save is
   restored. A budget or an addition that leaves no room for one leaf is refused, even by a full tree.
7. A review uses all the room there is while the tree can still grow. When a smaller budget or an
   addition leaves too little, the least promising active leaves go first.
8. An active leaf never loses its tallies to a suspended leaf that has at most twice its promise, and
   no review leaves a leaf suspended that has more than twice the promise of an active one.
9. The printed rules say just what the tree predicts.
10. Saving in full and restoring, at any point and however often, changes no later answer. A light save
    predicts just what the original did.
11. Restoring either refuses, or gives a tree that keeps all these rules. Bad bytes never cause a panic
    or a hang.
12. The same calls give the same bytes on any machine, and every later version reads today's saves.
13. Adding a category changes no prediction for an example that was accepted before.
14. A program that adds the package can be released, whichever calls it makes.

## Other rules that a user would notice
- The first example can't be predicted, and counts as a miss in the accuracy.
- Of labels with equal counts, the one that was declared first is predicted.
- An example with several things wrong is refused for the first: its size, then each field in order,
  and then its label.
- Bad declarations, additions and saves are refused as such, even if the budget is too small as well.
- If no other field divides a leaf's examples, the best question's rival is asking nothing. Two cuts of
  one field are never rivals, since neighbors always score about the same.
- A tie splits even if no question gains anything, since two fields may only matter together.
- A new leaf predicts from its side of its parent's tallies, as well as from its own examples. Only its
  own count toward a split. It has no tallies yet, so its first review ranks it as a suspended leaf.
- A leaf's promise is the share of the stream that it gets wrong, but no more than the share that
  differs from its usual values, since nothing can divide identical examples. That second share is an
  estimate, which may be up to double. Promises are compared in floating point, so rounding may decide
  at exactly twice.
- A printed rule puts a name in quotes, escaped as in JSON, if it has one of the rule's own words, as
  in `status is "not married"`. So it does if the name is empty, or has a quote, a control character
  or any spacing other than single spaces between words.
- A part of the tree whose leaves all predict one label is a single rule, with their counts added up.
- Bytes that don't begin with a save's whole eight-byte mark aren't a saved tree. Any other change is
  damage, even to the format number, or to tallies that a smaller budget would leave out.
- A save is damaged if it has fewer active leaves than a review would have left it, a question or a
  tally that the branches above it rule out, or more than 2^55 examples.
