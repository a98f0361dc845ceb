# Notes

## Open questions about the spec
- **Are labels and categories declared?** The spec only says that fields are. Here a tree is given
  its labels and each field's categories at the start, and refuses any other. That fixes the size of
  a leaf's tallies, which a stream of new names would otherwise grow forever.
- **What does the best question have to beat?** Here it's the best question about any other field,
  or asking nothing if there's no other. Two thresholds on one field aren't rivals, since neighbors
  always score about the same, and no number could ever be a clear winner.
- **May a value be missing?** The spec doesn't say, so an example has to give every field.

## Rules that must always hold
1. A leaf never splits while all its examples share a label.
2. A leaf never splits before its best question leads by more than the Hoeffding bound, or the bound
   has fallen below the tie limit.
3. Each example is tested before it's learned, so the accuracy never flatters the tree.
4. Each example is tallied in exactly one leaf, and one that's refused changes nothing.
5. The tree never has more nodes than its budget.
6. The tallies never outgrow their memory budget, and it's the least promising leaves that give way.
7. The rules that I read say just what the tree predicts.
