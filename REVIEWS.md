# Reviews

## 2027-01-09, after categories could be added (0cb9251)
**No bug found.**

### What I tried
All of it was through callers in a separate project, which took the package by `stet add`.
- README.md's three examples. They print what it says.
- 20,000 random streams of 3,000 examples, with options at their edges, odd names, and numbers that were
  tied, sorted, adjacent, tiny or vast. Categories were added, budgets changed and saves restored at
  random. Earlier predictions stayed, and the rules agreed with the predictions. The saves matched those
  of a tree that was never restored and, with memory to spare, of one that declared the categories.
- Those trees' saves with words changed and the check put right. About 180,000 were accepted, and each
  went on to learn, take a category, agree with its rules and restore again.
- Known answers: two fields that only matter together, with room for 1, 10 and 1,000 leaves, and a wide
  range that narrows to one unit. Each ended over 99.8% right.
- Size: a million additions to a tree of 5,000 leaves took 26 s. A chain of 3,058 leaves, one shop at a
  time, learned 24 million examples in 96 s, and gave its rules and restored in under a second.

### For the owner to decide
The first three are gaps that README.md or NOTES.md names. Options are the defaults unless given.
1. **An addition can lose evidence without telling the caller,** though the ticket says that none is lost.
   Declare shop (north, east), learn north as a and east as b, 100 times each in turn, and set the budget
   to 760 bytes. Adding west succeeds, and 1 of the 2 leaves loses its tallies. It happens at the default
   budget too: with one number, one shop field and 4,000 leaves, 1,000 additions left 1,491 active. Only
   `active_leaves()` shows it. This is the open question in NOTES.md.
2. **An addition can be refused for memory that the tree will never use.** Declare shop (north) and two
   labels, with `max_nodes` 1 and a budget of 360 bytes. The tree is full, so it has no tallies, but adding
   east fails with `BudgetTooSmall`. The ticket lists only three refusals. It's part of the same question.
3. **Additions can take real memory further past a small budget than the 1.7 times that README.md gave.**
   Each tree below has one number and one shop field. The figures are for the whole process.

   | Budget | Leaves | Shops | If they're declared | If they're added |
   |-|-|-|-|-|
   | 32 MiB | 4,000 | 5,000 | 29.3 MiB | 36.9 MiB |
   | 2 MiB | 500 | 2,000 | 2.3 MiB | 5.3 MiB |
   | 0.25 MiB | 100 | 500 | 0.5 MiB | 1.6 MiB |

   The names are outside the budget as well. With 400,000 shops and one leaf, a process took 55 MiB,
   even with the shops declared.
4. **When memory is short, a shop whose examples come in one burst may never be learned.** Open 2,500 shops
   one after another, each with 1,000 examples, labeled a and b by turns of shop. The tree ends up
   predicting 2,081 shops rightly, and all 2,500 with a budget of 256 MiB. That breaks no rule, and it's
   1,691 if they're all declared at the start.

A forged save of 239 bytes, with vast bins and a vast budget, ends the program for want of memory if
`restore` is given no budget. With one, it's refused. The ticket has settled that, so it isn't a question.
