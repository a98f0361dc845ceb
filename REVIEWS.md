# Reviews

## 2027-01-09, a second look, where the first review didn't go (853a7e1)
**Two bugs found.** Neither is a wrong answer or lost data. Options are the defaults unless given.

### Bug 1: a program that adds the package and calls `learn` can't be released
- **Input:** Make a project with `stet new user tool`, and remove its sample tests. In it, run
  `stet add DIR you/hoeffding`, put README.md's first example in src/main.stet, and run `stet release`.
- **Right answer:** out/main is built. SPEC.md asks for a package that other programs import, these are
  README.md's own steps, and a release is how a Stet program ships.
- **What it did:** It exits with 1 and builds nothing. The caller's `stet prove` fails at the same claim.
  ```text
  deps/you.hoeffding/hoeffding.stet:264: not proved: the proof obligation on src/justified.stet:129
  isn't proved. The search reached its limit at src/justified.stet:129.
  release: FAILED: the claim at deps/you.hoeffding/hoeffding.stet:264 isn't proved.
  ```
  It's the same with `--fresh --thorough`, with this project's proofs/found copied in, after
  `stet prove deps`, and with the package as it was before categories could be added (2762a28).
- **What passes:** The package's own `stet prove --thorough` and `stet release`, so the gate doesn't show
  this. So do the caller's `stet build` and `stet prove deps`, the release of a caller that never calls
  `learn`, and that of one which has the source among its own files. The toolchain (20270105-b000e3838)
  may share the blame.

### Bug 2: learning takes minutes when there are many categories and many labels
- **Input:** The one field is shop (s0 to s4999), and the labels are k0 to k199, as when payments are
  sorted by kind. For n from 0 to 999,999, learn the shop n mod 5,000 with the label n mod 200.
- **Right answer:** Seconds. A scratch copy with one more line took 13 s, and its full save had the same
  size and CRC, so the rules don't call for the rest of the work.
- **What it did:** It took 133 s, or 105 s as a release. With two labels it takes 1.5 s, and README.md's
  only figure comes to 2 s for a million examples. With a few busy shops and a tenth of the labels
  random, it took 85 s, against the copy's 9 s. With 40,000 shops and 50 labels, it took over 200 s,
  against 45 s.

### What else I tried
- 3,000 random streams, with additions and restores, against a tree that I wrote in Python from README.md
  and NOTES.md. Every prediction, count and split agreed, over 7,179 splits. Memory wasn't short, and no
  bins merged. Development and plain builds gave the same saves.
- Known answers, on a million examples each: noisy LED digits (73% right by the end, of a possible 74%),
  a noisy slanted boundary (89% of 90%), the same beside a timestamp, and a rare label in a long tail. A
  rare label in a narrow band was only partly found.
- One change at a time: numbers scaled by 1e300 or 1e-300, negated, shifted or put through exp, and labels
  reordered or unused. The accuracy moved by less than 0.001.
- demo/resume.stet with its file cut short, empty or reached through a link. It refuses the first two, and
  follows the link. Four runs at once leave one whole save, and the others' learning is lost.
- Not tried: other processors, JavaScript or Wasm, so "the same bytes on any machine" was seen on one only.

### For the owner to decide
Each follows from a rule or a gap that README.md or NOTES.md names.
1. **Noise fills the tree for good, and a shop that's added after that is never learned.** Declare one
   number and shop (north), with random numbers, and label 1% of the examples b at random and the rest a.
   The tree is full after 22 million. Add east, and make it a tenth of the stream, always b. None of its
   million examples was predicted. The addition succeeds, and nothing can raise `max_nodes`.
2. **A timestamp that's declared first can stop all learning.** Declare the number tick, and then p (0, 1)
   and q (0, 1). Each tick has all four pairs, and the label is whether p equals q. After a million
   examples the tree has 589 nodes, one rule and 25% right. With tick declared last, it has 7 nodes and
   99.7%. All the gains are 0, so the first field wins every tie.
3. **A category that decides among many labels is learned very slowly.** Give each of 200 categories a
   label of its own, and learn them in turn. After a million examples, 1.4% were predicted. With the same
   field declared as a number, 96.8% were.
4. **A large node budget is slow.** On noise in two numbers, with `tie_limit` 0.25, reaching 10,000 nodes
   took 1.3 s, and 80,000 took 84 s, for ten times the examples.
5. **A light save gives away an example.** With one number, I learned 51,000, 62,000 and 73,519.25, and
   worked 73,519.25 back out of the save's hash in one line.

## 2027-01-09, after categories could be added (0cb9251)
**No bug found.**

### What I tried
All of it was through callers in a separate project, which took the package by `stet add`.
- README.md's three examples. They print what it says.
- 20,000 random streams of 3,000 examples, with options at their edges, odd names, and numbers that were
  tied, sorted, adjacent, tiny or vast. Categories were added, budgets changed and saves restored at
  random. Earlier predictions stayed, and the rules agreed with the predictions. The saves matched those
  of a tree that was never restored and, with memory to spare, of one that declared the categories.
- Those trees' saves with words changed and the check put right. About 180,000 were accepted, and each
  went on to learn, take a category, agree with its rules and restore again.
- Known answers: two fields that only matter together, with room for 1, 10 and 1,000 leaves, and a wide
  range that narrows to one unit. Each ended over 99.8% right.
- Size: a million additions to a tree of 5,000 leaves took 26 s. A chain of 3,058 leaves, one shop at a
  time, learned 24 million examples in 96 s, and gave its rules and restored in under a second.

### For the owner to decide
The first three are gaps that README.md or NOTES.md names. Options are the defaults unless given.
1. **An addition can lose evidence without telling the caller,** though the ticket says that none is lost.
   Declare shop (north, east), learn north as a and east as b, 100 times each in turn, and set the budget
   to 760 bytes. Adding west succeeds, and 1 of the 2 leaves loses its tallies. It happens at the default
   budget too: with one number, one shop field and 4,000 leaves, 1,000 additions left 1,491 active. Only
   `active_leaves()` shows it. This is the open question in NOTES.md.
2. **An addition can be refused for memory that the tree will never use.** Declare shop (north) and two
   labels, with `max_nodes` 1 and a budget of 360 bytes. The tree is full, so it has no tallies, but adding
   east fails with `BudgetTooSmall`. The ticket lists only three refusals. It's part of the same question.
3. **Additions can take real memory further past a small budget than the 1.7 times that README.md gave.**
   Each tree below has one number and one shop field. The figures are for the whole process.

   | Budget | Leaves | Shops | If they're declared | If they're added |
   |-|-|-|-|-|
   | 32 MiB | 4,000 | 5,000 | 29.3 MiB | 36.9 MiB |
   | 2 MiB | 500 | 2,000 | 2.3 MiB | 5.3 MiB |
   | 0.25 MiB | 100 | 500 | 0.5 MiB | 1.6 MiB |

   The names are outside the budget as well. With 400,000 shops and one leaf, a process took 55 MiB,
   even with the shops declared.
4. **When memory is short, a shop whose examples come in one burst may never be learned.** Open 2,500 shops
   one after another, each with 1,000 examples, labeled a and b by turns of shop. The tree ends up
   predicting 2,081 shops rightly, and all 2,500 with a budget of 256 MiB. That breaks no rule, and it's
   1,691 if they're all declared at the start.

A forged save of 239 bytes, with vast bins and a vast budget, ends the program for want of memory if
`restore` is given no budget. With one, it's refused. The ticket has settled that, so it isn't a question.
