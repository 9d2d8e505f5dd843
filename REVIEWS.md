# Reviews

## 2027-01-06, at 35e5979
**No bug found,** apart from the gaps that NOTES.md already names. Those can hurt a user, so they're listed here.

### For the owner to decide, worst first
1. **With a `Builder`, listing the same links in another order takes shifts away from people.** This is the end of open question 2.
   - Input: link ("ann", "monday") and then ("bo", "monday"), and settle with no priorities. Ann gets Monday. List the two links the other way round, carry her pair over by name as README.md shows, and call `settle_keeping`.
   - Expected: Ann keeps Monday. Rule 13 says that an answer's own pairs come back "with the same links in any order", and rule 11 that the order never decides who is left out.
   - Seen: Bo gets Monday, and Ann is dropped and left out. Plain `settle` flips too. The two rules hold for node numbers, but not for named items.
   - At the ticket's size: on 50 rotas of 200 people and 150 shifts, with four links a person, numbered as a `Builder` does, shuffling the links dropped 51 to 71 pairs, and 31 to 44 people lost their place. That's close to the complaint that the ticket opens with. None was dropped when those with a place had a higher priority, or by `largest_pairing_keeping`.
2. **Settling drops an agreed pair that's still a link, for a priority or even a tie** (open question 2). The ticket says that such a pair stays. With links (0,0) (1,0), and (1,0) agreed, the pair is (0,0) and (1,0) is dropped, both with no priorities and with left priorities 5, 0. Keeping it would cost no pair, but would break rule 10.
3. **Any number of agreed links are dropped to gain one pair** (open question 1). Take 1,000 by 1,000, with links (n,n) and (n+1,n), and all 999 of the second kind agreed. The ticket would keep them all, and rule 2 wants 1,000 pairs. All 999 are dropped. On the rotas above it's mild: losing one used link dropped at most one other pair, or six when settling.

### What I tried
All of it was through a separate project that adds the package.
- **Answers.** 50,000 graphs of up to about 120 by 120 (random, banded, honeycomb, and with hubs), against a model that I wrote in Python. It compared pairings, covers, usages, parts, blocks, shortage totals, left-out nodes, reasons, steps, dropped pairs and refusals. They included empty sides, repeats, many ties, the smallest and largest Int as priorities and as agreed nodes, and lists of the wrong length. Nothing differed, and nothing panicked.
- **Changing one argument.** On the 43,000 that weren't refused, shuffling the agreed pairs changed no pair, and each answer's own pairs came back with the links shuffled, both ways.
- **README.md's examples** pass as written.
- **Time.** About 45 large inputs, most with 300,000 nodes a side and about a million links: bands, rotas, strips, grids, cubes, Aztec diamonds and hubs. None panicked. The slowest are those where 100,000 or more agreed pairs have to go. One links each left n to right n, to n + 2000 and to a random one of the 2,000 before n, with every (n, n + 2000) agreed. It took 17 to 21 s, where plain `settle` took 0.3 s, and a grid with pairs picked at random took 9 to 11. In a spell when the machine ran everything about three times slower, that input took 55 s, and the worst of all took 68. That's at the edge of the ticket's "seconds", and I don't count it as a bug.
