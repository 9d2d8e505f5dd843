# Reviews

## 2027-01-06, at 35e5979
**No bug found,** apart from the gaps that NOTES.md already names. Those can hurt a user, so they're listed here.

### For the owner to decide, worst first
1. **With a `Builder`, listing the same links in another order takes shifts away from people.** This is the end of open question 2.
   - Input: link ("ann", "monday") and then ("bo", "monday"), and settle with no priorities. Ann gets Monday. List the two links the other way round, carry her pair over by name as README.md shows, and call `settle_keeping`.
   - Expected: Ann keeps Monday. Rule 13 says that an answer's own pairs come back "with the same links in any order", and rule 11 that the order never decides who is left out.
   - Seen: Bo gets Monday, and Ann is dropped and left out. Plain `settle` flips too. The two rules hold for node numbers, but not for named items.
   - At the ticket's size: on 50 rotas of 200 people and 150 shifts, with four links a person, numbered as a `Builder` does, shuffling the links dropped 51 to 71 pairs, and 31 to 44 people lost their place. That's close to the complaint that the ticket opens with. None was dropped when those with a place had a higher priority, or by `largest_pairing_keeping`.
2. **Settling drops an agreed pair that's still a link, for a priority or even a tie** (open question 2). The ticket says that such a pair stays. With links (0,0) (1,0), and (1,0) agreed, the pair is (0,0) and (1,0) is dropped, both with no priorities and with left priorities 5, 0. Keeping it would cost no pair, but would break rule 10.
3. **Any number of agreed links are dropped to gain one pair** (open question 1). Take 1,000 by 1,000, with links (n,n) and (n+1,n), and all 999 of the second kind agreed. The ticket would keep them all, and rule 2 wants 1,000 pairs. All 999 are dropped. On the rotas above it's mild: losing one used link dropped at most one other pair, or six when settling.

### What I tried
All of it was through a separate project that adds the package.
- **Answers.** 50,000 graphs of up to about 120 by 120 (random, banded, honeycomb, and with hubs), against a model that I wrote in Python. It compared pairings, covers, usages, parts, blocks, shortage totals, left-out nodes, reasons, steps, dropped pairs and refusals. They included empty sides, repeats, many ties, the smallest and largest Int as priorities and as agreed nodes, and lists of the wrong length. Nothing differed, and nothing panicked.
- **Changing one argument.** On the 43,000 that weren't refused, shuffling the agreed pairs changed no pair, and each answer's own pairs came back with the links shuffled, both ways.
- **README.md's examples** pass as written.
- **Time.** About 45 large inputs, most with 300,000 nodes a side and about a million links: bands, rotas, strips, grids, cubes, Aztec diamonds and hubs. None panicked. The slowest are those where 100,000 or more agreed pairs have to go. One links each left n to right n, to n + 2000 and to a random one of the 2,000 before n, with every (n, n + 2000) agreed. It took 17 to 21 s, where plain `settle` took 0.3 s, and a grid with pairs picked at random took 9 to 11. In a spell when the machine ran everything about three times slower, that input took 55 s, and the worst of all took 68. That's at the edge of the ticket's "seconds", and I don't count it as a bug.

## 2027-01-06, at 0790788
**No bug found.** The three gaps above are still open, and here are two more things that could hurt a user.

### For the owner to decide, worst first
1. **Settling moves people when an unused link goes, or a new one comes, though no link changes its order.** This is more of open question 2, and the first half is the complaint that the ticket opens with.
   - Input: with a `Builder`, link (ann, mon) (ann, tue) (bo, wed) (bo, tue), and settle. Ann gets Monday, and Bo Tuesday. Build it again without the unused (ann, tue), carry the pairs over by name, and call `settle_keeping`.
   - Expected: both pairs stay. They're still links and cost no pair, and no priority was given.
   - Seen: Bo is moved to Wednesday. `largest_pairing_keeping` keeps both.
   - At size: on 50 rotas of 150 people and 200 shifts, with four links a person, removing one unused link from a `Builder` dropped pairs in 9% of tries, and up to 12 at once. Fixed node numbers cure that. But even with those, adding one link that gains no pair dropped pairs in 7% of tries, and up to 21.
   - README.md says to give a higher priority to "those who already have a place". With spare shifts, doing that for the people helped neither Bo nor the rotas that gained a link. The shifts in use need one too, and then none was dropped.
2. **An earlier answer's pairs can add 40 s, where README.md reports "up to about 2 seconds".**
   - Input: 300,000 by 298,600. Link each left n to right n, and to three random ones of the 3,000 before n, wherever those exist (1.19 million links). Settle with no priorities. Give those pairs to `settle_keeping`, with each left node's number as its priority.
   - Expected: "seconds, however many pairs are agreed", as the ticket says.
   - Seen: 45 to 50 s in three runs with nothing else of mine running, and over 180,000 pairs dropped. `settle` took 7 to 8 s with the same priorities. With 250,000 left nodes and under a million links, it was 30 s against 4. With the priorities unchanged, it was 1 to 2 s.
   - The last review's slow inputs needed made-up pairs, and this one needs only a change of priorities. It's under a minute, so I don't count it as a bug. For scale, this machine took 16 to 23 s on the grid and honeycomb with random pairs, which README.md says add 10 to 15.

### What I tried
The last review compared answers with a model, so I looked at changes between calls, at `Builder`, and at other shapes. All of it was through separate projects that add the package, and nothing panicked.
- **One change to a published rota.** On 100 rotas, half short of shifts and half short of people, I removed each link in turn, and added random ones. With fixed numbers, losing an unused link never dropped a pair. README.md's way to hold a pair at any cost worked for all 70,000 links.
- **`Builder`.** Records, tuples and huge Ints as items, 300,000 at a time. Empty names, names that differ only in case or in how an accent is encoded, one name on both sides, and adding links after `graph()`.
- **A development build,** with 300,000 nodes, looking up every left node and asking for its reason. It took at most about twice as long as a plain one, apart from the lookups, which took 3 ms. All the reasons of a right-side star, and 900,000 repeats of a link and of an agreed pair, each took under a second.
- **Time.** About 50 large inputs, through `structure()`, `settle` and both calls that keep pairs. They included sliding windows, layers, triangular and hexagonal lattices, full and triangular matrices, skewed degrees and trees, with rising, falling, V-shaped and bit-reversed priorities. `structure()` took at most 4 s, and `settle` 15. Bands like the one above took up to 56 s with agreed pairs. The next worst was 33 s, for 700 agreed chains of different lengths that compete for the same partners.
