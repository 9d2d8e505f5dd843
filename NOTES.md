# Notes

## Open questions
1. **Should an agreed pair stay even if that costs a pair?** The ticket says that one that's still a link stays, but rules 2 and 9 say that the pairing is a largest one. With links (0,0) (0,1) (1,0) and (0,0) agreed, both can't hold. The rules win, so the pairs are (0,1) (1,0), and (0,0) is dropped.
2. **Should an agreed pair outrank a priority, or break a tie?** Rule 10 says that a node is left out only if it ranks last in a short group. With links (0,0) (1,0), no priorities and (1,0) agreed, keeping that pair would leave out left 0, which ranks first. The rule wins, so (1,0) is dropped. So settling a published rota again can drop pairs if its nodes are numbered differently, unless priorities break the ties.

## Rules that must always hold
1. No node is paired twice, and every pair is a link that I gave.
2. No pairing is larger than the one that I get, and it comes with an equally large set of nodes that touches every link.
3. A link that's called forced is in every largest pairing, one that's called unusable is in none, and one that's called optional is in some but not all.
4. A node is in the oversupplied or the undersupplied part only if some largest pairing leaves out that node or the one that it's paired with. Every other node is in exactly one block.
5. No block needs a block that comes after it, and no block could be split further.
6. Every shortage names a group with fewer neighbors than members, and the shortages account for every node that's left unpaired.
7. If I solve the oversupplied part, then the blocks in order, and then the undersupplied part, no equation mentions an unknown of a later step.
8. Looking up a node's partner or place agrees with the pairs, parts and blocks that I get.
9. Priorities never cost a pair: a settlement's pairing is a largest one, and comes with an equally large set of nodes that touches every link.
10. A node is left out only for a true reason: a group with fewer neighbors than members, in which it ranks last, and within which no smaller group is short.
11. Who is left out, their reasons, and which nodes share a step never depend on the order of the links, or on repeats.
12. Every agreed pair is either in my pairing or listed as dropped, and never both.
13. If I give an answer's own pairs back as agreed, asking in the same way with the same links in any order, I get the same pairs, and none is dropped.

## Other rules
- The same input always gives the same answer. Listing the links in another order may change which largest pairing is found, and the order of blocks or steps that don't depend on each other.
- A priority is any Int, from the smallest to the largest. An empty list of priorities is a list like any other, so it's refused unless its side has no nodes.
- Agreed pairs that are still links all stay, if the rules above allow it. Otherwise as few are dropped as those rules allow. If there's a choice of which, it may change with the order of the links, but not with the order of the agreed pairs.
