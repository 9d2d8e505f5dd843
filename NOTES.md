# Notes

## Open questions
None.

## Rules that must always hold
1. No node is paired twice, and every pair is a link that I gave.
2. No pairing is larger than the one that I get, and it comes with an equally large set of nodes that touches every link.
3. A link that's called forced is in every largest pairing, one that's called unusable is in none, and one that's called optional is in some but not all.
4. A node is in the oversupplied or the undersupplied part only if some largest pairing leaves out that node or the one that it's paired with. Every other node is in exactly one block.
5. No block needs a block that comes after it, and no block could be split further.
6. Every shortage names a group with fewer neighbors than members, and the shortages account for every node that's left unpaired.
7. If I solve the oversupplied part, then the blocks in order, and then the undersupplied part, no equation mentions an unknown of a later step.
8. Looking up a node's partner or place agrees with the pairs, parts and blocks that I get.
9. Priorities never cost a pair: a settlement's pairing is a largest one, and comes with an equally large set of nodes that touches every link.
10. A node is left out only for a true reason: a group with fewer neighbors than members, in which nobody has a lower priority, and within which no smaller group is short. With no agreed pairs, it ranks last there.
11. Who is left out, their reasons, and which nodes share a step never depend on the order of the links or of the agreed pairs, or on repeats.
12. Every agreed pair is either in my pairing or listed as dropped, and never both.
13. An answer's own pairs all come back if I give them as agreed and ask in the same way, however my items are now numbered, and even if unused links have gone.
14. An agreed pair that's still a link is dropped only for a larger pairing, a higher priority or other agreed pairs: no pairing that's as good by size and priorities has more of them.
15. Nobody is left out in favor of someone with a lower priority.

## Other rules
- The same input always gives the same answer. Listing the links in another order may change which largest pairing is found, and the order of blocks or steps that don't depend on each other.
- A priority is any Int, from the smallest to the largest. An empty list of priorities is a list like any other, so it's refused unless its side has no nodes.
- If there's still a choice of which agreed pairs stay, it may change with the order of the links, but not with the order of the agreed pairs.
