# Notes

## Rules that must always hold
1. No node is paired twice, and every pair is a link that I gave.
2. No pairing is larger than the one that I get, whatever the priorities and the agreed pairs. It comes with an equally large set of nodes that touches every link.
3. A link that's called forced is in every largest pairing, one that's called unusable is in none, and one that's called optional is in some but not all.
4. A node is in the oversupplied or the undersupplied part only if some largest pairing leaves out that node or the one that it's paired with. Every other node is in exactly one block, and no block could be split further.
5. No block needs a block that comes after it. If I solve the oversupplied part, then the blocks in order, and then the undersupplied part, no equation mentions an unknown of a later step.
6. Every shortage names a group with fewer neighbors than members, and the shortages account for every node that's left unpaired.
7. Looking up a node's partner or place agrees with the pairs, parts and blocks that I get.
8. A settlement leaves nobody out in favor of someone with a lower priority. Each left-out node has a true reason: a group with fewer neighbors than members, in which nobody has a lower priority, and within which no smaller group is short. With no agreed pairs, the node ranks last there.
9. So long as each node keeps its number, who is left out, their reasons, and which nodes share a step never depend on the order of the links or of the agreed pairs, or on repeats.
10. Every agreed pair is either in my pairing or listed as dropped, and never both. One that's still a link is dropped only for a larger pairing, a higher priority or other agreed pairs: no pairing that's as good by size and priorities has more of them.
11. An answer's own pairs all come back if I give them as agreed and ask in the same way, however my items are now numbered, and even if unused links have gone.

## Other rules
- The same input always gives the same answer.
- Listing the links in another order may change the order of blocks that don't depend on each other, and which agreed pairs stay when the rules leave a choice.
