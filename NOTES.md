# Notes

## Open questions
- **Which side is the supply?** SPEC.md doesn't say. The left side is: the oversupplied part has more left nodes than right ones, and the undersupplied part has fewer. With equations on the left, those are the overdetermined and the underdetermined part.
- **Which way does dependency run?** A block needs another if one of its left nodes is linked to a right node of the other, as an equation needs the unknowns that it mentions. The block that's needed comes first.
- **Which shortages are reported?** There can be exponentially many groups with too few neighbors. One is reported for each connected piece of the oversupplied and the undersupplied part. It holds every node of that piece that could be left unpaired, so it isn't always the smallest group that's short.
- **Is it enough that the searches are checked on every call?** A wrong answer can't come back, but a bug in a search would be a panic. The alternative is to prove Hopcroft-Karp and the order of the blocks outright, which would take a proof of the `graph` package's components too, or a search of our own.

## Rules that must always hold
1. No node is paired twice, and every pair is a link that I gave.
2. No pairing is larger than the one that I get, and it comes with an equally large set of nodes that touches every link.
3. A link that's called forced is in every largest pairing, one that's called unusable is in none, and one that's called optional is in some but not all.
4. A node is in the oversupplied or the undersupplied part only if some largest pairing leaves out that node or the one that it's paired with. Every other node is in exactly one block.
5. No block needs a block that comes after it, and no block could be split further.
6. Every shortage names a group with fewer neighbors than members, and the shortages account for every node that's left unpaired.
7. If I solve the oversupplied part, then the blocks in order, and then the undersupplied part, no equation mentions an unknown of a later step.
8. Looking up a node's partner or place agrees with the pairs, parts and blocks that I get.

## Other rules
- The same input always gives the same answer. Listing the links in another order may change which largest pairing is found, and the order of blocks that don't depend on each other.
