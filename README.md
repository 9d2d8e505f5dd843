# bipartite
Finds a largest pairing between two kinds of node, such as equations and unknowns, by Hopcroft-Karp. It then says which links are forced, optional or unusable, which groups cause a shortage, and in what order the rest can be solved. That's known as the Dulmage-Mendelsohn decomposition.

Add it to a project with `stet add DIR scope/bipartite`, where DIR is this folder.

```stet
import scope/bipartite { Builder, Graph, Shortage }

test "three equations, and three unknowns" {
  // Each side is numbered from 0, and a link is (left, right).
  structure = Graph(3, 3, [(0, 0), (0, 1), (1, 1), (2, 1)]).structure()

  expect structure.pairing.pairs.size == 2 and structure.pairing.partner_of_left(0) == 0
  expect structure.usages == [:forced, :unusable, :optional, :optional]
  expect structure.place_of_left(0) == :block(0)
  expect structure.shortages == [
    Shortage { side: :left, members: [1, 2], neighbors: [1] },
    Shortage { side: :right, members: [2], neighbors: [] },
  ]
}

test "a Builder numbers your own items" {
  var rota = Builder<Text, Text>.new()
  rota.link("ann", "monday")
  rota.link("bo", "monday")
  _ = rota.add_right("tuesday")  // Nobody can do it, so no link would add it.

  structure = rota.graph().structure()
  expect structure.oversupplied.left.map(left => rota.lefts[left]) == ["ann", "bo"]
  expect structure.undersupplied.right.map(right => rota.rights[right]) == ["tuesday"]
}
```

demo/main.stet is a whole program, which explains a system of equations. Build it with `stet build demo/main.stet -o tmp/demo`.

## What you get
`Graph(left_count, right_count, links)` fails if a link names a node that doesn't exist, or if a count is negative or over 2^30, which is all that Stet's `graph` package holds. A link that's listed twice is one link. `graph.largest_pairing()` returns just the pairing, and `graph.structure()` returns all of this:

| Name | What it is |
|-|-|
| `pairing.pairs` | A largest pairing. `partner_of_left(node)` and `partner_of_right(node)` look a node up in it. |
| `pairing.cover` | As many nodes as there are pairs, which touch every link, and so show that no pairing is larger. |
| `usages` | For each link, in the order given: `:forced` if it's in every largest pairing, `:optional` if it's in some but not all, and `:unusable` if it's in none. |
| `oversupplied` | The part with too many left nodes: those that some largest pairing leaves out, and their neighbors. |
| `undersupplied` | The part with too few left nodes: the right nodes that some largest pairing leaves out, and their neighbors. |
| `blocks` | The balanced part, in the smallest groups that are always paired among themselves. Each has its `pairs`, and `needs` lists the earlier blocks that its left nodes have links to. |
| `shortages` | For each connected piece of the two unbalanced parts, its `members`, their `side`, and all their `neighbors`, who are fewer. |
| `place_of_left(node)`, `place_of_right(node)` | `:oversupplied`, `:block(position)` or `:undersupplied`. |

With equations on the left, solve the oversupplied part first, then the blocks in order, and the undersupplied part last. No equation then mentions an unknown of a later step. Looking up a node that doesn't exist is a bug in the caller, and panics.

The pairing takes O(links × √nodes) time at worst, and the rest is about linear. With a million nodes on each side and 2 to 10 million links, `structure()` took 1 to 4 seconds on one core. test/large.stet times it.

## What's proved
`Graph(…)` is proved to keep exactly the links that it was given, and to refuse only the input described above.

The searches aren't proved. Their answers are **checked on every call**, and a call would panic before it returned one that failed. It's proved that in any answer that passes:
- No node is in two of the pairs, and every pair is a link.
- The cover touches every link and has as many nodes as there are pairs, and no pairing is larger.
- A forced link is in every largest pairing, and an unusable link is in none.
- No largest pairing leaves out a left node outside the oversupplied part, or a right node outside the undersupplied part.
- No block's left node has a link to a later block's right node, and `needs` names only earlier blocks.
- Every reported shortage has fewer neighbors than members.

## What's only tested
- That every call ends, without a panic.
- That an optional link is neither forced nor unusable.
- That the unbalanced parts hold exactly the nodes described, that every other node is in one block, that no block could be split, and that `needs` lists exactly the blocks that are needed.
- That the shortages account for every unpaired node.
- The lookups of partners and places, and `Builder`.

The tests compare the package with slow, plain models, on every graph of up to 3 by 4 or 4 by 3 nodes, and on random ones of up to 24 by 24.
