# bipartite
Finds a largest pairing between two kinds of node, such as equations and unknowns, by Hopcroft-Karp. It then says which links are forced, optional or unusable, which groups cause a shortage, and in what order the rest can be solved. That's known as the Dulmage-Mendelsohn decomposition. It can also settle the shortages by priority, say why each node was left out, and keep the pairs that are already agreed.

Add it to a project with `stet add DIR scope/bipartite`, where DIR is this folder.

```stet
import scope/bipartite { Builder, Graph, Shortage }

test "three equations, and three unknowns" {
  // Each side is numbered from 0, and a link is (left, right).
  structure = Graph(3, 3, [(0, 0), (0, 1), (1, 1), (2, 1)]).structure()

  expect structure.pairing.pairs.size == 2 and structure.pairing.partner_of_left(0) == 0
  expect structure.usages == [:forced, :unusable, :optional, :optional]
  expect structure.place_of_left(0) == :block(0)
  expect structure.shortages == [
    Shortage { side: :left, members: [1, 2], neighbors: [1] },
    Shortage { side: :right, members: [2], neighbors: [] },
  ]
}

test "a Builder numbers your own items" {
  var rota = Builder<Text, Text>.new()
  rota.link("ann", "monday")
  rota.link("bo", "monday")
  _ = rota.add_right("tuesday")  // Nobody can do it, so no link would add it.

  structure = rota.graph().structure()
  expect structure.oversupplied.left.map(left => rota.lefts[left]) == ["ann", "bo"]
  expect structure.undersupplied.right.map(right => rota.rights[right]) == ["tuesday"]
}
```

demo/main.stet is a whole program, which explains a system of equations. Build it with `stet build demo/main.stet -o tmp/demo`.

## What you get
`Graph(left_count, right_count, links)` fails if a link names a node that doesn't exist, or if a count is negative or over 2^30, which is all that Stet's `graph` package holds. A link that's listed twice is one link. `graph.largest_pairing()` returns just the pairing, and `graph.structure()` returns all of this:

| Name | What it is |
|-|-|
| `pairing.pairs` | A largest pairing. `partner_of_left(node)` and `partner_of_right(node)` look a node up in it. |
| `pairing.cover` | As many nodes as there are pairs, which touch every link, and so show that no pairing is larger. |
| `usages` | For each link, in the order given: `:forced` if it's in every largest pairing, `:optional` if it's in some but not all, and `:unusable` if it's in none. |
| `oversupplied` | The part with too many left nodes: those that some largest pairing leaves out, and their neighbors. |
| `undersupplied` | The part with too few left nodes: the right nodes that some largest pairing leaves out, and their neighbors. |
| `blocks` | The balanced part, in the smallest groups that are always paired among themselves. Each has its `pairs`, and `needs` lists the earlier blocks that its left nodes have links to. |
| `shortages` | For each connected piece of the two unbalanced parts, its `members`, their `side`, and all their `neighbors`, who are fewer. |
| `place_of_left(node)`, `place_of_right(node)` | `:oversupplied`, `:block(position)` or `:undersupplied`. |

With equations on the left, solve the oversupplied part first, then the blocks in order, and the undersupplied part last. No equation then mentions an unknown of a later step. Looking up a node that doesn't exist is a bug in the caller, and panics.

The pairing takes O(nodes + links × √nodes) time at worst. The rest is about linear. With a million nodes on each side and 2 to 10 million links, `structure()` took up to 4 seconds on one core for most shapes of graph. But a honeycomb whose nodes are numbered at random comes near the worst case, and took about 25. test/large.stet times them.

Every number below a side's count is a node, even if no link names it. Such a node is a shortage by itself, and takes about 150 bytes. So if your ids have gaps, or come from outside, let a `Builder` number them.

## Settling shortages by priority
`graph.settle(left_priorities, right_priorities)` decides who is left out.

```stet
import scope/bipartite { Builder }

test "seniority decides who gets a shift" {
  var rota = Builder<Text, Text>.new()
  rota.link("ann", "monday")
  rota.link("bo", "monday")
  rota.link("bo", "tuesday")
  rota.link("cy", "tuesday")
  years = Map<Text, Int>.of_pairs([("ann", 1), ("bo", 5), ("cy", 3)])

  settlement = rota.graph().settle(left_priorities: rota.lefts.map(name => years[name]))
  expect settlement.left_out.left.map(left => rota.lefts[left]) == ["ann"]

  // These three have only two shifts between them, and Ann ranks last.
  reason = try settlement.reason_for_left(settlement.left_out.left[0])
  expect reason.members.map(left => rota.lefts[left]) == ["ann", "bo", "cy"]
  expect reason.neighbors.map(right => rota.rights[right]) == ["monday", "tuesday"]

  pairs = settlement.steps.flat_map(step => step.pairs)
  expect pairs.map(pair => "{rota.lefts[pair.left]} on {rota.rights[pair.right]}")
    == ["cy on tuesday", "bo on monday"]
}
```

Priorities are any Ints, listed by node number. The higher one outranks the lower, and in a tie the lower node number does. Either list can be omitted, and then that side's priorities are all equal. A list without exactly one priority for each node fails with `BadPriorities { side }`, which names the left side if both are wrong.

Each side's nodes are taken from the highest rank down. A node is kept if some pairing pairs it and all those already kept on its side, and otherwise it's left out.

| Name | What it is |
|-|-|
| `left_out` | Each side's left-out nodes, in ascending order. |
| `pairing` | A largest pairing of exactly the kept nodes, with its `pairs`, `cover` and lookups as above. |
| `reason_for_left(node)`, `reason_for_right(node)` | None if the node is kept. Otherwise a `Shortage`: the smallest group, made of that node and kept ones, that has fewer neighbors than members. Its other members all outrank the node, and are exactly those who could give up their place to it. |
| `steps` | The blocks of the graph that remains without the left-out nodes, each with its `pairs` and `needs`. Those from the oversupplied part come first, then those of the balanced part, and then those from the undersupplied part. |
| `step_of_left(node)`, `step_of_right(node)` | The position of the node's step, or none if it's left out. |

Here too, looking up a node that doesn't exist panics.

Settling takes O((nodes + links × √nodes) × log nodes) time at worst, by Spencer and Mayr's method, which runs Hopcroft-Karp once for each halving of the ranks. With 300,000 nodes on each side and up to 1.2 million links, it took up to 2 seconds on a chain, 4 on random links, and 2 to 12 on a grid. test/settle.stet times them.

A reason is only worked out when you ask for it, and each time that you do. That takes O(members × log members + their links) time, whatever the size of the graph. One reason can hold a whole side, so asking for all of them can take far longer than settling did.

## Keeping the pairs that are already agreed
`graph.largest_pairing_keeping(agreed)` and `graph.settle_keeping(agreed, left_priorities, right_priorities)` pair the other nodes around a list of agreed pairs, each written as (left, right).

```stet
import scope/bipartite { Builder }

test "a rota is redone after a link goes" {
  published = [("ann", "monday"), ("bo", "tuesday"), ("cy", "friday")]

  // Ann can no longer do Monday.
  var rota = Builder<Text, Text>.new()
  rota.link("ann", "tuesday")
  rota.link("bo", "monday")
  rota.link("bo", "tuesday")
  rota.link("cy", "thursday")
  rota.link("cy", "friday")

  // A new Builder may number the items differently, so carry the pairs over by name. Do that before
  // making the graph, since it adds any item that has lost its last link.
  agreed = published.map(((name, day)) => (rota.add_left(name), rota.add_right(day)))
  pairing = rota.graph().largest_pairing_keeping(agreed)

  expect pairing.pairs.map(pair => "{rota.lefts[pair.left]} on {rota.rights[pair.right]}")
    == ["ann on tuesday", "bo on monday", "cy on friday"]

  // These are the people to tell. Bo moves too, or Ann would have no shift.
  expect pairing.dropped.map(pair => rota.lefts[pair.left]) == ["ann", "bo"]
}
```

An agreed pair that's still a link is only dropped for a larger pairing, a higher priority or other agreed pairs. One lost link can still move a long chain of pairs. `largest_pairing_keeping` gives a largest pairing that has as many agreed pairs as any does. `settle_keeping` chooses by these, in order:
1. The pairing is a largest one.
2. Each side keeps as many nodes of each priority as `settle` does.
3. Of such pairings, it has the most agreed pairs.
4. If that leaves a choice of who is kept, each side's nodes are taken from the lowest number up. A node is kept if some such pairing has it and those already kept.

So an agreed pair wins a tie, and a published rota comes back whole if you ask in the same way, however its items are now numbered, and even if unused links have gone. The left-out nodes, reasons, steps and lookups all go by the nodes that are kept in the end. A reason's other members have at least the node's priority, whatever their numbers.

To hold a pair whatever it costs, remove the other links of its two nodes.

`pairing.dropped` lists the agreed pairs that the pairing doesn't have, in the order given. A pair that's given twice counts once, at its first position. With an empty list, the answers are those of `largest_pairing()` and `settle(…)`, whose `dropped` is always empty.

Both calls fail with `BadAgreedPair { position }` at the first pair that names a node that doesn't exist, or shares a node with an earlier, different pair, whether or not they're links. Positions start at 0. `BadPriorities` comes first if both are wrong.

Agreed pairs add O(nodes + links × nodes^¾) time at worst, by the Hungarian method, and `settle_keeping` may take as long again as `settle` to break the ties that are left. **Expect a wait when many agreed pairs have to go, and the places that they free are far from those who need them,** as in a long band or a lattice. Changing the priorities can be enough to cause that. With 300,000 nodes on a side and up to 1.2 million links:

| The agreed pairs | Time |
|-|-|
| An earlier answer's, with the same priorities and few links lost | Up to about 3 seconds more than with no list |
| A quarter of a million picked at random | 1 or 2 seconds more on a ring or on random links, and 10 to 20 on a grid or a honeycomb |
| An earlier answer's, on a band whose priorities have changed | 30 seconds, against 4 with no list, and nearly a minute on a slower machine |

That band is 300,000 by 298,600. Each left node n is linked to right node n, and to three random ones of the 3,000 before n, where those exist. It's settled with no priorities, and then again with those pairs agreed and each left node's number as its priority. That drops about 184,000 pairs. test/agreed.stet times all of these, though the gate leaves the lattices and the band to slow/agreed.sh.

## What's proved
`Graph(…)` keeps exactly the links that it was given, refuses only the input described above, and never panics.

The searches for the pairing, the blocks, who is left out, the steps and which agreed pairs stay aren't proved to find the right answer. What they find is **checked on every call**, and a call would panic before it returned something that failed. It's proved that in any answer that comes back:
- **The pairing.** No node is in two of the pairs, and every pair is a link. The cover touches every link and has as many nodes as there are pairs, and no pairing is larger.
- **The links.** A forced link is in every largest pairing, an optional one is in some but not all, and an unusable one is in none.
- **The parts.** The oversupplied part is exactly the left nodes that some largest pairing leaves out, and their neighbors. The undersupplied part is the same for the right nodes.
- **The blocks.** Every other node is in exactly one block, with its pair. No block is empty, every largest pairing pairs its nodes among themselves, and that's true of no smaller group of them. `needs` lists exactly the other blocks that it has links to, and they all come earlier.
- **The solving order.** Take the oversupplied part, then the blocks in order, and then the undersupplied part. No left node has a link to a right node in a later one of those.
- **The shortages.** Each has fewer neighbors than members, and its `neighbors` are exactly the nodes that its members are linked to. Each is one whole connected piece of its part. A node is a member of one shortage if some largest pairing leaves it out, and otherwise of none.
- **The order of the lists.** `pairs` and each block's pairs are in order of their left nodes. Every list of nodes, and `needs`, is in ascending order. The left side's shortages come first, and each side's are in order of their first members.
- **The lookups.** Every node of the graph can be looked up. Its partner is the one that `pairs` gives it, and its place is the one part or block that lists it.

In any settlement that `settle` returns, it's proved that:
- **Priorities never cost a pair.** All that's said above of the pairing, its cover, their order and the partner lookups holds here too.
- **Nodes are kept by rank.** A node is paired exactly if some pairing pairs it and all the kept nodes that outrank it. `left_out` lists exactly the others, in ascending order.
- **Each reason is true.** Every left-out node has one, no kept node does, and asking about a node of the graph never panics. The node ranks last in its reason, and the other members are kept. Its `neighbors` are exactly the nodes that the members are linked to, and are one fewer. Of the groups made of that node and kept ones, it's the only smallest one that's short of neighbors.
- **The steps are the blocks of what remains,** with exact `needs` that all come earlier, and the three parts in order. Each pair is in exactly one step, and that's the one that the lookups give.
- **The order of the links doesn't matter,** and nor do repeats, to who is left out, their reasons, or which nodes share a step. It can still change who is paired with whom, and the order of the steps.

It's also proved that `settle` fails exactly when a list doesn't have one priority for each node. It names that side, or the left if both are wrong.

In any answer to a list of agreed pairs, it's proved that:
- **Agreed pairs never cost a pair.** All that's said above of the pairing, its cover, their order and the partner lookups holds here too.
- **Each agreed pair is kept or dropped,** and never both. `dropped` has nothing else, and is in order of first position.
- **The fewest are dropped.** With `largest_pairing_keeping`, no largest pairing has more of the agreed pairs. With `settle_keeping`, none that's as good by priority has more. That's one that keeps as many nodes at or above each priority, on each side.
- **Agreed pairs never outrank a priority.** Each side keeps as many nodes of each priority as with `settle`, and no pairing keeps more at or above any priority. So nobody is left out in favor of someone with a lower one.
- **The node numbers come last.** If `settle_keeping` leaves a node out, no pairing that's as good, and has as many agreed pairs, has both that node and the kept ones of its side with lower numbers.
- **A settlement is explained by the nodes that it keeps.** All that's said above of `left_out`, the reasons, the steps and their lookups holds here too, except that a reason's other members only have at least the node's priority.
- **The order of the links and of the agreed pairs doesn't matter,** and nor do repeats, to who is left out of a settlement, their reasons, or which nodes share a step.
- **An answer's own pairs come back,** with none dropped, if you ask in the same way with the links in any order, even if unused ones have gone.
- **An empty list changes nothing.**

It's also proved that agreed pairs are refused exactly when one names a node that doesn't exist, or shares a node with an earlier, different pair. The error gives the first such position, and bad priorities are reported first.

**What's proved about two calls assumes that each node keeps its number.** A `Builder` numbers items as they first appear, and a tie that no agreed pair decides goes by number. So giving a `Builder` the same links in another order can change who wins such a tie. To avoid that, add the items in a fixed order with `add_left` and `add_right` before you link them, or use priorities that have no ties.

In the package's own code, no index is out of range, and no arithmetic overflows. `Graph(…)`, `largest_pairing()`, `structure()`, `settle(…)`, the two calls that keep agreed pairs and asking for a reason always end, though for the rounds of Hopcroft-Karp and the phases of the Hungarian method that's because each is checked to have added a pair. `stet add` still counts calls of `panic`: those are these checks, a few like them, and the `graph` package's own.

A `Builder` gives each different item one number, in order of first appearance, and each link of its graph joins the two items that you gave. That's proved for the types of item that this project uses, and not for every type.

## What's only tested
- That no check fails, so that `largest_pairing()`, `structure()`, `settle(…)` and the two calls that keep agreed pairs don't panic.
- That the order of the agreed pairs doesn't change which of them stay.
- That an answer's own pairs come back after the items are numbered differently.
- That a reason's other members are exactly those who could give up their place, and that the steps of the balanced part group the same nodes as `blocks`.
- That the shortages are short by as many nodes in all as the pairing leaves out.
- The time. Tests count the rounds, on graphs that need about √nodes of them, and check that each round leaves only longer paths. test/work.sh counts all the work on 15 shapes of graph at two sizes, and fails if it grows much faster than promised, or if nodes that have no links cost much more in a large graph than in an empty one. It checks the growth of settling on four shapes, with rising, falling and random priorities, of long and short reasons, and of both calls that keep agreed pairs on four shapes.

The tests also compare the package with slow, plain models, on every graph of up to 3 by 4 or 4 by 3 nodes, and on random ones of up to 24 by 24.

test/add.sh checks that someone who adds the package is told of no unproved guard or loop. test/rely.sh checks that they can prove a claim of their own from the package's. slow/rely.sh, which the gate doesn't run, checks that all the package's claims are proved in their project too.
