# bipartite
This package pairs up two kinds of thing, such as people and shifts, or equations and unknowns. You list which ones may go together, and it finds as many pairs as possible, with nothing used twice.

It also explains the answer. It tells you which pairs are unavoidable, which groups have too few partners between them, and in what order the rest can be solved. When somebody has to be left out, it can decide who by priority. When things change, it can keep the pairs that you've already agreed.

## Getting started
Add the package to a project, where DIR is this folder. The first line makes a project, if you don't have one.

```sh
stet new . tool empty
stet add DIR scope/bipartite
```

Put this in src/main.stet, and run it with `stet run src/main.stet`.

```stet
import scope/bipartite { Builder }

fn main() {
  // Each link says that a person can do a shift.
  var rota = Builder<Text, Text>.new()
  rota.link("ann", "monday")
  rota.link("ann", "tuesday")
  rota.link("bo", "tuesday")
  rota.link("cy", "tuesday")

  graph = rota.graph()
  structure = graph.structure()
  for pair in structure.pairing.pairs {
    Console.print("{rota.lefts[pair.left]} works on {rota.rights[pair.right]}")
  }

  for at, link in graph.links {
    usage = structure.usages[at]
    Console.print("{rota.lefts[link.left]} on {rota.rights[link.right]} is {usage.name}")
  }

  for shortage in structure.shortages.filter(shortage => shortage.side == :left) {
    people = shortage.members.map(left => rota.lefts[left]).join(" and ")
    shifts = shortage.neighbors.map(right => rota.rights[right]).join(" and ")
    Console.print("{people} have only {shifts} between them")
  }
}
```

```text
ann works on monday
cy works on tuesday
ann on monday is forced
ann on tuesday is unusable
bo on tuesday is optional
cy on tuesday is optional
bo and cy have only tuesday between them
```

demo/main.stet is a longer program, which explains a system of equations. Build it with `stet build demo/main.stet -o tmp/demo`.

## Describing your problem
The things to be paired are called nodes, and their two kinds are the left side and the right side. Each side's nodes are numbered from 0. A link joins a left node to a right node that it may go with, and two linked nodes are neighbors. A link that's listed twice is one link.

If your things already have numbers, `Graph(left_count, right_count, links)` makes a graph of them, as in `Graph(2, 2, [(0, 0), (0, 1), (1, 1)])`. Each link is written as (left, right). Every number below a side's count is a node, even if no link names it. Such a node is a shortage by itself, and takes about 150 bytes. So if your ids have gaps, or come from outside, let a `Builder` number them.

| A `Builder`'s call | What it does |
|-|-|
| `Builder<Left, Right>.new()` | Starts with no items. It numbers each side's items as they first appear, and `lefts` and `rights` list them by number. |
| `link(left, right)` | Adds a link, and whichever of its items are new. |
| `add_left(item)`, `add_right(item)` | Returns the item's number, and adds the item if it's new. An item that has no links has to be added this way. |
| `graph()` | Makes a graph of all that has been added so far. Adding more doesn't change that graph. |

## Finding the pairs, and the structure behind them
A pairing is a set of links that share no node, and there may be several largest ones. `graph.largest_pairing()` returns one of them. `graph.structure()` returns it as `pairing`, along with the rest of this table.

| Name | What it is |
|-|-|
| `pairing.pairs` | A largest pairing, in order of its left nodes. `pairing.partner_of_left(node)` and `pairing.partner_of_right(node)` return a node's partner, if it has one. |
| `pairing.cover` | As many nodes as there are pairs, which touch every link, and so show that no pairing is larger. Its `size()` counts the nodes of both sides. |
| `usages` | For each link, in the order given: `:forced` if it's in every largest pairing, `:optional` if it's in some but not all, and `:unusable` if it's in none. |
| `oversupplied` | The part with too many left nodes: those that some largest pairing leaves out, and their neighbors. |
| `undersupplied` | The part with too few left nodes: the right nodes that some largest pairing leaves out, and their neighbors. |
| `blocks` | All the other nodes, which are the balanced part, in the smallest groups that are always paired among themselves. Each has its `pairs`, and `needs` lists the earlier blocks that its left nodes have links to. |
| `shortages` | For each connected piece of the two unbalanced parts, its `members`, their `side`, and all their `neighbors`, who are fewer. The left side's come first, and each side's are in order of their first members. |
| `place_of_left(node)`, `place_of_right(node)` | `:oversupplied`, `:block(position)` or `:undersupplied`. |

Every list of nodes, and `needs`, is in ascending order, and a block's pairs are in order of their left nodes.

With equations on the left, solve the oversupplied part first, then the blocks in order, and the undersupplied part last. No equation then mentions an unknown of a later step. This split is known as the Dulmage-Mendelsohn decomposition.

## Deciding who is left out
`graph.settle(left_priorities, right_priorities)` returns a settlement, which says who is left out and why.

```stet
import scope/bipartite { Builder }

fn main() {
  var rota = Builder<Text, Text>.new()
  rota.link("ann", "monday")
  rota.link("bo", "monday")
  rota.link("bo", "tuesday")
  rota.link("cy", "tuesday")
  years = Map<Text, Int>.of_pairs([("ann", 1), ("bo", 5), ("cy", 3)])

  settlement = rota.graph().settle(left_priorities: rota.lefts.map(name => years[name]))
  for pair in settlement.pairing.pairs {
    Console.print("{rota.lefts[pair.left]} works on {rota.rights[pair.right]}")
  }

  for left, name in rota.lefts {
    reason = settlement.reason_for_left(left) else continue
    group = reason.members.map(member => rota.lefts[member]).join(", ")
    Console.print("{name} ranks last of {group}, who have {reason.neighbors.size} shifts")
  }
}
```

```text
bo works on monday
cy works on tuesday
ann ranks last of ann, bo, cy, who have 2 shifts
```

Priorities are any Ints, listed by node number. The higher one outranks the lower, and in a tie the lower node number does. If you omit a side's list, its priorities are all equal.

Each side's nodes are taken from the highest rank down. A node is kept if some pairing pairs it and all those already kept on its side, and otherwise it's left out.

| Name | What it is |
|-|-|
| `left_out` | Each side's left-out nodes. |
| `pairing` | A largest pairing of exactly the kept nodes. |
| `reason_for_left(node)`, `reason_for_right(node)` | None if the node is kept. Otherwise a `Shortage`: the smallest group, made of that node and kept ones, that has fewer neighbors than members. It has just one fewer. Its other members all outrank the node, and are exactly those who could give up their place to it. |
| `steps` | The blocks of the graph that remains without the left-out nodes, each with its `pairs` and `needs`. Those from the oversupplied part come first, then those of the balanced part, and then those from the undersupplied part. |
| `step_of_left(node)`, `step_of_right(node)` | The position of the node's step, or none if it's left out. |

**With a `Builder`, the order of the links can decide a tie.** A tie that no agreed pair decides goes by number, and a `Builder` numbers items as they first appear. To avoid that, add the items in a fixed order with `add_left` and `add_right` before you link them, or use priorities that have no ties.

## Keeping the pairs that are already agreed
`graph.largest_pairing_keeping(agreed)` and `graph.settle_keeping(agreed, left_priorities, right_priorities)` pair the other nodes around a list of agreed pairs, each written as (left, right).

```stet
import scope/bipartite { Builder }

fn main() {
  published = [("ann", "monday"), ("bo", "tuesday"), ("cy", "friday")]

  // Ann can no longer do Monday.
  var rota = Builder<Text, Text>.new()
  rota.link("ann", "tuesday")
  rota.link("bo", "monday")
  rota.link("bo", "tuesday")
  rota.link("cy", "thursday")
  rota.link("cy", "friday")

  // A new Builder may number the items differently, so carry the pairs over by name. Do that before
  // making the graph, since it adds any item that has lost its last link.
  agreed = published.map(((name, day)) => (rota.add_left(name), rota.add_right(day)))
  pairing = rota.graph().largest_pairing_keeping(agreed)
  for pair in pairing.pairs {
    Console.print("{rota.lefts[pair.left]} works on {rota.rights[pair.right]}")
  }

  // Bo moves too, or Ann would have no shift.
  for pair in pairing.dropped {
    Console.print("{rota.lefts[pair.left]} no longer works on {rota.rights[pair.right]}")
  }
}
```

```text
ann works on tuesday
bo works on monday
cy works on friday
ann no longer works on monday
bo no longer works on tuesday
```

`largest_pairing_keeping` returns a largest pairing that has as many agreed pairs as any does. `settle_keeping` chooses by these four rules, in order:
1. The pairing is a largest one.
2. Each side keeps as many nodes of each priority as `settle` does.
3. Of such pairings, it has the most agreed pairs.
4. If that leaves a choice of who is kept, each side's nodes are taken from the lowest number up. A node is kept if some such pairing has it and those already kept.

So an agreed pair that's still a link is only dropped for a larger pairing, a higher priority or other agreed pairs, and it wins a tie. A published rota comes back whole if you ask in the same way, however its items are now numbered, and even if unused links have gone. But one lost link can still move a long chain of pairs. To hold a pair whatever it costs, remove the other links of its two nodes.

The left-out nodes, reasons and steps go by the nodes that are kept in the end. A reason's other members then have at least the node's priority, whatever their numbers.

`pairing.dropped` lists the agreed pairs that the pairing doesn't have, in the order given. A pair that's given twice counts once, at its first position. With an empty list, the answers are those of `largest_pairing()` and `settle(…)`, whose `dropped` is always empty.

## What's refused
| The call | Fails with | If |
|-|-|-|
| `Graph(…)`, or a `Builder`'s `graph()` | The `GraphError` `:bad_count(count)` | A count of nodes or links is negative or over `max_count`. That's 2^30, which is all that Stet's `graph` package holds. |
| `Graph(…)` | The `GraphError` `:bad_link(position)` | A link names a node that doesn't exist. |
| `settle`, `settle_keeping` | `BadPriorities { side }` | A list doesn't have exactly one priority for each node. An empty list is refused too, unless its side has no nodes. |
| `largest_pairing_keeping`, `settle_keeping` | `BadAgreedPair { position }` | An agreed pair names a node that doesn't exist, or shares a node with an earlier, different pair, whether or not they're links. |

If there are several faults, you get the first. That goes by the order of this table, with the left side before the right, and earlier positions before later ones. Positions start at 0.

Asking for the partner, place, step or reason of a node that doesn't exist is a bug in the caller, and panics.

## How long it takes
**Pairing** uses the Hopcroft-Karp method, and takes O(nodes + links × √nodes) time at worst. The rest of `structure()` is about linear. With a million nodes on each side and 2 to 10 million links, `structure()` took up to 4 seconds on one core for most shapes of graph. But a honeycomb whose nodes are numbered at random comes near the worst case, and took about 25.

**Settling** uses Spencer and Mayr's method, and takes O((nodes + links × √nodes) × log nodes) time at worst. With 300,000 nodes on each side and up to 1.2 million links, it took up to 2 seconds on one long path, 4 on random links, and 2 to 12 on a grid with holes.

**A reason** is only worked out when you ask for it, and each time that you do. That takes O(members × log members + their links) time, whatever the size of the graph. One reason can hold a whole side, so asking for all of them can take far longer than settling did.

**Agreed pairs** add O(nodes + links × nodes^¾) time at worst, by the Hungarian method, and `settle_keeping` may take as long again as `settle` to break the ties that are left. **Expect a wait when many agreed pairs have to go, and the places that they free are far from those who need them,** as in a long band or a lattice. Changing the priorities can be enough to cause that. These times are for 300,000 nodes on a side and up to 1.2 million links.

| The agreed pairs | Time |
|-|-|
| An earlier answer's, with the same priorities and few links lost | Up to about 3 seconds more than with no list |
| A quarter of a million picked at random | 1 or 2 seconds more on a ring or on random links, and 10 to 20 on a grid with holes or a honeycomb |
| An earlier answer's, on a band whose priorities have changed | 30 seconds, against 4 with no list, and nearly a minute on a slower machine |

That slow band is 300,000 by 298,600. Each left node n is linked to right node n, and to three random ones of the 3,000 before n, where those exist. It's settled with no priorities, and then again with those pairs agreed and each left node's number as its priority. That drops about 182,000 pairs.

test/large.stet, test/settle.stet and test/agreed.stet time all of these. The lattices and the band take too long to run with every test, so slow/agreed.sh runs those.

## What's proved
The searches themselves aren't proved to find the right answer. What they find is **checked on every call**, and a call would panic before it returned something that failed its check. The checks are proved to be enough, so these hold of any answer that comes back:
- **Every pairing is a largest one,** whatever the priorities and the agreed pairs. No node is in two pairs, every pair is a link, and the cover touches every link with as many nodes as there are pairs.
- **The structure is exact.** The usages, the two unbalanced parts, the blocks and their `needs`, and the shortages are just what their table says. No left node has a link to a right node that's solved later.
- **`settle` keeps nodes by rank.** A node is paired exactly if some pairing pairs it and all the kept nodes that outrank it.
- **Agreed pairs are kept as far as the rules allow.** No largest pairing has more of them than that of `largest_pairing_keeping`, and `settle_keeping` follows its four rules if any pair is agreed. An empty list changes nothing. Each agreed pair is either kept or listed as dropped, and never both.
- **Every left-out node has a true reason,** and no kept node has one. It's the only smallest group of that node and kept ones that's short of neighbors, and nobody in it has a lower priority. With no agreed pairs, the node ranks last there.
- **A settlement's steps are the blocks of what remains.** Each pair is in exactly one step, a step's `needs` are exact and all come earlier, and the three parts are in order.
- **The lists and the lookups agree.** Every node of the graph can be looked up, and its partner, place and step are those that the lists give it. `left_out` has exactly the unpaired nodes, and each list is in the order that this page gives.

Two more rules compare one call with another. They're proved **so long as each node keeps its number,** which a `Builder` doesn't promise if its links come in another order.
- Reordering or repeating the links or the agreed pairs doesn't change who is left out of a settlement, their reasons, or which nodes share a step. The order of the links can still change who is paired with whom, and the order of the steps.
- An answer's own pairs all come back if you give them as agreed and ask in the same way, with the links in any order, and even if unused links have gone.

Each call is proved to refuse exactly the input that's listed above. Bad priorities and bad agreed pairs are proved to be reported with the first fault. `Graph(…)` keeps exactly the links that it was given, and neither it nor asking for the reason of a node of the graph ever panics.

A `Builder` gives each different item one number, in order of first appearance, and each link of its graph joins the two items that you gave. That's proved for the types of item that this project uses, and not for every type.

In the package's own code, no index is out of range, and no arithmetic overflows. Making a graph, pairing it, finding its structure, settling it and asking for a reason always end, with or without agreed pairs. For the rounds of the searches, that's because each is checked to have added a pair. `stet add` still counts calls of `panic`, which are these checks, a few like them, and the `graph` package's own.

## What's only tested
- No check ever fails, so the calls that search don't panic.
- A graph with several faults is refused for the first.
- The order of the agreed pairs doesn't change which of them stay.
- An answer's own pairs come back after the items are numbered differently.
- A reason's other members are exactly those who could give up their place.
- The steps of the balanced part group the same nodes as `blocks`.
- The shortages are short by as many nodes in all as the pairing leaves out.
- The time grows as promised. test/work.sh counts the work on many shapes of graph at two sizes, and fails if it grows much faster, or if nodes that have no links cost much more in a large graph than in an empty one.

The tests also compare the package with slow, plain models, on every graph of up to 3 by 4 or 4 by 3 nodes, and on random ones of up to 24 by 24.

Some scripts try the package as a user would. test/readme.sh runs this page's examples, test/add.sh checks that adding the package reports no unproved guard or loop, and test/rely.sh proves a user's claims from the package's. slow/rely.sh, which has to be run by hand, proves all the package's claims in a user's project.
