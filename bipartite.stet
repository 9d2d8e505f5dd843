// Finds a largest pairing between two kinds of node, and explains the structure behind it.
//
// The two kinds are called left and right, and each is numbered from 0.
//
// This file has the Graph. The calls on it are in pairing.stet, structure.stet, settlement.stet and
// agreed.stet, and laws.stet compares their answers. The searches are modules of their own, which
// only propose an answer. The parts below check it, and those in proofs/ show that's enough.

pub module

// Every index and sum has to be proved safe. Keep those proofs to `where`, `require` and short
// claims, and give each loop a plain limit. If a guard needed more, whoever adds the package would
// have to prove its claims again. test/add.sh checks that.
must only panic explicitly

part agreed
part agreement
part builder
part choices
part laws
part leeway
part levels
part nodes
part pairing
part prices
part priorities
part reasons
part settlement
part shortages
part sides
part steps
part structure
part thresholds
part proofs/agreed
part proofs/blocks
part proofs/choices
part proofs/covers
part proofs/pieces
part proofs/prices
part proofs/priorities
part proofs/reasons
part proofs/sameness
part proofs/steps
part proofs/swaps
part proofs/thresholds
part proofs/usages

import graph as directed
import ./hopcroft_karp
import ./hungarian { Prices }
import ./karp_sipser
import ./partners { Partners, unpaired }
import ./reach { Walk, has_edge, has_targets_below, is_reached, reaches_goal, leads, reaches }
import ./spencer_mayr
import ./standing { Ties, are_priorities_for, is_as_high, nobody }
import ./weakest

// The most nodes that a side can have, and the most links. The searches come from the package
// `graph`, and this is all that it can hold.
pub const max_count = 1 << 30

pub type Count = Int where 0 <= it <= max_count

// A left node and a right node that may go together.
pub data Link { left: Int, right: Int }

// Two kinds of node, and the links between them.
pub type Graph {
  pub readonly left_count: Count,
  pub readonly right_count: Count,

  // These are in the order that they were given, with any repeats.
  pub readonly links: List<Link>,

  // The same links without repeats, as edges from a left node's number to a right node's.
  edges: directed.Graph,
}
  where are_within(links, left_count, right_count),
    edges.node_count == max(left_count, right_count),
    has_targets_below(edges, right_count)
  claim every left in 0..@edges.node_count {
    every right in @edges.successors(left) { @links.has(Link { left, right }) }
  }

  claim every link in @links { has_edge(@edges, link.left, link.right) }

pub type GraphError =
  | bad_count(Int)  // A count of nodes or links is negative, or more than max_count.
  | bad_link(Int)   // The link at this position names a node that doesn't exist.

GraphError is Shown {
  fn text(self) -> Text {
    match self {
      :bad_count(count) => "a count of nodes or links must be from 0 to {max_count}, not {count}"
      :bad_link(at) => "link {at} names a node that doesn't exist"
    }
  }
}

// Each link is written as (left, right). One that's listed twice is still just one link.
pub fn Graph.new(left_count: Int, right_count: Int, links: [(Int, Int)]) -> Graph fails GraphError {
  claim never panics
  claim terminates
  claim succeeds
    == (0 <= left_count <= max_count
      and 0 <= right_count <= max_count
      and links.size <= max_count
      and every link in links { 0 <= link.0 < left_count and 0 <= link.1 < right_count })

  claim if succeeds {
    result.left_count == left_count
      and result.right_count == right_count
      and result.links.size == links.size
      and every at, link in result.links { link.left == links[at].0 and link.right == links[at].1 }
  }

  lefts = Count.of(left_count) else fail :bad_count(left_count)
  rights = Count.of(right_count) else fail :bad_count(right_count)
  if links.size > max_count { fail :bad_count(links.size) }

  var checked = List<Link>()
  checked.reserve(links.size)
  for at, (left, right) in links {
    invariant are_within(checked, lefts, rights)

    if not (0 <= left < lefts and 0 <= right < rights) { fail :bad_link(at) }
    checked.push(Link { left, right })
  }

  edges = edges_of(links, lefts, rights) else panic("the links were checked")
  Graph { left_count: lefts, right_count: rights, links: checked, edges }
}

// The links without repeats, as edges from a right node's number to a left node's.
fn Graph.back_edges(self) -> directed.Graph {
  claim result.node_count == @edges.node_count and has_targets_below(result, @left_count)
  claim @has_edges(:right, result)

  edges_of(@links.map(link => (link.right, link.left)), @right_count, @left_count)
    else panic("the links were checked")
}

// The same nodes, with just these of the links.
fn Graph.with_links(self, links: [Link]) -> Graph {
  claim result.left_count == @left_count and result.right_count == @right_count
  claim result.links == links

  Graph(@left_count, @right_count, links.map(link => (link.left, link.right))) catch _ {
    panic("the links were checked")
  }
}

// Each link names nodes that exist.
fn are_within(links: [Link], left_count: Size, right_count: Size) -> Bool {
  links.all(link => 0 <= link.left < left_count and 0 <= link.right < right_count)
}

// The links as edges, without repeats. A repeated edge would hide that a node has only one choice,
// and so slow the search down. Returns none if a link names a node that doesn't exist.
fn edges_of(links: [(Int, Int)], left_count: Count, right_count: Count) -> directed.Graph? {
  claim if result is some(edges) { edges.node_count == max(left_count, right_count) }
  claim if result is some(edges) { has_targets_below(edges, right_count) }

  without_repeats(try directed.Graph.from_edges(max(left_count, right_count), links), right_count)
}

fn without_repeats(edges: directed.Graph, target_count: Count) -> directed.Graph? {
  claim if result is some(kept) {
    kept.node_count == edges.node_count and has_targets_below(kept, target_count)
  }

  claim if result is some(kept) {
    every source in 0..edges.node_count { has_same_successors(edges, kept, source) }
  }

  claim result is not none or any source in 0..edges.node_count {
    any target in edges.successors(source) { target >= target_count }
  }

  var last_source = List.filled(target_count, i32(-1)), kept = directed.Graph.new()
  for source in 0..edges.node_count {
    invariant kept.first_edge(source) == kept.targets.size

    spec start = kept.targets.size
    for target in edges.successors(source) {
      invariant every each, last in last_source {
        last < source or (last == source and kept.targets[start..].has(u32(each)))
      }

      if (try last_source.get(target)) != source { kept.add(target) }
      last_source[target] = i32(source)
    }

    kept.end_node()
  }

  kept
}

spec fn has_same_successors(edges: directed.Graph, kept: directed.Graph, source: Int) -> Bool {
  0 <= source < min(edges.node_count, kept.node_count)
    and (every target in edges.successors(source) { kept.successors(source).has(target) })
    and every target in kept.successors(source) { edges.successors(source).has(target) }
}

// The edges are exactly the links, and lead from this side to the other.
spec fn Graph.has_edges(self, side: Side, edges: directed.Graph) -> Bool {
  (every link in @links { has_edge(edges, link.end(side), link.end(side.other())) })
    and every from in 0..edges.node_count {
      every to in edges.successors(from) {
        any link in @links { link.end(side) == from and link.end(side.other()) == to }
      }
    }
}

// This has the same nodes as `whole`, and no other links.
pub spec fn Graph.is_within(self, whole: Graph) -> Bool {
  @left_count == whole.left_count
    and @right_count == whole.right_count
    and every link in @links { whole.links.has(link) }
}

pub spec fn Graph.has_same_links(self, twin: Graph) -> Bool {
  @is_within(twin) and twin.is_within(self)
}

// `twin` has the same nodes and no new link, and still has these pairs.
pub spec fn Graph.only_loses_unused_links(self, pairs: [Link], twin: Graph) -> Bool {
  twin.is_within(self) and every pair in pairs { twin.links.has(pair) }
}
