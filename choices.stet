// The choices that are left after each of a settlement's rules, when there are agreed pairs. First
// the priorities narrow them down, and then the agreed pairs do. The node numbers settle the rest.

part of bipartite

// The largest pairings of this graph that pair all the essential nodes. `example` is one of them,
// for the next search to start from.
type Choices { graph: Graph, essential: Essential, example: Pairing }
  where essential.left.size == graph.left_count,
    essential.right.size == graph.right_count,
    graph.has_room_in(example.partners)

// A flag for each node, which is set if the node is essential, and so has to be paired.
data Essential { left: List<Bool>, right: List<Bool> }

// The largest pairings that are best by the priorities of both sides. The thresholds are the
// weakest nodes in reach, which unlike the rivals suit them all.
fn Graph.best_by_priority(
  self,
  priorities: Priorities,
  largest: Pairing,
  back_edges: directed.Graph,
) -> (Choices, Thresholds) {
  require @has_priorities(priorities), @has_room_in(largest.partners)
  require back_edges.node_count == @edges.node_count, has_targets_below(back_edges, @left_count)
  claim result.0.graph.left_count == @left_count and result.0.graph.right_count == @right_count
  claim result.0.example.cover == largest.cover and result.0.has(result.0.example.pairs)
  claim @has_all_as_good(priorities, result.0)

  (pairing, _) = @favoring(priorities, :unbroken, largest, back_edges)
  left = @leeway(:left, priorities.left, pairing, @edges)
  right = @leeway(:right, priorities.right, pairing, back_edges)
  graph = @with_links(@links.filter(link => left.allows(link) and right.allows(link)))
  essential = Essential {
    left: List.filled_by(@left_count, node => left.is_essential(node)),
    right: List.filled_by(@right_count, node => right.is_essential(node)),
  }

  prove @is_as_good(priorities.left, priorities.right, pairing.pairs, pairing.pairs)
  thresholds = Thresholds { ties: :unbroken, left: take left.weakest, right: take right.weakest }
  (Choices { graph, essential, example: pairing }, thresholds)
}

// The choices that have the most agreed pairs. By the prices of any one of them, they only use
// links that have no slack, and pair every node whose price is above 0.
fn Choices.best_by_agreement(self, agreement: Agreement) -> Choices {
  require @graph.has_room_in(agreement.partners)
  proved require @has(@example.pairs)
  claim result.graph.left_count == @graph.left_count
  claim result.graph.right_count == @graph.right_count
  claim result.example.cover == @example.cover
  claim @has_most_agreed_in(agreement.given, result)

  (pairing, prices) = @graph.rearranged(@example, agreement, @essential)
  agreed = agreement.partners.left
  Choices {
    graph: @graph.with_links(@graph.links.filter(link => slack_of(link, agreed, prices) == 0)),
    essential: Essential {
      left: List.filled_by(
        prices.left.size,
        node => @essential.left[node] or prices.left[node] > 0,
      ),
      right: List.filled_by(
        prices.right.size,
        node => @essential.right[node] or prices.right[node] > 0,
      ),
    },
    example: pairing,
  }
}

// The choice that keeps the lowest numbers. That's settling by a priority that only the essential
// nodes have.
fn Choices.best_by_number(self, agreement: Agreement) -> Pairing {
  require @graph.has_room_in(agreement.partners)
  claim @graph.has_room_in(result.partners)
  claim result.cover == @example.cover and result.cover.size() == result.pairs.size
  claim are_in_order(result.pairs) and @is_first(agreement.given, result.pairs)

  lefts = as_priorities(@essential.left)
  rights = as_priorities(@essential.right)
  priorities = Priorities { left: lefts, right: rights }
  (pairing, thresholds) = @graph.favoring(priorities, :by_number, @example, @graph.back_edges())
  @graph.check_lowest(:left, @essential.left, pairing, thresholds.left)
  @graph.check_lowest(:right, @essential.right, pairing, thresholds.right)
  if agreement.count_in(pairing.pairs) != agreement.count_in(@example.pairs) {
    panic("the choice among ties loses an agreed pair")
  }

  pairing
}

// Panics unless the thresholds show that this side keeps the essential nodes, and then the lowest
// numbers.
fn Graph.check_lowest(self, side: Side, is_essential: [Bool], pairing: Pairing, thresholds: [u32]) {
  require @has_room_in(pairing.partners), is_essential.size == @near_count(side)
  proved require @is_pairing(pairing.pairs)
  claim every other: List<Link> {
    if @is_pairing(other)
        and pairs_all(other, side, is_essential)
        and pairs_all(pairing.pairs, side, is_essential) {
      comes_first(side, pairing.pairs, other)
    }
  }

  priorities = as_priorities(is_essential)
  partners = pairing.partners_from(side)
  if not @check_thresholds(side, priorities, :by_number, partners, thresholds) {
    panic("the choice among ties fails its check")
  }

  proof thresholds_show_who_is_kept(
    self, side, priorities, :by_number, pairing.pairs, partners, thresholds,
  )
}

fn as_priorities(is_essential: [Bool]) -> List<Int> {
  claim result.size == is_essential.size

  is_essential.map(flag => if flag { 1 } else { 0 })
}

// The choices only use this graph's links, and include every pairing that's as good as their
// example.
spec fn Graph.has_all_as_good(self, priorities: Priorities, choices: Choices) -> Bool {
  choices.graph.is_within(self) and @is_pairing(choices.example.pairs) and every other: List<Link> {
    if @is_as_good(priorities.left, priorities.right, other, choices.example.pairs) {
      choices.has(other)
    }
  }
}

// None of these choices has more agreed pairs than the example of `best`, and those that have as
// many are among `best`, which has no new link.
spec fn Choices.has_most_agreed_in(self, agreed: [(Int, Int)], best: Choices) -> Bool {
  most = agreed_count(agreed, best.example.pairs)
  best.graph.is_within(@graph) and every other: List<Link> {
    if @has(other) {
      agreed_count(agreed, other) < most
        or (agreed_count(agreed, other) == most and best.has(other))
    }
  }
}

// This pairing has as many agreed pairs as the example. If it's one of the choices, none of the
// others keeps lower numbers.
spec fn Choices.is_first(self, agreed: [(Int, Int)], pairs: List<Link>) -> Bool {
  @graph.is_pairing(pairs)
    and agreed_count(agreed, pairs) == agreed_count(agreed, @example.pairs)
    and every other: List<Link> {
      if @has(pairs) and @has(other) {
        comes_first(:left, pairs, other) and comes_first(:right, pairs, other)
      }
    }
}

spec fn Choices.has(self, pairs: [Link]) -> Bool { @graph.is_choice(@essential, pairs) }

spec fn Graph.is_choice(self, essential: Essential, pairs: [Link]) -> Bool {
  @is_largest(pairs)
    and pairs_all(pairs, :left, essential.left)
    and pairs_all(pairs, :right, essential.right)
}

spec fn pairs_all(pairs: [Link], side: Side, is_essential: [Bool]) -> Bool {
  every node, flag in is_essential { not flag or is_paired(pairs, side, node) }
}
