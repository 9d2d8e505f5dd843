// Times settling on large graphs, and fails if an answer isn't what the shape makes it, or is far
// too slow. The argument is the number of nodes on each side, which is 300,000 by default.
import bipartite { Count, Graph, Settlement }
import random { Rng }
import ./shapes { Numbering, Shape, links_of, random_holes }

const timed_shapes: List<Shape> = [:path, :holed_grid, :mesh, :star]

// How the priorities run along the shape.
type Trend = rising | falling | random

data Sample { graph: Graph, left_priorities: List<Int>, right_priorities: List<Int> }

// Settling has to take seconds, and not minutes. The finer limits are in work.sh.
const limit_per_node = 200us

data BadArguments {}
data WrongAnswer { shape: Shape, trend: Trend }
data TooSlow { shape: Shape, trend: Trend }

BadArguments is Shown {
  fn text(self) -> Text { "usage: settle [NODES], with at least two nodes" }
}

// `nodes` has the number of the node at each place along the shape.
fn priorities_of(trend: Trend, nodes: [Int], edit rng: Rng) -> List<Int> {
  var priorities = List.filled(nodes.size, 0)
  for place, node in nodes {
    priorities[node] = match trend {
      :rising => place
      :falling => -place
      :random => rng.below(nodes.size)
    }
  }

  priorities
}

fn sample(shape: Shape, trend: Trend, count: Count) -> Sample {
  var rng = random.new(1)
  numbering = Numbering(count, edit rng)

  // The first right node is always a hole, so that even a small grid has one.
  holes = Set.of([0]).union(random_holes(1, count, edit rng))
  links = links_of(shape, count, edit rng, holes)
  Sample {
    graph: Graph(count, count, numbering.scrambled(links, edit rng)),
    left_priorities: priorities_of(trend, numbering.lefts, edit rng),
    right_priorities: priorities_of(trend, numbering.rights, edit rng),
  }
}

fn Sample.settle(self) -> Settlement { @graph.settle(@left_priorities, @right_priorities) }

// How many members the reasons of these left-out nodes have in all.
fn count_members(settlement: Settlement, lefts: [Int]) -> Int {
  lefts.sum(left => (settlement.reason_for_left(left) else panic("it's left out")).members.size)
}

fn is_expected(shape: Shape, priorities: [Int], settlement: Settlement) -> Bool {
  count = priorities.size
  left_out = settlement.left_out.left
  match shape {
    :path => left_out.size == 1
      and priorities[left_out[0]] == priorities.min()
      and count_members(settlement, left_out) == count
      and settlement.steps.size == count - 1
    :holed_grid | :mesh => left_out.first_items(3).all(
      left => settlement.reason_for_left(left) is some(reason)
        and reason.members.all(member => priorities[member] >= priorities[left])
    )
    :star => settlement.pairing.pairs is [pair]
      and priorities[pair.left] == priorities.max()
      and count_members(settlement, left_out) == 2 * (count - 1)
    else => panic("only the timed shapes are tried")
  }
}

fn main() {
  count: Count = match Env.args() {
    [] => 300_000
    [word] if word.to_int() is some(n) and 2 <= n <= bipartite.max_count => n
    else => fail BadArguments {}
  }

  for shape in timed_shapes {
    for trend in Trend.all {
      given = sample(shape, trend, count)

      start = Clock.monotonic()
      settlement = given.settle()
      settled = Clock.monotonic()
      if not is_expected(shape, given.left_priorities, settlement) {
        fail WrongAnswer { shape, trend }
      }

      explained = Clock.monotonic()

      Console.print(
        "{shape.name}, {trend.name}: {given.graph.links.size} links, {settlement.left_out.size()} left out"
      )
      Console.print(
        "  settling {(settled - start).ms()} ms, reasons {(explained - settled).ms()} ms"
      )
      if explained - start > max(1s, limit_per_node * count) { fail TooSlow { shape, trend } }
    }
  }
}
