// Times settling on large graphs, and fails if an answer isn't what the shape makes it, or is far
// too slow. The argument is the number of nodes on each side, which is 300,000 by default.
import bipartite { Count, Graph, Settlement }
import random { Rng }

type Shape =
  | chain  // One path through every node, with one left node too many.
  | grid   // Four neighbors each, but a few right nodes are missing. Gaps have to move a long way.
  | mesh   // Random links, which leave both sides short.
  | star   // Every left node wants the same partner.

// How the priorities run along the shape.
type Trend = rising | falling | random

data Sample { graph: Graph, left_priorities: List<Int>, right_priorities: List<Int> }

// Settling has to take seconds, and not minutes. The finer limits are in work.sh.
const limit_per_node = 200us

data BadArguments {}
data WrongAnswer { shape: Shape, trend: Trend }
data TooSlow { shape: Shape, trend: Trend }

BadArguments is Shown {
  fn text(self) -> Text { "usage: settle [NODES], with at least two nodes" }
}

fn links_of(shape: Shape, count: Count, edit rng: Rng) -> List<(Int, Int)> {
  width = count.isqrt()
  is_missing = List.filled_by(count, right => right == 0 or rng.below(1000) == 0)
  var links = List<(Int, Int)>()
  for left in 0..count {
    rights: List<Int> = match shape {
      :chain => [left, left + 1].filter(right => 0 < right < count)
      :grid => [left, left + 1, left + width, left + width + 1].filter(
        right => right < count and not is_missing[right]
      )
      :mesh => List.filled_by(rng.below(8), _ => rng.below(count))
      :star => [0]
    }

    for right in rights { links.push((left, right)) }
  }

  links
}

fn shuffled_numbers(count: Count, edit rng: Rng) -> List<Int> {
  var numbers = List.filled_by(count, number => number)
  rng.shuffle(edit numbers)
  numbers
}

// `nodes` has the number of the node at each place along the shape.
fn priorities_of(trend: Trend, nodes: [Int], edit rng: Rng) -> List<Int> {
  var priorities = List.filled(nodes.size, 0)
  for place, node in nodes {
    priorities[node] = match trend {
      :rising => place
      :falling => -place
      :random => rng.below(nodes.size)
    }
  }

  priorities
}

// The nodes' numbers and the links' order are random, so that they give the search no help.
fn sample(shape: Shape, trend: Trend, count: Count) -> Sample {
  var rng = random.new(1)
  lefts = shuffled_numbers(count, edit rng)
  rights = shuffled_numbers(count, edit rng)
  var links = links_of(shape, count, edit rng).map(((left, right)) => (lefts[left], rights[right]))
  rng.shuffle(edit links)
  Sample {
    graph: Graph(count, count, links),
    left_priorities: priorities_of(trend, lefts, edit rng),
    right_priorities: priorities_of(trend, rights, edit rng),
  }
}

fn Sample.settle(self) -> Settlement { @graph.settle(@left_priorities, @right_priorities) }

// How many members the reasons of these left-out nodes have in all.
fn count_members(settlement: Settlement, lefts: [Int]) -> Int {
  lefts.sum(left => (settlement.reason_for_left(left) else panic("it's left out")).members.size)
}

fn is_expected(shape: Shape, priorities: [Int], settlement: Settlement) -> Bool {
  count = priorities.size
  left_out = settlement.left_out.left
  match shape {
    :chain => left_out.size == 1
      and priorities[left_out[0]] == priorities.min()
      and count_members(settlement, left_out) == count
      and settlement.steps.size == count - 1
    :grid | :mesh => left_out.first_items(3).all(
      left => settlement.reason_for_left(left) is some(reason)
        and reason.members.all(member => priorities[member] >= priorities[left])
    )
    :star => settlement.pairing.pairs is [pair]
      and priorities[pair.left] == priorities.max()
      and count_members(settlement, left_out) == 2 * (count - 1)
  }
}

fn main() {
  count: Count = match Env.args() {
    [] => 300_000
    [word] if word.to_int() is some(n) and 2 <= n <= bipartite.max_count => n
    else => fail BadArguments {}
  }

  for shape in Shape.all {
    for trend in Trend.all {
      given = sample(shape, trend, count)

      start = Clock.monotonic()
      settlement = given.settle()
      settled = Clock.monotonic()
      if not is_expected(shape, given.left_priorities, settlement) {
        fail WrongAnswer { shape, trend }
      }

      explained = Clock.monotonic()

      Console.print(
        "{shape.name}, {trend.name}: {given.graph.links.size} links, {settlement.left_out.size()} left out"
      )
      Console.print(
        "  settling {(settled - start).ms()} ms, reasons {(explained - settled).ms()} ms"
      )
      if explained - start > max(1s, limit_per_node * count) { fail TooSlow { shape, trend } }
    }
  }
}
