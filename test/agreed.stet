// Times keeping agreed pairs on graphs with 300,000 nodes on each side, and fails if an answer is
// wrong, or is far too slow. The argument is a shape, or `band` for the slow case in README.md. By
// default it tries the two quick shapes.
import bipartite { Count, Graph, Link, Pairing, Settlement }
import random { Rng }
import ./tuples { tuples_of }

type Shape =
  | ring       // One long cycle, which has just two largest pairings.
  | grid       // Four neighbors each, but a few right nodes are missing.
  | mesh       // Random links, which leave both sides short.
  | honeycomb  // Three neighbors each. Careless pairs leave the search by far the most phases.

// Where the agreed pairs come from.
type Source =
  | earlier   // A settlement of the graph, before it lost one link in a thousand.
  | careless  // Any link whose nodes were both still free, so a great many have to go.

data Sample { graph: Graph, agreed: List<(Int, Int)> }

const full_size = 300_000

// Each call has to take seconds, and not minutes. The finer limits are in work.sh.
const limit = 90s

data BadArguments {}
data WrongAnswer { name: Text }
data TooSlow { name: Text }

BadArguments is Shown {
  fn text(self) -> Text { "usage: agreed [ring | grid | mesh | honeycomb | band]" }
}

fn links_of(shape: Shape, count: Count, edit rng: Rng) -> List<(Int, Int)> {
  width = count.isqrt()
  is_missing = List.filled_by(count, _ => rng.below(1000) == 0)
  var links = List<(Int, Int)>()
  for left in 0..count {
    rights: List<Int> = match shape {
      :ring => [left, (left + 1) % count]
      :grid => [left, left + 1, left + width, left + width + 1].filter(
        right => right < count and not is_missing[right]
      )
      :mesh => List.filled_by(rng.below(8), _ => rng.below(count))
      :honeycomb => [left, left + 1, left - width].filter(right => 0 <= right < count)
    }

    for right in rights { links.push((left, right)) }
  }

  links
}

fn shuffled_numbers(count: Count, edit rng: Rng) -> List<Int> {
  var numbers = List.filled_by(count, number => number)
  rng.shuffle(edit numbers)
  numbers
}

fn careless_pairs(links: [(Int, Int)]) -> List<(Int, Int)> {
  var lefts = Set<Int>(), rights = Set<Int>(), pairs = List<(Int, Int)>()
  for (left, right) in links {
    if lefts.has(left) or rights.has(right) { continue }
    lefts.add(left)
    rights.add(right)
    pairs.push((left, right))
  }

  pairs
}

// The nodes' numbers and the links' order are random, so that they give the search no help.
fn sample(shape: Shape, source: Source, count: Count) -> Sample {
  var rng = random.new(1)
  lefts = shuffled_numbers(count, edit rng)
  rights = shuffled_numbers(count, edit rng)
  var links = links_of(shape, count, edit rng).map(((left, right)) => (lefts[left], rights[right]))
  rng.shuffle(edit links)
  match source {
    :earlier => Sample {
      graph: Graph(count, count, links[links.size / 1000..]),
      agreed: tuples_of(Graph(count, count, links).settle().pairing.pairs),
    }
    :careless => Sample { graph: Graph(count, count, links), agreed: careless_pairs(links) }
  }
}

// Settles with three priorities a side, so that some nodes have to stay while their equals are
// tied.
fn Sample.settle_in_tiers(self) -> Settlement {
  tiers = List.filled_by(@graph.left_count, node => node % 3)
  @graph.settle_keeping(@agreed, tiers, tiers)
}

// Asks both ways, and gives each answer to `is_expected`.
fn time_both_ways(name: Str, given: Sample, is_expected: fn(Pairing) -> Bool) {
  start = Clock.monotonic()
  pairing = given.graph.largest_pairing_keeping(given.agreed)
  paired = Clock.monotonic()
  settlement = given.graph.settle_keeping(given.agreed)
  settled = Clock.monotonic()
  in_tiers = given.settle_in_tiers().pairing
  tiered = Clock.monotonic()

  Console.print("{name}: {given.graph.links.size} links, {given.agreed.size} agreed")
  Console.print("  pairing {(paired - start).ms()} ms, {pairing.dropped.size} dropped")
  Console.print(
    "  settling {(settled - paired).ms()} ms, {settlement.pairing.dropped.size} dropped"
  )
  Console.print("  in tiers {(tiered - settled).ms()} ms, {in_tiers.dropped.size} dropped")
  if not is_expected(pairing) or not is_expected(settlement.pairing) or not is_expected(in_tiers) {
    fail WrongAnswer { name }
  }

  // Settling only drops more pairs for a priority.
  if settlement.pairing.dropped.size != pairing.dropped.size { fail WrongAnswer { name } }
  if in_tiers.dropped.size < pairing.dropped.size { fail WrongAnswer { name } }
  if max(paired - start, max(settled - paired, tiered - settled)) > limit { fail TooSlow { name } }
}

// The agreed pairs decide a whole ring, and each left node is paired with the one `offset` further
// on.
fn time_ring(name: Str, agreed: List<(Int, Int)>, offset: Int) {
  var rng = random.new(1)
  graph = Graph(full_size, full_size, links_of(:ring, full_size, edit rng))
  expected = List.filled_by(full_size, left => (left, (left + offset) % full_size))
  time_both_ways(
    name,
    Sample { graph, agreed },
    pairing => pairing.dropped.is_empty() and tuples_of(pairing.pairs) == expected,
  )
}

// A chain has one left node too many, and the agreed pairs leave out the first.
fn time_chain() {
  agreed = List.filled_by(full_size - 1, right => (right + 1, right))
  graph = Graph(full_size, full_size - 1, agreed + agreed.map(((_, right)) => (right, right)))
  start = Clock.monotonic()
  settlement = graph.settle_keeping(agreed)
  reason = settlement.reason_for_left(0) else fail WrongAnswer { name: "chain" }
  elapsed = Clock.monotonic() - start

  Console.print("chain: settling {elapsed.ms()} ms, {settlement.pairing.dropped.size} dropped")
  if tuples_of(settlement.pairing.pairs) != agreed or reason.members.size != full_size {
    fail WrongAnswer { name: "chain" }
  }

  if elapsed > 10s { fail TooSlow { name: "chain" } }
}

// Each left node is linked to its own right node, and to three of those just before it. The agreed
// pairs leave out the last left nodes, and the new priorities leave out the first.
fn time_band() {
  right_count = full_size - 1400
  var rng = random.new(1), links = List<(Int, Int)>()
  for left in 0..full_size {
    for right in [left] + List.filled_by(3, _ => left - 1 - rng.below(3000)) {
      if 0 <= right < right_count { links.push((left, right)) }
    }
  }

  graph = Graph(full_size, right_count, links)
  agreed = tuples_of(graph.settle().pairing.pairs)
  priorities = List.filled_by(full_size, left => left)
  start = Clock.monotonic()
  plain = graph.settle(priorities)
  settled = Clock.monotonic()
  settlement = graph.settle_keeping(agreed, priorities)
  kept = Clock.monotonic()

  Console.print("band: {links.size} links, {agreed.size} agreed")
  Console.print("  with no list {(settled - start).ms()} ms")
  Console.print("  settling {(kept - settled).ms()} ms, {settlement.pairing.dropped.size} dropped")

  // No two left nodes are tied.
  if settlement.left_out.left != plain.left_out.left { fail WrongAnswer { name: "band" } }
  if kept - settled > limit { fail TooSlow { name: "band" } }
}

fn main() {
  shapes: List<Shape> = match Env.args() {
    [] => [:ring, :mesh]
    ["band"] => return time_band()
    [word] if Shape.from_name(word) is some(shape) => [shape]
    else => fail BadArguments {}
  }

  if shapes.has(:ring) {
    time_chain()
    time_ring("ring, the last pair", [(full_size - 1, 0)], offset: 1)
    time_ring("ring, the even pairs", List.filled_by(full_size / 2, n => (2 * n, 2 * n)), offset: 0)
  }

  for shape in shapes {
    for source in Source.all {
      given = sample(shape, source, full_size)
      time_both_ways(
        "{shape.name}, {source.name}",
        given,
        pairing => tuples_of(pairing.dropped)
          == given.agreed.filter(((left, right)) => pairing.partner_of_left(left) != right),
      )
    }
  }
}
