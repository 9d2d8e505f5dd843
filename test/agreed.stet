// Times keeping agreed pairs on graphs with 300,000 nodes on each side, and fails if an answer is
// wrong, or is far too slow. The argument is a shape, or `wide_band` for the slow case in
// README.md. By default it tries the two quick shapes.
import bipartite { Count, Graph, Link, Pairing, Settlement }
import random
import ./shapes { Numbering, Shape, links_of, random_holes }
import ./tuples { tuples_of }

const timed_shapes: List<Shape> = [:ring, :holed_grid, :mesh, :honeycomb]

// Where the agreed pairs come from.
type Source =
  | earlier   // A settlement of the graph, before it lost one link in a thousand.
  | careless  // Any link whose nodes were both still free, so a great many have to go.

data Sample { graph: Graph, agreed: List<(Int, Int)> }

const full_size = 300_000

// Each call has to take seconds, and not minutes. The finer limits are in work.sh.
const limit = 90s

data BadArguments {}
data WrongAnswer { name: Text }
data TooSlow { name: Text }

BadArguments is Shown {
  fn text(self) -> Text {
    "usage: agreed [ring | holed_grid | mesh | honeycomb | wide_band]"
  }
}

fn careless_pairs(links: [(Int, Int)]) -> List<(Int, Int)> {
  var lefts = Set<Int>(), rights = Set<Int>(), pairs = List<(Int, Int)>()
  for (left, right) in links {
    if lefts.has(left) or rights.has(right) { continue }
    lefts.add(left)
    rights.add(right)
    pairs.push((left, right))
  }

  pairs
}

fn sample(shape: Shape, source: Source, count: Count) -> Sample {
  var rng = random.new(1)
  numbering = Numbering(count, edit rng)
  holes = random_holes(0, count, edit rng)
  in_order = links_of(shape, count, edit rng, holes)
  links = numbering.scrambled(in_order, edit rng)
  match source {
    :earlier => Sample {
      graph: Graph(count, count, links[links.size / 1000..]),
      agreed: tuples_of(Graph(count, count, links).settle().pairing.pairs),
    }
    :careless => Sample { graph: Graph(count, count, links), agreed: careless_pairs(links) }
  }
}

// Settles with three priorities a side, so that some nodes have to stay while their equals are
// tied.
fn Sample.settle_in_tiers(self) -> Settlement {
  tiers = List.filled_by(@graph.left_count, node => node % 3)
  @graph.settle_keeping(@agreed, tiers, tiers)
}

// Asks both ways, and gives each answer to `is_expected`.
fn time_both_ways(name: Str, given: Sample, is_expected: fn(Pairing) -> Bool) {
  start = Clock.monotonic()
  pairing = given.graph.largest_pairing_keeping(given.agreed)
  paired = Clock.monotonic()
  settlement = given.graph.settle_keeping(given.agreed)
  settled = Clock.monotonic()
  in_tiers = given.settle_in_tiers().pairing
  tiered = Clock.monotonic()

  Console.print("{name}: {given.graph.links.size} links, {given.agreed.size} agreed")
  Console.print("  pairing {(paired - start).ms()} ms, {pairing.dropped.size} dropped")
  Console.print(
    "  settling {(settled - paired).ms()} ms, {settlement.pairing.dropped.size} dropped"
  )
  Console.print("  in tiers {(tiered - settled).ms()} ms, {in_tiers.dropped.size} dropped")
  if not is_expected(pairing) or not is_expected(settlement.pairing) or not is_expected(in_tiers) {
    fail WrongAnswer { name }
  }

  // Settling only drops more pairs for a priority.
  if settlement.pairing.dropped.size != pairing.dropped.size { fail WrongAnswer { name } }
  if in_tiers.dropped.size < pairing.dropped.size { fail WrongAnswer { name } }
  if max(paired - start, max(settled - paired, tiered - settled)) > limit { fail TooSlow { name } }
}

// The agreed pairs decide a whole ring, and each left node is paired with the one `offset` further
// on.
fn time_ring(name: Str, agreed: List<(Int, Int)>, offset: Int) {
  var rng = random.new(1)
  graph = Graph(full_size, full_size, links_of(:ring, full_size, edit rng))
  expected = List.filled_by(full_size, left => (left, (left + offset) % full_size))
  time_both_ways(
    name,
    Sample { graph, agreed },
    pairing => pairing.dropped.is_empty() and tuples_of(pairing.pairs) == expected,
  )
}

// A path has one left node too many, and the agreed pairs leave out the first.
fn time_path() {
  agreed = List.filled_by(full_size - 1, right => (right + 1, right))
  graph = Graph(full_size, full_size - 1, agreed + agreed.map(((_, right)) => (right, right)))
  start = Clock.monotonic()
  settlement = graph.settle_keeping(agreed)
  reason = settlement.reason_for_left(0) else fail WrongAnswer { name: "path" }
  elapsed = Clock.monotonic() - start

  Console.print("path: settling {elapsed.ms()} ms, {settlement.pairing.dropped.size} dropped")
  if tuples_of(settlement.pairing.pairs) != agreed or reason.members.size != full_size {
    fail WrongAnswer { name: "path" }
  }

  if elapsed > 10s { fail TooSlow { name: "path" } }
}

// The band lacks its last right nodes. The agreed pairs leave out the last left nodes, and the new
// priorities leave out the first.
fn time_band() {
  right_count = full_size - 1400
  var rng = random.new(1)
  links = links_of(:wide_band, full_size, edit rng).filter(link => link.1 < right_count)
  graph = Graph(full_size, right_count, links)
  agreed = tuples_of(graph.settle().pairing.pairs)
  priorities = List.filled_by(full_size, left => left)
  start = Clock.monotonic()
  plain = graph.settle(priorities)
  settled = Clock.monotonic()
  settlement = graph.settle_keeping(agreed, priorities)
  kept = Clock.monotonic()

  Console.print("wide_band: {links.size} links, {agreed.size} agreed")
  Console.print("  with no list {(settled - start).ms()} ms")
  Console.print("  settling {(kept - settled).ms()} ms, {settlement.pairing.dropped.size} dropped")

  // No two left nodes are tied.
  if settlement.left_out.left != plain.left_out.left { fail WrongAnswer { name: "wide_band" } }
  if kept - settled > limit { fail TooSlow { name: "wide_band" } }
}

fn main() {
  chosen: List<Shape> = match Env.args() {
    [] => [:ring, :mesh]
    ["wide_band"] => return time_band()
    [word] if Shape.from_name(word) is some(shape) and timed_shapes.has(shape) => [shape]
    else => fail BadArguments {}
  }

  if chosen.has(:ring) {
    time_path()
    time_ring("ring, the last pair", [(full_size - 1, 0)], offset: 1)
    time_ring("ring, the even pairs", List.filled_by(full_size / 2, n => (2 * n, 2 * n)), offset: 0)
  }

  for shape in chosen {
    for source in Source.all {
      given = sample(shape, source, full_size)
      time_both_ways(
        "{shape.name}, {source.name}",
        given,
        pairing => tuples_of(pairing.dropped)
          == given.agreed.filter(((left, right)) => pairing.partner_of_left(left) != right),
      )
    }
  }
}
