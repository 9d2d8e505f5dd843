// Times the package on large graphs of several shapes, and fails if an answer isn't what the shape
// makes it, or is far too slow. The argument is the number of nodes on each side, which is 200,000
// by default.
import bipartite { Count, Graph, Structure }
import random { Rng }

type Shape =
  | sparse     // Three random links for each node, which leaves both sides short.
  | dense      // Ten of them.
  | ring       // One long cycle, so one block.
  | chain      // Each node needs the one before it.
  | band       // Each needs three of the hundred before it.
  | grid       // Each is linked to its neighbors on a square grid, so one block.
  | honeycomb  // The same with three neighbors, which leaves the search by far the most rounds.
  | hub        // The first needs all the others.
  | couples    // Blocks of two, each of which needs the one before it.
  | crowds     // Two left nodes for each even right node, so every piece is a small shortage.

// At least ten times what the default size takes, so that a busy machine passes and quadratic work
// doesn't. The finer limits are in work.sh, which doesn't depend on the clock.
const limit_per_link = 25us

data BadArguments {}
data WrongAnswer { shape: Shape }
data TooSlow { shape: Shape }

BadArguments is Shown {
  fn text(self) -> Text { "usage: large [NODES], with at least one node" }
}

fn links_of(shape: Shape, count: Count, edit rng: Rng) -> List<(Int, Int)> {
  width = count.isqrt()
  var links = List<(Int, Int)>()
  for left in 0..count {
    rights: List<Int> = match shape {
      :sparse | :dense => {
        for _ in 0..if shape == :sparse { 3 } else { 10 } {
          links.push((rng.below(count), rng.below(count)))
        }

        continue
      }
      :ring => [left, (left + 1) % count]
      :chain => [left, left - 1]
      :band => [left, left - rng.below(100), left - rng.below(100), left - rng.below(100)]
      :grid => [left, left - 1, left + 1, left - width, left + width]
      :honeycomb => [left, left + 1, left - width]
      :hub => if left == 0 { List.filled_by(count, right => right) } else { [left] }
      :couples => [left, left ^ 1, left - 2]
      :crowds => [left - left % 2]
    }

    for right in rights {
      if 0 <= right < count { links.push((left, right)) }
    }
  }

  links
}

// Renumbers the nodes and reorders the links, so that their order gives the search no help.
fn scrambled(links: [(Int, Int)], count: Count, edit rng: Rng) -> List<(Int, Int)> {
  var lefts = List.filled_by(count, node => node), rights = List.filled_by(count, node => node)
  rng.shuffle(edit lefts)
  rng.shuffle(edit rights)
  var renumbered = links.map(((left, right)) => (lefts[left], rights[right]))
  rng.shuffle(edit renumbered)
  renumbered
}

fn sample(shape: Shape, count: Count) -> List<(Int, Int)> {
  var rng = random.new(1)
  scrambled(links_of(shape, count, edit rng), count, edit rng)
}

fn is_expected(shape: Shape, count: Count, structure: Structure) -> Bool {
  missing = structure.shortages.sum(shortage => shortage.members.size - shortage.neighbors.size)
  match shape {
    :sparse | :dense => missing == 2 * (count - structure.pairing.pairs.size)
    :ring | :grid | :honeycomb => missing == 0 and structure.blocks.size == 1
    :chain | :band | :hub => missing == 0 and structure.blocks.size == count
    :couples => missing == 0 and structure.blocks.size == count.ceil_div(2)
    :crowds => missing == count - count % 2 and structure.shortages.size == missing
  }
}

fn main() {
  count: Count = match Env.args() {
    [] => 200_000
    [word] if word.to_int() is some(n) and 1 <= n <= bipartite.max_count => n
    else => fail BadArguments {}
  }

  for shape in Shape.all {
    links = sample(shape, count)

    start = Clock.monotonic()
    graph = Graph(count, count, links)
    built = Clock.monotonic()
    pairs = graph.largest_pairing().pairs.size
    paired = Clock.monotonic()
    structure = graph.structure()
    explained = Clock.monotonic()

    Console.print("{shape.name}: {links.size} links, {pairs} pairs, {structure.blocks.size} blocks")
    Console.print(
      "  graph {(built - start).ms()} ms, pairing {(paired - built).ms()} ms, structure {(explained - paired).ms()} ms"
    )
    if not is_expected(shape, count, structure) { fail WrongAnswer { shape } }
    if explained - start > 1s + limit_per_link * links.size { fail TooSlow { shape } }
  }
}
