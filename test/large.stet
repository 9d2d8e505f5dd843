// Times the package on large graphs of several shapes, and fails if an answer isn't what the shape
// makes it, or is far too slow. The argument is the number of nodes on each side, which is 200,000
// by default.
import bipartite { Count, Graph, Structure }
import random
import ./shapes { Numbering, Shape, links_of }

const timed_shapes: List<Shape> = [
  :sparse,
  :dense,
  :ring,
  :chain,
  :band,
  :grid,
  :honeycomb,
  :hub,
  :couples,
  :crowds,
]

// At least ten times what the default size takes, so that a busy machine passes and quadratic work
// doesn't. The finer limits are in work.sh, which doesn't depend on the clock.
const limit_per_link = 25us

data BadArguments {}
data WrongAnswer { shape: Shape }
data TooSlow { shape: Shape }

BadArguments is Shown {
  fn text(self) -> Text { "usage: large [NODES], with at least one node" }
}

fn sample(shape: Shape, count: Count) -> List<(Int, Int)> {
  var rng = random.new(1)
  links = links_of(shape, count, edit rng)
  numbering = Numbering(count, edit rng)
  numbering.scrambled(links, edit rng)
}

fn is_expected(shape: Shape, count: Count, structure: Structure) -> Bool {
  missing = structure.shortages.sum(shortage => shortage.members.size - shortage.neighbors.size)
  match shape {
    :sparse | :dense => missing == 2 * (count - structure.pairing.pairs.size)
    :ring | :grid | :honeycomb => missing == 0 and structure.blocks.size == 1
    :chain | :band | :hub => missing == 0 and structure.blocks.size == count
    :couples => missing == 0 and structure.blocks.size == count.ceil_div(2)
    :crowds => missing == count - count % 2 and structure.shortages.size == missing
    else => panic("only the timed shapes are tried")
  }
}

fn main() {
  count: Count = match Env.args() {
    [] => 200_000
    [word] if word.to_int() is some(n) and 1 <= n <= bipartite.max_count => n
    else => fail BadArguments {}
  }

  for shape in timed_shapes {
    links = sample(shape, count)

    start = Clock.monotonic()
    graph = Graph(count, count, links)
    built = Clock.monotonic()
    pairs = graph.largest_pairing().pairs.size
    paired = Clock.monotonic()
    structure = graph.structure()
    explained = Clock.monotonic()

    Console.print("{shape.name}: {links.size} links, {pairs} pairs, {structure.blocks.size} blocks")
    Console.print(
      "  graph {(built - start).ms()} ms, pairing {(paired - built).ms()} ms, structure {(explained - paired).ms()} ms"
    )
    if not is_expected(shape, count, structure) { fail WrongAnswer { shape } }
    if explained - start > 1s + limit_per_link * links.size { fail TooSlow { shape } }
  }
}
