#!/bin/sh
# A user who builds a claim on the package's has to prove those again, in their own project. A proof
# that only just passes here can fail there, so with the argument `all`, this proves every
# claim there too.
set -eu

package=$PWD
project=$(mktemp -d)
trap 'rm -rf "$project"' EXIT

cd "$project"
stet new . tool empty
stet add "$package" scope/bipartite
cat > src/main.stet <<'END'
import scope/bipartite { Graph, Link, Pairing, Settlement, Usage, are_in_order, pairs_left }

fn usages(graph: Graph) -> List<Usage> {
  claim result.size == graph.links.size
  claim every at, link in graph.links {
    if result[at] == :optional { graph.can_use(link) and graph.can_avoid(link) }
  }

  graph.structure().usages
}

fn rota(graph: Graph, seniority: [Int]) -> List<Link> {
  claim if succeeds { graph.is_largest(result) and graph.keeps_by_rank(:left, seniority, result) }

  graph.settle(seniority).pairing.pairs
}

// The package only claims these through `is_sound` and `is_explained`.
fn redone(graph: Graph, agreed: [(Int, Int)]) -> Pairing {
  claim if succeeds { graph.is_cover(result.cover) and are_in_order(result.pairs) }
  claim if succeeds {
    every left in 0..graph.left_count {
      (result.partner_of_left(left) is not none) == pairs_left(result.pairs, left)
    }
  }

  graph.largest_pairing_keeping(agreed)
}

fn settled(graph: Graph) -> Settlement {
  claim if succeeds { graph.are_unpaired(result.pairing.pairs, result.left_out) }
  claim if succeeds { graph.has_parts_in_order(result.steps) }
  claim if succeeds {
    every left in 0..graph.left_count {
      (result.step_of_left(left) is none) == result.left_out.left.has(left)
        and (result.reason_for_left(left) is not none) == result.left_out.left.has(left)
    }
  }

  graph.settle()
}

fn main() {
  graph = Graph(Env.args().size, 1, [])
  Console.print("{usages(graph)} {rota(graph, [1]).size}")
  Console.print("{redone(graph, []).pairs.size} {settled(graph).steps.size}")
}
END

stet prove
if [ "${1:-}" = all ]; then stet prove deps; fi
