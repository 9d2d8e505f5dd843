#!/bin/sh
# A user who builds a claim on the package's has to prove those again, in their own project. A proof
# that only just passes here can fail there, so with the argument `all`, this proves every
# claim there too.
set -eu

package=$PWD
project=$(mktemp -d)
trap 'rm -rf "$project"' EXIT

cd "$project"
stet new . tool empty
stet add "$package" scope/bipartite
cat > src/main.stet <<'END'
import scope/bipartite { Graph, Link, Usage }

fn usages(graph: Graph) -> List<Usage> {
  claim result.size == graph.links.size
  claim every at, link in graph.links {
    if result[at] == :optional { graph.can_use(link) and graph.can_avoid(link) }
  }

  graph.structure().usages
}

fn rota(graph: Graph, seniority: [Int]) -> List<Link> {
  claim if succeeds { graph.is_largest(result) and graph.keeps_by_rank(:left, seniority, result) }

  graph.settle(seniority).pairing.pairs
}

fn main() {
  graph = Graph(Env.args().size, 1, [])
  Console.print("{usages(graph)} {rota(graph, [1]).size}")
}
END

stet prove
if [ "${1:-}" = all ]; then stet prove deps; fi
