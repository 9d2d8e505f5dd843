#!/bin/sh
# Checks how the work grows with the graph. `stet eval --cost` counts all the work that a call does,
# and its count is the same on every machine.
#
# Each graph is tried at two sizes, one 16 times the other. Linear work then grows 16 times, links ×
# √nodes grows 64 times, and quadratic work grows 256 times.
set -eu

small=1024
large=16384
linear=24
worst_case=72

# Prints the work that an expression does at each size. Its arguments are the file, the expression in
# terms of `size`, and optionally another size in place of the small one.
work() {
  stet eval "$1" --cost "size = each(${3:-$small}, $large); $2" |
    awk -v small="${3:-$small}:" -v large="$large:" '
      $1 == "cost" && $3 == small { at_small = $4 }
      $1 == "cost" && $3 == large { at_large = $4 }
      /PANIC|fails|error/ { is_broken = 1 }
      END { if (is_broken || !at_small || !at_large) exit 1; print at_small, at_large }' ||
    { echo "This failed, or ran out of time: $2" >&2; exit 1; }
}

# Its arguments are a name, the most that the work may grow, and the work at each size.
expect_growth() {
  echo "$1: $3 units of work, and then $4, which may be $2 times as many"
  [ "$3" -gt 0 ] && [ "$4" -le $(($2 * $3)) ] || { echo "That's too many." >&2; exit 1; }
}

# The search by itself, with no guess to help it.
for shape in short_paths all_lengths dead_end fan funnel; do
  limit=$linear
  if [ $shape = funnel ]; then limit=$worst_case; fi
  search=$(work hopcroft_karp.tests "search_in(shaped(:$shape, size)).rounds")
  expect_growth "search, $shape" $limit $search
done

# The whole package. A guess leaves the search some rounds on the random shapes and the lattices.
for shape in sparse dense grid honeycomb ring chain band hub couples crowds; do
  limit=$linear
  case $shape in sparse | dense | grid | honeycomb) limit=$worst_case ;; esac

  # The extra nodes give it a shortage on each side at both sizes, so both do the same kinds of work.
  graph="Graph(size + 1, size + 1, sample(:$shape, size))"
  pairing=$(work test/large.stet "$graph.largest_pairing().pairs.size")
  structure=$(work test/large.stet "$graph.structure().blocks.size")
  set -- $pairing $structure
  expect_growth "pairing, $shape" $limit "$1" "$2"
  expect_growth "the rest, $shape" $linear $(($3 - $1)) $(($4 - $2))
done

# Nodes that have no links should add as much work to a large graph as they do to an empty one.
lone=200000
links="sample(:honeycomb, size)"
without=$(work test/large.stet "Graph(size, size, $links).largest_pairing().pairs.size" 0)
with=$(work test/large.stet "Graph(size + $lone, size, $links).largest_pairing().pairs.size" 0)
set -- $without $with
expect_growth "lone left nodes, honeycomb" 2 $(($3 - $1)) $(($4 - $2))
