#!/bin/sh
# Checks how the work grows with the graph. `stet eval --cost` counts all the work that a call does,
# and its count is the same on every machine.
#
# Each graph is tried at two sizes, one 16 times the other. Linear work then grows 16 times, links ×
# √nodes grows 64 times, and quadratic work grows 256 times.
set -eu

small=1024
large=16384
linear=24
worst_case=72

# How many nodes that have no links are added to a side, to see what they cost.
lone=200000

# Prints the work that an expression does at each size. Its arguments are the file, the expression in
# terms of `size`, and optionally another size in place of the small one.
work() {
  stet eval "$1" --cost "size = each(${3:-$small}, $large); $2" |
    awk -v small="${3:-$small}:" -v large="$large:" '
      $1 == "cost" && $3 == small { at_small = $4 }
      $1 == "cost" && $3 == large { at_large = $4 }
      /PANIC|fails|error/ { is_broken = 1 }
      END { if (is_broken || !at_small || !at_large) exit 1; print at_small, at_large }' ||
    { echo "This failed, or ran out of time: $2" >&2; exit 1; }
}

# Its arguments are a name, the most that the work may grow, and the work at each size.
expect_growth() {
  echo "$1: $3 units of work, and then $4, which may be $2 times as many"
  [ "$3" -gt 0 ] && [ "$4" -le $(($2 * $3)) ] || { echo "That's too many." >&2; exit 1; }
}

# A node that has no links is paid for once, and not in each round. So such nodes add about as much
# work to a large graph as to an empty one. The arguments are a name, the file, and an expression in
# terms of `size`, `lone_left` and `lone_right`.
expect_lone_nodes_to_be_cheap() {
  without=$(work "$2" "lone_left = 0; lone_right = 0; $3" 0)
  on_left=$(work "$2" "lone_left = $lone; lone_right = 0; $3" 0)
  on_right=$(work "$2" "lone_left = 0; lone_right = $lone; $3" 0)
  set -- "$1" $without $on_left $on_right
  expect_growth "$1, lone left nodes" 2 $(($4 - $2)) $(($5 - $3))
  expect_growth "$1, lone right nodes" 2 $(($6 - $2)) $(($7 - $3))
}

# The search by itself, with no guess to help it.
for shape in short_paths all_lengths dead_end fan funnel; do
  limit=$linear
  if [ $shape = funnel ]; then limit=$worst_case; fi
  search=$(work hopcroft_karp.tests "search_in(shaped(:$shape, size)).rounds")
  expect_growth "search, $shape" $limit $search
  expect_lone_nodes_to_be_cheap "search, $shape" hopcroft_karp.tests \
    "search_in(with_lone_nodes(shaped(:$shape, size), lone_left, lone_right)).rounds"
done

# The whole package. A guess leaves the search some rounds on the random shapes and the lattices.
for shape in sparse dense grid honeycomb ring chain band hub couples crowds; do
  limit=$linear
  case $shape in sparse | dense | grid | honeycomb) limit=$worst_case ;; esac

  # The extra nodes give it a shortage on each side at both sizes, so both do the same kinds of work.
  graph="Graph(size + 1, size + 1, sample(:$shape, size))"
  pairing=$(work test/large.stet "$graph.largest_pairing().pairs.size")
  structure=$(work test/large.stet "$graph.structure().blocks.size")
  set -- $pairing $structure
  expect_growth "pairing, $shape" $limit "$1" "$2"
  expect_growth "the rest, $shape" $linear $(($3 - $1)) $(($4 - $2))

  graph="Graph(size + 1 + lone_left, size + 1 + lone_right, sample(:$shape, size))"
  expect_lone_nodes_to_be_cheap "structure, $shape" test/large.stet "$graph.structure().blocks.size"
done

# Settling runs a search for each bit of the size, so its work grows a further 14/10 times.
for shape in path star mesh holed_grid; do
  limit=$linear
  case $shape in mesh | holed_grid) limit=$worst_case ;; esac
  for trend in rising falling random; do
    given="sample(:$shape, :$trend, size)"
    building=$(work test/settle.stet "$given.graph.left_count")
    settling=$(work test/settle.stet "$given.settle().steps.size")
    set -- $building $settling
    expect_growth "settling, $shape, $trend" $((limit * 14 / 10)) $(($3 - $1)) $(($4 - $2))
  done
done

# A path has one reason as long as itself, and a star has a reason of two for nearly every node.
for shape in path star; do
  settled="settled = sample(:$shape, :rising, size).settle()"
  settling=$(work test/settle.stet "$settled; settled.steps.size")
  asking=$(work test/settle.stet "$settled; count_members(settled, settled.left_out.left)")
  set -- $settling $asking
  expect_growth "reasons, $shape" $linear $(($3 - $1)) $(($4 - $2))
done

# This is the work that agreed pairs add to a pairing, and that settling with them adds.
for shape in ring mesh holed_grid honeycomb; do
  limit=$worst_case
  if [ $shape = ring ]; then limit=$((linear * 14 / 10)); fi
  given="given = sample(:$shape, :careless, size)"
  plain=$(work test/agreed.stet "$given; given.graph.largest_pairing().pairs.size")
  keeping=$(work test/agreed.stet "$given; given.graph.largest_pairing_keeping(given.agreed).pairs.size")
  settling=$(work test/agreed.stet "$given; given.settle_in_tiers().steps.size")
  set -- $plain $keeping $settling
  expect_growth "agreed pairs, $shape" $limit $(($3 - $1)) $(($4 - $2))
  expect_growth "settling with agreed pairs, $shape" $limit $(($5 - $1)) $(($6 - $2))
done
