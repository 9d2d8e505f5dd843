import ./model
import ./test/tuples { tuples_of }

// Two nodes want one partner, and the second is agreed. `side` is the side that they're on.
fn passes_as_most_kept(side: Side, chosen: Int, near: List<i32>, far: List<i32>) -> Bool {
  links: List<(Int, Int)> = [(0, 0), (1, 0)]
  graph = if side == :left { Graph(2, 1, links) } else { Graph(1, 2, model.mirrored(links)) }
  agreed = graph.agreement(tuples_of(graph.links[1..])).partners.left
  prices = if side == :left {
    Prices { left: near, right: far }
  } else {
    Prices { left: far, right: near }
  }

  graph.check_prices(
    graph.find_levels(graph.largest_pairing()),
    Essential { left: prices.left.map(_ => false), right: prices.right.map(_ => false) },
    agreed,
    [graph.links[chosen]],
    prices,
  )
}

test "the check accepts the right choice, and refuses a needless drop whatever the prices" {
  side = each(Side.all)
  expect passes_as_most_kept(side, 1, [0, 0], [1])

  choices: List<i32> = [-1, 0, 1]
  expect not passes_as_most_kept(side, 0, [each(choices), each(choices)], [each(choices)])
}
