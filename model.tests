// A slow, plain model of the spec, and small graphs to try it on. It calls nothing of the package.

pub data Problem { left_count: Size, right_count: Size, links: List<(Int, Int)> }

// The graph that has a link for each bit that's set.
pub fn problem_from_bits(left_count: Size, right_count: Size, bits: Int) -> Problem {
  var links = List<(Int, Int)>()
  for at in 0..left_count * right_count {
    if (bits >> at) & 1 == 1 { links.push((at / right_count, at % right_count)) }
  }

  Problem { left_count, right_count, links }
}

// Calls `visit` with every graph that has up to 4 nodes on a side, and up to 7 in all.
pub fn each_small_problem(visit: fn(Problem)) {
  for left_count in 0..=4 {
    for right_count in 0..=min(4, 7 - left_count) {
      for bits in 0..1 << (left_count * right_count) {
        visit(problem_from_bits(left_count, right_count, bits))
      }
    }
  }
}

// Lists every pairing, by taking or leaving each link in turn.
fn all_pairings(problem: Problem) -> List<List<(Int, Int)>> {
  var pairings: List<List<(Int, Int)>> = [[]]
  for link in Set.of(problem.links) {
    with_room = pairings.filter(pairs => pairs.all(pair => pair.0 != link.0 and pair.1 != link.1))
    pairings.append(with_room.map(pairs => pairs + [link]))
  }

  pairings
}

pub fn largest_pairings(problem: Problem) -> List<List<(Int, Int)>> {
  pairings = all_pairings(problem)
  largest = pairings.map(pairs => pairs.size).max() else panic("the empty pairing is always there")
  pairings.filter(pairs => pairs.size == largest)
}
