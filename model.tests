// A slow, plain model of the spec, and small graphs to try it on. It calls nothing of the package.

import graph as directed
import random

pub data Problem { left_count: Size, right_count: Size, links: List<(Int, Int)> }

// The graph that has a link for each bit that's set.
pub fn problem_from_bits(left_count: Size, right_count: Size, bits: Int) -> Problem {
  var links = List<(Int, Int)>()
  for at in 0..left_count * right_count {
    if (bits >> at) & 1 == 1 { links.push((at / right_count, at % right_count)) }
  }

  Problem { left_count, right_count, links }
}

// Calls `visit` with every graph that has up to 4 nodes on a side, and up to 7 in all.
pub fn each_small_problem(visit: fn(Problem)) {
  for left_count in 0..=4 {
    for right_count in 0..=min(4, 7 - left_count) {
      for bits in 0..1 << (left_count * right_count) {
        visit(problem_from_bits(left_count, right_count, bits))
      }
    }
  }
}

// A graph with up to 24 nodes on a side, and links in any order, some of them repeated. Half of
// these graphs start with a pairing of nearly all their nodes, so that they have many blocks.
pub fn random_problem(seed: Int) -> Problem {
  var rng = random.new(seed), links = List<(Int, Int)>()
  left_count = 1 + rng.below(24)
  is_square = rng.below(2) == 0
  right_count = if is_square { left_count } else { 1 + rng.below(24) }
  if is_square {
    links = numbers(left_count).filter(_ => rng.below(10) > 0).map(node => (node, node))
  }

  for _ in 0..rng.below(3 * (left_count + right_count) / 2) {
    links.push((rng.below(left_count), rng.below(right_count)))
  }

  rng.shuffle(edit links)
  Problem { left_count, right_count, links }
}

// Lists every pairing, by taking or leaving each link in turn.
pub fn all_pairings(problem: Problem) -> List<List<(Int, Int)>> {
  var pairings: List<List<(Int, Int)>> = [[]]
  for link in Set.of(problem.links) {
    with_room = pairings.filter(pairs => pairs.all(pair => pair.0 != link.0 and pair.1 != link.1))
    pairings.append(with_room.map(pairs => pairs + [link]))
  }

  pairings
}

pub fn largest_pairings(problem: Problem) -> List<List<(Int, Int)>> {
  pairings = all_pairings(problem)
  largest = pairings.map(pairs => pairs.size).max() else panic("the empty pairing is always there")
  pairings.filter(pairs => pairs.size == largest)
}

// What can be read off the list of all the largest pairings.
pub data Facts {
  // The links that some largest pairing has, and those that they all have.
  usable: Set<(Int, Int)>,
  forced: Set<(Int, Int)>,

  // The nodes that some largest pairing leaves out.
  spare_left: List<Int>,
  spare_right: List<Int>,
}

pub fn facts_of(problem: Problem) -> Facts {
  largest = largest_pairings(problem)
  Facts {
    usable: Set.of(problem.links.filter(link => largest.any(pairs => pairs.has(link)))),
    forced: Set.of(problem.links.filter(link => largest.all(pairs => pairs.has(link)))),
    spare_left: numbers(problem.left_count)
      .filter(left => largest.any(pairs => pairs.all(pair => pair.0 != left))),
    spare_right: numbers(problem.right_count)
      .filter(right => largest.any(pairs => pairs.all(pair => pair.1 != right))),
  }
}

// The same facts, for a graph that has too many pairings to list. Each is found by taking something
// away, and seeing how large a pairing can then be.
pub fn facts_by_removal(problem: Problem) -> Facts {
  links = problem.links
  size = largest_size(links)
  Facts {
    usable: Set.of(
      links.filter(
        link => largest_size(links.filter(other => other.0 != link.0 and other.1 != link.1))
          == size - 1
      )
    ),
    forced: Set.of(links.filter(link => largest_size(links.filter(other => other != link)) < size)),
    spare_left: numbers(problem.left_count)
      .filter(left => largest_size(links.filter(link => link.0 != left)) == size),
    spare_right: numbers(problem.right_count)
      .filter(right => largest_size(links.filter(link => link.1 != right)) == size),
  }
}

// Kuhn's algorithm: each left node in turn gets a partner, if the earlier ones can make room.
pub fn largest_size(links: [(Int, Int)]) -> Int {
  var partners = Map<Int, Int>()
  for left in Set.of(links.map(link => link.0)) {
    var tried = Set<Int>()
    _ = find_partner(links, left, edit partners, edit tried)
  }

  partners.size
}

fn find_partner(
  links: [(Int, Int)],
  left: Int,
  edit partners: Map<Int, Int>,
  edit tried: Set<Int>,
) -> Bool {
  for (from, right) in links {
    if from != left or tried.has(right) { continue }
    tried.add(right)
    if not partners.has(right) or find_partner(links, partners[right], edit partners, edit tried) {
      partners[right] = left
      return true
    }
  }

  false
}

pub fn numbers(count: Size) -> List<Int> { List.filled_by(count, number => number) }

// The same links, from right to left.
pub fn mirrored(links: [(Int, Int)]) -> List<(Int, Int)> { links.map(link => (link.1, link.0)) }

// The right nodes that these left nodes are linked to, in ascending order.
pub fn neighbors(links: [(Int, Int)], lefts: [Int]) -> List<Int> {
  Set.of(links.filter(link => lefts.has(link.0)).map(link => link.1)).keys().sorted()
}

// The left nodes that these links connect to `start`, including itself, in ascending order.
pub fn connected(links: [(Int, Int)], start: Int) -> List<Int> {
  var lefts: List<Int> = [start]
  loop {
    more = neighbors(mirrored(links), neighbors(links, lefts))
    if more.size <= lefts.size { return lefts }
    lefts = more
  }
}

// Priorities with many ties, or with few, and now and then the smallest and the largest of all.
pub fn random_priorities(count: Size, seed: Int) -> List<Int> {
  var rng = random.new(seed)
  spread = if rng.below(2) == 0 { 3 } else { 100 }
  List.filled_by(count, _ => match rng.below(12) {
    0 => Int.min_value()
    1 => Int.max_value()
    else => rng.below(spread) - spread / 2
  })
}

pub fn outranks(priorities: [Int], node: Int, other: Int) -> Bool {
  if priorities[node] == priorities[other] {
    node < other
  } else {
    priorities[node] > priorities[other]
  }
}

// The priorities that these nodes have, in ascending order.
pub fn priorities_of(nodes: [Int], priorities: [Int]) -> List<Int> {
  nodes.map(node => priorities[node]).sorted()
}

// Whether some pairing pairs all of these left nodes.
pub fn can_pair_all(links: [(Int, Int)], lefts: [Int]) -> Bool {
  largest_size(links.filter(link => lefts.has(link.0))) == lefts.size
}

// From the highest rank down, a left node is kept if it can be paired along with those already
// kept.
pub fn kept(links: [(Int, Int)], priorities: [Int]) -> List<Int> {
  var ranked = numbers(priorities.size), so_far = List<Int>()
  ranked.sort_with((node, other) => outranks(priorities, node, other))
  for node in ranked {
    if can_pair_all(links, so_far + [node]) { so_far.push(node) }
  }

  so_far.sorted()
}

// The kept left nodes that could give up their place to this one.
pub fn could_yield_to(links: [(Int, Int)], kept_nodes: [Int], node: Int) -> List<Int> {
  kept_nodes.filter(giver => can_pair_all(links, kept_nodes.filter(each => each != giver) + [node]))
}

// Every group of these left nodes that has fewer neighbors than members.
pub fn short_groups(links: [(Int, Int)], lefts: [Int]) -> List<List<Int>> {
  var groups: List<List<Int>> = [[]]
  for left in lefts { groups.append(groups.map(group => group + [left])) }
  groups.filter(group => neighbors(links, group).size < group.size)
}

// Pairs that share no node, some of them repeated, and some that aren't links.
pub fn random_agreed(problem: Problem, seed: Int) -> List<(Int, Int)> {
  var rng = random.new(seed), offered = copy problem.links, agreed = List<(Int, Int)>()
  for _ in 0..rng.below(4) {
    offered.push((rng.below(problem.left_count), rng.below(problem.right_count)))
  }

  rng.shuffle(edit offered)
  for pair in offered.first_items(1 + rng.below(2 * offered.size + 1)) {
    if agreed.all(other => other == pair or (other.0 != pair.0 and other.1 != pair.1)) {
      agreed.push(pair)
    }
  }

  agreed
}

// The most agreed pairs that a largest pairing has.
pub fn most_agreed(problem: Problem, agreed: [(Int, Int)]) -> Int {
  heaviest(problem, link => if agreed.has(link) { 1 } else { 0 }).count(pair => agreed.has(pair))
}

// A largest pairing whose weights add up to the most. In the cheapest way to give every node of the
// smaller side a partner, one that isn't a link costs more than all the others together.
pub fn heaviest(problem: Problem, weight_of: fn((Int, Int)) -> Int) -> List<(Int, Int)> {
  Problem { left_count, right_count, links } = problem
  most = links.map(link => weight_of(link)).max() else return []
  var costs = List.filled(left_count * right_count, u32(left_count * most + 1))
  for link in links {
    costs[link.0 * right_count + link.1] = u32(most - weight_of(link))
  }

  chosen = directed.min_cost_assignment(left_count, right_count, costs)
  numbers(left_count)
    .filter_map(left => chosen[left].map(right => (left, Int(right))))
    .filter(pair => links.has(pair))
}

// What settling with agreed pairs is given, beside the graph.
pub data Wishes {
  agreed: List<(Int, Int)>,
  left_priorities: List<Int>,
  right_priorities: List<Int>,
}

// Each side has few ties, or many, or nothing else.
pub fn random_wishes(problem: Problem, seed: Int) -> Wishes {
  var rng = random.new(seed)
  lefts = random_priorities(problem.left_count, rng.below(1 << 30))
  rights = random_priorities(problem.right_count, rng.below(1 << 30))
  Wishes {
    agreed: random_agreed(problem, rng.below(1 << 30)),
    left_priorities: if rng.below(3) == 0 { lefts.map(_ => 0) } else { lefts },
    right_priorities: if rng.below(3) == 0 { rights.map(_ => 0) } else { rights },
  }
}

// The pairings that a settlement may have, by each of its rules in turn.
pub fn best_pairings(problem: Problem, wishes: Wishes) -> List<List<(Int, Int)>> {
  Wishes { agreed, left_priorities, right_priorities } = wishes
  lefts = priorities_of(kept(problem.links, left_priorities), left_priorities)
  rights = priorities_of(kept(mirrored(problem.links), right_priorities), right_priorities)
  var best = largest_pairings(problem).filter(
    pairs => priorities_of(pairs.map(pair => pair.0), left_priorities) == lefts
      and priorities_of(pairs.map(pair => pair.1), right_priorities) == rights
  )

  most = best.map(pairs => pairs.count(pair => agreed.has(pair))).max()
  best.retain(pairs => pairs.count(pair => agreed.has(pair)) == most)
  for left in 0..problem.left_count {
    with_it = best.filter(pairs => pairs.any(pair => pair.0 == left))
    if not with_it.is_empty() { best = with_it }
  }

  for right in 0..problem.right_count {
    with_it = best.filter(pairs => pairs.any(pair => pair.1 == right))
    if not with_it.is_empty() { best = with_it }
  }

  best
}

// The nodes of each side that those pairings keep, for a graph that has too many pairings to list.
pub fn both_kept_with(problem: Problem, wishes: Wishes) -> (List<Int>, List<Int>) {
  mirror = Problem {
    left_count: problem.right_count,
    right_count: problem.left_count,
    links: mirrored(problem.links),
  }

  mirror_wishes = Wishes {
    agreed: mirrored(wishes.agreed),
    left_priorities: wishes.right_priorities,
    right_priorities: wishes.left_priorities,
  }

  (kept_with(problem, wishes), kept_with(mirror, mirror_wishes))
}

// Any gain by priority outweighs all the agreed pairs, and one of those outweighs all the wanted
// nodes.
fn kept_with(problem: Problem, wishes: Wishes) -> List<Int> {
  Wishes { agreed, left_priorities, right_priorities } = wishes
  scale = problem.left_count + 1
  var so_far = List<Int>()
  for node in 0..problem.left_count {
    wanted = so_far + [node]
    pairs = heaviest(problem, link => {
      lower = left_priorities.count(other => other < left_priorities[link.0])
        + right_priorities.count(other => other < right_priorities[link.1])
      worth = lower * scale + if agreed.has(link) { 1 } else { 0 }
      worth * scale + if wanted.has(link.0) { 1 } else { 0 }
    })

    if wanted.all(left => pairs.any(pair => pair.0 == left)) { so_far = wanted }
  }

  so_far
}
