import ./model { Problem }
import ./searches { edges_of, pairs_in, partners_of }

fn search_in(problem: Problem) -> Found { search(edges_of(problem), partners_of(problem, [])) }

// The pairs that the search ends with, if it starts from as many of these links as fit together. A
// real call starts from a guess, but on graphs as small as these that leaves it little to do.
fn pairs_grown_from(links: [(Int, Int)], problem: Problem) -> List<(Int, Int)> {
  found = search(edges_of(problem), partners_of(problem, links))

  // The cover is read off what's still reached, and has to touch every link.
  expect problem.links.all(((left, right)) => {
    partner = found.partners.left[left]
    found.is_right_reached[right] or (partner != unpaired and not found.is_right_reached[partner])
  })

  pairs_in(found.partners)
}

test "on every small graph, it grows every pairing into a largest one" {
  model.each_small_problem(problem => {
    largest = model.largest_pairings(problem)
    for start in model.all_pairings(problem) {
      expect largest.has(pairs_grown_from(start, problem))
    }
  })
}

test "on larger graphs, it finds as many pairs as the model does, from any start" (seed: Int) {
  problem = model.random_problem(seed)

  // The links are in a random order.
  start = problem.links.first_items(each(0, 2, 10, problem.links.size))
  expect pairs_grown_from(start, problem).size == model.largest_size(problem.links)
}

test "a path can pass through every node" {
  // Each left node takes its first choice, and then the last one makes them all move over.
  count = 100_000
  var links = List<(Int, Int)>()
  for left in 0..count {
    if left + 1 < count { links.push((left, left + 1)) }
    links.push((left, left))
  }

  found = search_in(Problem { left_count: count, right_count: count, links })
  expect found.partners.left == List.filled_by(count, left => u32(left))
}

// The shapes below are hard on a search that cuts a corner. In each, the first round gives every
// left node the first of its links that's free, and so leaves the late nodes with long paths.
// test/work.sh measures how the work on them grows.
type Maze {
  left_count: Size = 0,
  right_count: Size = 0,
  early: List<(Int, Int)> = [],
  late: List<List<Int>> = [],
}

fn Maze.add_right(edit self) -> Int {
  @right_count += 1
  @right_count - 1
}

// Adds an alternating path of `length` pairs that leads on to each of `ends`. Returns its entrance.
fn Maze.add_path(edit self, length: Int, ends: [Int]) -> Int {
  entrance = @right_count
  for step in 1..=length {
    right = @add_right()
    @early.push((@left_count, right))
    if step < length { @early.push((@left_count, right + 1)) }
    if step == length { @early.append(ends.map(end => (@left_count, end))) }
    @left_count += 1
  }

  entrance
}

fn Maze.problem(self) -> Problem {
  var links = @early
  for at, entrances in @late {
    links.append(entrances.map(right => (@left_count + at, right)))
  }

  Problem { left_count: @left_count + @late.size, right_count: @right_count, links }
}

type Shape =
  | short_paths  // Many separate ones, which a round has to swap all at once.
  | all_lengths  // Separate paths of every length. The textbook's search takes a round for each.
  | dead_end     // Each late node tries the same long dead end first.
  | fan          // One late node tries a great many dead ends first.
  | funnel       // Every free node is nearest by the same path, so a round can only add one pair.

// A graph with a few times `size` links.
fn shaped(shape: Shape, size: Size) -> Problem {
  var maze = Maze {}
  width = size.isqrt()
  match shape {
    :short_paths => for _ in 0..size {
      entrance = maze.add_path(1, [maze.add_right()])
      maze.late.push([entrance])
    }
    :all_lengths => for length in 1..=width {
      entrance = maze.add_path(length, [maze.add_right()])
      maze.late.push([entrance])
    }
    :dead_end => {
      dead_end = maze.add_path(size, [])
      for _ in 0..size {
        entrance = maze.add_path(1, [maze.add_right()])
        maze.late.push([dead_end, entrance])
      }
    }
    :fan => {
      var entrances = List.filled_by(size, _ => maze.add_path(1, []))
      entrances.push(maze.add_path(1, [maze.add_right()]))
      maze.late.push(entrances)
    }
    :funnel => {
      ends = List.filled_by(width, _ => maze.add_right())
      entrances = List.filled_by(width, at => maze.add_path(at + 1, ends))
      maze.late = List.filled(width, entrances)
    }
  }

  maze.problem()
}

// The same links, among more nodes.
fn with_lone_nodes(problem: Problem, lone_left: Size, lone_right: Size) -> Problem {
  Problem {
    ..problem,
    left_count: problem.left_count + lone_left,
    right_count: problem.right_count + lone_right,
  }
}

test "nodes that have no links change neither the pairs nor the rounds" {
  problem = shaped(each(Shape.all), 100)
  plain = search_in(problem)
  padded = search_in(with_lone_nodes(problem, 3, 2))
  expect padded.partners.left == plain.partners.left + List.filled(3, unpaired)
  expect padded.is_right_reached == plain.is_right_reached + List.filled(2, false)
  expect padded.rounds == plain.rounds
}

test "a round swaps along all the paths that don't meet, whatever their lengths" {
  found = search_in(shaped(each(:short_paths, :all_lengths, :dead_end, :fan), 2500))
  expect found.rounds == 2 and not found.partners.left.has(unpaired)
}

test "at worst, the rounds grow as the square root of the nodes" {
  width = each(1, 2, 10, 50)
  found = search_in(shaped(:funnel, width * width))
  expect found.rounds == 1 + width and not found.partners.left.has(unpaired)
  expect found.rounds <= most_rounds(found.partners.left.size)
}

// After r rounds, each path that's left has r pairs or more, so there's room for few of them.
fn most_rounds(pairs: Int) -> Int { 2 * pairs.isqrt() + 1 }

// The bound on the rounds rests on this, and it's what going past the nearest free node could
// spoil.
fn expect_rounds_to_lengthen_paths(problem: Problem) {
  edges = edges_of(problem)
  var state = Search {
    partners: partners_of(problem, []),
    depths: List.filled(problem.right_count, unreached),
  }

  var starts = List.filled_by(problem.left_count, left => u32(left)), rounds = 0
  var before = List.filled(problem.right_count, -1)
  while state.measure_depths(edges, starts) {
    for right, depth in state.depths {
      expect depth >= before[right]
      if state.partners.right[right] == unpaired {
        expect depth == unreached or depth > before[right]
      }
    }

    before = state.depths.map(depth => Int(depth))
    state.pair_up(edges, edit starts)
    rounds += 1
  }

  expect search_in(problem).rounds == rounds
  expect rounds <= most_rounds(problem.left_count - starts.size)
}

test "on every small graph, each round leaves every free node further away" {
  model.each_small_problem(problem => expect_rounds_to_lengthen_paths(problem))
}

test "on larger graphs, each round leaves every free node further away" (seed: Int) {
  expect_rounds_to_lengthen_paths(model.random_problem(seed))
}

test "on the hard shapes, each round leaves every free node further away" {
  expect_rounds_to_lengthen_paths(shaped(each(Shape.all), 400))
}
