// Lists of nodes.

part of bipartite

// Some nodes of each side, in ascending order.
pub data Nodes { left: List<Int>, right: List<Int> }

pub fn Nodes.size(self) -> Int { @left.size + @right.size }

// A flag for each of `count` nodes, which is set if the node is listed.
fn flags_of(nodes: [Int], count: Size) -> List<Bool> {
  require nodes.all(node => 0 <= node < count)
  claim result.size == count
  claim every node in 0..count { result[node] == nodes.has(node) }

  var flags = List.filled(count, false)
  for node in nodes { flags[node] = true }
  flags
}

// The nodes whose item in `values` is the wanted one, in ascending order.
fn positions_of(wanted: u32, values: [u32]) -> List<Int> {
  claim result.all(node => 0 <= node < values.size)
  claim are_positions_of(wanted, values, result)

  var nodes = List<Int>()
  for node, value in values {
    if value == wanted { nodes.push(node) }
  }

  nodes
}

spec fn are_positions_of(wanted: u32, values: [u32], nodes: [Int]) -> Bool {
  is_ascending(nodes)
    and (every node in nodes { 0 <= node < values.size and values[node] == wanted })
    and every node, value in values { value != wanted or nodes.has(node) }
}

// Each number is larger than those before it, so none is listed twice.
pub spec fn is_ascending(numbers: [Int]) -> Bool {
  every later in 0..numbers.size {
    every at in 0..later { numbers[at] < numbers[later] }
  }
}
