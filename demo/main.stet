// A program that uses the package. It works out which equation can be solved for which unknown, in
// what order, and what's wrong with the rest of the system.
import bipartite { Builder, Shortage }

type System = Builder<Text, Text>

fn add_equation(edit system: System, equation: Str, unknowns: [Str]) {
  _ = system.add_left(equation)
  for unknown in unknowns { system.link(equation, unknown) }
}

fn listed(nodes: [Int], names: [Text]) -> Text { "[{nodes.map(node => names[node]).join(", ")}]" }

fn describe(shortage: Shortage, system: System) -> Text {
  Shortage { side, members, neighbors } = shortage
  match side {
    :left => "{listed(members, system.lefts)} mention only {listed(neighbors, system.rights)}"
    :right => "{listed(members, system.rights)} appear only in {listed(neighbors, system.lefts)}"
  }
}

fn main() {
  var system = System.new()
  add_equation(edit system, "x + y = z", ["x", "y", "z"])
  add_equation(edit system, "x - y = 1", ["x", "y"])
  add_equation(edit system, "z = 2t", ["z", "t"])
  add_equation(edit system, "t = 3", ["t"])
  add_equation(edit system, "t * t = 9", ["t"])
  add_equation(edit system, "u + v = x", ["u", "v", "x"])

  graph = system.graph()
  structure = graph.structure()
  Console.print("{structure.pairing.pairs.size} of {graph.left_count} equations get an unknown")
  for shortage in structure.shortages { Console.print("Shortage: {describe(shortage, system)}") }

  for at, block in structure.blocks {
    unknowns = listed(block.pairs.map(pair => pair.right), system.rights)
    equations = listed(block.pairs.map(pair => pair.left), system.lefts)
    Console.print("Block {at} needs blocks {block.needs}, and gets {unknowns} from {equations}")
  }

  for at, link in graph.links {
    usage = structure.usages[at]
    Console.print(
      "Solving {system.lefts[link.left]} for {system.rights[link.right]} is {usage.name}"
    )
  }
}
