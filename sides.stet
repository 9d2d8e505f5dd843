// Lets code and claims be written once for both sides.

part of bipartite

pub type Side = left | right

// The link's node on this side, and its other one.
fn Link.near(self, side: Side) -> Int {
  if side == :left { @left } else { @right }
}

fn Link.far(self, side: Side) -> Int {
  if side == :left { @right } else { @left }
}

// How many nodes this side has, and how many the other has.
fn Graph.near_count(self, side: Side) -> Count {
  if side == :left { @left_count } else { @right_count }
}

fn Graph.far_count(self, side: Side) -> Count {
  if side == :left { @right_count } else { @left_count }
}

pub spec fn Side.other(self) -> Side {
  if self == :left { :right } else { :left }
}

// The link's node on this side. Claims use this and not `near`, so that one slip can't change both.
pub spec fn Link.end(self, side: Side) -> Int {
  if side == :left { @left } else { @right }
}

pub spec fn Nodes.on(self, side: Side) -> [Int] {
  if side == :left { @left } else { @right }
}
