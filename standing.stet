// How high a node stands among the others of its side, for the searches by priority and their
// check. Priorities are listed by node number, and a side that has no list has them all equal.

// Takes the place of a node's number where there's no one to compare with.
pub const nobody: u32 = 0xffff_ffff

// Which of two nodes with the same priority is the higher.
pub type Ties =
  | by_number  // The one with the lower number.
  | unbroken   // Neither.

// Each of `count` nodes has exactly one priority. Claims use `has_one_each` and `priority_of` in
// place of this and `priority_at`, so that one slip can't change both.
pub fn are_priorities_for(priorities: [Int]?, count: Size) -> Bool {
  if priorities is some(given) { given.size == count } else { true }
}

pub fn priority_at(priorities: [Int]?, node: Size) -> Int {
  require if priorities is some(given) { node < given.size } else { true }

  if priorities is some(given) { given[node] } else { 0 }
}

// Whether `node` is at least as high as `other`. It's false if the list lacks either.
pub fn is_as_high(priorities: [Int]?, ties: Ties, node: Int, other: Int) -> Bool {
  holds_in_tie = ties == :unbroken or node <= other
  given = priorities else return holds_in_tie
  given.get(node) is some(priority)
    and given.get(other) is some(other_priority)
    and (priority > other_priority or (priority == other_priority and holds_in_tie))
}
