// Finds a largest pairing between two kinds of node, and explains the structure behind it.

pub module
