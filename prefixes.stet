// Moves, merges and renames the prefix declarations in a tree of qualified names, without changing
// what any name means.

pub module
