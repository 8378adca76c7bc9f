part of bounds

// The position, in a level of an index, of the box around the given box at `leaf`.
spec fn ancestor(leaf: Int, level: Int) -> Int {
  if level <= 0 { leaf } else { ancestor(leaf, level - 1) / group_size }
}

proof fn ancestor_covers(index: Index, leaf: Int, level: Int) {
  require 0 <= leaf < index.boxes().size, 0 <= level < index.levels.size
  decreases level
  claim 0 <= ancestor(leaf, level) < index.levels[level].size
    and index.levels[level][ancestor(leaf, level)].covers(index.boxes()[leaf])

  if level > 0 { ancestor_covers(index, leaf, level - 1) }
}
