// Proves that a piece that rejoins in time is never counted as merged, and nor is its parent.

part of tree

// The piece's list begins with the clump that joins the other list's first.
pub proof fn rejoining_is_not_merging(tree: Tree, piece: [Place], line: [Place]) {
  require tree.is_split(piece, line)
  require tree.links_to(piece[0], line[0]),
    line[0].step - line[line.size - 1].step <= tree.timeline.max_gap
  claim if tree.fate(piece[0]) returns fate { fate is not :merged | :merging }

  split_is_found(tree, piece, line, line[0].step)
}

// The same, where it's the parent's line that joins the piece's.
pub proof fn joining_a_piece_is_not_merging(tree: Tree, piece: [Place], line: [Place]) {
  require tree.is_split(piece, line)
  require tree.links_to(line[0], piece[0]),
    piece[0].step - line[line.size - 1].step <= tree.timeline.max_gap
  claim if tree.fate(line[0]) returns fate { fate is not :merged | :merging }

  split_is_found(tree, piece, line, piece[0].step)
}

// Each list has a clump and then its main progenitors. The piece's ends with its first clump, and
// the other ends with the parent.
spec fn Tree.is_split(self, piece: [Place], line: [Place]) -> Bool {
  @is_ancestry(piece)
    and @is_ancestry(line)
    and @has_past(piece[piece.size - 1], none)
    and @is_parent(line[line.size - 1], piece[piece.size - 1])
}

proof fn split_is_found(tree: Tree, piece: [Place], line: [Place], step: Int) {
  require tree.is_split(piece, line), step - line[line.size - 1].step <= tree.timeline.max_gap
  claim if tree.recent_line(piece[0], step) returns recent { recent.last() == piece.last() }
  claim if tree.recent_line(line[0], step) returns recent { recent.has(line[line.size - 1]) }

  if tree.recent_line(piece[0], step) returns recent {
    recent_line_follows(tree, piece, recent, step, piece.size - 1)
  }

  if tree.recent_line(line[0], step) returns recent {
    recent_line_follows(tree, line, recent, step, line.size - 1)
  }
}

spec fn Tree.is_ancestry(self, line: [Place]) -> Bool {
  line.size > 0
    and (every at in 1..line.size { @has_past(line[at - 1], line[at]) })
    and every place in line { place.step >= line[line.size - 1].step }
}

// Whether `parent` is in the snapshot just before `first`, and had more than half of it.
spec fn Tree.is_parent(self, parent: Place, first: Place) -> Bool {
  any at in 1..@timeline.snapshots.size { @is_parent_at(at, parent, first) }
}

spec fn Tree.is_parent_at(self, at: Int, parent: Place, first: Place) -> Bool {
  if not (0 < at < @timeline.snapshots.size) { return false }
  (before, after) = (@timeline.snapshots[at - 1], @timeline.snapshots[at])
  is_clump(parent, before, parent.index)
    and is_clump(first, after, first.index)
    and 2 * after.members[first.index].count(particle => before.members[parent.index].has(particle))
      > after.members[first.index].size
}

proof fn recent_line_follows(tree: Tree, line: [Place], recent: [Place], step: Int, at: Int) {
  require tree.is_ancestry(line), tree.is_recent_line(recent, step), recent[0] == line[0]
  require 0 <= at < line.size, step - line[line.size - 1].step <= tree.timeline.max_gap
  claim at < recent.size and recent[at] == line[at]

  if at > 0 { recent_line_follows(tree, line, recent, step, at - 1) }
}
