// Keeps a piece from taking over the galaxy that it rejoins.

part of matching

// Where a piece has won a clump that its parent's line has joined too, gives the clump to that
// line, which may be a piece in its turn.
pub fn Auction.yield_to_parents(self, edit row: Matches, lines: Lines) {
  for index, rivals in @joiners.group_by(bid => bid.index) {
    winner = row[index] else @best[index]?.proposal else panic("a clump with bids has a best one")
    if rivals.all(bid => bid.proposal.from == winner.from) { continue }

    var heir = best_of_parents_line(winner, rivals, lines) else continue
    while best_of_parents_line(heir, rivals, lines) is some(older) { heir = older }

    if winner.back_from is not none { heir.rejoined_by = winner.from }
    row[index] = heir
  }
}

fn best_of_parents_line(piece: Match, rivals: [Bid], lines: Lines) -> Match? {
  parent = try lines.parent(piece.from)
  rivals
    .filter(bid => lines.gives_way(piece, parent, bid.proposal.from))
    .max_by(bid => rank(bid.proposal.from, bid.shared))?.proposal
}
