// Keeps a piece from taking over the galaxy that it rejoins.

part of auction

// Where a piece has won a clump that its parent's line has joined too, gives the clump to that
// line, which may be a piece in its turn.
pub fn Auction.give_way_to_parents(self, row: Matches, lines: Lines) -> Matches {
  claim result.size == row.size
  claim every index, entry in result {
    identical(entry, row[index]) or @is_heir(entry, row[index], index)
  }

  rivals_by_index = @joiners.group_by(bid => bid.index)
  List.filled_by(row.size, index => {
    rivals = rivals_by_index.get(index) else return row[index]
    @heir(row[index], index, rivals, lines) else row[index]
  })
}

fn Auction.heir(self, entry: Match?, index: Int, rivals: [Bid], lines: Lines) -> Match? {
  proved require every rival in rivals { rival.index == index and @joiners.has(rival) }
  claim result is none or @is_heir(result, entry, index)

  winner = entry else @best[index]?.proposal else panic("a clump with bids has a best one")
  if rivals.all(bid => bid.proposal.from == winner.from) { return none }

  parent = try (lines.parent(winner.from) else lines.possible_parent(winner))
  var heir = try best_of_line(parent, winner, rivals, lines)
  while lines.parent(heir.from) is some(grandparent)
      and best_of_line(grandparent, heir, rivals, lines) is some(older) {
    heir = older
  }

  Match { ..heir, gave_way: if entry?.reemerged_from is none { none } else { entry?.from } }
}

fn best_of_line(parent: Place, piece: Match, rivals: [Bid], lines: Lines) -> Match? {
  claim if result is some(heir) {
    any bid in rivals { identical(heir, bid.proposal) }
  }

  rivals
    .filter(bid => lines.gives_way(piece, parent, bid.proposal.from))
    .max_by(bid => rank(bid.proposal.from, bid.shared))?.proposal
}

// Returns the arrivals that are joining their parents' lines.
pub fn Auction.arriving_pieces(self, row: Matches, lines: Lines) -> List<Place> {
  @arrivals
    .filter(arrival => {
      row[arrival.index] is some(host)
        and host.from != arrival.from
        and lines.parent(arrival.from) is some(parent)
        and lines.descends_from(host.from, parent)
    })
    .map(arrival => arrival.from)
}
