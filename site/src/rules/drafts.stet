// The half-made pastry for each order. Only its moves are saved, and they're played again by the
// rules, so nothing that's in storage can put an impossible sheet on the bench.
import json { Json }
import ./attempt { Attempt }
import ./sheet { Move }

pub type Drafts { moves: Map<Text, List<Move>> = Map() }
pub Drafts is Json

pub fn Drafts.new() -> Drafts { Drafts {} }

pub fn Drafts.moves_for(self, id: Str) -> List<Move> { @moves.get(id) else [] }

pub fn Drafts.keep(edit self, attempt: Attempt) {
  claim @moves_for(attempt.order().id) == attempt.moves

  // Working on one order never costs anyone their pastry for another.
  claim every other: Text {
    other == attempt.order().id or @moves_for(other) == (old self).moves_for(other)
  }

  @moves[attempt.order().id] = attempt.moves
}

// If another tab has saved a different pastry for the order, that one stays.
pub fn Drafts.forget(edit self, served: Attempt) {
  claim every id: Text {
    before = (old self).moves_for(id)
    @moves_for(id) == if id == served.order().id and before == served.moves { [] } else { before }
  }

  if @moves_for(served.order().id) == served.moves { _ = @moves.swap_remove(served.order().id) }
}
