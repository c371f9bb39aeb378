// The fixers that the page can play.
import ./group { Peg, all_pegs }
import ./leverage
import ./position { Move, Position }
import ./search

// Foresight is counted in single moves, beginning with the rival's own.
pub table Rival | foresight: Int {
  intern        | 1
  attache       | 2
  baroness      | 4
}

pub fn Rival.choose(self, position: Position) -> Move? {
  // The game would freeze if a rival found no move, thought for ever or panicked.
  claim (result is none) == (position.outcome != :open)
  claim terminates
  claim never panics except ["deep recursion"]
  claim if result is some(move) { position.allows(move) }

  // Every rival completes a majority whenever any move would.
  claim every move: Move {
    if position.wins_by(move) { result is some(chosen) and position.wins_by(chosen) }
  }

  // Failing that, the intern pins an undecided coat with the most leverage.
  claim if self == :intern and position.winning_move() is none {
    every peg: Peg {
      if position.allows(:pin(peg)) {
        result is some(:pin(target)) and position.leverage_of(target) >= position.leverage_of(peg)
      }
    }
  }

  if position.winning_move() is some(move) { return move }
  if self == :intern and top_target(position) is some(peg) { return :pin(peg) }
  search.best_move(position, @foresight)
}

// The undecided coat that tips the most coalitions.
fn top_target(position: Position) -> Peg? {
  tips = leverage.in_cloakroom(position.rack)
  all_pegs.filter(peg => position.allows(:pin(peg))).max_by(peg => tips[peg])
}

// A hint is the baroness's choice. If one more move of foresight would reach the bell, it takes
// that too.
pub fn advise(position: Position) -> Move? {
  claim (result is none) == (position.outcome != :open)
  claim if result is some(move) { position.allows(move) }
  claim every move: Move {
    if position.wins_by(move) { result is some(advised) and position.wins_by(advised) }
  }

  if position.moves_left == Rival.baroness.foresight + 1 and position.winning_move() is none {
    return search.best_move(position, position.moves_left)
  }

  Rival.baroness.choose(position)
}
