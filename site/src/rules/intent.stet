// What a tap means. The board carries it out, and the labels and the prompt announce it.
import ./group { Peg }
import ./position { Move, Position }

// The rules may still refuse a move that's attempted, and the player is then told why.
pub type Intent = hold | let_go | attempt(Move)

pub fn of_tap(position: Position, tapped: Peg, held: Peg?, hint: Move? = none) -> Intent {
  from = held else return :hold
  if position.rack.room.are_neighbors(from, tapped) { return :attempt(:swap(from, tapped)) }
  if from != tapped { return :hold }

  // Someone who's told to swap a coat may well tap it first, and doesn't mean to pin it.
  if hint is some(:swap(_, _)) { return :hold }

  // This is a second tap on the held coat. A classic game has no favor, and so no poaches.
  match position.rack.coats[tapped].ribbon {
    none => :attempt(:pin(tapped))
    some(owner) if owner != position.turn and position.favor is not none => :attempt(:poach(tapped))
    some(_) => :let_go
  }
}
