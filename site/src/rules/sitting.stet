// The choices that set up a game. With a list of moves, they're all that's needed to save one.
import ./game { Game }
import ./position { Move, Position }
import ./rack { Side }
import ./rival { Rival }
import ./summit { Summit, moves_until_bell }

// A rival always plays rose. With no rival, two people share the page.
pub data Sitting { summit: Summit, seed: u32, rival: Rival?, opener: Side = :gold }

// In this deal, the smallest delegation hangs in the middle of the hall.
pub const first_visit = Sitting { summit: :hotel, seed: 288, rival: :attache }

// The rival whose move it is, or none if it's a person's or the game is over.
pub fn Sitting.rival_to_move(self, position: Position) -> Rival? {
  if position.outcome == :open and position.turn == :rose { @rival } else { none }
}

// Saved moves may have been tampered with, so the game stops short at one that breaks a rule.
pub fn Sitting.replay(self, moves: [Move]) -> Game {
  var game = Game(Position(@summit.deal(@seed), @opener, moves_until_bell))
  for move in moves {
    if game.play(move) is not none { break }
  }

  game
}

// How many moves Undo leaves: all that came before a person's latest one.
pub fn Sitting.undo_point(self, game: Game) -> Size? {
  game.positions[..game.moves_made()].find_last_where(position => @rival_to_move(position) is none)
}
