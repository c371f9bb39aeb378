// The choices that set up a game. With a list of moves, they're all that's needed to save one.
import ./game { Game }
import ./position { Move, Position }
import ./puzzle { Puzzle }
import ./rack { Side }
import ./rival { Rival }
import ./summit { Summit, moves_until_bell }

pub type Scene = summit(summit: Summit, seed: u32) | puzzle(Puzzle)

// A rival always plays rose. With no rival, two people share the page.
pub data Sitting { scene: Scene, rival: Rival?, opener: Side = :gold }

// In this deal, the smallest delegation hangs in the middle of the hall.
pub const first_visit = Sitting { scene: :summit(:hotel, 288), rival: :attache }

pub fn for_puzzle(puzzle: Puzzle) -> Sitting {
  Sitting { scene: :puzzle(puzzle), rival: :baroness }
}

pub fn Sitting.summit(self) -> Summit {
  match @scene {
    :summit(summit, _) => summit
    :puzzle(puzzle) => puzzle.summit
  }
}

pub fn Sitting.title(self) -> Text {
  if @scene is :puzzle(puzzle) { puzzle.title } else { @summit().title }
}

fn Sitting.start(self) -> Position {
  match @scene {
    :summit(summit, seed) => Position(summit.deal(seed), @opener, moves_until_bell)
    :puzzle(puzzle) => puzzle.start()
  }
}

// The rival whose move it is, or none if it's a person's or the game is over.
pub fn Sitting.rival_to_move(self, position: Position) -> Rival? {
  if position.outcome == :open and position.turn == :rose { @rival } else { none }
}

// Saved moves may have been tampered with, so the game stops short at one that breaks a rule.
pub fn Sitting.replay(self, moves: [Move]) -> Game {
  var game = Game(@start())
  for move in moves {
    if game.play(move) is not none { break }
  }

  game
}

// How many moves Undo leaves: all that came before a person's latest one.
pub fn Sitting.undo_point(self, game: Game) -> Size? {
  game.positions[..game.moves_made()].find_last_where(position => @rival_to_move(position) is none)
}
