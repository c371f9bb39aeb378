// The choices that set up a game. With a list of moves, they're all that's needed to save one.
import ./game { Game }
import ./position { Move, Position }
import ./puzzle { Puzzle }
import ./rack { Side }
import ./rival { Rival }
import ./summit { Summit, moves_until_bell }

pub type Scene = summit(summit: Summit, seed: u32) | puzzle(Puzzle)

// A rival always plays rose. With no rival, two people share the page. A puzzle settles its own
// opener and favor. Older saves have no `has_favor`, and its default keeps them classic.
pub data Sitting { scene: Scene, rival: Rival?, opener: Side = :gold, has_favor: Bool = false }

// In this deal, the smallest delegation hangs in the middle of the hall.
pub const first_visit = Sitting { scene: :summit(:hotel, 288), rival: :attache, has_favor: true }

pub fn for_puzzle(puzzle: Puzzle) -> Sitting {
  Sitting { scene: :puzzle(puzzle), rival: :baroness }
}

pub fn Sitting.summit(self) -> Summit {
  match @scene {
    :summit(summit, _) => summit
    :puzzle(puzzle) => puzzle.summit
  }
}

pub fn Sitting.title(self) -> Text {
  if @scene is :puzzle(puzzle) { puzzle.title } else { @summit().title }
}

pub fn Sitting.start(self) -> Position {
  claim if @scene is :summit(_, _) { result.moves_left == 30 and result.turn == @opener }
  claim if @scene is :summit(_, _) {
    if @has_favor {
      result.favor is some(holder) and holder != result.turn
    } else {
      result.favor is none
    }
  }

  claim if @scene is :puzzle(_) { result.moves_left < 30 and result.turn == :gold }

  match @scene {
    :summit(summit, seed) => {
      favor: Side? = if @has_favor { @opener.other() } else { none }
      Position(summit.deal(seed), @opener, moves_until_bell, favor: favor)
    }
    :puzzle(puzzle) => puzzle.start()
  }
}

pub spec fn Sitting.is_rivals_turn(self, position: Position) -> Bool {
  @rival is not none and position.outcome == :open and position.turn == :rose
}

// The rival whose move it is, or none if it's a person's or the game is over.
pub fn Sitting.rival_to_move(self, position: Position) -> Rival? {
  claim if @is_rivals_turn(position) { result == @rival } else { result is none }

  if position.outcome == :open and position.turn == :rose { @rival } else { none }
}

// Each time that the rival moved with a majority to be had, it won.
pub spec fn Sitting.rival_missed_no_win(self, game: Game) -> Bool {
  every step in 0..game.moves_made() {
    if @is_rivals_turn(game.positions[step])
        and (any move: Move { game.positions[step].wins_by(move) }) {
      game.positions[step + 1].outcome == :won(:rose)
    }
  }
}

fn Sitting.keeps_the_rules(self, position: Position, move: Move) -> Bool {
  claim terminates
  claim never panics

  must_win = @rival_to_move(position) is not none and position.winning_move() is not none
  if must_win { position.wins_by(move) } else { position.allows(move) }
}

// Saved moves may have been tampered with, so the game stops short at one that breaks a rule.
pub fn Sitting.replay(self, moves: [Move]) -> Game {
  claim result.positions[0] == @start() and result.moves_made() <= moves.size
  claim every step in 0..result.moves_made() { result.positions[step + 1].last_move == moves[step] }
  claim if result.moves_made() < moves.size {
    not @keeps_the_rules(result.now(), moves[result.moves_made()])
  }

  claim @rival_missed_no_win(result)

  var game = Game(@start())
  for made, move in moves {
    invariant game.positions[0] == @start() and game.moves_made() == made
    invariant @rival_missed_no_win(game)

    if not @keeps_the_rules(game.now(), move) { break }
    _ = game.play(move)
  }

  game
}

// A game's sitting and its moves give back the whole game.
pub proof fn a_saved_game_comes_back(sitting: Sitting, game: Game) {
  require game.positions[0] == sitting.start() and sitting.rival_missed_no_win(game)
  claim sitting.replay(game.moves()) == game

  spec loaded = sitting.replay(game.moves())
  prove every step in 0..=loaded.moves_made() { loaded.positions[step] == game.positions[step] }
}

// How many moves Undo leaves: all that came before a person's latest one.
pub fn Sitting.undo_point(self, game: Game) -> Size? {
  claim if result is some(kept) {
    kept < game.moves_made() and not @is_rivals_turn(game.positions[kept])
  }

  claim every step in 0..game.moves_made() {
    @is_rivals_turn(game.positions[step]) or (result is some(kept) and step <= kept)
  }

  game.positions[..game.moves_made()].find_last_where(position => @rival_to_move(position) is none)
}
