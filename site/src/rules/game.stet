// A whole game, kept as every position that it has been through.
import ./position { Move, Position, Refusal }

pub type Game { pub readonly positions: List<Position> }
  claim @positions.size > 0
  // No handler can break a rule, since each position follows from the last by a move that it
  // allows.
  claim every step in 1..@positions.size { follows(@positions[step], @positions[step - 1]) }

spec fn follows(later: Position, earlier: Position) -> Bool {
  later.last_move is some(move) and earlier.allows(move) and later == earlier.after(move)
}

pub fn Game.new(take start: Position) -> Game { Game { positions: [start] } }

pub fn Game.moves_made(self) -> Size { @positions.size - 1 }

pub fn Game.now(self) -> read Position {
  claim @positions.last() == result

  @positions[@moves_made()]
}

pub fn Game.moves(self) -> List<Move> {
  claim result.size == @moves_made()
  claim every step in 0..result.size { @positions[step + 1].last_move == result[step] }

  @positions[1..].map(position => position.last_move else panic("only the start follows no move"))
}

// This game is the earlier one, and then that move.
pub spec fn Game.extends(self, earlier: Game, move: Move) -> Bool {
  @moves_made() == earlier.moves_made() + 1
    and @positions[..@moves_made()] == earlier.positions
    and @now().last_move == move
}

// The game as it was after this many moves.
pub fn Game.up_to(self, step: Size) -> Game {
  require step <= @moves_made()
  claim result.positions == @positions[..step + 1]

  Game { positions: @positions[..step + 1] }
}

// Makes the move, or else says why not.
pub fn Game.play(edit self, move: Move) -> Refusal? {
  claim result == (old self).now().refusal(move)
  claim if result is none { @extends(old self, move) } else { identical(self, old self) }

  if @now().refusal(move) is some(refusal) { return refusal }
  @positions.push(@now().after(move))
  none
}
