// The game that's being played, and everything that a player can do to it.
import ./rules/game { Game }
import ./rules/group { Peg }
import ./rules/leverage
import ./rules/position { Move, Position, Refusal }
import ./rules/summit { Summit, moves_until_bell }

pub var game = Game(Position(Summit.hotel.deal(288), :gold, moves_until_bell))

// The coat that has been picked out, to be pinned or swapped.
pub var held: Peg? = none
pub var refusal: Refusal? = none

pub live shown: Position = @game.now()
pub live tips = leverage.in_cloakroom(@shown.rack)
pub live can_move = @game.now().outcome == :open

// The move that a tap on this peg would try.
pub fn move_to(peg: Peg) -> Move? {
  from = try @held
  if from == peg { return :pin(peg) }
  if @shown.rack.room.are_neighbors(from, peg) { :swap(from, peg) } else { none }
}

pub fn tap(peg: Peg) {
  match move_to(peg) {
    none => hold(peg)
    some(:pin(_)) if @shown.rack.coats[peg].ribbon is not none => let_go()
    some(move) => attempt(move)
  }
}

pub fn hold(peg: Peg) {
  let_go()
  if @can_move { @held = peg }
}

pub fn let_go() {
  @held = none
  @refusal = none
}

fn attempt(move: Move) {
  @refusal = @game.play(move)
  if @refusal is none { let_go() }
}
