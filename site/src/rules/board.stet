// The game that's being played, and what a tap, a drag, a hint, Undo or a rival can do to it.
import ./game { Game }
import ./group { Peg }
import ./intent { Intent }
import ./position { Move, Refusal }
import ./rival { advise }
import ./sitting { Sitting }

// `held` is the coat that has been picked out, to be pinned, poached or swapped. Once a game is
// over, `reviewed_step` can show how it stood after any number of moves.
pub type Board {
  pub readonly sitting: Sitting,
  pub readonly game: Game,
  pub readonly held: Peg? = none,
  pub readonly refusal: Refusal? = none,
  pub readonly hint: Move? = none,
  reviewed_step: Size? = none,
}
  // These two are all that `a_saved_game_comes_back` asks of a game.
  claim @game.positions[0] == @sitting.start()
  claim @sitting.rival_missed_no_win(@game)
  claim if @held is not none or @hint is not none { is_persons_turn(@sitting, @game) }
  claim if @hint is some(move) { @game.now().allows(move) }
  claim if @reviewed_step is some(step) {
    @game.now().outcome != :open and step <= @game.moves_made()
  }

spec fn is_persons_turn(sitting: Sitting, game: Game) -> Bool {
  game.now().outcome == :open and (game.now().turn == :gold or sitting.rival is none)
}

spec fn Board.has_same_game(self, earlier: Board) -> Bool {
  @sitting == earlier.sitting and identical(@game, earlier.game)
}

spec fn Board.has_played(self, earlier: Board, move: Move) -> Bool {
  @sitting == earlier.sitting and @game.extends(earlier.game, move)
}

pub fn Board.new(sitting: Sitting, moves: [Move] = []) -> Board {
  claim result.sitting == sitting and result.game == sitting.replay(moves)
  claim result.held is none

  Board { sitting, game: sitting.replay(moves) }
}

pub fn Board.is_over(self) -> Bool { @game.now().outcome != :open }

// Whether someone would lose their work if another game began. A puzzle can always be set up again.
pub fn Board.is_summit_under_way(self) -> Bool {
  spec has_person_moved = any step in 0..@game.moves_made() {
    not @sitting.is_rivals_turn(@game.positions[step])
  }

  claim result
    == (@sitting.scene is :summit(_, _) and @game.now().outcome == :open and has_person_moved)

  @sitting.scene is :summit(_, _) and not @is_over() and @sitting.undo_point(@game) is not none
}

pub fn Board.is_rival_thinking(self) -> Bool {
  // An open game always waits for someone who can move.
  claim result == (@game.now().outcome == :open and not is_persons_turn(@sitting, @game))

  @sitting.rival_to_move(@game.now()) is not none
}

pub fn Board.can_move(self) -> Bool {
  claim result == is_persons_turn(@sitting, @game)

  not @is_over() and not @is_rival_thinking()
}

// How many moves led to the position that's shown.
pub fn Board.step(self) -> Size {
  claim result <= @game.moves_made()
  claim if @game.now().outcome == :open { result == @game.moves_made() }

  @reviewed_step else @game.moves_made()
}

pub fn Board.intent_of_tap(self, peg: Peg) -> Intent {
  intent.of_tap(@game.now(), peg, @held, hint: @hint)
}

// Returns true if it made a move, as `drop_on` and `reply` do.
pub fn Board.tap(edit self, peg: Peg) -> Bool {
  spec before = old self
  spec from = before.held else peg
  spec now = before.game.now()
  spec means_poach = now.favor is not none and now.rack.coats[peg].ribbon == now.turn.other()
  spec second_tap = if means_poach { Move.poach(peg) } else { Move.pin(peg) }
  spec meant = if from == peg { second_tap } else { Move.swap(from, peg) }
  spec is_following_hint = from == peg and before.hint is some(:swap(_, _))
  claim result
    == (before.held is not none and before.game.now().allows(meant) and not is_following_hint)
  claim if result { @has_played(before, meant) } else { @has_same_game(before) }
  claim if result { is_persons_turn(before.sitting, before.game) }

  // What's held decides what the next tap does, and that may be the other player's.
  spec is_new_choice = before.held is none
    or (from != peg and not before.game.now().rack.room.are_neighbors(from, peg))
  claim if is_new_choice and is_persons_turn(before.sitting, before.game) { @held == peg }
  claim if @held is not none { not result and (@held == peg or @held == before.held) }

  match @intent_of_tap(peg) {
    :hold => @hold(peg)
    :let_go => @let_go()
    :attempt(move) => return @attempt(move)
  }

  false
}

// A drag can only swap. The coat goes back to its peg if it's dropped anywhere but on a neighbor,
// or if it was let go of on the way.
pub fn Board.drop_on(edit self, dragged: Peg, target: Peg?) -> Bool {
  spec before = old self
  claim if before.held == dragged
      and target is some(to)
      and before.game.now().allows(:swap(dragged, to)) {
    result and @has_played(before, :swap(dragged, to))
  } else {
    not result and @has_same_game(before)
  }

  claim if result { is_persons_turn(before.sitting, before.game) }
  claim if @held is not none { not result and @held == dragged }

  if @held == dragged
      and target is some(peg)
      and @game.now().rack.room.are_neighbors(dragged, peg) {
    return @attempt(:swap(dragged, peg))
  }

  @let_go()
  false
}

pub fn Board.hold(edit self, peg: Peg) {
  claim @has_same_game(old self)
  claim if is_persons_turn(@sitting, @game) { @held == peg }

  @let_go()
  if @can_move() { @held = peg }
}

pub fn Board.let_go(edit self) {
  claim @has_same_game(old self) and @held is none

  @held = none
  @refusal = none
  @hint = none
}

pub fn Board.review(edit self, moves_made: Int) {
  claim @has_same_game(old self)
  claim if @is_over() and 0 <= moves_made <= @game.moves_made() { @step() == moves_made }

  if @is_over() { @reviewed_step = moves_made.clamp(0, @game.moves_made()) }
}

pub fn Board.ask_for_hint(edit self) {
  claim @has_same_game(old self)
  claim (@hint is not none) == is_persons_turn(@sitting, @game)
  claim if @hint is not none { @hint == advise(@game.now()) }

  if not @can_move() { return }
  move = advise(@game.now()) else return
  match move {
    :pin(peg) | :swap(peg, _) | :poach(peg) => @hold(peg)
  }

  @hint = move
}

// Returns false if no person has moved yet.
pub fn Board.undo(edit self) -> Bool {
  spec before = old self
  claim if before.sitting.undo_point(before.game) is some(kept) {
    result and @sitting == before.sitting and @game.positions == before.game.positions[..kept + 1]
  } else {
    not result and @has_same_game(before)
  }

  claim if result { is_persons_turn(@sitting, @game) and @held is none }

  kept = @sitting.undo_point(@game) else return false
  self = Board { sitting: @sitting, game: @game.up_to(kept) }
  true
}

// Plays the rival's move, if it's their turn.
pub fn Board.reply(edit self) -> Bool {
  spec before = old self
  claim result == before.is_rival_thinking()
  claim if result {
    before.sitting.rival is some(rival)
      and rival.choose(before.game.now()) is some(chosen)
      and @has_played(before, chosen)
  } else {
    @has_same_game(before)
  }

  claim not @is_rival_thinking()
  claim if result { @held is none }

  rival = @sitting.rival_to_move(@game.now()) else return false
  move = rival.choose(@game.now()) else return false
  @game.play(move) is none
}

fn Board.attempt(edit self, move: Move) -> Bool {
  // A control that's added later has to come through here to be bound by this.
  proved require is_persons_turn(@sitting, @game)
  claim result == (old self).game.now().allows(move)
  claim if result { @has_played(old self, move) } else { @has_same_game(old self) }

  @refusal = @game.play(move)

  // A refused poach lets go too, or a tap on a neighbor would then swap by accident.
  if @refusal is none or move is :poach(_) {
    @held = none
    @hint = none
  }

  @refusal is none
}
