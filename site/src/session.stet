// The page's one board. Its rules are in rules/board.stet, and this adds the clock and the saving.
import widgets/dialog
import ./rules/board { Board }
import ./rules/group { Peg }
import ./rules/intent { Intent }
import ./rules/position { Position }
import ./rules/puzzle { Puzzle }
import ./rules/rack { Side }
import ./rules/rival { Rival }
import ./rules/sitting { Sitting, for_puzzle }
import ./rules/standing { rank_delegations }
import ./rules/summit { Summit }
import ./saving { SavedGame }

// A rival waits this long, so that a person can see their own move land before the reply.
const thinking_time = 900ms

// Planning poaches takes longer, and the reply should still come within a second.
const thinking_time_with_favor = 600ms

var board = resume()

pub live sitting = @board.sitting
pub live game = @board.game
pub live held = @board.held
pub live refusal = @board.refusal
pub live hint = @board.hint
pub live is_over = @board.is_over()
pub live step = @board.step()
pub live shown: Position = @game.positions[@step]
pub live standings = rank_delegations(@shown.rack)
pub live most_tips = @standings.map(it => it.tips).max() else 0
pub live open_to_poach = @shown.open_to_poach()
pub live can_move = @board.can_move()
pub live can_undo = @sitting.undo_point(@game) is not none

task reply {
  run while @board.is_rival_thinking()
  restart on @sitting

  await let_rival_think()
  if @board.reply() { record_move() }
}

pub fn let_rival_think() {
  await sleep(if @game.now().favor is none { thinking_time } else { thinking_time_with_favor })
}

fn resume() -> Board {
  Board(saving.last_game().sitting, moves: saving.last_game().moves)
}

pub fn convene(summit: Summit, rival: Rival?, opener: Side, has_favor: Bool) {
  ask_to_begin(Sitting {
    scene: :summit(summit, u32(Random.below(u32.max_value()))),
    rival,
    opener,
    has_favor,
  })
}

pub fn pose(puzzle: Puzzle) { ask_to_begin(for_puzzle(puzzle)) }

// Opening is an advantage, so two people take turns at it.
pub fn play_again() {
  opener = if @sitting.rival is none { @sitting.opener.other() } else { @sitting.opener }
  has_favor = if @sitting.scene is :puzzle(_) { saving.wants_favor() } else { @sitting.has_favor }
  convene(@sitting.summit(), @sitting.rival, opener, has_favor)
}

action ask_to_begin(next: Sitting) {
  skip if running

  if @board.is_summit_under_way() {
    is_agreed = await dialog.confirm(
      "Walk out of this summit?",
      detail: "It isn't over, and you won't be able to come back to it.",
      accept: "Walk out",
      decline: "Keep playing",
      is_destructive: true,
    )
    if not is_agreed { return }
  }

  begin(next)
}

fn begin(next: Sitting) {
  @board = Board(next)
  save_game()
}

pub fn intent_of_tap(peg: Peg) -> Intent { @board.intent_of_tap(peg) }

pub fn tap(peg: Peg) {
  if @board.tap(peg) { record_move() }
}

pub fn drop_on(dragged: Peg, target: Peg?) {
  if @board.drop_on(dragged, target) { record_move() }
}

pub fn hold(peg: Peg) { @board.hold(peg) }

pub fn let_go() { @board.let_go() }

pub fn review(moves_made: Int) { @board.review(moves_made) }

pub fn ask_for_hint() { @board.ask_for_hint() }

pub fn undo() {
  if @board.undo() { save_game() }
}

fn record_move() {
  save_game()
  if @game.now().outcome == :won(:gold) { record_win() }
}

fn record_win() {
  beaten = @sitting.rival else return
  match @sitting.scene {
    :summit(summit, _) => saving.keep_win(summit, beaten, @sitting.has_favor, @game.moves_made())
    :puzzle(puzzle) => saving.keep_solved(puzzle)
  }
}

fn save_game() {
  saving.keep_game(SavedGame { sitting: @sitting, moves: @game.moves() })
}
