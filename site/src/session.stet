// The game that's being played, and everything that a player can do to it.
import ./rules/game { Game }
import ./rules/group { Peg }
import ./rules/position { Move, Position, Refusal }
import ./rules/puzzle { Puzzle }
import ./rules/rack { Side }
import ./rules/rival { Rival, advise }
import ./rules/sitting { Sitting, for_puzzle }
import ./rules/standing { rank_delegations }
import ./rules/summit { Summit }
import ./saving { SavedGame }

// A rival waits this long, so that a person can see their own move land before the reply.
const thinking_time = 900ms

pub var sitting: Sitting = saving.last_game().sitting
pub var game: Game = @sitting.replay(saving.last_game().moves)

// The coat that has been picked out, to be pinned or swapped.
pub var held: Peg? = none
pub var refusal: Refusal? = none
pub var hint: Move? = none

// Once a game is over, the page can show how it stood after any number of moves.
var reviewed_step: Int? = none

pub live is_over = @game.now().outcome != :open
pub live step: Int = @reviewed_step else @game.moves_made()
pub live shown: Position = @game.positions[@step]
pub live standings = rank_delegations(@shown.rack)
pub live most_tips = @standings.map(it => it.tips).max() else 0
pub live thinker = @sitting.rival_to_move(@game.now())
pub live can_move = not @is_over and @thinker is none
pub live can_undo = @sitting.undo_point(@game) is not none

task reply {
  run while @thinker is not none
  restart on @sitting

  await sleep(thinking_time)
  if @thinker is some(rival) and rival.choose(@game.now()) is some(move) { attempt(move) }
}

pub fn convene(summit: Summit, rival: Rival?, opener: Side) {
  begin(Sitting { scene: :summit(summit, u32(Random.below(u32.max_value()))), rival, opener })
}

pub fn pose(puzzle: Puzzle) { begin(for_puzzle(puzzle)) }

// Opening is an advantage, so two people take turns at it.
pub fn play_again() {
  opener = if @sitting.rival is none { @sitting.opener.other() } else { @sitting.opener }
  convene(@sitting.summit(), @sitting.rival, opener)
}

fn begin(next: Sitting) {
  @sitting = next
  @game = next.replay([])
  settle()
}

// The move that a tap on this peg would try.
pub fn move_to(peg: Peg) -> Move? {
  from = try @held

  // Someone who's told to swap a coat may well tap it first, and doesn't mean to pin it.
  if from == peg and @hint is not some(:swap(_, _)) { return :pin(peg) }
  if @shown.rack.room.are_neighbors(from, peg) { :swap(from, peg) } else { none }
}

pub fn tap(peg: Peg) {
  match move_to(peg) {
    none => hold(peg)
    some(:pin(_)) if @shown.rack.coats[peg].ribbon is not none => let_go()
    some(move) => attempt(move)
  }
}

// A drag can only swap. Dropped anywhere but on a neighbor, the coat goes back to its peg.
pub fn drop_on(target: Peg?) {
  if target is some(peg) and move_to(peg) is some(:swap(from, to)) {
    attempt(:swap(from, to))
  } else {
    let_go()
  }
}

pub fn hold(peg: Peg) {
  let_go()
  if @can_move { @held = peg }
}

pub fn let_go() {
  @held = none
  @refusal = none
  @hint = none
}

pub fn review(moves_made: Int) {
  if @is_over { @reviewed_step = moves_made.clamp(0, @game.moves_made()) }
}

pub fn ask_for_hint() {
  if not @can_move { return }
  move = advise(@game.now()) else return
  match move {
    :pin(peg) | :swap(peg, _) => hold(peg)
  }

  @hint = move
}

pub fn undo() {
  kept = @sitting.undo_point(@game) else return
  @game = @sitting.replay(@game.moves()[..kept])
  settle()
}

fn attempt(move: Move) {
  @refusal = @game.play(move)
  if @refusal is not none { return }
  settle()
  if @game.now().outcome == :won(:gold) { record_win() }
}

fn record_win() {
  beaten = @sitting.rival else return
  match @sitting.scene {
    :summit(summit, _) => saving.keep_win(summit, beaten, @game.moves_made())
    :puzzle(puzzle) => saving.keep_solved(puzzle)
  }
}

// This follows every change to the game.
fn settle() {
  let_go()
  @reviewed_step = none
  saving.keep_game(SavedGame { sitting: @sitting, moves: @game.moves() })
}
