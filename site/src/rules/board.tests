import ./rack { Side }
import ./rival { Rival }
import ./sitting { first_visit }

type Gesture = tap(Peg) | pin(Peg) | drag(Peg, Peg?) | drop(Peg, Peg?) | hint | undo | wait
type Gestures = List<Gesture> where it.size <= 24

test "whatever a person does, each of the rival's moves is the one that it would choose" (
  opener: Side,
  has_favor: Bool,
  gestures: Gestures,
) {
  set_time_limit(120s)
  var board = Board(Sitting { ..first_visit, rival: :intern, opener, has_favor })
  for gesture in gestures {
    match gesture {
      :tap(peg) => _ = board.tap(peg)
      :pin(peg) => for _ in 0..2 { _ = board.tap(peg) }
      :drag(from, to) => {
        board.hold(from)
        _ = board.drop_on(from, to)
      }
      :drop(from, to) => _ = board.drop_on(from, to)
      :hint => board.ask_for_hint()
      :undo => _ = board.undo()
      :wait => _ = board.reply()
    }
  }

  for step, move in board.game.moves() {
    before = board.game.positions[step]
    if before.turn == :rose { expect Rival.intern.choose(before) == move }
  }

  expect Board(board.sitting, moves: board.game.moves()).game == board.game
}
