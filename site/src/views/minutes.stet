// The list of moves.
import ../session
import ../words

pub view Minutes() {
  if session.game.moves_made() == 0 { <p>"Nobody has touched a coat yet."</p> }
  <ol class="minutes">
    for step, position in session.game.positions key step {
      if position.last_move is none { continue }
      <li class="side-{position.turn.other().name}">{words.minute(session.sitting, position)}</li>
    }
  </ol>
}
