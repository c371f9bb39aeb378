// The line under the board, which says whose move it is and what they can do.
import icons { Icon }
import ../session
import ../words

pub view Prompt() {
  live headline: Text = if session.step < session.game.moves_made() {
    "Move {session.step} of {session.game.moves_made()}."
  } else {
    words.headline(session.sitting, session.shown)
  }

  live detail: Text = match session.refusal {
    some(refusal) => words.excuse(refusal)
    none if session.can_move => words.guidance(session.shown, session.held)
    none if session.shown.outcome != :open => words.verdict(session.shown)
    none => words.minute(session.sitting, session.shown)
  }

  live is_urgent =
    session.refusal is not none or (session.can_move and session.shown.is_under_threat())

  <div class="prompt" class.urgent={@is_urgent}>
    <p role="status">
      <strong>{@headline}</strong>
      " "
      <span>{@detail}</span>
    </p>
    <p
      class="bell"
      data-tip="The bell rings after this many more moves, and the summit ends in deadlock."
    >
      <Icon name={icons.bell}/>
      "{Int(session.shown.moves_left).with_noun("move", "moves")} left"
    </p>
  </div>
}
