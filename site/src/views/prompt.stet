// The line under the board, which says whose move it is and what they can do.
import icons { Icon }
import ../session
import ../words

pub view Prompt() {
  live headline: Text = if session.step < session.game.moves_made() {
    "Move {session.step} of {session.game.moves_made()}."
  } else {
    words.headline(session.sitting, session.shown)
  }

  live warning: Text? = if session.can_move {
    words.warning(session.sitting, session.shown)
  } else {
    none
  }

  live detail: Text? = match session.refusal {
    some(refusal) => words.excuse(session.shown, refusal)
    none if session.hint is some(move) => words.advice(session.shown.rack, move)
    none if session.held is some(peg) => words.options_for(session.shown, peg)
    none if @warning is not none => none
    none if session.can_move => words.guidance(session.sitting, session.shown)
    none if session.shown.outcome != :open => words.verdict(session.shown)
    none => words.minute(session.sitting, session.shown)
  }

  live is_urgent =
    session.refusal is not none or (session.can_move and session.shown.is_under_threat())

  <div class="prompt" class.urgent={@is_urgent}>
    <p role="status">
      <strong>{@headline}</strong>
      if @warning is some(warning) { <span>" {warning}"</span> }
      if @detail is some(detail) { <span>" {detail}"</span> }
    </p>
    <Buttons/>
  </div>
}

view Buttons() {
  <div class="buttons">
    <button class="ghost" disabled={not session.can_undo} on.click={session.undo()}>
      <Icon name={icons.undo_2}/>"Undo"
    </button>
    if session.is_over {
      <WhatNext/>
    } else {
      <button class="ghost" disabled={not session.can_move} on.click={session.ask_for_hint()}>
        <Icon name={icons.lightbulb}/>"Hint"
      </button>
    }
  </div>
}

view WhatNext() {
  match session.sitting.scene {
    :summit(_, _) => <button class="primary" on.click={session.play_again()}>"Play again"</button>
    :puzzle(puzzle) if session.game.now().outcome != :won(:gold) => {
      <button class="primary" on.click={session.pose(puzzle)}>"Try again"</button>
    }
    :puzzle(puzzle) if puzzle.next() is some(next) => {
      <button class="primary" on.click={session.pose(next)}>"Next puzzle"</button>
    }
    :puzzle(_) => <button class="primary" on.click={session.play_again()}>"Play a summit"</button>
  }
}
