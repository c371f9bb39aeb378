// The board. Its buttons stay with the pegs, so that the focus keeps its place, while the pictures
// of the coats slide about beneath them.
import ../session
import ./confetti { Confetti }
import ./hanging_coat { HangingCoat }
import ./peg_button { PegButton }
import ./presses { press_tracker }
import ./wall { Wall }

pub view Cloakroom() {
  live presses = press_tracker()

  rack = session.shown.rack
  summit = session.sitting.summit()

  <div
    class="cloakroom at-{summit.name}"
    role="group"
    aria-label="The cloakroom"
    on.pointerup={@presses.pointer_up(event)}
    on.pointercancel={@presses.pointer_cancel()}
    on.touchmove={if @presses.is_coat_lifted { event.prevent_default() }}
  >
    <div
      class="wall"
      role="presentation"
      on.pointerdown={@presses.pointer_down(none, event)}
      on.click={@presses.click(none, event)}
    >
      <Wall summit={summit} rack={rack}/>
    </div>
    // The standings are in the order of the votes, which no move changes, so a slide is never cut
    // short.
    for entry in session.standings key entry.coat.delegation {
      <HangingCoat class="cell" entry={entry} pull={@presses.pull_on(entry.peg)}/>
    }
    if rack.winner() is some(side) { <Confetti side={side}/> }
    for entry in session.standings.sorted_by(it => it.peg) key entry.peg {
      <PegButton
        class="cell"
        entry={entry}
        on.pointerdown={@presses.pointer_down(entry.peg, event)}
        on.click={@presses.click(entry.peg, event)}
      />
    }
  </div>
}
