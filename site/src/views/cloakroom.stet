// The board. Its buttons stay with the pegs, so that the focus keeps its place, while the pictures
// of the coats slide about beneath them.
import icons { Icon }
import ../rules/delegation { Delegation }
import ../rules/group { Peg, all_pegs }
import ../rules/rack { Coat }
import ../session
import ../words
import ./coat { CoatDrawing }
import ./floor_plan { center }
import ./wall { Wall }

pub view Cloakroom() {
  rack = session.shown.rack

  <div class="cloakroom" role="group" aria-label="The cloakroom">
    <div class="wall" role="presentation" on.click={session.let_go()}><Wall rack={rack}/></div>
    for delegation in Delegation.all {
      peg = rack.coats.find_where(coat => coat.delegation == delegation) else continue
      <HangingCoat peg={peg} coat={rack.coats[peg]}/>
    }
    for peg in all_pegs { <PegButton peg={peg} coat={rack.coats[peg]}/> }
  </div>
}

view HangingCoat(peg: Peg, coat: Coat) {
  point = center(session.shown.rack.room, peg)
  most_tips = max(session.tips.max() else 0, 1)

  <div
    class="cell coat"
    class.held={session.held == peg}
    aria-hidden="true"
    style.left="{point.percent_across()}%"
    style.top="{point.percent_down()}%"
  >
    <div class="swing">
      <CoatDrawing coat={coat}/>
      <b class="ticket">"{coat.votes}"</b>
    </div>
    <span class="name">{coat.delegation.title}</span>
    <span class="gauge"><span style.width="{100 * session.tips[peg] / most_tips}%"></span></span>
  </div>
}

view PegButton(peg: Peg, coat: Coat) {
  point = center(session.shown.rack.room, peg)
  loyalty = coat.ribbon?.name else "undecided"

  <button
    id="peg-{peg}"
    class="cell peg plain"
    aria-label="{coat.delegation.title}, {words.votes(coat.votes)}, {loyalty}"
    aria-pressed={session.held == peg}
    aria-disabled={not session.can_move}
    style.left="{point.percent_across()}%"
    style.top="{point.percent_down()}%"
    on.click={session.tap(peg)}
  >
    <Offer peg={peg}/>
  </button>
}

// Says what a tap on this peg would do to the coat that's held.
view Offer(peg: Peg) {
  move = session.move_to(peg) else return
  is_allowed = session.shown.allows(move)

  match move {
    :pin(_) => if is_allowed {
      <span class="offer pin side-{session.shown.turn.name}"><Icon name={icons.award}/>"Pin"</span>
    }
    :swap(_, _) if is_allowed => <span class="offer">
      <Icon name={icons.arrow_left_right}/>"Swap"
    </span>
    :swap(_, _) => <span class="offer barred"><Icon name={icons.lock}/>"Not yet"</span>
  }
}
