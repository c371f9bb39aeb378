// The board. Its buttons stay with the pegs, so that the focus keeps its place, while the pictures
// of the coats slide about beneath them.
import extra/sortable/dragging { Point }
import ../rules/group { Peg, has }
import ../rules/standing { Standing, kingmaker, percent }
import ../session
import ../words
import ./coat { CoatDrawing }
import ./confetti { Confetti }
import ./floor_plan { center }
import ./label { KingmakerLabel, OfferLabel, offer_on }
import ./mark { Badge, mark_on }
import ./presses { press_tracker }
import ./wall { Wall }

const at_rest = Point { x: 0.0, y: 0.0 }

pub view Cloakroom() {
  live presses = press_tracker()

  rack = session.shown.rack
  summit = session.sitting.summit()

  <div
    class="cloakroom at-{summit.name}"
    role="group"
    aria-label="The cloakroom"
    on.pointerup={@presses.pointer_up(event)}
    on.pointercancel={@presses.pointer_cancel()}
    on.touchmove={if @presses.is_coat_lifted { event.prevent_default() }}
  >
    <div
      class="wall"
      role="presentation"
      on.pointerdown={@presses.pointer_down(none, event)}
      on.click={@presses.click(none, event)}
    >
      <Wall summit={summit} rack={rack}/>
    </div>
    // The standings are in the order of the votes, which no move changes, so a slide is never cut
    // short.
    for entry in session.standings key entry.coat.delegation {
      <HangingCoat entry={entry} pull={@presses.pull_on(entry.peg)}/>
    }
    if rack.winner() is some(side) { <Confetti side={side}/> }
    for entry in session.standings.sorted_by(it => it.peg) key entry.peg {
      <PegButton
        entry={entry}
        on.pointerdown={@presses.pointer_down(entry.peg, event)}
        on.click={@presses.click(entry.peg, event)}
      />
    }
  </div>
}

// `pull` is how far the coat has been dragged from its peg, in pixels.
view HangingCoat(entry: Standing, pull: Point?) {
  (peg, coat) = (entry.peg, entry.coat)
  rack = session.shown.rack
  winner = rack.winner()
  offset = pull else at_rest
  point = center(rack.room, peg)

  <div
    class="cell coat"
    class.held={session.held == peg}
    class.outvoted={winner is some(side) and not has(rack.bloc(side), peg)}
    class.just-moved={session.shown.last_move is some(move) and move.touches(peg)}
    class.dragged={pull is not none}
    style.translate="{offset.x}px {offset.y}px"
    aria-hidden="true"
    style.left="{point.percent_across()}%"
    style.top="{point.percent_down()}%"
  >
    <div class="swing">
      <CoatDrawing coat={coat}/>
      <b class="ticket">"{coat.votes}"</b>
      if mark_on(peg) is some(mark) { <span class="badged"><Badge mark={mark}/></span> }
      if winner is some(side) and kingmaker(rack, side) == peg { <KingmakerLabel side={side}/> }
    </div>
    <span class="name">{coat.delegation.title}</span>
    <span class="leverage">
      <b class="figure">"{entry.figure}%"</b>
      <span class="gauge">
        <span style.width="{percent(entry.tips, session.most_tips).round_to(1)}%"></span>
      </span>
    </span>
  </div>
}

view PegButton(entry: Standing, ...button) {
  (peg, coat) = (entry.peg, entry.coat)
  point = center(session.shown.rack.room, peg)
  weight = "{words.votes(coat.votes)}, leverage {entry.figure}%"
  marked = if mark_on(peg) is some(mark) { ", {mark.label}" } else { "" }
  neighbors = words.neighbors(session.shown.rack, peg)
  offered = if offer_on(peg) is some(offer) { " {offer.label}." } else { "" }

  <button
    id="peg-{peg}"
    class="cell peg plain"
    aria-label="{coat.delegation.title}, {weight}, {coat.loyalty()}{marked}. {neighbors}{offered}"
    aria-pressed={session.held == peg}
    aria-disabled={not session.can_move}
    style.left="{point.percent_across()}%"
    style.top="{point.percent_down()}%"
    ...
  >
    <OfferLabel peg={peg}/>
  </button>
}
