// The board. Its buttons stay with the pegs, so that the focus keeps its place, while the pictures
// of the coats slide about beneath them.
import icons { Icon }
import page
import extra/sortable/dragging { Point }
import ../rules/group { Peg, all_pegs, has }
import ../rules/standing { Standing, linchpin, percent }
import ../session
import ../words
import ./coat { CoatDrawing }
import ./confetti { Confetti }
import ./floor_plan { center }
import ./mark { Badge, mark_on }
import ./wall { Wall }

const at_rest = Point { x: 0.0, y: 0.0 }

pub view Cloakroom() {
  var grabbed: Peg = 0
  var grabbed_at = at_rest
  var has_left_peg = false

  live drag = dragging.drag<Peg>(
    on.lift: follow(),
    on.follow: follow(),
    on.drop: drop(),
    on.cancel: session.let_go(),
  )
  live pull: Point? = if @drag.is_lifted {
    Point { x: @drag.pointer.x - @grabbed_at.x, y: @drag.pointer.y - @grabbed_at.y }
  } else {
    none
  }

  fn grab(peg: Peg, event: PointerEvent) {
    if session.can_move and @drag.begin(peg, event.handle) {
      @grabbed = peg
      @grabbed_at = Point { x: event.client_x, y: event.client_y }
      @has_left_peg = false
    }
  }

  // A slow or unsteady tap lifts a coat too, and ends in a click. So the board hears of a drag only
  // once it has left its peg.
  fn follow() {
    if @has_left_peg or peg_under(@drag.pointer) == @grabbed { return }
    @has_left_peg = true
    session.hold(@grabbed)
  }

  fn drop() {
    if @has_left_peg { session.drop_on(@grabbed, peg_under(@drag.pointer)) }
  }

  rack = session.shown.rack
  summit = session.sitting.summit()

  <div
    class="cloakroom at-{summit.name}"
    role="group"
    aria-label="The cloakroom"
    on.touchmove={if @drag.is_lifted { event.prevent_default() }}
  >
    <div class="wall" role="presentation" on.click={session.let_go()}>
      <Wall summit={summit} rack={rack}/>
    </div>
    // The standings are in the order of the votes, which no move changes, so a slide is never cut
    // short.
    for entry in session.standings key entry.coat.delegation {
      <HangingCoat entry={entry} pull={if @grabbed == entry.peg { @pull } else { none }}/>
    }
    if rack.winner() is some(side) { <Confetti side={side}/> }
    for entry in session.standings.sorted_by(it => it.peg) key entry.peg {
      <PegButton entry={entry} on.pointerdown={grab(entry.peg, event)}/>
    }
  </div>
}

// A label is part of its coat, though its top lies over the rail above.
fn peg_under(pointer: Point) -> Peg? {
  labeled = all_pegs.first_where(peg => covers("#peg-{peg} .offer", pointer))
  if labeled is not none { return labeled }
  all_pegs.first_where(peg => covers("#peg-{peg}", pointer))
}

fn covers(selector: Str, pointer: Point) -> Bool {
  box = page.rect(selector) else return false
  box.x <= pointer.x < box.x + box.width and box.y <= pointer.y < box.y + box.height
}

// `pull` is how far the coat has been dragged from its peg, in pixels.
view HangingCoat(entry: Standing, pull: Point?) {
  (peg, coat) = (entry.peg, entry.coat)
  rack = session.shown.rack
  winner = rack.winner()
  offset = pull else at_rest
  point = center(rack.room, peg)

  <div
    class="cell coat"
    class.held={session.held == peg}
    class.outvoted={winner is some(side) and not has(rack.bloc(side), peg)}
    class.just-moved={session.shown.last_move is some(move) and move.touches(peg)}
    class.dragged={pull is not none}
    style.translate="{offset.x}px {offset.y}px"
    aria-hidden="true"
    style.left="{point.percent_across()}%"
    style.top="{point.percent_down()}%"
  >
    <div class="swing">
      <CoatDrawing coat={coat}/>
      <b class="ticket">"{coat.votes}"</b>
      if mark_on(peg) is some(mark) { <span class="badged"><Badge mark={mark}/></span> }
      if winner is some(side) and linchpin(rack, side) == peg {
        <span class="offer pin side-{side.name}"><Icon name={icons.crown}/>"Kingmaker"</span>
      }
    </div>
    <span class="name">{coat.delegation.title}</span>
    <span class="leverage">
      <b class="figure">"{entry.figure}%"</b>
      <span class="gauge">
        <span style.width="{percent(entry.tips, session.most_tips).round_to(1)}%"></span>
      </span>
    </span>
  </div>
}

view PegButton(entry: Standing, ...button) {
  (peg, coat) = (entry.peg, entry.coat)
  point = center(session.shown.rack.room, peg)
  weight = "{words.votes(coat.votes)}, leverage {entry.figure}%"
  marked = if mark_on(peg) is some(mark) { ", {mark.label}" } else { "" }

  <button
    id="peg-{peg}"
    class="cell peg plain"
    aria-label="{coat.delegation.title}, {weight}, {coat.loyalty()}{marked}"
    aria-pressed={session.held == peg}
    aria-disabled={not session.can_move}
    style.left="{point.percent_across()}%"
    style.top="{point.percent_down()}%"
    on.click={session.tap(peg)}
    ...
  >
    <Offer peg={peg}/>
  </button>
}

// Says what a tap on this peg would do to the coat that's held.
view Offer(peg: Peg) {
  move = session.move_to(peg) else return
  is_allowed = session.shown.allows(move)

  match move {
    :pin(_) => if is_allowed {
      <span class="offer pin side-{session.shown.turn.name}"><Icon name={icons.award}/>"Pin"</span>
    }
    :poach(_) => if is_allowed {
      <span class="offer pin side-{session.shown.turn.name}">
        <Icon name={icons.handshake}/>"Poach"
      </span>
    }
    :swap(_, _) if is_allowed => <span class="offer" class.hinted={session.hint == move}>
      <Icon name={icons.arrow_left_right}/>"Swap"
    </span>
    :swap(_, _) => <span class="offer barred"><Icon name={icons.lock}/>"Not yet"</span>
  }
}
