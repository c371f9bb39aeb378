// The board. Its buttons stay with the pegs, so that the focus keeps its place, while the pictures
// of the coats slide about beneath them.
import icons { Icon }
import page
import extra/sortable/dragging { Point }
import ../rules/group { Peg, all_pegs, has }
import ../rules/standing { Standing, kingmaker, percent }
import ../session
import ../words
import ./coat { CoatDrawing }
import ./confetti { Confetti }
import ./floor_plan { center }
import ./mark { Badge, mark_on }
import ./wall { Wall }

const at_rest = Point { x: 0.0, y: 0.0 }

// A press that stays within this many pixels of its start is a tap, even over a coat's edge.
const longest_slip = 10.0

// A finger or a mouse button that's down on a coat.
data Press { pointer_id: Int, is_finger: Bool, peg: Peg, start: Point, is_drag: Bool = false }

fn Press.offset(self, pointer: Point) -> Point {
  Point { x: pointer.x - @start.x, y: pointer.y - @start.y }
}

fn Press.has_strayed(self, pointer: Point) -> Bool {
  offset = @offset(pointer)
  offset.x.hypot(offset.y) > longest_slip and peg_under(pointer) != @peg
}

pub view Cloakroom() {
  var press: Press? = none

  // After a press that moved, a browser may click its coat, another or none. So such a press is
  // settled as it ends, and its click is ignored.
  var is_click_spent = false

  live drag = dragging.drag<Peg>(
    on.lift: follow(),
    on.follow: follow(),
    on.drop: release(@drag.pointer),
    on.cancel: call_off(),
  )

  fn grab(peg: Peg, event: PointerEvent) {
    @is_click_spent = false
    if session.can_move and @drag.begin(peg, event.handle) {
      @press = Press { pointer_id: event.id, is_finger: event.touch, peg, start: place_of(event) }
    }
  }

  // A slow or unsteady tap lifts a coat too, so the board hears of a drag only once it has strayed.
  fn follow() {
    if @press is some(press) and not press.is_drag and press.has_strayed(@drag.pointer) {
      @press = Press { ..press, is_drag: true }
      session.hold(press.peg)
    }
  }

  // A finger that strayed without resting first was starting to scroll, so it does nothing.
  fn release(pointer: Point) {
    ended = @press.take() else return
    @is_click_spent = true
    if ended.is_drag {
      // A mouse that brings a coat back to its own peg leaves it held.
      target = peg_under(pointer)
      if target != ended.peg or ended.is_finger { session.drop_on(ended.peg, target) }
    } else if not ended.has_strayed(pointer) {
      session.tap(ended.peg)
    }
  }

  // The helper says nothing of a press that lifted no coat. One that didn't move either is left to
  // its click, since a screen reader may act one out, and end with a click that looks like a key's.
  fn release_unlifted(event: PointerEvent) {
    if @press is some(press) and press.pointer_id == event.id and not @drag.is_lifted {
      if place_of(event) == press.start { @press = none } else { release(place_of(event)) }
    }
  }

  fn call_off() {
    @is_click_spent = @press.take() is some(ended) and ended.is_drag
    session.let_go()
  }

  // A key's click has no count, and is never spent.
  fn accept(click: PointerEvent) -> Bool {
    is_accepted = click.click_count == 0 or not @is_click_spent
    @is_click_spent = false
    is_accepted
  }

  fn pull_on(peg: Peg) -> Point? {
    if @press is some(press) and press.peg == peg and @drag.is_lifted {
      press.offset(@drag.pointer)
    } else {
      none
    }
  }

  rack = session.shown.rack
  summit = session.sitting.summit()

  <div
    class="cloakroom at-{summit.name}"
    role="group"
    aria-label="The cloakroom"
    on.pointerup={release_unlifted(event)}
    on.pointercancel={if not @drag.is_lifted { @press = none }}
    on.touchmove={if @drag.is_lifted { event.prevent_default() }}
  >
    <div
      class="wall"
      role="presentation"
      on.pointerdown={@is_click_spent = false}
      on.click={if accept(event) { session.let_go() }}
    >
      <Wall summit={summit} rack={rack}/>
    </div>
    // The standings are in the order of the votes, which no move changes, so a slide is never cut
    // short.
    for entry in session.standings key entry.coat.delegation {
      <HangingCoat entry={entry} pull={pull_on(entry.peg)}/>
    }
    if rack.winner() is some(side) { <Confetti side={side}/> }
    for entry in session.standings.sorted_by(it => it.peg) key entry.peg {
      <PegButton
        entry={entry}
        on.pointerdown={grab(entry.peg, event)}
        on.click={if accept(event) { session.tap(entry.peg) }}
      />
    }
  </div>
}

fn place_of(event: PointerEvent) -> Point { Point { x: event.client_x, y: event.client_y } }

// A label is part of its coat, though its top lies over the rail above.
fn peg_under(pointer: Point) -> Peg? {
  labeled = all_pegs.first_where(peg => covers("#peg-{peg} .offer", pointer))
  if labeled is not none { return labeled }
  all_pegs.first_where(peg => covers("#peg-{peg}", pointer))
}

fn covers(selector: Str, pointer: Point) -> Bool {
  box = page.rect(selector) else return false
  box.x <= pointer.x < box.x + box.width and box.y <= pointer.y < box.y + box.height
}

// `pull` is how far the coat has been dragged from its peg, in pixels.
view HangingCoat(entry: Standing, pull: Point?) {
  (peg, coat) = (entry.peg, entry.coat)
  rack = session.shown.rack
  winner = rack.winner()
  offset = pull else at_rest
  point = center(rack.room, peg)

  <div
    class="cell coat"
    class.held={session.held == peg}
    class.outvoted={winner is some(side) and not has(rack.bloc(side), peg)}
    class.just-moved={session.shown.last_move is some(move) and move.touches(peg)}
    class.dragged={pull is not none}
    style.translate="{offset.x}px {offset.y}px"
    aria-hidden="true"
    style.left="{point.percent_across()}%"
    style.top="{point.percent_down()}%"
  >
    <div class="swing">
      <CoatDrawing coat={coat}/>
      <b class="ticket">"{coat.votes}"</b>
      if mark_on(peg) is some(mark) { <span class="badged"><Badge mark={mark}/></span> }
      if winner is some(side) and kingmaker(rack, side) == peg {
        <span class="offer pin side-{side.name}"><Icon name={icons.crown}/>"Kingmaker"</span>
      }
    </div>
    <span class="name">{coat.delegation.title}</span>
    <span class="leverage">
      <b class="figure">"{entry.figure}%"</b>
      <span class="gauge">
        <span style.width="{percent(entry.tips, session.most_tips).round_to(1)}%"></span>
      </span>
    </span>
  </div>
}

view PegButton(entry: Standing, ...button) {
  (peg, coat) = (entry.peg, entry.coat)
  point = center(session.shown.rack.room, peg)
  weight = "{words.votes(coat.votes)}, leverage {entry.figure}%"
  marked = if mark_on(peg) is some(mark) { ", {mark.label}" } else { "" }
  neighbors = words.neighbors(session.shown.rack, peg)
  offered = if offer_on(peg) is some(offer) { " {offer.label}." } else { "" }

  <button
    id="peg-{peg}"
    class="cell peg plain"
    aria-label="{coat.delegation.title}, {weight}, {coat.loyalty()}{marked}. {neighbors}{offered}"
    aria-pressed={session.held == peg}
    aria-disabled={not session.can_move}
    style.left="{point.percent_across()}%"
    style.top="{point.percent_down()}%"
    ...
  >
    <OfferLabel peg={peg}/>
  </button>
}

table Offer | label: Str {
  pin       | "Pin"
  poach     | "Poach"
  swap      | "Swap"
  barred    | "Not yet"
}

// What a tap on this peg would do to the coat that's held. A poach that would be refused gets no
// label, since the prompt explains it.
fn offer_on(peg: Peg) -> Offer? {
  :attempt(move) = session.intent_of_tap(peg) else return none
  match move {
    :pin(_) => :pin
    :poach(_) => if session.shown.allows(move) { :poach } else { none }
    :swap(_, _) => if session.shown.allows(move) { :swap } else { :barred }
  }
}

fn is_hinted(peg: Peg) -> Bool {
  session.intent_of_tap(peg) is :attempt(move) and session.hint == move
}

view OfferLabel(peg: Peg) {
  offer = offer_on(peg) else return

  match offer {
    :pin | :poach => <span class="offer pin side-{session.shown.turn.name}">
      <Icon name={if offer == :pin { icons.award } else { icons.handshake }}/>{offer.label}
    </span>
    :swap => <span class="offer" class.hinted={is_hinted(peg)}>
      <Icon name={icons.arrow_left_right}/>{offer.label}
    </span>
    :barred => <span class="offer barred"><Icon name={icons.lock}/>{offer.label}</span>
  }
}
