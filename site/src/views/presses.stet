// Turns each press of a finger or a mouse button into one tap or one drag, never both.
//
// A press becomes a drag once it's off its coat and past `longest_slip` at the same moment. Any
// other press is a tap on the coat where it began. `Press.has_strayed` and `end` are that rule, and
// the rest passes the browser's events to them. A Point is always in the window's pixels.
import page
import extra/sortable/dragging { Point }
import ../rules/group { Peg, all_pegs }
import ../session

// A press that stays within this many pixels of its start is a tap, even over a coat's edge.
const longest_slip = 10.0

// A finger or a mouse button that's down on a coat.
data Press { pointer_id: Int, is_finger: Bool, peg: Peg, start: Point, is_drag: Bool = false }

fn Press.offset(self, pointer: Point) -> Point {
  Point { x: pointer.x - @start.x, y: pointer.y - @start.y }
}

fn Press.has_strayed(self, pointer: Point) -> Bool {
  offset = @offset(pointer)
  offset.x.hypot(offset.y) > longest_slip and peg_under(pointer) != @peg
}

// A coat is lifted once a mouse has moved a little, or a finger has rested.
type Ending =
  | released(Point)
  | unmoved      // It came up just where it went down, with no coat lifted.
  | interrupted  // The browser took it over, as for a scroll or a call, with no coat lifted.
  | called_off   // Escape or an interruption came while a coat was lifted.

pub helper press_tracker() {
  var press: Press? = none

  // After a press that moved, a browser may click its coat, another or none. So such a press is
  // settled as it ends, and its click is ignored.
  var is_click_spent = false

  live drag = dragging.drag<Peg>(
    on.lift: follow(),
    on.follow: follow(),
    on.drop: end(:released(@drag.pointer)),
    on.cancel: end(:called_off),
  )

  // A slow or unsteady tap lifts a coat too, so the board hears of a drag only once it has strayed.
  fn follow() {
    if @press is some(press) and not press.is_drag and press.has_strayed(@drag.pointer) {
      @press = Press { ..press, is_drag: true }
      session.hold(press.peg)
    }
  }

  // Every press ends here.
  fn end(ending: Ending) {
    if ending is :called_off { session.let_go() }
    ended = @press.take() else return
    @is_click_spent = ended.is_drag or ending is :released(_)
    match ending {
      :released(pointer) if ended.is_drag => {
        // A mouse that brings a coat back to its own peg leaves it held.
        target = peg_under(pointer)
        if target != ended.peg or ended.is_finger { session.drop_on(ended.peg, target) }
      }

      // A finger that strayed without resting first was starting to scroll.
      :released(pointer) if ended.has_strayed(pointer) => {}
      :released(_) => session.tap(ended.peg)

      // This tap is left to its click, since a screen reader may act out such a press, and end with
      // a click that looks like a key's.
      :unmoved => {}
      :interrupted | :called_off => {}
    }
  }

  // `target` is none on the wall.
  pub fn pointer_down(target: Peg?, event: PointerEvent) {
    @is_click_spent = false
    if target is some(peg) and session.can_move and @drag.begin(peg, event.handle) {
      @press = Press { pointer_id: event.id, is_finger: event.touch, peg, start: place_of(event) }
    }
  }

  // `drag` says nothing of a press that lifted no coat, so these two report its end.
  pub fn pointer_up(event: PointerEvent) {
    if @press is some(press) and press.pointer_id == event.id and not @drag.is_lifted {
      end(if place_of(event) == press.start { :unmoved } else { :released(place_of(event)) })
    }
  }

  pub fn pointer_cancel() {
    if not @drag.is_lifted { end(:interrupted) }
  }

  // `target` is none on the wall. A key's click has no count, and is never spent.
  pub fn click(target: Peg?, event: PointerEvent) {
    is_ignored = @is_click_spent and event.click_count != 0
    @is_click_spent = false
    if is_ignored { return }
    if target is some(peg) { session.tap(peg) } else { session.let_go() }
  }

  pub live is_coat_lifted = @drag.is_lifted

  // How far the coat on this peg has been pulled, if it's lifted.
  pub fn pull_on(peg: Peg) -> Point? {
    if @press is some(press) and press.peg == peg and @drag.is_lifted {
      press.offset(@drag.pointer)
    } else {
      none
    }
  }
}

fn place_of(event: PointerEvent) -> Point { Point { x: event.client_x, y: event.client_y } }

// A label is part of its coat, though its top lies over the rail above.
fn peg_under(pointer: Point) -> Peg? {
  labeled = all_pegs.first_where(peg => covers("#peg-{peg} .offer", pointer))
  if labeled is not none { return labeled }
  all_pegs.first_where(peg => covers("#peg-{peg}", pointer))
}

fn covers(selector: Str, pointer: Point) -> Bool {
  box = page.rect(selector) else return false
  box.x <= pointer.x < box.x + box.width and box.y <= pointer.y < box.y + box.height
}
