// Every test of which presses are taps and which are drags is here, by finger and by mouse. The
// other files test what a tap then does.
import random
import test_tabs { BoundingBox, BrowserTab, css, open_tab, wait }
import ../playing {
  bell, coat, favor_holder, friends, held, minutes, on_peg, open_classic_hall, open_hall_with_favor,
  open_phone, pin, prompt, swap, tap,
}
import ../rules/board { Board }
import ../rules/delegation { Delegation }
import ../rules/sitting { for_puzzle }
import ../words

with test_tabs

// A finger has to rest before it can drag. A brisk one doesn't.
type Manner = brisk_finger | resting_finger | mouse

// Presses at the first of these points in the window, moves through the rest, and lets go.
fn press(tab: BrowserTab, manner: Manner, path: [Point]) {
  press_down(tab, manner, path)
  lift(tab, manner)
}

fn press_down(tab: BrowserTab, manner: Manner, path: [Point]) {
  board = css(".cloakroom")
  corner = tab.bounding_box(board)
  for step, point in path {
    (x, y) = (point.x - corner.x, point.y - corner.y)
    if manner == :mouse {
      tab.point_at(board, x, y)
      if step == 0 { tab.pointer_down() }
    } else if step == 0 {
      tab.finger_down(board, x, y)
      if manner == :resting_finger { wait(350ms) }
    } else {
      tab.finger_move(board, x, y)
    }
  }
}

fn lift(tab: BrowserTab, manner: Manner) {
  if manner == :mouse { tab.pointer_up() } else { tab.finger_up() }
}

fn middle(tab: BrowserTab, name: Str) -> Point {
  box = tab.bounding_box(coat(name))
  Point { x: box.x + box.width / 2.0, y: box.y + box.height / 2.0 }
}

const nothing_has_happened = "Gold to move. Pick a coat, to pin it or swap it."

test "dragging a coat onto a neighbor swaps them, and each picture ends up on its new peg" {
  tab = open_classic_hall()
  tab.drag(coat("Lirrin"), coat("Hesper"))
  wait(1s)
  expect on_peg(tab, 6) == "Lirrin, 1 vote, leverage 7%, undecided"
  expect prompt(tab) == "Rose to move. Pick a coat, to pin it or swap it."
  pictures = tab.bounding_boxes(css(".coat"))
  expect pictures[Int(Delegation.lirrin)] == tab.bounding_box(css("#peg-6"))
  expect pictures[Int(Delegation.hesper)] == tab.bounding_box(css("#peg-5"))
}

test "a coat that's dropped too far away goes back" {
  tab = open_classic_hall()
  tab.drag(coat("Arvenia"), each(coat("Drevia"), css("h1")))
  expect prompt(tab) == nothing_has_happened
}

test "a drag that wanders back to its own peg picks the coat out, and doesn't pin it" {
  tab = open_classic_hall()
  tab.point_at(coat("Lirrin"), 20.0, 40.0)
  tab.pointer_down()
  tab.point_at(coat("Lirrin"), 60.0, 60.0)
  expect tab.count(css(".dragged")) == 1
  tab.pointer_up()
  expect prompt(tab) == "Gold to move. Tap Lirrin again to pin it, or a neighbor to swap."
}

test "Escape calls off a drag" {
  tab = open_classic_hall()
  tab.point_at(coat("Lirrin"), 40.0, 40.0)
  tab.pointer_down()
  tab.point_at(coat("Hesper"), 40.0, 40.0)
  tab.press("escape")
  tab.pointer_up()
  expect prompt(tab) == nothing_has_happened
}

test "a finger that rests on a coat can drag it, and the swap is saved" {
  set_time_limit(120s)
  tab = open_classic_hall()
  tab.finger_down(coat("Lirrin"), 40.0, 40.0)
  wait(1s)
  tab.finger_move(coat("Hesper"), 40.0, 40.0)
  tab.finger_up()
  expect prompt(tab) == "Rose to move. Pick a coat, to pin it or swap it."
  tab.reload()
  expect on_peg(tab, 6) == "Lirrin, 1 vote, leverage 7%, undecided"
}

test "a drag that outlasts a person's turn doesn't move for the rival" {
  set_time_limit(120s)
  tab = open_tab("/")
  tab.point_at(coat("Lirrin"), 40.0, 40.0)
  tab.pointer_down()
  tab.point_at(coat("Hesper"), 40.0, 40.0)
  tap(tab, "Lirrin")
  tab.pointer_up()
  expect prompt(tab) == "The Attaché is counting heads… You pinned Lirrin."
}

test "a drag never swaps a coat that wasn't dragged" {
  set_time_limit(120s)
  tab = open_classic_hall()
  tab.point_at(coat("Lirrin"), 40.0, 40.0)
  tab.pointer_down()
  tab.point_at(coat("Hesper"), 40.0, 40.0)
  tap(tab, "Drevia")
  tab.pointer_up()
  expect on_peg(tab, 11) == "Drevia, 13 votes, leverage 10%, undecided"
  expect prompt(tab) == nothing_has_happened
}

test "a second tap pins, though the finger lingers" {
  set_time_limit(120s)
  tab = open_classic_hall()
  tab.tap(coat("Lirrin"))
  tab.finger_down(coat("Lirrin"), 40.0, 40.0)
  wait(350ms)
  tab.finger_up()
  expect on_peg(tab, 5) == "Lirrin, 1 vote, leverage 7%, gold"
}

test "a press that stays on its peg is a tap, however slow or unsteady it is" {
  set_time_limit(120s)
  (manner, is_unsteady) =
    each((Manner.mouse, false), (Manner.resting_finger, false), (Manner.mouse, true))
  tab = open_classic_hall()

  // These pin, swap, change their mind, let go, and try to swap straight back.
  for name in "Lirrin Lirrin Galdor Arvenia Drevia Lirrin Lirrin Galdor Arvenia".split(' ') {
    start = middle(tab, name)
    slipped = Point { x: start.x + 10.0, y: start.y + 5.0 }
    press(tab, manner, if is_unsteady { [start, slipped] } else { [start] })
  }

  expect prompt(tab) == "Gold to move. Those two were just swapped, and can't go straight back."
  expect minutes(tab) == ["Gold pinned Lirrin.", "Rose swapped Galdor and Arvenia."]
}

test "a held coat that's dragged off its peg and back isn't pinned" {
  set_time_limit(120s)
  tab = open_classic_hall()
  tab.click(coat("Lirrin"))
  tab.point_at(coat("Lirrin"), 40.0, 40.0)
  tab.pointer_down()
  tab.point_at(coat("Hesper"), 40.0, 40.0)
  tab.point_at(coat("Lirrin"), 40.0, 40.0)
  tab.pointer_up()
  expect prompt(tab) == "Gold to move. Tap Lirrin again to pin it, or a neighbor to swap."
}

fn label_of(name: Str) -> Text { css(".peg[aria-label^={name}] .offer") }

// The point 2 pixels below a label's top edge, and this far to the right of its middle.
fn top_of_label(tab: BrowserTab, name: Str, across: F64) -> Point {
  box = tab.bounding_box(label_of(name))
  Point { x: box.x + box.width / 2.0 + across, y: box.y + 2.0 }
}

test "a slow tap on the top of Poach poaches" {
  set_time_limit(120s)
  tab = open_phone(friends)
  pin(tab, ["Calmora", "Borduk", "Arvenia"])
  tap(tab, "Calmora")
  press(tab, :resting_finger, [top_of_label(tab, "Calmora", -10.0)])
  expect minutes(tab)[3..] == ["Rose poached Calmora, and handed over the favor."]
  expect held(tab) == ""
}

test "a slow tap on the top of Swap swaps with the held coat" {
  set_time_limit(120s)
  tab = open_phone(friends)
  tap(tab, "Lirrin")
  press(tab, :resting_finger, [top_of_label(tab, "Hesper", 10.0)])
  expect minutes(tab) == ["Gold swapped Lirrin and Hesper."]
  expect held(tab) == ""
}

test "a slow tap on the top of Pin solves The Missing Handshake" {
  set_time_limit(120s)
  tab = open_phone(for_puzzle(:handshake))
  tap(tab, "Lirrin")
  press(tab, :resting_finger, [top_of_label(tab, "Lirrin", 10.0)])
  expect prompt(tab).starts_with("You carried the vote. 51 votes in one bloc")
}

test "a mouse that slips along the top of Pin pins" {
  set_time_limit(120s)
  tab = open_hall_with_favor()
  tap(tab, "Lirrin")
  press(tab, :mouse, [top_of_label(tab, "Lirrin", 10.0), top_of_label(tab, "Lirrin", 16.0)])
  expect minutes(tab) == ["Gold pinned Lirrin."]
}

// It's rose's turn. Calmora is open to a poach, and has just been swapped with Hesper, to its left.
fn set_up_poach_after_swap(tab: BrowserTab) {
  pin(tab, ["Calmora", "Borduk", "Arvenia", "Fenwald"])
  swap(tab, "Calmora", "Hesper")
  pin(tab, ["Ixmoor"])
  swap(tab, "Calmora", "Hesper")
}

// Points just inside a label's outline, whose ends are round.
fn around_label(tab: BrowserTab, name: Str) -> List<Point> {
  box = tab.bounding_box(label_of(name))
  (left, right, top, bottom) = (box.x, box.x + box.width, box.y, box.y + box.height)
  radius = box.height / 2.0
  [
    Point { x: left + 1.5, y: top + radius },
    Point { x: left + radius, y: top + 1.0 },
    Point { x: right - radius, y: top + 1.0 },
    Point { x: right - 1.5, y: top + radius },
    Point { x: left + box.width / 2.0, y: bottom - 1.0 },
  ]
}

test "a press anywhere on a label does what the label says, at any width" {
  set_time_limit(240s)
  tab = open_phone(friends, width: each(320, 1280))
  manner = each(Manner.brisk_finger, :resting_finger, :mouse)
  set_up_poach_after_swap(tab)
  for (picked, pressed, label, made) in [
    ("Hesper", "Hesper", "Pin", "Rose pinned Hesper."),
    ("Calmora", "Calmora", "Poach", "Rose poached Calmora, and handed over the favor."),
    ("Hesper", "Lirrin", "Swap", "Rose swapped Hesper and Lirrin."),
    ("Calmora", "Hesper", "Not yet", ""),
  ] {
    for spot in 0..5 {
      tap(tab, picked)
      expect tab.texts(label_of(pressed)) == [label]

      // A quick finger that slid would scroll. The others slide a third of the way round the label.
      points = around_label(tab, pressed)
      slide = if manner == :brisk_finger { 0 } else { 1 }
      press(tab, manner, [points[spot], points[(spot + slide) % 5]])
      expect minutes(tab)[7..].join(" ") == made
      if made.is_empty() {
        expect prompt(tab).ends_with("can't go straight back.") and held(tab) == picked
        tab.press("escape")
      } else {
        expect held(tab) == ""
        tab.press_in("Undo", "enter")
      }
    }
  }
}

// Rests 2 pixels inside a coat's side, and moves 4 toward the neighbor. `toward` is 1 for the
// right.
fn slip(tab: BrowserTab, name: Str, toward: F64) {
  box = tab.bounding_box(coat(name))
  (x, y) = (box.x + box.width / 2.0 + toward * (box.width / 2.0 - 2.0), box.y + box.height / 2.0)
  press(tab, :resting_finger, [Point { x, y }, Point { x: x + toward * 4.0, y }])
}

test "a finger that slips over a coat's side picks it out, where a real drag swaps it" {
  set_time_limit(120s)
  tab = open_phone(friends)
  slip(tab, "Lirrin", 1.0)
  expect prompt(tab) == "Gold to move. Tap Lirrin again to pin it, or a neighbor to swap."
  expect held(tab) == "Lirrin" and bell(tab) == "30 moves left"
  press(tab, :resting_finger, [middle(tab, "Lirrin"), middle(tab, "Hesper")])
  expect held(tab) == ""
  slip(tab, "Hesper", 1.0)
  expect minutes(tab) == ["Gold swapped Lirrin and Hesper."]
  expect held(tab) == "Hesper" and bell(tab) == "29 moves left"
}

test "a finger that slips toward the coat that it was just swapped with doesn't poach" {
  set_time_limit(120s)
  tab = open_phone(friends)
  set_up_poach_after_swap(tab)
  slip(tab, "Calmora", -1.0)
  expect prompt(tab).starts_with("Rose to move. Pressure 15% against leverage 10%.")
  expect held(tab) == "Calmora" and bell(tab) == "23 moves left"
  expect on_peg(tab, 7) == "Calmora, 14 votes, leverage 10%, gold, open to a poach"
}

// The coat that a player sees at a point. Labels are drawn over the coats. This and the random test
// below are a model of a press, so they use none of the functions or limits in presses.stet.
fn seen_at(tab: BrowserTab, point: Point) -> Peg? {
  dot = BoundingBox { x: point.x, y: point.y, width: 0.01, height: 0.01 }
  labeled = all_pegs.first_where(peg => {
    label = css("#peg-{peg} .offer")
    tab.count(label) == 1 and tab.bounding_box(label).overlaps(dot)
  })

  if labeled is not none { return labeled }
  Peg.of(try tab.bounding_boxes(css(".peg")).find_where(box => box.overlaps(dot)))
}

// The point that's this far out from a start 4 pixels inside one of a box's four sides.
fn across_side(box: BoundingBox, side: Int, distance: F64) -> Point {
  (x, y, out) = (box.x + 0.6 * box.width, box.y + 0.6 * box.height, distance - 4.0)
  match side {
    0 => Point { x: box.x - out, y }
    1 => Point { x: box.x + box.width + out, y }
    2 => Point { x, y: box.y - out }
    else => Point { x, y: box.y + box.height + out }
  }
}

test "each press near a coat's edge is one tap, or one drag once it's off the coat and past 10 pixels" {
  set_time_limit(240s)
  manner = each(Manner.brisk_finger, :resting_finger, :mouse)
  tab = open_phone(friends)
  var model = Board(friends), dice = random.new(23)

  // A quick finger that went any further would scroll.
  distances =
    [0.0, 2.0, 5.0, 9.0, -9.0, 12.0, -30.0, 40.0][..if manner == :brisk_finger { 5 } else { 8 }]
  for _ in 0..40 {
    // Most moves need the same coat, or its neighbor, to be pressed next.
    peg = [5, 6, 9, model.held else 2][dice.below(4)]
    (box, side) = (tab.bounding_box(css("#peg-{peg}")), dice.below(4))
    stops = [0.0, distances[dice.below(distances.size)], distances[dice.below(distances.size)]]
    path = stops.map(distance => across_side(box, side, distance))
    is_drag = any i in 1..3 { stops[i].abs() > 10.0 and seen_at(tab, path[i]) != peg }
    press_down(tab, manner, path)
    target = seen_at(tab, path[2])
    lift(tab, manner)

    if is_drag {
      model.hold(peg)
      if target != peg or manner != :mouse { _ = model.drop_on(peg, target) }
    } else {
      _ = model.tap(peg)
    }

    expect minutes(tab) == model.game.positions[1..].map(it => words.minute(friends, it))
    expect held(tab) == (model.held.map(it => words.name_at(model.game.now().rack, it)) else "")
  }

  expect model.game.moves().any(it => it is :pin(_))
    and model.game.moves().any(it => it is :swap(_, _))
}

fn inside_right_side(tab: BrowserTab, name: Str) -> Point {
  box = tab.bounding_box(coat(name))
  Point { x: (box.x + box.width).floor() - 2.0, y: (box.y + box.height / 2.0).floor() }
}

test "a press that has left its coat is a tap at 10 pixels, and a drag beyond them" {
  set_time_limit(120s)
  tab = open_hall_with_favor()
  start = inside_right_side(tab, "Lirrin")
  press(tab, :mouse, [start, Point { x: start.x + 6.0, y: start.y + 8.0 }])
  expect held(tab) == "Lirrin" and minutes(tab) == []
  press(tab, :mouse, [start, Point { x: start.x + 7.0, y: start.y + 8.0 }])
  expect held(tab) == "" and minutes(tab) == ["Gold swapped Lirrin and Hesper."]
}

test "a coat that's dropped on the top of a Swap label swaps with that label's coat" {
  set_time_limit(120s)
  tab = open_phone(friends)
  tap(tab, "Lirrin")
  press(tab, :resting_finger, [middle(tab, "Lirrin"), top_of_label(tab, "Hesper", -10.0)])
  expect minutes(tab) == ["Gold swapped Lirrin and Hesper."]
}

test "a drag that's refused, brought back or called off isn't a tap as well" {
  set_time_limit(120s)
  tab = open_phone(friends)
  swap(tab, "Lirrin", "Hesper")
  start = inside_right_side(tab, "Hesper")
  over = Point { ..start, x: start.x + 12.0 }
  press(tab, :resting_finger, [start, over])
  expect prompt(tab) == "Rose to move. Those two were just swapped, and can't go straight back."
  press(tab, :resting_finger, [start, over, start])
  expect held(tab) == ""
  press_down(tab, :mouse, [start, over, start])
  tab.press("escape")
  lift(tab, :mouse)
  expect held(tab) == "" and minutes(tab) == ["Gold swapped Lirrin and Hesper."]
}

test "a finger that moves off a held coat at once scrolls, and makes no move" {
  set_time_limit(120s)
  tab = open_phone(friends)
  tap(tab, "Lirrin")
  (edge, start) = (inside_right_side(tab, "Lirrin"), middle(tab, "Lirrin"))
  press(tab, :brisk_finger, [edge, Point { ..edge, x: edge.x + 13.0 }])
  press(tab, :brisk_finger, [start, Point { ..start, y: start.y - 120.0 }])
  expect middle(tab, "Lirrin").y < start.y - 50.0
  expect held(tab) == "Lirrin" and minutes(tab) == []
}

test "a second finger adds no tap of its own" {
  set_time_limit(120s)
  tab = open_phone(friends)
  press_down(tab, :resting_finger, [middle(tab, "Lirrin")])
  tab.finger_down(coat(each("Lirrin", "Hesper")), 20.0, 60.0, finger: 2)
  first_up = each(1, 2)
  tab.finger_up(finger: first_up)
  tab.finger_up(finger: 3 - first_up)
  expect held(tab) == "Lirrin" and minutes(tab) == []
}

test "a key or a tap works straight after a drag that ended in no click" {
  set_time_limit(120s)
  tab = open_phone(friends)
  press(tab, :resting_finger, [middle(tab, "Lirrin"), middle(tab, "Hesper")])
  if each(true, false) { tap(tab, "Drevia") } else { tab.tap(coat("Drevia")) }
  expect held(tab) == "Drevia"
}

test "a tap on the wall lets go, though the press before it ended in no click" {
  set_time_limit(120s)
  tab = open_phone(friends)
  start = middle(tab, "Lirrin")
  press(tab, :resting_finger, [start, Point { ..start, x: start.x + 25.0 }])
  expect held(tab) == "Lirrin"
  wall = tab.bounding_box(css(".wall"))
  press(tab, :brisk_finger, [Point { x: wall.x + 10.0, y: start.y }])
  expect held(tab) == ""
}

test "a drag that's interrupted makes no move, and the next tap works" {
  set_time_limit(120s)
  tab = open_phone(friends)
  press_down(tab, :resting_finger, [middle(tab, "Lirrin"), middle(tab, "Hesper")])
  expect held(tab) == "Lirrin"
  tab.cancel_touch()
  expect held(tab) == "" and bell(tab) == "30 moves left"
  tab.tap(coat("Drevia"))
  expect held(tab) == "Drevia"
}

test "a second touch that's interrupted at once leaves the coat held, and doesn't pin it" {
  set_time_limit(120s)
  tab = open_phone(friends)
  tab.tap(coat("Lirrin"))
  press_down(tab, :brisk_finger, [middle(tab, "Lirrin")])
  tab.cancel_touch()
  expect held(tab) == "Lirrin" and bell(tab) == "30 moves left"
  expect on_peg(tab, 5) == "Lirrin, 1 vote, leverage 7%, undecided"
}

test "a right click neither pins nor swaps" {
  set_time_limit(120s)
  tab = open_hall_with_favor()
  tab.click(coat("Lirrin"))
  tab.right_click(coat("Lirrin"))
  tab.right_click(coat("Hesper"))
  expect held(tab) == "Lirrin" and bell(tab) == "30 moves left"
  expect on_peg(tab, 5) == "Lirrin, 1 vote, leverage 7%, undecided"
}

test "dragging a coat that's open to a poach swaps it, and doesn't poach it" {
  set_time_limit(120s)
  tab = open_hall_with_favor(pins: ["Calmora", "Borduk", "Arvenia"])
  expect on_peg(tab, 7) == "Calmora, 14 votes, leverage 10%, gold, open to a poach"
  tab.drag(coat("Calmora"), coat("Borduk"))
  expect minutes(tab)[3..] == ["Rose swapped Calmora and Borduk."]
  expect on_peg(tab, 3) == "Calmora, 14 votes, leverage 12%, gold, open to a poach"
  expect favor_holder(tab) == "Rose"
}
