// What a finger or a mouse does near the edges of a coat and its label.
import test_tabs { BrowserTab, css, wait }
import ../playing { friends, open_game, open_phone, pin, prompt, tap }
import ../rules/sitting { for_puzzle }
import ./floor_plan { Point }

with test_tabs

type Manner = brisk_finger | resting_finger | mouse

// Presses at the first of these points in the window, moves through the rest, and lets go.
fn press(tab: BrowserTab, manner: Manner, path: [Point]) {
  board = css(".cloakroom")
  corner = tab.bounding_box(board)
  for step, point in path {
    (x, y) = (point.x - corner.x, point.y - corner.y)
    if manner == :mouse {
      tab.point_at(board, x, y)
      if step == 0 { tab.pointer_down() }
    } else if step == 0 {
      tab.finger_down(board, x, y)
      if manner == :resting_finger { wait(350ms) }
    } else {
      tab.finger_move(board, x, y)
    }
  }

  if manner == :mouse { tab.pointer_up() } else { tab.finger_up() }
}

fn label_of(name: Str) -> Text { css(".peg[aria-label^={name}] .offer") }

// The point 2 pixels below a label's top edge, and this far to the right of its middle.
fn top_of_label(tab: BrowserTab, name: Str, across: F64) -> Point {
  box = tab.bounding_box(label_of(name))
  Point { x: box.x + box.width / 2.0 + across, y: box.y + 2.0 }
}

fn held(tab: BrowserTab) -> Text { tab.texts(css(".held .name")).join(" and ") }

fn minutes(tab: BrowserTab) -> List<Text> {
  tab.press_in("Minutes", "enter")
  tab.texts(css(".minutes li"))
}

test "a slow tap on the top of Poach poaches" {
  set_time_limit(120s)
  tab = open_phone(friends)
  pin(tab, ["Calmora", "Borduk", "Arvenia"])
  tap(tab, "Calmora")
  press(tab, :resting_finger, [top_of_label(tab, "Calmora", -10.0)])
  expect minutes(tab)[3..] == ["Rose poached Calmora, and handed over the favor."]
  expect held(tab) == ""
}

test "a slow tap on the top of Swap swaps with the held coat" {
  set_time_limit(120s)
  tab = open_phone(friends)
  tap(tab, "Lirrin")
  press(tab, :resting_finger, [top_of_label(tab, "Hesper", 10.0)])
  expect minutes(tab) == ["Gold swapped Lirrin and Hesper."]
  expect held(tab) == ""
}

test "a slow tap on the top of Pin solves The Missing Handshake" {
  set_time_limit(120s)
  tab = open_phone(for_puzzle(:handshake))
  tap(tab, "Lirrin")
  press(tab, :resting_finger, [top_of_label(tab, "Lirrin", 10.0)])
  expect prompt(tab).starts_with("You carried the vote. 51 votes in one bloc")
}

test "a mouse that slips along the top of Pin pins" {
  set_time_limit(120s)
  tab = open_game(friends)
  tap(tab, "Lirrin")
  press(tab, :mouse, [top_of_label(tab, "Lirrin", 10.0), top_of_label(tab, "Lirrin", 16.0)])
  expect minutes(tab) == ["Gold pinned Lirrin."]
}
