// The figures here were worked out apart from this code, from each room's plan and its votes.
// README.md gives the rule, under Leverage.
import test_tabs { BrowserTab, css, wait }
import ../playing {
  figures, on_peg, open_classic_hall, open_game, open_hall_with_favor, pin, prompt, swap, tap,
}
import ../rules/sitting { for_puzzle }

with test_tabs

const at_the_start = "9% 9% 13% 15% 5% 7% 10% 10% 3% 4% 5% 10%"

test "each coat shows its share of the leverage, in a classic game too, and the table its count" {
  tab = if each(true, false) { open_hall_with_favor() } else { open_classic_hall() }
  expect figures(tab) == at_the_start
  expect tab.texts(css("tbody tr")).first() == "Borduk 18 609"
}

test "the figures follow a swap and Undo, and needn't add up to 100" {
  tab = open_hall_with_favor()
  swap(tab, "Kestany", "Fenwald")
  expect figures(tab) == "9% 9% 12% 15% 7% 7% 10% 10% 1% 4% 5% 10%"
  tab.click("Undo")
  expect figures(tab) == at_the_start
}

test "the figures outlast the game, and follow the replay" {
  tab = open_hall_with_favor()
  swap(tab, "Arvenia", "Kestany")
  pin(tab, ["Arvenia", "Fenwald", "Galdor", "Ixmoor", "Elsmark", "Jorvia", "Borduk"])
  expect prompt(tab).starts_with("Rose carried the vote. 52 votes in one bloc")
  expect figures(tab) == "1% 6% 12% 14% 14% 8% 11% 10% 3% 5% 6% 10%"
  tab.type("Replay", "0")
  expect figures(tab) == at_the_start
}

test "a screen reader hears each coat's figure, apart from its votes" {
  tab = open_hall_with_favor()
  expect on_peg(tab, 4) == "Kestany, 2 votes, leverage 5%, undecided"
  swap(tab, "Kestany", "Fenwald")
  expect on_peg(tab, 8) == "Kestany, 2 votes, leverage 1%, undecided"
  for peg, figure in figures(tab).split(' ').list() {
    expect on_peg(tab, peg).contains(", leverage {figure}, ")
  }
}

test "a puzzle has figures, with the favor or without" {
  expect figures(open_game(for_puzzle(:handshake))) == "3% 5% 11% 3% 4% 7% 12% 6% 1% 15% 22% 12%"
  expect figures(open_game(for_puzzle(:long_arm))) == "2% 4% 8% 5% 8% 20% 3% 11% 6% 7% 21% 5%"
}

test "How to play explains the figures, how to add them up, and what settles a close call" {
  tab = open_classic_hall()
  tab.click("How to play")
  for words in [
    "share of all twelve coats' leverage",
    "13% and 10% make 23%",
    "exact counts decide",
  ] {
    expect tab.has_text(css("dialog"), words)
  }
}

fn are_apart(tab: BrowserTab, first: Str, second: Str) -> Bool {
  others = tab.bounding_boxes(css(second))
  tab.bounding_boxes(css(first)).all(box => not others.any(other => box.overlaps(other)))
}

test "the figures are big enough to read, and clear of all that's on the coats, at any width" {
  set_time_limit(120s)

  // This board has a full rail, both marks, the biggest coats, and offers on every rail.
  tab = open_game(for_puzzle(:long_arm))
  tab.resize(each(340, 560, 1280), 800)
  tap(tab, "Fenwald")
  wait(1s)
  boxes = tab.bounding_boxes(css(".figure"))
  expect boxes.size == 12 and boxes.all(box => box.height >= 11.0)
  for other in [
    ".coat .name", ".coat .gauge", ".coat svg > *", ".mark", ".ticket", ".offer", ".rail",
  ] {
    expect are_apart(tab, ".figure", other)
  }

  expect not tab.overflows_horizontally(css("html"))
}

test "a held coat stays off its own name and figure as it sways" {
  set_time_limit(120s)
  tab = open_hall_with_favor(pins: ["Borduk", "Elsmark", "Arvenia", "Hesper", "Calmora"])
  tab.resize(each(340, 1280), 800)
  tap(tab, "Borduk")
  for _ in 0..4 {
    wait(300ms)
    expect are_apart(tab, ".held :is(.swing, .ticket, .mark)", ".held .name, .figure")
  }
}
