import test_tabs { css, open_tab, wait }
import ../playing { bell, favor_holder, open_classic_hall, open_game, pin, poach, prompt, swap }
import ../rules/sitting

with test_tabs

test "a failed puzzle can be tried again, and a solved one is marked and leads to the next" {
  tab = open_tab("/")
  tab.click("Puzzles")
  tab.click(css("strong", text: "The Missing Handshake"))
  expect prompt(tab) == "Your move. Win with a single move."
  pin(tab, ["Galdor"])
  tab.click("Try again")
  pin(tab, ["Lirrin"])
  tab.click("Next puzzle")
  expect tab.texts(css("h2")) == ["Musical Chairs"]
  tab.click("Puzzles")
  expect tab.texts(css(".choice:has(.honor) strong")) == ["The Missing Handshake"]
  tab.click("Close")

  // A puzzle doesn't count as beating the baroness at a summit.
  tab.click("New summit")
  expect tab.count(css(".honor")) == 0
}

test "the baroness defends a puzzle, whose challenge counts down" {
  tab = open_game(sitting.for_puzzle(:small_change))
  expect prompt(tab) == "Your move. Win in 3 moves of your own."
  swap(tab, "Jorvia", "Kestany")
  wait(1s)
  tab.reload()
  expect prompt(tab) == "Your move. Win in 2 moves of your own."
}

test "a click on a puzzle doesn't throw away a summit that's under way" {
  tab = open_classic_hall(pins: ["Lirrin", "Drevia", "Hesper"])
  tab.click("Puzzles")
  tab.click(css("strong", text: "Two Doors"))
  tab.reload()
  expect bell(tab) == "27 moves left"
}

test "someone who walks out of a summit gets their puzzle, and can leave that unasked" {
  tab = open_classic_hall(pins: ["Lirrin"])
  tab.click("Puzzles")
  tab.click(css("strong", text: "Two Doors"))
  tab.click("Walk out")
  expect tab.texts(css("h2")) == ["Two Doors"]
  pin(tab, ["Calmora"])
  tab.click("Puzzles")
  tab.click(css("strong", text: "Gangway!"))
  expect tab.texts(css("h2")) == ["Gangway!"]
}

test "the two puzzles with the favor can be solved, and lead to a summit of the kind last chosen" {
  wants_favor = each(true, false)
  tab = open_game(sitting.for_puzzle(:turncoat))
  tab.store(:local, "wants-favor", "{wants_favor}")
  expect favor_holder(tab) == "You"
  poach(tab, "Calmora")
  tab.click("Next puzzle")
  swap(tab, "Calmora", "Jorvia")
  wait(1s)
  poach(tab, "Borduk")
  tab.click("Play a summit")
  expect favor_holder(tab) == if wants_favor { "The Baroness" } else { "" }
  tab.click("Puzzles")
  expect tab.texts(css(".choice:has(.honor) strong")) == ["The Turncoat", "The Long Arm"]
}
