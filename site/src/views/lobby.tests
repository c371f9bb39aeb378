import test_tabs { BrowserTab, css, open_blank_tab, open_tab, wait }
import ../playing {
  bell, classic, favor_holder, friends, on_peg, open_classic_hall, open_game, pin, poach, prompt,
}
import ../rules/helpers { drevia, galdor, kestany, nearly_won, pinning }
import ../rules/sitting { Sitting, first_visit, for_puzzle }

with test_tabs

const favor_switch = "Play with the favor, which lets its holder poach a coat"

fn choose(tab: BrowserTab, title: Str) { tab.click(css(".choice strong", text: title)) }

test "the lobby starts the summit that was chosen, and the rival can open it" {
  tab = open_classic_hall(pins: ["Lirrin"])
  tab.click("New summit")
  choose(tab, "The Alpine Standoff")
  choose(tab, "The Baroness")
  tab.click(favor_switch)
  tab.click("Let them move first, which is a big head start")
  tab.click("Hang up the coats")
  tab.click("Walk out")
  expect prompt(tab) == "The Baroness is counting heads… The delegates hung up their coats."
  expect tab.texts(css(".ticket")).join(" ") == "35 35 9 6 5 3 2 1 1 1 1 1"
  wait(5s)
  expect bell(tab) == "29 moves left" and tab.count(css(".coat .side-gold")) == 0
}

test "leaving the lobby leaves the game alone" {
  tab = open_classic_hall(pins: ["Lirrin"])
  tab.click("New summit")
  choose(tab, "The Night Ferry Talks")
  tab.click("Cancel")
  expect on_peg(tab, 5) == "Lirrin, 1 vote, leverage 7%, gold"
}

test "a rival who was thinking doesn't move in the next summit" {
  tab = open_tab("/")
  pin(tab, ["Lirrin"])
  tab.click("New summit")
  tab.click("Hang up the coats")
  tab.click("Walk out")
  wait(5s)
  expect bell(tab) == "30 moves left"
}

test "the quickest win is remembered, for that summit and rival alone" {
  pin(open_game(first_visit, moves: pinning(nearly_won)), ["Galdor"])
  tab = open_game(first_visit, moves: pinning(nearly_won + [drevia, kestany]))
  pin(tab, ["Galdor"])
  tab.click("New summit")
  expect tab.texts(css(".honor")) == ["Beaten here in 7 moves"]
  expect tab.texts(css(".choice:has(.honor) strong")) == ["The Attaché"]
  choose(tab, "The Opera Compromise")
  expect tab.count(css(".honor")) == 0
}

test "a loss earns nothing" {
  tab = open_game(Sitting { ..first_visit, opener: :rose }, moves: pinning(nearly_won))
  wait(1s)
  expect prompt(tab)
    == "The Attaché carried the vote. 52 votes in one bloc, and it all hung on Galdor's 6 votes."
  tab.click("New summit")
  expect tab.count(css(".honor")) == 0
}

test "friends who play again take turns to open" {
  tab = open_game(friends, moves: pinning(nearly_won))
  pin(tab, ["Galdor"])
  tab.click("Play again")
  expect prompt(tab) == "Rose to move. Pick a coat, to pin it or swap it."
  expect tab.count(css(".coat .ribbon")) == 0
}

test "a quicker win replaces the record, which outlasts a reload" {
  pin(open_game(first_visit, moves: pinning(nearly_won + [drevia, kestany])), ["Galdor"])
  tab = open_game(first_visit, moves: pinning(nearly_won))
  pin(tab, ["Galdor"])
  tab.reload()
  tab.click("New summit")
  expect tab.texts(css(".honor")) == ["Beaten here in 7 moves"]
}

test "beating a friend earns nothing" {
  tab = open_game(friends, moves: pinning(nearly_won))
  pin(tab, ["Galdor"])
  expect prompt(tab).starts_with("Gold carried the vote.")
  tab.click("New summit")
  expect tab.count(css(".honor")) == 0
}

test "a rematch between friends doesn't give the first move to the next rival" {
  tab = open_game(friends, moves: pinning(nearly_won + [galdor]))
  tab.click("Play again")
  tab.click("New summit")
  choose(tab, "The Baroness")
  tab.click("Hang up the coats")
  expect prompt(tab) == "Your move. Pick a coat, to pin it or swap it."
}

test "whatever was played last, the lobby gives away the first move only if you did so before" {
  set_time_limit(120s)
  (sitting, was_given) = each(
    (first_visit, false),
    (Sitting { ..first_visit, opener: :rose }, true),
    (friends, false),
    (Sitting { ..friends, opener: :rose }, false),
    (for_puzzle(:two_doors), false),
  )
  tab = open_game(sitting)
  tab.click("New summit")
  expect tab.is_checked("Let them move first, so that you start with the favor") == was_given
}

test "someone who won't walk out keeps their summit, with the reply that came meanwhile" {
  set_time_limit(120s)
  tab = open_tab("/")
  pin(tab, ["Lirrin"])
  tab.press_in("New summit", "enter")
  tab.press_in("Hang up the coats", "enter")
  wait(1s)
  if each(true, false) { tab.click("Keep playing") } else { tab.press("escape") }
  expect tab.is_focused("New summit")
  tab.reload()
  expect bell(tab) == "28 moves left"
}

test "a first visit has the favor, which starts with whoever moves second" {
  tab = open_tab("/")
  expect favor_holder(tab) == "The Attaché"
  (opponent, second) = each(("The Intern", "You"), ("A friend", "Gold"))
  tab.click("New summit")
  expect tab.is_checked(favor_switch) and not tab.screen().contains("head start")
  choose(tab, opponent)
  tab.click("Let them move first, so that you start with the favor")
  tab.click("Hang up the coats")
  expect favor_holder(tab) == second
}

test "the favor stays on or off as it was chosen, through a puzzle and a reload" {
  is_wanted = each(true, false)
  tab = open_tab("/")
  tab.click("New summit")
  if not is_wanted { tab.click(favor_switch) }
  tab.click("Hang up the coats")
  expect favor_holder(tab) == if is_wanted { "The Attaché" } else { "" }
  tab.click("Puzzles")
  choose(tab, "Two Doors")
  expect favor_holder(tab) == ""
  tab.reload()
  tab.click("New summit")
  expect tab.is_checked(favor_switch) == is_wanted
}

test "Cancel forgets that the favor was switched off" {
  tab = open_tab("/")
  tab.click("New summit")
  tab.click(favor_switch)
  expect not tab.is_checked(favor_switch)
  tab.click("Cancel")
  tab.click("New summit")
  expect tab.is_checked(favor_switch)
}

test "playing again keeps the way of playing" {
  (sitting, holder) = each((first_visit, "The Attaché"), (classic, ""))
  tab = open_game(sitting, moves: pinning(nearly_won + [galdor]))
  tab.click("Play again")
  expect favor_holder(tab) == holder and bell(tab) == "30 moves left"
}

test "each way of playing has its own quickest win" {
  pin(open_game(classic, moves: pinning(nearly_won)), ["Galdor"])
  tab = open_game(first_visit, moves: pinning(nearly_won + [drevia, kestany]))
  pin(tab, ["Galdor"])
  tab.click("New summit")
  expect tab.texts(css(".honor")) == ["Beaten here in 9 moves"]
  tab.click(favor_switch)
  expect tab.texts(css(".honor")) == ["Beaten here in 7 moves"]
}

// The page wrote these before there was a favor.
const old_game = `{"sitting":{"scene":{"summit":["hotel",288]},"opener":"gold"},"moves":[{"pin":7},{"pin":3},{"pin":0}]}`

const old_honors =
  `{"wins":[{"summit":"hotel","rival":"attache","moves":7}],"solved":["handshake"]}`

test "an old game and an old win come back as classic, and a solved puzzle as solved" {
  tab = open_blank_tab()
  tab.store(:local, "game", old_game)
  tab.store(:local, "honors", old_honors)
  tab.visit("/")
  poach(tab, "Calmora")
  expect favor_holder(tab) == "" and on_peg(tab, 7) == "Calmora, 14 votes, leverage 10%, gold"
  expect prompt(tab) == "Rose to move. Pick a coat, to pin it or swap it."
  tab.click("New summit")
  expect tab.is_checked(favor_switch) and tab.count(css(".honor")) == 0
  tab.click(favor_switch)
  expect tab.texts(css(".honor")) == ["Beaten here in 7 moves"]
  tab.click("Cancel")
  tab.click("Puzzles")
  expect tab.texts(css(".choice:has(.honor) strong")) == ["The Missing Handshake"]
}
