import test_tabs { css, open_blank_tab, open_tab, wait }
import ./playing {
  bell, coat, held, minutes, names_on, on_peg, open_classic_hall, pin, prompt, swap, tap,
}
import ./rules/helpers { nearly_won }

with test_tabs

test "the example in README.md runs as it's shown" {
  set_time_limit(120s)
  tab = open_tab("/")
  tap(tab, "Borduk")
  expect prompt(tab) == "Your move. Tap Borduk again to pin it, or a neighbor to swap."
  tap(tab, "Borduk")
  wait(1s)
  expect tab.texts(css("q")) == ["Arvenia is mine. It has 19 votes, and could tip 383 coalitions."]
  pin(tab, ["Elsmark"])
  wait(1s)
  expect tab.texts(css(".score.side-gold .count > span")) == ["27 votes joined"]
  expect tab.texts(css("tbody tr")).has("Lirrin 1 283")
  swap(tab, "Lirrin", "Galdor")
  wait(1s)
  expect tab.texts(css("tbody tr")).has("Lirrin 1 213") and bell(tab) == "24 moves left"
  expect minutes(tab)[3..] == [
    "The Attaché pinned Calmora.",
    "You swapped Lirrin and Galdor.",
    "The Attaché pinned Drevia.",
  ]
}

test "a second tap pins a ribbon, and the sides take turns" {
  tab = open_classic_hall()
  tab.click(coat("Lirrin"))
  expect on_peg(tab, 5) == "Lirrin, 1 vote, leverage 7%, undecided"
  tab.click(coat("Lirrin"))
  pin(tab, ["Arvenia"])
  expect on_peg(tab, 5) == "Lirrin, 1 vote, leverage 7%, gold"
  expect on_peg(tab, 0) == "Arvenia, 19 votes, leverage 9%, rose"
  expect tab.texts(css(".coat:has(.ribbon.side-gold) .name")) == ["Lirrin"]
  expect tab.texts(css(".coat:has(.ribbon.side-rose) .ticket")) == ["19"]
}

test "a held coat offers a swap with just its neighbors, and takes its ribbon along" {
  tab = open_classic_hall(pins: ["Arvenia"])
  tab.click(coat("Arvenia"))
  expect tab.texts(css(".offer")) == ["Swap", "Swap"]
  tab.click(coat("Kestany"))
  expect on_peg(tab, 0) == "Kestany, 2 votes, leverage 1%, undecided"
  expect on_peg(tab, 4) == "Arvenia, 19 votes, leverage 14%, gold"
  expect tab.texts(css(".just-moved .name")) == ["Arvenia", "Kestany"]
}

test "a swap can't be reversed at once, but can a move later" {
  tab = open_classic_hall()
  swap(tab, "Arvenia", "Galdor")
  swap(tab, "Galdor", "Arvenia")
  expect on_peg(tab, 0) == "Galdor, 6 votes, leverage 3%, undecided"
  expect tab.texts(css(".offer")) == ["Pin", "Not yet", "Swap"]
  pin(tab, ["Drevia"])
  swap(tab, "Galdor", "Arvenia")
  expect on_peg(tab, 0) == "Arvenia, 19 votes, leverage 9%, undecided"
}

test "a change of mind makes no move" {
  tab = open_classic_hall()
  tab.click(coat("Arvenia"))
  tab.click(coat("Drevia"))
  expect held(tab) == "Drevia"
  tab.press("escape")
  expect held(tab) == "" and tab.count(css(".ribbon")) == 0
}

test "the keyboard can pin and swap" {
  tab = open_classic_hall()
  tab.focus(coat("Arvenia"))
  for key in ["enter", "enter", "enter", "tab", "enter"] { tab.press(key) }
  expect on_peg(tab, 1) == "Arvenia, 19 votes, leverage 15%, gold"
}

test "nobody can pin over a ribbon" {
  tab = open_classic_hall(pins: ["Lirrin", "Lirrin", "Hesper"])
  expect on_peg(tab, 5) == "Lirrin, 1 vote, leverage 7%, gold"
  expect on_peg(tab, 6) == "Hesper, 5 votes, leverage 10%, rose"
}

test "a side's color joins its neighboring coats and no others" {
  tab = open_classic_hall(pins: ["Arvenia", "Elsmark", "Galdor", "Drevia"])
  expect tab.count(css(".territory.side-gold line")) == 1
  expect tab.count(css(".territory.side-rose line")) == 0
  expect tab.count(css(".territory.side-rose circle")) == 2
}

test "the tally tells a side's biggest bloc from all that it has pinned" {
  tab = open_classic_hall(pins: ["Arvenia", "Borduk", "Galdor", "Fenwald", "Drevia"])
  expect tab.texts(css(".score b")) == ["25", "18"]
  expect tab.texts(css(".score .count"))
    == ["25 votes joined 38 held in all", "18 votes joined 26 held in all"]
  expect tab.attribute(css(".bar .joined.side-gold"), "style") == "width: 25%;"
  expect tab.attribute(css(".bar .pinned.side-rose"), "style") == "width: 26%;"
  expect bell(tab) == "25 moves left"
}

test "a bloc of exactly half the votes doesn't win, and one more vote does" {
  tab = open_classic_hall(pins: [
    "Borduk", "Fenwald", "Calmora", "Ixmoor", "Drevia", "Kestany", "Hesper",
  ])
  expect tab.texts(css(".score b")) == ["50", "13"]
  expect prompt(tab) == "Rose to move. Careful: the other side is one move from a majority."
  tap(tab, "Galdor")
  expect prompt(tab).contains("Careful: the other side is one move from a majority. Tap Galdor")
  tab.press("escape")
  pin(tab, ["Elsmark", "Lirrin"])
  expect prompt(tab)
    == "Gold carried the vote. 51 votes in one bloc, and it all hung on Lirrin's 1 vote."
}

test "a majority in pieces doesn't win, and each side is told what's left to play for" {
  tab = open_classic_hall(pins: [
    "Arvenia", "Calmora", "Borduk", "Elsmark", "Drevia", "Galdor", "Fenwald",
  ])
  expect prompt(tab)
    == "Rose to move. You can't reach 51 now. Keep their coats apart until the bell."
  pin(tab, ["Hesper"])
  expect prompt(tab) == "Gold to move. You have the votes. Now join them up."
}

test "a refused swap is explained, and doesn't cost the turn" {
  tab = open_classic_hall()
  swap(tab, "Arvenia", "Galdor")
  swap(tab, "Arvenia", "Galdor")
  expect prompt(tab) == "Rose to move. Those two were just swapped, and can't go straight back."
}

test "the bell ends a game after thirty moves" {
  tab = open_classic_hall()
  for _ in 0..15 {
    swap(tab, "Arvenia", "Galdor")
    swap(tab, "Calmora", "Drevia")
  }

  expect prompt(tab) == "Deadlock. The bell rang before anyone joined up a majority."
  expect tab.is_visible(css(".chart")) and tab.is_disabled(coat("Lirrin"))
}

test "the rules can be read in the middle of a game" {
  tab = open_classic_hall(pins: ["Lirrin"])
  tab.click("How to play")
  expect tab.is_visible("Votes aren't power") and tab.is_visible("Call in the favor")
  tab.click("To the cloakroom")
  expect not tab.is_visible("Votes aren't power")
    and on_peg(tab, 5) == "Lirrin, 1 vote, leverage 7%, gold"
}

test "the page fits a phone, where a finger can pin" {
  tab = open_blank_tab()
  tab.add_touch_screen()
  tab.resize(340, 700)
  tab.visit("/")
  tab.tap(coat("Lirrin"))
  tab.tap(coat("Lirrin"))
  expect on_peg(tab, 5) == "Lirrin, 1 vote, leverage 7%, gold"
  expect not tab.overflows_horizontally(css("html"))
}

test "a newcomer who follows the hints wins their first game" {
  set_time_limit(120s)
  tab = open_tab("/")
  while tab.is_visible("Hint") {
    tab.click("Hint")
    offer = if tab.count(css(".hinted")) == 1 { ".hinted" } else { ".offer.ribbon-colored" }
    tab.press_in(css(".peg:has({offer})"), "enter")
    wait(1s)
  }

  expect prompt(tab).starts_with("You carried the vote.")
}

test "the page survives someone who clicks at random" {
  set_time_limit(120s)
  tab = open_tab("/")
  tab.run_random_steps(60)
  tab.reload()
  expect tab.count(css(".peg")) == 12
}

test "exactly half the votes is enough to shut the other side out" {
  tab = open_classic_hall(pins: ["Arvenia", "Calmora", "Borduk", "Elsmark", "Drevia"])
  expect prompt(tab)
    == "Rose to move. You can't reach 51 now. Keep their coats apart until the bell."
}

test "Tab reaches every tooltip, during a game and after it" {
  set_time_limit(120s)
  tab = open_classic_hall()
  pin(tab, names_on(nearly_won) + [each("Galdor", "Lirrin")])
  var reached = Set<Text?>()
  tab.focus("How to play")
  for _ in 0..tab.count(css("button, input, [tabindex]")) {
    focused = css("[data-tip]:focus")
    if tab.count(focused) == 1 { reached.add(tab.attribute(focused, "data-tip")) }
    tab.press("tab")
  }

  expect reached.size == tab.count(css("[data-tip], [title]"))
}
