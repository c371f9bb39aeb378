import test_tabs { css }
import ./playing { coat, on_peg, open_hall, pin, swap }

with test_tabs

test "a second tap pins a ribbon, and the sides take turns" {
  tab = open_hall()
  tab.click(coat("Lirrin"))
  expect on_peg(tab, 5) == "Lirrin, 1 vote, undecided"
  tab.click(coat("Lirrin"))
  pin(tab, ["Arvenia"])
  expect on_peg(tab, 5) == "Lirrin, 1 vote, gold"
  expect on_peg(tab, 0) == "Arvenia, 19 votes, rose"
  expect tab.texts(css(".coat:has(.ribbon.side-gold) .name")) == ["Lirrin"]
  expect tab.texts(css(".coat:has(.ribbon.side-rose) .ticket")) == ["19"]
}

test "a held coat offers a swap with just its neighbors, and takes its ribbon along" {
  tab = open_hall()
  pin(tab, ["Arvenia"])
  tab.click(coat("Arvenia"))
  expect tab.texts(css(".offer")) == ["Swap", "Swap"]
  tab.click(coat("Kestany"))
  expect on_peg(tab, 0) == "Kestany, 2 votes, undecided"
  expect on_peg(tab, 4) == "Arvenia, 19 votes, gold"
}

test "a swap can't be reversed at once, but can a move later" {
  tab = open_hall()
  swap(tab, "Arvenia", "Galdor")
  swap(tab, "Galdor", "Arvenia")
  expect on_peg(tab, 0) == "Galdor, 6 votes, undecided"
  expect tab.texts(css(".offer")) == ["Pin", "Not yet", "Swap"]
  pin(tab, ["Drevia"])
  swap(tab, "Galdor", "Arvenia")
  expect on_peg(tab, 0) == "Arvenia, 19 votes, undecided"
}

test "a change of mind makes no move" {
  tab = open_hall()
  tab.click(coat("Arvenia"))
  tab.click(coat("Drevia"))
  expect tab.texts(css(".held .name")) == ["Drevia"]
  tab.press("escape")
  expect tab.count(css(".held")) == 0 and tab.count(css(".ribbon")) == 0
}

test "nobody can pin over a ribbon" {
  tab = open_hall()
  pin(tab, ["Lirrin", "Lirrin", "Hesper"])
  expect on_peg(tab, 5) == "Lirrin, 1 vote, gold"
  expect on_peg(tab, 6) == "Hesper, 5 votes, rose"
}

test "a side's color joins its neighboring coats and no others" {
  tab = open_hall()
  pin(tab, ["Arvenia", "Elsmark", "Galdor", "Drevia"])
  expect tab.count(css(".territory.side-gold line")) == 1
  expect tab.count(css(".territory.side-rose line")) == 0
  expect tab.count(css(".territory.side-rose circle")) == 2
}
