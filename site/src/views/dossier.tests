// The counts here were worked out by a separate program, from the hall's plan and its votes.
import test_tabs { css }
import ../playing { minutes, open_classic_hall, open_hall_with_favor, pin, swap }

with test_tabs

test "the table ranks the delegations by the coalitions that they tip" {
  tab = open_classic_hall()
  expect tab.texts(css("td:nth-child(1)")).join(" ")
    == "Borduk Elsmark Calmora Drevia Hesper Arvenia Galdor Lirrin Jorvia Kestany Ixmoor Fenwald"
  expect tab.texts(css("td:nth-child(2)")).join(" ") == "18 9 14 13 5 19 6 1 2 2 3 8"
  expect tab.texts(css("td:nth-child(3)")).join(" ")
    == "609 523 421 411 399 383 363 283 219 215 167 125"
}

test "a swap changes the table, and the gauges under the coats" {
  tab = open_classic_hall()
  swap(tab, "Lirrin", "Galdor")
  expect tab.texts(css("td:nth-child(3)")).join(" ")
    == "625 487 445 433 425 419 363 233 229 213 167 133"

  // Lirrin now tips 213 coalitions to Borduk's 625.
  tab.press_in(css("#peg-1"), "enter")
  expect tab.attribute(css(".held .gauge span"), "style") == "width: 34.1%;"
  expect tab.attribute(css("tbody tr:nth-child(10) .gauge span"), "style") == "width: 34.1%;"
}

test "the minutes list who did what" {
  tab = open_classic_hall()
  tab.click("Minutes")
  expect tab.is_visible("Nobody has touched a coat yet.")
  pin(tab, ["Lirrin"])
  swap(tab, "Lirrin", "Galdor")
  expect minutes(tab) == ["Gold pinned Lirrin.", "Rose swapped Lirrin and Galdor."]
}

test "the table shows whose ribbon each delegation wears" {
  tab = open_classic_hall(pins: ["Lirrin", "Galdor"])
  expect tab.texts(css("td:has(.side-gold)")) == ["Lirrin"]
  expect tab.texts(css("td:has(.side-rose)")) == ["Galdor"]
}

test "a table that's sorted by votes stays so after a swap, with the new counts" {
  tab = open_hall_with_favor()
  tab.click("Votes")
  swap(tab, "Lirrin", "Galdor")
  expect tab.texts(css("td:nth-child(2)")).join(" ") == "1 2 2 3 5 6 8 9 13 14 18 19"
  rows = tab.texts(css("tbody tr"))
  expect rows.first() == "Lirrin 1 213" and rows.last() == "Arvenia 19 363"
}
