// What a screen reader is told of each coat's neighbors and its label.
import test_tabs { BrowserTab }
import ../playing { coat, open_with_favor, swap, tap }

with test_tabs

// All that's said of a coat after its votes, figure, ribbon and mark.
fn surroundings(tab: BrowserTab, name: Str) -> Text {
  tab.name_of(coat(name)).cut_text(". ").1 else ""
}

test "a screen reader names a coat's neighbors, and then its label while a coat is held" {
  tab = open_with_favor()
  expect tab.name_of(coat("Arvenia"))
    == "Arvenia, 19 votes, leverage 9%, undecided. Neighbors: Galdor and Kestany."
  expect surroundings(tab, "Lirrin")
    == "Neighbors: Galdor, Elsmark, Kestany, Hesper, Ixmoor and Jorvia."
  swap(tab, "Lirrin", "Hesper")
  after_swap = "Neighbors: Elsmark, Borduk, Hesper, Calmora, Jorvia and Drevia."
  expect surroundings(tab, "Lirrin") == after_swap
  tap(tab, "Lirrin")
  expect surroundings(tab, "Lirrin") == "{after_swap} Pin."
  expect surroundings(tab, "Hesper").ends_with(" and Jorvia. Not yet.")
  expect surroundings(tab, "Calmora") == "Neighbors: Borduk, Lirrin and Drevia. Swap."
  expect surroundings(tab, "Arvenia") == "Neighbors: Galdor and Kestany."
}
