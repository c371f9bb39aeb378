// The shares here were worked out by a separate program, from the hall's plan and its votes.
import test_tabs { BrowserTab, css, role, wait }
import ../playing {
  coat, names_on, on_peg, open_classic_hall, open_hall_with_favor, pin, prompt, swap,
}
import ../rules/helpers { nearly_won }

with test_tabs

// Gold wins with 59 votes, after Rose has moved Lirrin out of the middle.
fn finished_game() -> BrowserTab {
  tab = open_classic_hall()
  tab.click("Minutes")
  pin(tab, ["Borduk"])
  swap(tab, "Lirrin", "Galdor")
  pin(tab, ["Calmora", "Arvenia", "Drevia", "Fenwald", "Hesper", "Ixmoor", "Elsmark"])
  tab
}

test "the chart compares every delegation's votes with its leverage as the coats finally hung" {
  tab = finished_game()
  expect tab.texts(css(".chart .name")).join(" ")
    == "Arvenia Borduk Calmora Drevia Elsmark Fenwald Galdor Hesper Ixmoor Jorvia Kestany Lirrin"
  expect tab.texts(css("text.votes")).join(" ") == "19% 18% 14% 13% 9% 8% 6% 5% 3% 2% 2% 1%"
  expect tab.texts(css("text.leverage")).join(" ")
    == "8.7% 15.0% 10.7% 10.2% 11.7% 3.2% 10.4% 10.0% 4.0% 5.6% 5.5% 5.1%"
  expect tab.texts(css(".finding")) == [
    "Lirrin had 1% of the votes and 5.1% of the leverage. Fenwald had 8% of the votes and 3.2% of the leverage.",
  ]
}

test "the chart's bars are drawn to the scale of its axis" {
  tab = finished_game()

  // The plot is 208 wide and goes up to 21%. Arvenia's three shares are 19%, 8.7% and 20.02%.
  expect tab.name_of(css(".entry[aria-label^=Arvenia]"))
    == "Arvenia has 19% of the votes. It tips 363 coalitions, "
      + "which is 8.7% of the leverage, and would have 20.0% if all could talk."
  expect tab.texts(css(".axis text")) == ["0%", "10%", "20%"]
  expect tab.attribute(css(".entry[aria-label^=Arvenia] rect.votes"), "width") == "188.2"
  expect tab.attribute(css(".entry[aria-label^=Arvenia] rect.leverage"), "width") == "86.2"
  expect tab.attribute(css(".entry[aria-label^=Arvenia] .on-paper"), "cx") == "198.3"
}

test "the winning bloc stands out, and its kingmaker is the smallest member that it needed" {
  tab = finished_game()
  expect tab.texts(css(".coat:not(.outvoted) .name"))
    == ["Borduk", "Calmora", "Drevia", "Elsmark", "Hesper"]
  expect tab.texts(css(".coat:has(.label) .name")) == ["Elsmark"]
  expect tab.count(css(".confetti.side-gold")) == 1
}

test "the replay takes the board and the chart back, but no move can be made there" {
  tab = finished_game()
  tab.type("Replay", "1")
  expect prompt(tab) == "Move 1 of 9. Gold pinned Borduk."
  expect on_peg(tab, 5) == "Lirrin, 1 vote, leverage 7%, undecided"
    and tab.is_disabled(coat("Lirrin"))
  expect tab.texts(css("text.leverage")).last() == "6.9%"
}

test "the chart shows whose ribbon each delegation wore" {
  tab = finished_game()
  expect tab.texts(css(".entry:has(.side-rose) .name")) == ["Arvenia", "Fenwald", "Ixmoor"]
}

test "the keyboard can bring up a row's count of coalitions" {
  tab = finished_game()
  tab.press_in("Replay", "shift+tab")
  wait(1s)
  expect tab.texts(role(:tooltip)) == [tab.name_of(css(".entry[aria-label^=Lirrin]"))]
}

test "a swap that joins up the other side's majority wins it for them, and names their kingmaker" {
  tab = open_hall_with_favor(pins: names_on(nearly_won) + ["Hesper"])
  swap(tab, "Arvenia", "Galdor")
  expect prompt(tab)
    == "Gold carried the vote. 51 votes in one bloc, and it all hung on Hesper's 5 votes."
  expect tab.texts(css(".coat:has(.label) .name")) == ["Hesper"]
  expect tab.texts(css(".label")) == ["Kingmaker"]
}
