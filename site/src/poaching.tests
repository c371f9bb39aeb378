// The figures here are the owner's, from the ticket that asked for the favor.
import test_tabs { css }
import ./playing { coat, on_peg, open_with_favor, pin, poach, prompt, swap, tap }

with test_tabs

test "the holder's first tap shows the pressure, and a second poaches" {
  tab = open_with_favor(pins: ["Calmora", "Borduk", "Arvenia"])
  tab.click(coat("Calmora"))
  expect prompt(tab)
    == "Rose to move. Pressure 609 against leverage 421. "
      + "Tap Calmora again to poach it, or a neighbor to swap."
  expect tab.texts(css(".offer")) == ["Swap", "Swap", "Poach", "Swap"]
  tab.click(coat("Calmora"))
  expect tab.texts(css(".score b")) == ["19", "32"] and tab.texts(css(".bell")) == ["26 moves left"]
  tab.click("Minutes")
  expect tab.texts(css(".minutes li")).last() == "Rose poached Calmora, and handed over the favor."
}

test "a reload keeps a poach, and Undo lets it be made again" {
  tab = open_with_favor(pins: ["Calmora", "Borduk", "Arvenia"])
  for _ in 0..2 {
    poach(tab, "Calmora")
    tab.reload()
    expect tab.texts(css(".score b")) == ["19", "32"]
      and tab.texts(css(".bell")) == ["26 moves left"]
    tab.click("Undo")
    expect tab.texts(css(".coat:has(.ribbon.side-gold) .name")) == ["Arvenia", "Calmora"]
  }
}

test "a poach without the favor is refused, costs no move and lets go of the coat" {
  tab = open_with_favor(pins: ["Borduk", "Calmora"])
  tap(tab, "Calmora")
  expect prompt(tab) == "Gold to move. Tap a neighbor to swap it with Calmora."
  expect tab.texts(css(".offer")) == ["Swap", "Swap", "Swap"]
  tap(tab, "Calmora")
  expect prompt(tab) == "Gold to move. You can't poach while the other side holds the favor."
  expect tab.texts(css(".bell")) == ["28 moves left"]
  pin(tab, ["Hesper"])
  expect on_peg(tab, 6) == "Hesper, 5 votes, gold"
}

test "equal pressure is refused, and a little more is enough" {
  tab = open_with_favor(pins: ["Calmora", "Drevia"])
  swap(tab, "Kestany", "Fenwald")
  tap(tab, "Calmora")
  expect prompt(tab)
    == "Rose to move. Pressure 414 against leverage 414. "
      + "That's too little to poach. Tap a neighbor to swap it with Calmora."
  tap(tab, "Calmora")
  expect prompt(tab)
    == "Rose to move. Pressure 414 against leverage 414. A poach needs more pressure than leverage."
  tab.click("Undo")
  swap(tab, "Arvenia", "Kestany")
  tap(tab, "Calmora")
  expect prompt(tab).contains("Pressure 426 against leverage 412.")
  tap(tab, "Calmora")
  expect tab.texts(css(".score b")) == ["0", "27"]
}

test "a poached coat is refused on its new peg, and another can still be poached" {
  tab = open_with_favor(pins: ["Calmora", "Borduk", "Arvenia"])
  poach(tab, "Calmora")
  pin(tab, ["Drevia", "Fenwald", "Hesper"])
  swap(tab, "Calmora", "Drevia")
  tap(tab, "Calmora")
  expect prompt(tab).contains("Pressure 798 against leverage 432. It can't be poached twice.")
  tap(tab, "Calmora")
  expect prompt(tab) == "Gold to move. That coat has been poached, and can never be poached again."
  tap(tab, "Borduk")
  expect prompt(tab).contains("Pressure 798 against leverage 606.")
  tap(tab, "Borduk")
  expect tab.texts(css(".score b")) == ["36", "14"]
}
