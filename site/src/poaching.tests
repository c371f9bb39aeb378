// The figures and counts here were worked out apart from this code, from the hall's plan and its
// votes. README.md gives the rules, under Leverage and The favor.
import test_tabs { BrowserTab, css, wait }
import ./playing {
  bell, coat, favor_holder, figures, friends, minutes, on_peg, open_game, open_hall_with_favor, pin,
  poach, prompt, swap, tap,
}
import ./rules/helpers { borduk_in_peril, ixmoor, kestany, pinning }
import ./rules/rival { Rival }
import ./rules/sitting { Sitting, first_visit }

with test_tabs

fn open_coats(tab: BrowserTab) -> List<Text> { tab.texts(css(".coat:has(.mark.open) .name")) }

fn poached_coats(tab: BrowserTab) -> List<Text> { tab.texts(css(".coat:has(.mark.poached) .name")) }

test "the holder's first tap shows the pressure, and a second poaches" {
  set_time_limit(120s)
  tab = open_hall_with_favor(pins: ["Calmora", "Borduk", "Arvenia"])
  tab.click(coat("Calmora"))
  expect prompt(tab)
    == "Rose to move. Pressure 15% against leverage 10%. "
      + "Tap Calmora again to poach it, or a neighbor to swap."
  expect tab.texts(css(".offer")) == ["Swap", "Swap", "Poach", "Swap"]
  tab.click(coat("Calmora"))
  expect tab.texts(css(".score b")) == ["19", "32"] and bell(tab) == "26 moves left"
  expect figures(tab) == "9% 9% 13% 15% 5% 7% 10% 10% 3% 4% 5% 10%"
  expect minutes(tab).last() == "Rose poached Calmora, and handed over the favor."
}

test "a reload keeps a poach, and Undo lets it be made again" {
  tab = open_hall_with_favor(pins: ["Calmora", "Borduk", "Arvenia"])
  for _ in 0..2 {
    poach(tab, "Calmora")
    tab.reload()
    expect tab.texts(css(".score b")) == ["19", "32"] and bell(tab) == "26 moves left"
    expect favor_holder(tab) == "Gold" and poached_coats(tab) == ["Calmora"]
    tab.click("Undo")
    expect favor_holder(tab) == "Rose" and poached_coats(tab).is_empty()
    expect tab.texts(css(".coat:has(.ribbon.side-gold) .name")) == ["Arvenia", "Calmora"]
  }
}

test "a poach without the favor is refused, costs no move and lets go of the coat" {
  tab = open_hall_with_favor(pins: ["Borduk", "Calmora"])
  tap(tab, "Calmora")
  expect prompt(tab) == "Gold to move. Tap a neighbor to swap it with Calmora."
  expect tab.texts(css(".offer")) == ["Swap", "Swap", "Swap"]
  tap(tab, "Calmora")
  expect prompt(tab) == "Gold to move. You can't poach while the other side holds the favor."
  expect bell(tab) == "28 moves left"
  pin(tab, ["Hesper"])
  expect on_peg(tab, 6) == "Hesper, 5 votes, leverage 10%, gold, open to a poach"
}

test "too little pressure is told at the first tap, and refused in the same figures" {
  tab = open_hall_with_favor(pins: ["Borduk", "Hesper", "Arvenia"])
  told = "Rose to move. Pressure 10% against leverage 15%."
  tap(tab, "Borduk")
  expect prompt(tab) == "{told} That's too little to poach. Tap a neighbor to swap it with Borduk."
  tap(tab, "Borduk")
  expect prompt(tab) == "{told} A poach needs more pressure than leverage."
  expect bell(tab) == "27 moves left"
}

test "figures that round in the poacher's favor don't make a poach, and the page says why" {
  tab = open_hall_with_favor(pins: ["Borduk", "Galdor", "Fenwald", "Elsmark"])
  swap(tab, "Borduk", "Elsmark")
  told =
    "Rose to move. Pressure 19% against leverage 18%. The exact counts decide: 766 against 770."
  tap(tab, "Borduk")
  expect prompt(tab) == "{told} That's too little to poach. Tap a neighbor to swap it with Borduk."
  expect not tab.texts(css(".offer")).has("Poach") and open_coats(tab).is_empty()
  tap(tab, "Borduk")
  expect prompt(tab) == "{told} A poach needs more pressure than leverage."
  expect bell(tab) == "25 moves left"
}

test "figures that round against the poacher don't stop a poach, or lose one that was saved" {
  tab = open_hall_with_favor(pins: ["Hesper", "Calmora", "Fenwald"])
  tap(tab, "Hesper")
  expect prompt(tab)
    == "Rose to move. Pressure 10% against leverage 10%. The exact counts decide: 421 against 399. "
      + "Tap Hesper again to poach it, or a neighbor to swap."
  expect tab.texts(css(".offer")).has("Poach")
  tap(tab, "Hesper")
  pin(tab, ["Ixmoor"])
  tab.reload()
  expect poached_coats(tab) == ["Hesper"] and bell(tab) == "25 moves left"
}

test "equal pressure is refused, and a little more is enough" {
  tab = open_hall_with_favor(pins: ["Calmora", "Drevia"])
  swap(tab, "Kestany", "Fenwald")
  tap(tab, "Calmora")
  expect prompt(tab)
    == "Rose to move. Pressure 10% against leverage 10%. "
      + "That's too little to poach. Tap a neighbor to swap it with Calmora."
  tap(tab, "Calmora")
  expect prompt(tab)
    == "Rose to move. Pressure 10% against leverage 10%. A poach needs more pressure than leverage."
  tab.click("Undo")
  swap(tab, "Arvenia", "Kestany")
  tap(tab, "Calmora")
  expect prompt(tab)
    .contains("Pressure 10% against leverage 10%. The exact counts decide: 426 against 412.")
  tap(tab, "Calmora")
  expect tab.texts(css(".score b")) == ["0", "27"]
}

test "a poached coat is refused on its new peg, and another can still be poached" {
  tab = open_hall_with_favor(pins: ["Calmora", "Borduk", "Arvenia"])
  poach(tab, "Calmora")
  pin(tab, ["Drevia", "Fenwald", "Hesper"])
  swap(tab, "Calmora", "Drevia")
  expect on_peg(tab, 11) == "Calmora, 14 votes, leverage 10%, rose, poached"
    and open_coats(tab) == ["Borduk"]
  tap(tab, "Calmora")
  expect prompt(tab).contains("Pressure 20% against leverage 10%. It can't be poached twice.")
  tap(tab, "Calmora")
  expect prompt(tab) == "Gold to move. That coat has been poached, and can never be poached again."
  tap(tab, "Borduk")
  expect prompt(tab).contains("Pressure 20% against leverage 15%. Tap Borduk again to poach")
  tap(tab, "Borduk")
  expect tab.texts(css(".score b")) == ["36", "14"]
}

test "the coats that the holder could poach are marked, on either side's turn" {
  tab = open_hall_with_favor(pins: ["Borduk", "Elsmark", "Arvenia"])
  expect open_coats(tab).is_empty()
  for name in ["Hesper", "Calmora"] {
    pin(tab, [name])
    expect open_coats(tab) == ["Borduk"]
      and on_peg(tab, 3) == "Borduk, 18 votes, leverage 15%, gold, open to a poach"
  }

  tap(tab, "Borduk")
  expect prompt(tab).contains("Pressure 23% against leverage 15%. Tap Borduk again to poach")
  tap(tab, "Borduk")
  expect open_coats(tab) == ["Hesper"] and poached_coats(tab) == ["Borduk"]
  tap(tab, "Hesper")
  expect prompt(tab)
    .contains("Pressure 10% against leverage 10%. The exact counts decide: 421 against 399.")
  tap(tab, "Hesper")
  expect poached_coats(tab) == ["Borduk", "Hesper"] and favor_holder(tab) == "Rose"
}

test "the game goes on after a poach that joins exactly 50" {
  tab = open_hall_with_favor(pins: [
    "Borduk", "Calmora", "Arvenia", "Drevia", "Galdor", "Hesper", "Fenwald",
  ])
  poach(tab, "Borduk")
  expect tab.texts(css(".score b")) == ["25", "50"] and prompt(tab).starts_with("Gold to move.")
}

test "every rival wins by a poach, which the chart marks and the replay takes back" {
  tab = open_game(
    Sitting { ..first_visit, rival: each(Rival.intern, :attache, :baroness) },
    moves: pinning(borduk_in_peril),
  )
  rival = favor_holder(tab)
  expect prompt(tab) == "Your move. Careful: the other side is one move from a majority."
  pin(tab, ["Ixmoor"])
  wait(700ms)
  expect prompt(tab).starts_with("{rival} carried the vote. 59 votes in one bloc")
  expect tab.texts(css(".entry:has(.poached) .name")) == ["Borduk"] and tab.is_visible("Poached")
  expect tab.name_of(css(".entry[aria-label^=Borduk]")).ends_with("It was poached.")
  expect favor_holder(tab) == "You" and open_coats(tab).is_empty()
  tab.type("Replay", "9")
  expect on_peg(tab, 3) == "Borduk, 18 votes, leverage 15%, gold, open to a poach"
    and favor_holder(tab) == rival
  expect tab.count(css(".entry .poached")) == 0 and tab.is_visible("Poached")
}

test "a saved game can't have the rival pass up a winning poach" {
  tab = open_game(first_visit, moves: pinning(borduk_in_peril + [ixmoor, kestany]))
  wait(1s)
  expect poached_coats(tab) == ["Borduk"]
    and on_peg(tab, 4) == "Kestany, 2 votes, leverage 5%, undecided"
}

test "a hint names a winning poach, and one tap makes it" {
  tab = open_game(friends, moves: pinning(borduk_in_peril + [ixmoor]))
  tab.click("Hint")
  expect prompt(tab) == "Rose to move. The attendant whispers: poach Borduk."
  tap(tab, "Borduk")
  expect prompt(tab).starts_with("Rose carried the vote.")
}

test "the warning stays while a coat is held, and beside a refusal or a hint" {
  tab = open_game(first_visit, moves: pinning(borduk_in_peril))
  warned = "Your move. Careful: the other side is one move from a majority."
  tap(tab, "Ixmoor")
  expect prompt(tab) == "{warned} Tap Ixmoor again to pin it, or a neighbor to swap."
  poach(tab, "Calmora")
  expect prompt(tab) == "{warned} You can't poach while the other side holds the favor."
  tab.click("Hint")
  expect prompt(tab).starts_with("{warned} The attendant whispers:")
}

test "a side that a poach could still save isn't told that a majority is out of reach" {
  tab = open_hall_with_favor(pins: ["Arvenia", "Calmora", "Drevia"])
  expect prompt(tab) == "Rose to move. Pick a coat, to pin, swap or poach it."
  pin(tab, ["Elsmark", "Borduk"])
  expect prompt(tab)
    == "Rose to move. You can't reach 51 by pins alone. Poach, or keep their coats apart until the bell."
}

test "a finger can poach on a phone, and the board stays put as the favor changes hands" {
  set_time_limit(120s)
  tab = open_hall_with_favor(pins: ["Calmora", "Borduk", "Arvenia"])
  tab.resize(340, 700)
  before = tab.bounding_box(css(".cloakroom"))
  for _ in 0..2 { tab.tap(coat("Calmora")) }
  expect favor_holder(tab) == "Gold" and tab.is_visible(css(".coat .mark.poached"))
  expect tab.bounding_box(css(".cloakroom")) == before
    and not tab.overflows_horizontally(css("html"))
}
