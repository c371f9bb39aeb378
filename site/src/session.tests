import test_tabs { BrowserTab, css, open_tab, wait }
import ./playing {
  bell, classic, coat, friends, minutes, names_on, on_peg, open_classic_hall, open_game, pin,
  prompt, swap,
}
import ./rules/helpers {
  arvenia, borduk, drevia, elsmark, fenwald, ixmoor, jorvia, kestany, nearly_won, pinning,
}
import ./rules/position { Move }
import ./rules/sitting { first_visit }

with test_tabs

test "the rival replies once, and the board is locked while they think" {
  tab = open_tab("/")
  pin(tab, ["Lirrin"])
  expect tab.is_disabled(coat("Hesper"))
  tab.fire_event(coat("Hesper"), "click")
  tab.fire_event(coat("Hesper"), "click")
  expect tab.count(css(".coat .ribbon")) == 1
  wait(10s)
  expect tab.count(css(".coat .ribbon")) == 2 and tab.count(css(".coat .ribbon.side-rose")) == 1
  expect tab.is_enabled(coat("Hesper"))
}

// After these pins, Rose has Arvenia, Elsmark and Borduk, and only Galdor would join them up.
const nearly_lost: List<Peg> = [fenwald, arvenia, ixmoor, elsmark, jorvia, borduk]

test "the rival completes a majority that's left open" {
  tab = open_game(first_visit, moves: pinning(nearly_lost))
  pin(tab, ["Drevia"])
  wait(1s)
  expect on_peg(tab, 1) == "Galdor, 6 votes, leverage 9%, rose"
  expect tab.is_disabled(coat("Hesper"))
}

test "a reload keeps the game, and the bar on reversing its last swap" {
  tab = open_classic_hall(pins: ["Arvenia"])
  swap(tab, "Arvenia", "Galdor")
  tab.reload()
  swap(tab, "Arvenia", "Galdor")
  expect on_peg(tab, 1) == "Arvenia, 19 votes, leverage 15%, gold"
}

test "a reload while the rival is thinking doesn't cost them their move" {
  tab = open_tab("/")
  pin(tab, ["Lirrin"])
  tab.reload()
  wait(1s)
  expect tab.count(css(".coat .ribbon.side-rose")) == 1
}

test "a saved game stops short at a move that breaks a rule" {
  tab = open_game(friends, moves: [:pin(0), :swap(0, 11), :pin(1)])
  expect tab.texts(css(".coat:has(.ribbon) .name")) == ["Arvenia"]
}

test "a save that can't be read gives a fresh game" {
  tab = open_tab("/")
  tab.store(:local, "game", "mothballs")
  tab.store(:tab, "tab-game", each(none, some("mothballs")))
  tab.reload()
  expect on_peg(tab, 5) == "Lirrin, 1 vote, leverage 7%, undecided"
}

test "a tab whose own save is missing or can't be read resumes the latest game" {
  tab = open_classic_hall(pins: ["Lirrin"])
  tab.store(:tab, "tab-game", each(none, some("mothballs")))
  tab.reload()
  expect on_peg(tab, 5) == "Lirrin, 1 vote, leverage 7%, gold"
}

test "two tabs whose rivals think at the same time each keep their own game" {
  first = open_tab("/")
  second = open_tab("/")
  pin(first, ["Lirrin"])
  pin(second, ["Drevia"])
  wait(5s)
  expect first.texts(css(".coat:has(.side-gold) .name")) == ["Lirrin"]
  expect second.texts(css(".coat:has(.side-gold) .name")) == ["Drevia"]
  expect first.count(css(".coat .ribbon")) == 2 and second.count(css(".coat .ribbon")) == 2
}

test "Undo takes back a move together with the rival's reply" {
  tab = open_tab("/")
  expect tab.is_disabled("Undo")
  pin(tab, ["Lirrin"])
  wait(1s)
  pin(tab, ["Ixmoor"])
  wait(1s)
  tab.click("Undo")
  wait(5s)
  expect bell(tab) == "28 moves left"
  expect on_peg(tab, 9) == "Ixmoor, 3 votes, leverage 4%, undecided"
}

test "Undo while the rival is thinking calls off their reply" {
  tab = open_tab("/")
  pin(tab, ["Lirrin"])
  wait(500ms)
  tab.click("Undo")
  wait(5s)
  expect tab.count(css(".coat .ribbon")) == 0
}

test "a rival's opening move can't be undone" {
  tab = open_game(Sitting { ..first_visit, opener: :rose })
  wait(1s)
  expect tab.count(css(".coat .ribbon.side-rose")) == 1 and tab.is_disabled("Undo")
}

test "a hint names the winning move and picks out its coat, and Undo in a replay reopens the game" {
  tab = open_classic_hall(pins: names_on(nearly_won))
  tab.click("Hint")
  expect prompt(tab) == "Gold to move. The attendant whispers: pin Galdor."
  playing.tap(tab, "Galdor")
  expect tab.is_visible(css(".chart")) and not tab.is_visible("Hint")
  tab.type("Replay", "2")
  tab.type("Replay", "7")
  tab.click("Undo")
  expect prompt(tab) == "Gold to move. Pick a coat, to pin it or swap it."
  expect tab.count(css(".coat .ribbon")) == 6
}

test "following a hint to swap an undecided coat doesn't pin it by accident" {
  tab = open_classic_hall()
  swap(tab, "Arvenia", "Kestany")
  swap(tab, "Arvenia", "Lirrin")
  pin(tab, ["Borduk", "Fenwald", "Calmora", "Ixmoor", "Arvenia"])
  tab.click("Hint")
  expect prompt(tab)
    == "Rose to move. Careful: the other side is one move from a majority. "
      + "The attendant whispers: swap Lirrin with Arvenia."
  swap(tab, "Lirrin", "Arvenia")
  expect on_peg(tab, 5) == "Lirrin, 1 vote, leverage 8%, undecided"
}

test "taps and Escape neither move for a thinking rival nor hold them up" {
  tab = open_game(Sitting { ..classic, rival: :intern })
  pin(tab, ["Borduk"])
  wait(600ms)
  pin(tab, ["Hesper"])
  swap(tab, "Arvenia", "Galdor")
  expect tab.is_disabled("Hint") and playing.held(tab) == "" and tab.count(css(".offer")) == 0
  tab.press("escape")
  expect bell(tab) == "29 moves left"
  wait(400ms)
  expect minutes(tab) == ["You pinned Borduk.", "The Intern pinned Elsmark."]
}

test "every rival plays the last move before the bell" {
  var moves = List<Move>()
  for made in 0..29 {
    moves.push(if made % 2 == 0 { :swap(0, 1) } else { :swap(2, 3) })
  }

  rival = each(Rival.intern, :attache, :baroness)
  tab = open_game(Sitting { ..first_visit, rival, has_favor: each(true, false) }, moves: moves)
  wait(1s)
  expect prompt(tab) == "Deadlock. The bell rang before anyone joined up a majority."
}

test "a reload keeps a rival's reply, an Undo and a new game" {
  tab = open_tab("/")
  pin(tab, ["Lirrin"])
  wait(1s)
  tab.reload()
  expect bell(tab) == "28 moves left"
  tab.click("Undo")
  tab.reload()
  expect bell(tab) == "30 moves left"
  tab.click("Puzzles")
  tab.click(css("strong", text: "Two Doors"))
  tab.reload()
  expect tab.texts(css("h2")) == ["Two Doors"]
}

test "Undo from the middle of a replay takes back only the last move, and shows where that leaves it" {
  tab = open_classic_hall(pins: names_on(nearly_won) + ["Galdor"])
  tab.type("Replay", "2")
  tab.click("Undo")
  expect tab.count(css(".coat .ribbon")) == 6 and bell(tab) == "24 moves left"
}

test "a reload keeps a tab's game, though another tab has opened a puzzle" {
  first = open_classic_hall()
  pin(first, ["Lirrin", "Drevia", "Hesper"])
  second = open_game(for_puzzle(:two_doors))
  pin(second, ["Calmora"])
  first.reload()
  expect bell(first) == "27 moves left"
}

type Errand = look | move | undo | puzzle

fn run(tab: BrowserTab, errand: Errand, target: Text) {
  match errand {
    :look => {}
    :move => pin(tab, [target])
    :undo => tab.click("Undo")
    :puzzle => {
      tab.click("Puzzles")
      tab.click(css("strong", text: "Two Doors"))
      tab.click("Walk out")
    }
  }
}

fn pegs(tab: BrowserTab) -> List<Text> { List.filled_by(12, peg => on_peg(tab, peg)) }

test "whatever two tabs do, a reload changes neither, and a new tab resumes the one that changed last" {
  set_time_limit(120s)
  first = open_game(friends, moves: [:pin(0)])
  second = open_tab("/")
  run(first, each(Errand.look, :move, :undo, :puzzle), "Lirrin")
  run(second, each(Errand.move, :undo, :puzzle), "Drevia")
  for tab in [second, first] {
    before = pegs(tab)
    tab.reload()
    expect pegs(tab) == before
  }

  expect pegs(open_tab("/")) == pegs(second)
}

test "a saved game can't have the rival pass up a majority" {
  // Rose's last move pins Kestany, where Galdor would have won.
  tab = open_game(first_visit, moves: pinning(nearly_lost + [drevia, kestany]))
  wait(1s)
  expect on_peg(tab, 1) == "Galdor, 6 votes, leverage 9%, rose"
  expect on_peg(tab, 4) == "Kestany, 2 votes, leverage 5%, undecided"
}
