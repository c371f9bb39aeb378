// Steps that the page tests share.
import json
import test_tabs { BrowserTab, css, open_blank_tab }
import ./rules/group { Peg }
import ./rules/position { Move }
import ./rules/sitting { Sitting, first_visit }
import ./saving { SavedGame }
import ./words

pub fn open_game(sitting: Sitting, moves: List<Move> = []) -> BrowserTab {
  visit_game(open_blank_tab(), sitting, moves)
}

pub fn open_phone(sitting: Sitting, width: Int = 390) -> BrowserTab {
  tab = open_blank_tab()
  tab.add_touch_screen()
  tab.resize(width, 800)
  visit_game(tab, sitting, [])
}

fn visit_game(tab: BrowserTab, sitting: Sitting, moves: List<Move>) -> BrowserTab {
  tab.store(:local, "game", json.encode(SavedGame { sitting, moves }))
  tab.visit("/")
  tab
}

pub const classic = Sitting { ..first_visit, has_favor: false }
pub const friends = Sitting { ..first_visit, rival: none }

// The hall is the first visit's deal, for two friends, with the coats hanging like this:
//   Arvenia 19    Galdor 6    Elsmark 9    Borduk 18
//         Kestany 2    Lirrin 1     Hesper 5    Calmora 14
//   Fenwald 8     Ixmoor 3    Jorvia 2     Drevia 13
fn open_hall(has_favor: Bool, pins: [Text]) -> BrowserTab {
  tab = open_game(Sitting { ..friends, has_favor })
  pin(tab, pins)
  tab
}

pub fn open_classic_hall(pins: [Text] = []) -> BrowserTab { open_hall(false, pins) }

pub fn open_hall_with_favor(pins: [Text] = []) -> BrowserTab { open_hall(true, pins) }

// The coats that start on these pegs in the hall, for a test that taps its way through an opening.
pub fn names_on(pegs: [Peg]) -> List<Text> {
  rack = friends.start().rack
  pegs.map(peg => words.name_at(rack, peg))
}

pub fn coat(name: Str) -> Text { css(".peg[aria-label^={name}]") }

// This uses the keyboard, since a click might begin a drag, which only a real browser can follow.
// views/presses.tests has the fingers and the mouse.
pub fn tap(tab: BrowserTab, name: Str) { tab.press_in(coat(name), "enter") }

// A pin and a poach are the same two taps, and the coat's ribbon decides which is tried.
fn tap_twice(tab: BrowserTab, name: Str) {
  for _ in 0..2 { tap(tab, name) }
}

pub fn pin(tab: BrowserTab, names: [Text]) {
  for name in names { tap_twice(tab, name) }
}

pub fn poach(tab: BrowserTab, name: Str) { tap_twice(tab, name) }

pub fn swap(tab: BrowserTab, first: Str, second: Str) {
  tap(tab, first)
  tap(tab, second)
}

// The held coat's name, which is empty if none is held.
pub fn held(tab: BrowserTab) -> Text { tab.texts(css(".held .name")).join(" and ") }

// This turns the dossier to its Minutes, and leaves it there.
pub fn minutes(tab: BrowserTab) -> List<Text> {
  tab.press_in("Minutes", "enter")
  tab.texts(css(".minutes li"))
}

pub fn bell(tab: BrowserTab) -> Text { tab.texts(css(".bell")).join(" and ") }

// What a screen reader says of the coat itself. speech.tests has the rest.
pub fn on_peg(tab: BrowserTab, peg: Int) -> Text {
  tab.name_of(css("#peg-{peg}")).cut_text(". Neighbor").0
}

// The figures on the board, in the order of the pegs that their coats hang on.
pub fn figures(tab: BrowserTab) -> Text {
  (names, printed) = (tab.texts(css(".coat .name")), tab.texts(css(".coat .figure")))
  found = List.filled_by(12, peg => {
    label = on_peg(tab, peg)
    printed[names.find_where(name => label.starts_with(name)) else panic("the peg has no coat")]
  })

  found.join(" ")
}

pub fn prompt(tab: BrowserTab) -> Text { tab.texts(css(".prompt [role=status]")).join("") }

// This is empty if the page shows no favor.
pub fn favor_holder(tab: BrowserTab) -> Text {
  tab.texts(css(".score:has(.favor) strong")).join(" and ")
}
