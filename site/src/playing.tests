// Steps that the page tests share.
import json
import test_tabs { BrowserTab, css, open_blank_tab }
import ./rules/position { Move }
import ./rules/sitting { Sitting, first_visit }
import ./saving { SavedGame }

pub fn open_game(sitting: Sitting, moves: List<Move> = []) -> BrowserTab {
  visit_game(open_blank_tab(), sitting, moves)
}

pub fn open_phone(sitting: Sitting, width: Int = 390) -> BrowserTab {
  tab = open_blank_tab()
  tab.add_touch_screen()
  tab.resize(width, 800)
  visit_game(tab, sitting, [])
}

fn visit_game(tab: BrowserTab, sitting: Sitting, moves: List<Move>) -> BrowserTab {
  tab.store(:local, "game", json.encode(SavedGame { sitting, moves }))
  tab.visit("/")
  tab
}

pub const classic = Sitting { ..first_visit, has_favor: false }
pub const friends = Sitting { ..first_visit, rival: none }

// Opens a classic game for two people, with the coats hanging like this:
//   Arvenia 19    Galdor 6    Elsmark 9    Borduk 18
//         Kestany 2    Lirrin 1     Hesper 5    Calmora 14
//   Fenwald 8     Ixmoor 3    Jorvia 2     Drevia 13
pub fn open_hall() -> BrowserTab { open_game(Sitting { ..classic, rival: none }) }

// The same game with the favor, after these pins.
pub fn open_with_favor(pins: [Text] = []) -> BrowserTab {
  tab = open_game(friends)
  pin(tab, pins)
  tab
}

pub fn coat(name: Str) -> Text { css(".peg[aria-label^={name}]") }

// These use the keyboard, since a click might begin a drag, which only a real browser can
// follow.
pub fn tap(tab: BrowserTab, name: Str) { tab.press_in(coat(name), "enter") }

pub fn pin(tab: BrowserTab, names: [Text]) {
  for name in names {
    tab.press_in(coat(name), "enter")
    tab.press_in(coat(name), "enter")
  }
}

pub fn poach(tab: BrowserTab, name: Text) { pin(tab, [name]) }

pub fn swap(tab: BrowserTab, first: Str, second: Str) {
  tab.press_in(coat(first), "enter")
  tab.press_in(coat(second), "enter")
}

// What a screen reader says of the coat itself. speech.tests has the rest.
pub fn on_peg(tab: BrowserTab, peg: Int) -> Text {
  tab.name_of(css("#peg-{peg}")).cut_text(". Neighbor").0
}

// The figures on the board, in the order of the pegs that their coats hang on.
pub fn figures(tab: BrowserTab) -> Text {
  (names, printed) = (tab.texts(css(".coat .name")), tab.texts(css(".coat .figure")))
  found = List.filled_by(12, peg => {
    label = on_peg(tab, peg)
    printed[names.find_where(name => label.starts_with(name)) else panic("the peg has no coat")]
  })

  found.join(" ")
}

pub fn prompt(tab: BrowserTab) -> Text { tab.texts(css(".prompt [role=status]")).join("") }

// This is empty if the page shows no favor.
pub fn favor_holder(tab: BrowserTab) -> Text {
  tab.texts(css(".score:has(.favor) strong")).join(" and ")
}
