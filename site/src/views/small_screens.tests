// A test can't enlarge the browser's text. But the layout is in rem, so a screen that's two thirds
// as wide stands in for text at 150%.
import test_tabs { BrowserTab, css }
import ../playing { friends, names_on, open_phone, pin }
import ../rules/helpers { nearly_won }
import ../rules/sitting { Sitting }
import ../rules/summit { Summit }

with test_tabs

fn lies_within(tab: BrowserTab, inner: Str, outer: Str) -> Bool {
  frame = tab.bounding_box(css(outer))
  tab.bounding_boxes(css(inner))
    .all(box => box.x >= frame.x and box.x + box.width <= frame.x + frame.width + 0.5)
}

test "at 320 pixels, the table shows all of each count and heading" {
  set_time_limit(120s)
  tab = open_phone(friends, width: 320)
  rows = tab.texts(css("tbody tr"))
  expect rows.first() == "Borduk 18 609" and rows.last() == "Fenwald 8 125"
  expect lies_within(tab, "td .gauge, th span", ".ledger")
  expect not tab.overflows_horizontally(css("html, .ledger, td .gauge"))
}

test "at 340 pixels with text at 150%, the three buttons are on the screen" {
  set_time_limit(120s)
  tab = open_phone(friends, width: 226)
  expect tab.count(css("nav button")) == 3 and lies_within(tab, "nav button", "html")
}

// The steps of small_screens.css, which says what each is for. `widest` is the widest window, in
// pixels, that takes the step. A rem is 16 pixels, and a container is 1.2rem less than the window.
table Step       | query: Str                              | widest: Int {
  one_column     | "@media (max-width: 60rem)"             | 960
  stacked_prompt | "@media (max-width: 40rem)"             | 640
  bigger_dots    | "@container board (max-width: 32rem)"   | 531
  tight_labels   | "@container board (max-width: 370px)"   | 389
  tight_buttons  | "@media (max-width: 24rem)"             | 384
  short_bars     | "@container side (max-width: 22.8rem)"  | 384
  smaller_table  | "@container side (max-width: 17.8rem)"  | 304
  stacked_cards  | "@media (max-width: 15rem)"             | 240
  wrapped_favor  | "@container tally (max-width: 13.8rem)" | 240
}

const style_sheet: Str = embed "../../small_screens.css"

test "each step in the style sheet is one that's tried here" {
  written = style_sheet.lines().filter(line => line.starts_with("@") and line.contains("width"))
  expect written.join("\n") == Step.all.map(step => "{step.query} \{").join("\n")
}

const smallest_phone = 320
const smallest_phone_with_large_text = smallest_phone * 2 / 3
const small_phone = 340
const desktop = 1280

// These screens, and the two sides of each step.
fn widths() -> Set<Int> {
  screens: List<Int> = [smallest_phone_with_large_text, smallest_phone, small_phone, desktop]
  Set.of((screens + Step.all.flat_map(step => [step.widest, step.widest + 1])).sorted())
}

fn expect_to_fit(tab: BrowserTab, boxes: Str) {
  for width in widths() {
    tab.resize(width, 800)
    expect not tab.overflows_horizontally(css("html, {boxes}"))
    expect lies_within(tab, "header button, .prompt button, dialog button", "html")
  }
}

test "in every room and at every width, each count is whole and nothing scrolls sideways" {
  set_time_limit(120s)
  summit = Summit.all[each(0..Summit.all.size)]
  tab = open_phone(Sitting { ..friends, scene: :summit(summit, 288) })

  // In these two rooms, the longest counts have four digits.
  expect tab.has_text(css("tbody"), "1,0") == (summit is :opera | :lodge)
  expect_to_fit(tab, ".ledger, td .gauge")
}

test "the dialogs, the chart and the minutes fit every width too" {
  set_time_limit(120s)
  tab = open_phone(friends)
  pin(tab, names_on(nearly_won) + ["Galdor"])
  opened = each("How to play", "Puzzles", "New summit", "Leverage", "Minutes")
  tab.press_in(opened, "enter")
  expect_to_fit(tab, "dialog, .dossier, .minutes")
}
