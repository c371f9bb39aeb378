// A test can't enlarge the browser's text. But the layout is in rem, so a screen that's two thirds
// as wide stands in for text at 150%.
import test_tabs { BrowserTab, css }
import ../playing { friends, open_phone }

with test_tabs

fn lies_within(tab: BrowserTab, inner: Str, outer: Str) -> Bool {
  frame = tab.bounding_box(css(outer))
  tab.bounding_boxes(css(inner))
    .all(box => box.x >= frame.x and box.x + box.width <= frame.x + frame.width + 0.5)
}

test "at 320 pixels, the table shows all of each count and heading" {
  set_time_limit(120s)
  tab = open_phone(friends, width: 320)
  rows = tab.texts(css("tbody tr"))
  expect rows.first() == "Borduk 18 609" and rows.last() == "Fenwald 8 125"
  expect lies_within(tab, "td .gauge, th span", ".ledger")
  expect not tab.overflows_horizontally(css("html, .ledger, td .gauge"))
}

test "at 340 pixels with text at 150%, the three buttons are on the screen" {
  set_time_limit(120s)
  tab = open_phone(friends, width: 226)
  expect tab.count(css("nav button")) == 3 and lies_within(tab, "nav button", "html")
}
