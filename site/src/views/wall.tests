// Players read who's connected from the lines, so these follow each line to the pegs at its ends.
import test_tabs { BrowserTab, css }
import ../playing { names_on, open_classic_hall, open_game, swap }
import ../rules/helpers { nearly_won, pairs_by_hand }
import ../rules/sitting { Sitting }

with test_tabs

fn number(tab: BrowserTab, shape: Str, attribute: Str) -> F64 {
  tab.attribute(shape, attribute)?.to_float() else panic("the shape has no such number")
}

// Where the middle of each peg's button is on the screen, in the units of the wall's drawing.
fn buttons(tab: BrowserTab) -> List<PlanPoint> {
  wall = tab.bounding_box(css(".wall svg"))
  tab.bounding_boxes(css(".peg")).map(box => PlanPoint {
    x: (box.x + box.width / 2.0 - wall.x) * 840.0 / wall.width,
    y: (box.y + box.height / 2.0 - wall.y) * 630.0 / wall.height,
  })
}

fn peg_at(pegs: [PlanPoint], x: F64, y: F64) -> Text {
  peg = pegs.find_where(it => (it.x - x).abs() < 1.0 and (it.y - y).abs() < 1.0) else return "none"
  "{peg}"
}

fn shapes(tab: BrowserTab, selector: Str) -> List<Text> {
  List.filled_by(tab.count(css(selector)), i => css("{selector}:nth-of-type({i + 1})"))
}

fn lines(tab: BrowserTab, layer: Str) -> Text {
  pegs = buttons(tab)
  found = shapes(tab, "{layer} line").map(line => {
    from = peg_at(pegs, number(tab, line, "x1"), number(tab, line, "y1"))
    to = peg_at(pegs, number(tab, line, "x2"), number(tab, line, "y2"))
    "{from}-{to}"
  })

  found.join(" ")
}

fn pools(tab: BrowserTab, layer: Str) -> Text {
  pegs = buttons(tab)
  shapes(tab, "{layer} circle")
    .map(circle => peg_at(pegs, number(tab, circle, "cx"), number(tab, circle, "cy")))
    .join(" ")
}

const gold = ".territory.side-gold"
const rose = ".territory.side-rose"

// Each peg's distance from the left of the wall, rail by rail.
table places_by_hand(summit: Summit) -> Str {
  :hotel => "140 300 460 620 / 220 380 540 700 / 140 300 460 620"
  :opera => "180 340 500 660 / 100 260 580 740 / 180 340 500 660"
  :lodge => "260 420 580 / 180 340 500 660 / 100 260 420 580 740"
  :ferry => "100 260 420 580 740 / 340 500 / 100 260 420 580 740"
}

fn places(tab: BrowserTab) -> Text {
  pegs = buttons(tab)
  [124.0, 320.0, 516.0]
    .map(y => pegs.filter(it => (it.y - y).abs() < 1.0).map(it => it.x.to_fixed(0)).join(" "))
    .join(" / ")
}

test "every room is drawn to its plan, with a dotted line between neighbors and no others" {
  set_time_limit(120s)
  summit = Summit.all[each(0..Summit.all.size)]
  tab = open_game(Sitting { scene: :summit(summit, 1), rival: none })
  expect tab.attribute(css(".wall svg"), "viewBox") == "0 0 840 630"
  expect places(tab) == places_by_hand(summit)
  expect lines(tab, ".whispers") == pairs_by_hand(summit)
  expect tab.count(css(".territory *")) == 0
}

test "a side's color lies under its coats and joins those that are neighbors, wherever they move" {
  set_time_limit(120s)
  tab = open_classic_hall(pins: [
    "Arvenia", "Hesper", "Galdor", "Jorvia", "Kestany", "Ixmoor", "Calmora", "Elsmark",
  ])
  expect pools(tab, gold) == "0 1 4 7" and lines(tab, gold) == "0-1 0-4 1-4"
  expect pools(tab, rose) == "2 6 9 10" and lines(tab, rose) == "2-6 6-10 9-10"
  swap(tab, "Galdor", "Elsmark")
  swap(tab, "Hesper", "Calmora")
  expect pools(tab, gold) == "0 2 4 6" and lines(tab, gold) == "0-4 2-6"
  expect pools(tab, rose) == "1 7 9 10" and lines(tab, rose) == "9-10"
}

test "the replay takes the colors back too" {
  set_time_limit(120s)
  tab = open_classic_hall(pins: names_on(nearly_won) + ["Galdor"])
  expect lines(tab, gold) == "0-1 1-2 2-3" and lines(tab, rose) == "8-9 9-10"
  tab.type("Replay", "5")
  expect lines(tab, gold) == "2-3" and lines(tab, rose) == "8-9"
}
