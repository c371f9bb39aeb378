// What a screen reader is told of each coat's neighbors and its label.
import test_tabs { BrowserTab, css }
import ../playing { coat, open_game, open_hall_with_favor, pin, swap, tap }
import ../rules/helpers { pairs_by_hand }
import ../rules/sitting { Sitting }
import ../rules/summit { Summit }

with test_tabs

// All that's said of a coat after its votes, figure, ribbon and mark.
fn surroundings(tab: BrowserTab, name: Str) -> Text {
  tab.name_of(coat(name)).cut_text(". ").1 else ""
}

test "a screen reader names a coat's neighbors, and then its label while a coat is held" {
  tab = open_hall_with_favor()
  expect tab.name_of(coat("Arvenia"))
    == "Arvenia, 19 votes, leverage 9%, undecided. Neighbors: Galdor and Kestany."
  expect surroundings(tab, "Lirrin")
    == "Neighbors: Galdor, Elsmark, Kestany, Hesper, Ixmoor and Jorvia."
  swap(tab, "Lirrin", "Hesper")
  after_swap = "Neighbors: Elsmark, Borduk, Hesper, Calmora, Jorvia and Drevia."
  expect surroundings(tab, "Lirrin") == after_swap
  tap(tab, "Lirrin")
  expect surroundings(tab, "Lirrin") == "{after_swap} Pin."
  expect surroundings(tab, "Hesper").ends_with(" and Jorvia. Not yet.")
  expect surroundings(tab, "Calmora") == "Neighbors: Borduk, Lirrin and Drevia. Swap."
  expect surroundings(tab, "Arvenia") == "Neighbors: Galdor and Kestany."
}

fn names_by_peg(tab: BrowserTab) -> List<Text> {
  List.filled_by(12, peg => tab.name_of(css("#peg-{peg}")).cut(',').0)
}

// wall.tests holds the dotted lines to the same lists of pairs, and the pegs to reading order.
fn expect_speech_to_match_sight(tab: BrowserTab, summit: Summit) {
  (names, pairs) = (names_by_peg(tab), pairs_by_hand(summit).split(' ').list())
  for peg, name in names {
    var joined = List<Text>()
    for other in 0..12 {
      if pairs.has("{min(peg, other)}-{max(peg, other)}") { joined.push(names[other]) }
    }

    heading = if joined.size == 1 { "Neighbor" } else { "Neighbors" }
    label = tab.texts(css("#peg-{peg} .offer")).map(it => " {it}.").join("")
    expect surroundings(tab, name).replace(" and ", ", ")
      == "{heading}: {joined.join(", ")}.{label}"
  }
}

test "in every room, a screen reader gives just the neighbors and labels that are drawn" {
  set_time_limit(120s)
  summit = Summit.all[each(0..Summit.all.size)]
  tab = open_game(Sitting { scene: :summit(summit, 1), rival: none, has_favor: true })
  names = names_by_peg(tab)
  pin(tab, names[7..])
  swap(tab, names[1], names[2])
  expect_speech_to_match_sight(tab, summit)
  for name in names {
    tap(tab, name)
    expect tab.count(css(".offer")) > 0
    expect_speech_to_match_sight(tab, summit)
    tab.press("escape")
  }
}

test "a screen reader gives a poach's label after the coat's mark and neighbors" {
  tab = open_hall_with_favor(pins: ["Calmora", "Borduk", "Arvenia"])
  tap(tab, "Calmora")
  expect tab.name_of(coat("Calmora"))
    == "Calmora, 14 votes, leverage 10%, gold, open to a poach. "
      + "Neighbors: Borduk, Hesper and Drevia. Poach."
}

test "the neighbors follow the replay" {
  tab = open_hall_with_favor()
  swap(tab, "Arvenia", "Kestany")
  pin(tab, ["Arvenia", "Fenwald", "Galdor", "Ixmoor", "Elsmark", "Jorvia", "Borduk"])
  expect surroundings(tab, "Kestany") == "Neighbors: Galdor and Arvenia."
  tab.type("Replay", "0")
  expect surroundings(tab, "Arvenia") == "Neighbors: Galdor and Kestany."
  expect_speech_to_match_sight(tab, :hotel)
}
