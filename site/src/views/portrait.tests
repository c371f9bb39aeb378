import test_tabs { css, wait }
import ../playing { open_game, pin, swap }
import ../rules/helpers { arvenia, borduk, calmora, galdor, hesper, lirrin, nearly_won, pinning }
import ../rules/sitting { Sitting, first_visit }

with test_tabs

test "the intern targets leverage and not votes, and says how much the target has" {
  tab = open_game(Sitting { ..first_visit, rival: :intern })
  expect tab.texts(css("q")) == ["It's my first summit. I've brought a spreadsheet!"]
  pin(tab, ["Borduk"])
  wait(1s)
  boast = "Elsmark is mine. It has 9 votes, and could tip 523 coalitions."
  expect tab.texts(css("q")) == [boast]

  // The remark is about the rival's own move, so it outlasts a swap that changes the count.
  swap(tab, "Lirrin", "Galdor")
  expect tab.texts(css("q")) == [boast]
}

test "a beaten rival concedes, and the replay brings back what they said before" {
  tab = open_game(first_visit, moves: pinning(nearly_won + [galdor]))
  expect tab.texts(css("q")) == ["My government notes this result with regret."]
  tab.type("Replay", "2")
  expect tab.texts(css("q")) == ["Fenwald is mine. It has 8 votes, and could tip 125 coalitions."]
}

test "a rival remarks on their swap" {
  tab = open_game(first_visit, moves: [:pin(arvenia), :swap(lirrin, hesper)])
  expect tab.texts(css("q")) == ["Oh dear. Hesper and Lirrin seem to have changed places."]
}

test "a rival remarks on their poach" {
  tab = open_game(first_visit, moves: [:pin(calmora), :pin(borduk), :pin(arvenia), :poach(calmora)])
  expect tab.texts(css("q")) == ["Calmora has seen reason. I suppose that I owe you a favor."]
}
