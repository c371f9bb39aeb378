import test_tabs { BrowserTab, css, open_tab, wait }
import ../rules/delegation { Delegation }
import ../playing { coat, minutes, on_peg, open_classic_hall, prompt, tap }

with test_tabs

const nothing_has_happened = "Gold to move. Pick a coat, to pin it or swap it."

test "dragging a coat onto a neighbor swaps them, and each picture ends up on its new peg" {
  tab = open_classic_hall()
  tab.drag(coat("Lirrin"), coat("Hesper"))
  wait(1s)
  expect on_peg(tab, 6) == "Lirrin, 1 vote, leverage 7%, undecided"
  expect prompt(tab) == "Rose to move. Pick a coat, to pin it or swap it."
  pictures = tab.bounding_boxes(css(".coat"))
  expect pictures[Int(Delegation.lirrin)] == tab.bounding_box(css("#peg-6"))
  expect pictures[Int(Delegation.hesper)] == tab.bounding_box(css("#peg-5"))
}

test "a coat that's dropped too far away goes back" {
  tab = open_classic_hall()
  tab.drag(coat("Arvenia"), each(coat("Drevia"), css("h1")))
  expect prompt(tab) == nothing_has_happened
}

test "a drag that wanders back to its own peg picks the coat out, and doesn't pin it" {
  tab = open_classic_hall()
  tab.point_at(coat("Lirrin"), 20.0, 40.0)
  tab.pointer_down()
  tab.point_at(coat("Lirrin"), 60.0, 60.0)
  expect tab.count(css(".dragged")) == 1
  tab.pointer_up()
  expect prompt(tab) == "Gold to move. Tap Lirrin again to pin it, or a neighbor to swap."
}

test "Escape calls off a drag" {
  tab = open_classic_hall()
  tab.point_at(coat("Lirrin"), 40.0, 40.0)
  tab.pointer_down()
  tab.point_at(coat("Hesper"), 40.0, 40.0)
  tab.press("escape")
  tab.pointer_up()
  expect prompt(tab) == nothing_has_happened
}

test "the keyboard can pin and swap" {
  tab = open_classic_hall()
  tab.focus(coat("Arvenia"))
  for key in ["enter", "enter", "enter", "tab", "enter"] { tab.press(key) }
  expect on_peg(tab, 1) == "Arvenia, 19 votes, leverage 15%, gold"
}

test "a finger that rests on a coat can drag it, and the swap is saved" {
  set_time_limit(120s)
  tab = open_classic_hall()
  tab.finger_down(coat("Lirrin"), 40.0, 40.0)
  wait(1s)
  tab.finger_move(coat("Hesper"), 40.0, 40.0)
  tab.finger_up()
  expect prompt(tab) == "Rose to move. Pick a coat, to pin it or swap it."
  tab.reload()
  expect on_peg(tab, 6) == "Lirrin, 1 vote, leverage 7%, undecided"
}

test "a drag that outlasts a person's turn doesn't move for the rival" {
  set_time_limit(120s)
  tab = open_tab("/")
  tab.point_at(coat("Lirrin"), 40.0, 40.0)
  tab.pointer_down()
  tab.point_at(coat("Hesper"), 40.0, 40.0)
  tap(tab, "Lirrin")
  tab.pointer_up()
  expect prompt(tab) == "The Attaché is counting heads… You pinned Lirrin."
}

test "a drag never swaps a coat that wasn't dragged" {
  set_time_limit(120s)
  tab = open_classic_hall()
  tab.point_at(coat("Lirrin"), 40.0, 40.0)
  tab.pointer_down()
  tab.point_at(coat("Hesper"), 40.0, 40.0)
  tap(tab, "Drevia")
  tab.pointer_up()
  expect on_peg(tab, 11) == "Drevia, 13 votes, leverage 10%, undecided"
  expect prompt(tab) == nothing_has_happened
}

test "a second tap pins, though the finger lingers" {
  set_time_limit(120s)
  tab = open_classic_hall()
  tab.tap(coat("Lirrin"))
  tab.finger_down(coat("Lirrin"), 40.0, 40.0)
  wait(350ms)
  tab.finger_up()
  expect on_peg(tab, 5) == "Lirrin, 1 vote, leverage 7%, gold"
}

type Manner = brisk | lingering | unsteady

fn press(tab: BrowserTab, manner: Manner, name: Str) {
  match manner {
    :brisk => tab.click(coat(name))
    :lingering => {
      tab.finger_down(coat(name), 40.0, 40.0)
      wait(350ms)
      tab.finger_up()
    }
    :unsteady => {
      tab.point_at(coat(name), 40.0, 40.0)
      tab.pointer_down()
      tab.point_at(coat(name), 50.0, 45.0)
      tab.pointer_up()
    }
  }
}

test "a press that stays on its peg is a tap, however slow or unsteady it is" {
  set_time_limit(120s)
  manner = each(Manner.brisk, :lingering, :unsteady)
  tab = open_classic_hall()

  // These pin, swap, change their mind, let go, and try to swap straight back.
  for name in "Lirrin Lirrin Galdor Arvenia Drevia Lirrin Lirrin Galdor Arvenia".split(' ') {
    press(tab, manner, name)
  }

  expect prompt(tab) == "Gold to move. Those two were just swapped, and can't go straight back."
  expect minutes(tab) == ["Gold pinned Lirrin.", "Rose swapped Galdor and Arvenia."]
}

test "a held coat that's dragged off its peg and back isn't pinned" {
  set_time_limit(120s)
  tab = open_classic_hall()
  tab.click(coat("Lirrin"))
  tab.point_at(coat("Lirrin"), 40.0, 40.0)
  tab.pointer_down()
  tab.point_at(coat("Hesper"), 40.0, 40.0)
  tab.point_at(coat("Lirrin"), 40.0, 40.0)
  tab.pointer_up()
  expect prompt(tab) == "Gold to move. Tap Lirrin again to pin it, or a neighbor to swap."
}
