// What the browser remembers between visits.
import json { Json }
import storage
import ./rules/position { Move }
import ./rules/puzzle { Puzzle }
import ./rules/rival { Rival }
import ./rules/sitting { Sitting, first_visit }
import ./rules/summit { Summit }

pub data SavedGame { sitting: Sitting, moves: List<Move> = [] }
pub SavedGame is Json

// Older wins have no `has_favor`, and its default keeps them classic.
data Win { summit: Summit, rival: Rival, moves: Int, has_favor: Bool = false }
data Honors { wins: List<Win> = [], solved: List<Puzzle> = [] }
Honors is Json

live honors_slot = storage.slot("honors", Honors {})
live favor_slot = storage.slot("wants-favor", true)
live game_slot = storage.slot("game", SavedGame { sitting: first_visit })
live tab_slot = storage.slot("tab-game", SavedGame { sitting: first_visit }, area: :tab)

// Each tab keeps its own game through a reload, and a new tab resumes whichever changed last.
pub fn last_game() -> SavedGame { @tab_slot.found else @game_slot.value }

pub fn keep_game(saved: SavedGame) {
  @tab_slot.set(saved)
  @game_slot.set(saved)
}

// The game that a tab opens with is its own, even before it has moved.
task adopt_game { @tab_slot.set(last_game()) }

// The lobby's switch is kept apart from the game, so that a puzzle or an old save doesn't flip it.
pub fn wants_favor() -> Bool { @favor_slot.value }

pub fn keep_wants_favor(is_wanted: Bool) { @favor_slot.set(is_wanted) }

pub fn quickest_win(summit: Summit, rival: Rival, has_favor: Bool) -> Int? {
  wins = @honors_slot.value.wins.filter(
    win => win.summit == summit and win.rival == rival and win.has_favor == has_favor
  )
  wins.map(win => win.moves).min()
}

pub fn keep_win(summit: Summit, rival: Rival, has_favor: Bool, moves: Int) {
  if quickest_win(summit, rival, has_favor) is some(record) and record <= moves { return }
  @honors_slot.change(it => it.wins.push(Win { summit, rival, moves, has_favor }))
}

pub fn is_solved(puzzle: Puzzle) -> Bool { @honors_slot.value.solved.has(puzzle) }

pub fn keep_solved(puzzle: Puzzle) {
  if not is_solved(puzzle) { @honors_slot.change(it => it.solved.push(puzzle)) }
}
