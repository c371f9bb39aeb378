// What the browser remembers between visits.
import json { Json }
import storage
import ./rules/position { Move }
import ./rules/puzzle { Puzzle }
import ./rules/rival { Rival }
import ./rules/sitting { Sitting, first_visit }
import ./rules/summit { Summit }

pub data SavedGame { sitting: Sitting, moves: List<Move> = [] }
pub SavedGame is Json

data Win { summit: Summit, rival: Rival, moves: Int }
data Honors { wins: List<Win> = [], solved: List<Puzzle> = [] }
Honors is Json

live honors_slot = storage.slot("honors", Honors {})
live game_slot = storage.slot("game", SavedGame { sitting: first_visit })
live tab_slot = storage.slot("tab-game", SavedGame { sitting: first_visit }, area: :tab)

// Each tab keeps its own game through a reload, and a new tab resumes whichever changed last.
pub fn last_game() -> SavedGame { @tab_slot.found else @game_slot.value }

pub fn keep_game(saved: SavedGame) {
  @tab_slot.set(saved)
  @game_slot.set(saved)
}

// The game that a tab opens with is its own, even before it has moved.
task adopt_game { @tab_slot.set(last_game()) }

pub fn quickest_win(summit: Summit, rival: Rival) -> Int? {
  wins = @honors_slot.value.wins.filter(win => win.summit == summit and win.rival == rival)
  wins.map(win => win.moves).min()
}

pub fn keep_win(summit: Summit, rival: Rival, moves: Int) {
  if quickest_win(summit, rival) is some(record) and record <= moves { return }
  @honors_slot.change(it => it.wins.push(Win { summit, rival, moves }))
}

pub fn is_solved(puzzle: Puzzle) -> Bool { @honors_slot.value.solved.has(puzzle) }

pub fn keep_solved(puzzle: Puzzle) {
  if not is_solved(puzzle) { @honors_slot.change(it => it.solved.push(puzzle)) }
}
