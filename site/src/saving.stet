// What the browser remembers between visits.
import json { Json }
import storage
import ./rules/position { Move }
import ./rules/sitting { Sitting, first_visit }

pub data SavedGame { sitting: Sitting, moves: List<Move> = [] }
pub SavedGame is Json

live game_slot = storage.slot("game", SavedGame { sitting: first_visit })

// Each tab plays its own game, and the next visit resumes whichever moved last.
pub fn last_game() -> SavedGame { @game_slot.value }

pub fn keep_game(saved: SavedGame) { @game_slot.set(saved) }
