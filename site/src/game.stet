// The game that's being played. Only its moves are stored, and the rest follows from them.
import json { Json }
import storage
import ./rules/season { Move, Season }
import ./stories/all { stories }

data Save { moves: List<Move> = [] }
Save is Json

live save = storage.slot("season", Save {})

pub live season = Season.replay(stories, @save.value.moves)
pub live station = @season.station

pub fn play(move: Move) {
  var trial = copy @season
  if not trial.play(move) { return }

  // If another tab has moved meanwhile, this move was chosen for a game that no longer exists.
  seen = copy @save.value.moves
  @save.change(it => if it.moves == seen { it.moves.push(move) })
  Window.scroll("html", 0, 0)
}

pub fn start_over() { @save.set(Save {}) }
