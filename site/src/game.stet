// The game that's being played. Only its moves are stored, and the rest follows from them.
import json { Json }
import storage
import ./rules/season { Move, Season }
import ./stories/all { stories }

// Raise this whenever a change to the rules or the stories could make the same moves end
// differently.
pub const rules_edition = 1

// Saves from before there were editions read as 0.
data Save { edition: Int = 0, moves: List<Move> = [] }
Save is Json

const no_save = Save {}

// This is none unless the game would come back just as it was saved.
fn read_save(text: Str) -> Save? {
  claim if result is some(saved) {
    saved.edition == rules_edition and json.encode(saved) == text
  }

  claim if result is some(saved) { Season.replay(moves: saved.moves) returned _ }

  found = try json.try_decode<Save>(text)

  // Decoding alone would skip a field whose name was damaged, and use its default.
  if found.edition != rules_edition or json.encode(found) != text { return none }
  _ = Season.replay(stories, found.moves) catch _ { return none }
  found
}

live save = storage.slot("season", no_save, from_text: read_save)

// The slot stays unreadable until a save succeeds, even while it holds a game that's being played.
pub live is_save_lost = @save.is_unreadable and @save.value == no_save

pub live season = Season.replay(stories, @save.value.moves) catch _ {
  panic("a save has only allowed moves")
}

pub live station = @season.station

pub fn play(move: Move) {
  var trial = copy @season
  if not trial.play(move) { return }

  // If another tab has moved meanwhile, this move was chosen for a game that no longer exists.
  seen = copy @save.value.moves
  @save.change(it => if it.moves == seen {
    it = Save { edition: rules_edition, moves: seen + [move] }
  })

  Window.scroll("html", 0, 0)
}

pub fn start_over() { @save.set(Save { edition: rules_edition }) }
