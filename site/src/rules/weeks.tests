// How every test sets up a season: as a list of moves, joined by `+`. Give the list to
// season_after, or to open_after for a page. The stories' positions are in stories/all.tests.
import ../stories/all { stories }
import ./people { Crew }
import ./season { Move, Season }
import ./station { TroubleId }
import ./version { Detail, Version }

// The start of a week, up to the barber's turn.
pub fn haircut(client: Crew) -> List<Move> { [:seat(client), :finish_cut] }

// A whole week, in which the barber makes these moves after the haircut.
pub fn week_with(client: Crew, moves: List<Move>) -> List<Move> {
  haircut(client) + moves + [:next_week]
}

pub fn quiet_weeks(clients: [Crew]) -> List<Move> {
  clients.flat_map(client => week_with(client, [:keep_quiet]))
}

pub fn telling_week(client: Crew, id: TroubleId, details: [Detail]) -> List<Move> {
  week_with(client, [:tell(id, Version.keeping(details))])
}

pub fn season_after(moves: [Move]) -> Season { Season.replay(stories, moves) }

// Goes on with a season that's under way.
pub fn play_on(edit season: Season, moves: [Move]) {
  for move in moves { expect season.play(move) }
}
