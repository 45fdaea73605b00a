// Ways to open the page partway through a season.
import json
import test_tabs { BrowserTab, open_blank_tab }
import ../game { rules_edition }
import ../rules/people { Crew }
import ../rules/season { Move }

pub fn open_after(moves: List<Move>) -> BrowserTab {
  tab = open_blank_tab()
  store_moves(tab, moves)
  tab.visit("/")
  tab
}

// A page that's open follows this, as it would a move in another tab.
pub fn store_moves(tab: BrowserTab, moves: List<Move>) {
  tab.store(:local, "season", "\{\"edition\":{rules_edition},\"moves\":{json.encode(moves)}}")
}

pub fn quiet_weeks(clients: [Crew]) -> List<Move> {
  clients.flat_map(client => haircut(client) + [:keep_quiet, :next_week])
}

pub fn haircut(client: Crew) -> List<Move> { [:seat(client), :finish_cut] }

// Marit has told the barber about her ring, and it's the barber's turn to talk to the next client.
pub fn ring_for(client: Crew) -> BrowserTab {
  tab = open_after(quiet_weeks([:marit]) + haircut(client))
  tab.click("The ring")
  tab
}
