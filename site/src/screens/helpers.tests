// Ways to open the page partway through a season, to play on by its buttons, and to read it back.
import json
import test_tabs { BrowserTab, open_blank_tab }
import ../game { rules_edition }
import ../rules/people { Crew }
import ../rules/season { Move, Season }
import ../rules/story { Story }
import ../rules/version { Version }
import ../rules/weeks { haircut, quiet_weeks }

pub fn open_after(moves: List<Move>) -> BrowserTab {
  tab = open_blank_tab()
  store_moves(tab, moves)
  tab.visit("/")
  tab
}

// A page that's open follows this, as it would a move in another tab.
pub fn store_moves(tab: BrowserTab, moves: List<Move>) {
  tab.store(:local, "season", "\{\"edition\":{rules_edition},\"moves\":{json.encode(moves)}}")
}

// Marit has told the barber about her ring, and it's the barber's turn to talk to the next client.
pub fn ring_for(client: Crew) -> BrowserTab {
  tab = open_after(quiet_weeks([:marit]) + haircut(client))
  tab.click("The ring")
  tab
}

pub const keep_quiet = "Keep quiet, and earn a little trust"

// This goes from "Who's next?" to the barber's turn.
pub fn click_through_haircut(tab: BrowserTab, client: Crew) {
  for label in ["Seat {client.label}", "Just listen", "Your turn to talk"] { tab.click(label) }
}

pub fn click_through_quiet_weeks(tab: BrowserTab, clients: [Crew]) {
  for client in clients {
    click_through_haircut(tab, client)
    for label in [keep_quiet, "Next week"] { tab.click(label) }
  }
}

// This goes by what was said in the chair, and not by the secret's own record.
pub fn said_in_chair(season: Season, id: Int) -> List<Version> {
  accounts = season.cuts.flat_map(cut => [cut.confidence, cut.hearsay].filter_map(it => it))
  accounts.filter(account => account.trouble == id).map(account => account.version)
}

pub fn was_confided(season: Season, id: Int) -> Bool {
  season.cuts.any(cut => cut.confidence?.trouble == id)
}

// The version that a player would take from these words.
pub fn version_in(words: Str, story: Story) -> Version {
  Version {
    who: words.contains(story.owner.label),
    what: words.contains(story.what.retold),
    place: words.contains(story.place.retold),
    why: words.contains(story.why.retold),
  }
}
