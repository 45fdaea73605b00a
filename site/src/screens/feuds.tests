// A draft's feud warning follows from what was said in the chair and shown in the reports.
import test_tabs { BrowserTab, css }
import ../rules/lead { Lead, leads }
import ../rules/people { Crew }
import ../rules/playthrough { random_moves, visit_moments }
import ../rules/season { Season }
import ../stories/all { stories }
import ./helpers { open_after, said_in_chair, store_moves }

with test_tabs

fn warning_for(season: Season, id: Int, client: Crew, says_who: Bool) -> List<Text> {
  if not said_in_chair(season, id).any(version => version.who) { return [] }
  reported = season.station.events.filter(event => event.trouble == id).map(it => it.happening)
  start = "{client.label} isn't speaking to {stories[id].owner.label}, and won't help"
  if reported.any(it => it is :told(to, version) and to == client and version.who) {
    return ["{start}, since you've already given the name."]
  }

  if reported.any(it => it is :gossiped(_, to, version) and to == client and version.who) {
    return ["{start}, having already heard the name."]
  }

  if says_who { ["{start} if you give the name."] } else { [] }
}

// This reads the draft with and without the who, and returns what it said.
fn check_draft(tab: BrowserTab, season: Season, lead: Lead, client: Crew) -> List<Text> {
  tab.click(css(".offers button[aria-label=\"{lead.title}\"]"))
  shown = tab.texts(css(".feud"))
  expect shown == warning_for(season, lead.id, client, lead.version.who)
  if lead.version.who {
    tab.click("Say who")
    expect tab.texts(css(".feud")) == warning_for(season, lead.id, client, false)
  }

  shown
}

test "in whole seasons, each draft for a client in a feud has the warning that the reports call for" {
  set_time_limit(120s)
  (first, tab) = (each(0..3) * 10, open_after([]))
  var shown = List<Text>()
  for seed in first..first + 10 {
    visit_moments(random_moves(seed, discretion: 0.3), (season, so_far) => {
      :sharing(visit) = season.stage else return
      foes = season.station.ties.colleagues(visit.client, :broken)
      for lead in leads(season.station).filter(it => foes.has(stories[it.id].owner)) {
        store_moves(tab, so_far)
        shown.append(check_draft(tab, season, lead, visit.client))
      }
    })
  }

  for words in ["if you give", "already given", "already heard"] {
    expect shown.any(it => it.contains(words))
  }
}
