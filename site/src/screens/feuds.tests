// A draft's feud warning follows from what was said in the chair and shown in the reports.
import test_tabs { BrowserTab, css }
import ../rules/lead { Lead, leads }
import ../rules/people { Crew }
import ../rules/playthrough { random_moves, visit_moments }
import ../rules/season { Season }
import ../rules/version { Detail, Version, whole }
import ../rules/weeks { haircut, quiet_weeks, telling_week, week_with }
import ../stories/all { ring, stories, stowaway, unsent }
import ./helpers { open_after, said_in_chair, store_moves }

with test_tabs

test "someone who was given the name three weeks ago still refuses, and the draft warns of it" {
  named = each(whole.blurring(:why), Version { who: true })
  tab = open_after(
    quiet_weeks([:marit])
      + week_with(:dov, [:tell(ring, named)])
      + quiet_weeks([:yuna, :kit])
      + haircut(:dov)
  )
  warning = "Dov isn't speaking to Marit, and won't help, since you've already given the name."
  for label in ["The ring", "Say why", "Say who"] {
    tab.click(label)
    expect tab.texts(css(".feud")) == [warning]
  }

  tab.click("Tell Dov")
  expect tab.texts(css(".panel .event-loss")) == ["Dov could help, but isn't speaking to Marit."]
  expect tab.count(css(".panel .event-help")) == 0 and tab.has_text(css(".notebook"), "The ring")
}

test "a blurred draft doesn't warn of a name that the client had only as a witness" {
  clients: List<Crew> = [:noor, :marit, :kit, :tavi, :yuna, :marit, :kit]
  tab = open_after(quiet_weeks(clients) + haircut(:dov))

  // Dov cut Noor out of the fan himself, and they fell out when his own trouble lapsed.
  tab.click("The cardigan")
  expect tab.texts(css(".feud"))
    == ["Dov isn't speaking to Noor, and won't help if you give the name."]
  tab.click("Say who")
  expect tab.count(css(".feud")) == 0
}

test "there's no warning for a name that you gave, if there's no feud" {
  told = telling_week(:yuna, ring, Detail.all)
  tab = open_after(quiet_weeks([:marit]) + told + quiet_weeks([:dov, :kit]) + haircut(:yuna))
  tab.click("The ring")
  expect tab.is_visible("Tell Yuna") and tab.count(css(".feud")) == 0
}

test "a draft warns of a name that a report showed being passed on, however it's blurred" {
  tab = open_after(
    quiet_weeks([:tavi])
      + telling_week(:dov, stowaway, [:who, :what])
      + quiet_weeks([:marit])
      + telling_week(:tavi, ring, Detail.all)
      + haircut(:dov)
  )
  for label in ["The ring", "Say who"] {
    tab.click(label)
    expect tab.texts(css(".feud"))
      == ["Dov isn't speaking to Marit, and won't help, having already heard the name."]
  }

  tab.click("Tell Dov")
  expect tab.texts(css(".panel .event-loss")).has("Dov could help, but isn't speaking to Marit.")
}

test "a draft warns of a name that was passed on before you knew of the trouble" {
  tab = open_after(
    quiet_weeks([:dov, :kit, :tavi, :dov])
      + telling_week(:yuna, stowaway, Detail.all)
      + quiet_weeks([:tavi, :dov])
      + haircut(:yuna)
  )
  for label in ["Noor has unraveled a cardigan", "Say who"] { tab.click(label) }

  expect tab.texts(css(".feud"))
    == ["Yuna isn't speaking to Noor, and won't help, having already heard the name."]
}

test "a draft has no feud warning while you haven't heard the who" {
  tab = open_after(
    quiet_weeks([:yuna, :noor, :dov, :yuna, :tavi, :marit, :noor, :dov])
      + telling_week(:tavi, unsent, Detail.all)
      + quiet_weeks([:yuna, :noor, :dov, :tavi, :noor])
      + haircut(:dov)
  )
  tab.click("Someone can't read the checklists")
  expect tab.is_visible("Tell Dov") and tab.count(css(".feud")) == 0
  expect tab.texts(css(".panel > .pile")).all(words => not words.contains("Marit"))
  for label in ["Diary", "Week 12: Dov's haircut"] { tab.click(label) }

  expect tab.has_text(css("details[open]"), "Tavi passes on the who and the what to Dov.")
}

fn warning_for(season: Season, id: Int, client: Crew, says_who: Bool) -> List<Text> {
  if not said_in_chair(season, id).any(version => version.who) { return [] }
  reported = season.station.events.filter(event => event.trouble == id).map(it => it.happening)
  start = "{client.label} isn't speaking to {stories[id].owner.label}, and won't help"
  if reported.any(it => it is :told(to, version) and to == client and version.who) {
    return ["{start}, since you've already given the name."]
  }

  if reported.any(it => it is :gossiped(_, to, version) and to == client and version.who) {
    return ["{start}, having already heard the name."]
  }

  if says_who { ["{start} if you give the name."] } else { [] }
}

// This reads the draft with and without the who, and returns what it said.
fn check_draft(tab: BrowserTab, season: Season, lead: Lead, client: Crew) -> List<Text> {
  tab.click(css(".offers button[aria-label=\"{lead.title}\"]"))
  shown = tab.texts(css(".feud"))
  expect shown == warning_for(season, lead.id, client, lead.version.who)
  if lead.version.who {
    tab.click("Say who")
    expect tab.texts(css(".feud")) == warning_for(season, lead.id, client, false)
  }

  shown
}

test "in whole seasons, each draft for a client in a feud has the warning that the reports call for" {
  set_time_limit(120s)
  (first, tab) = (each(0..3) * 10, open_after([]))
  var shown = List<Text>()
  for seed in first..first + 10 {
    visit_moments(random_moves(seed, discretion: 0.3), (season, so_far) => {
      :sharing(visit) = season.stage else return
      foes = season.station.ties.colleagues(visit.client, :broken)
      for lead in leads(season.station).filter(it => foes.has(stories[it.id].owner)) {
        store_moves(tab, so_far)
        shown.append(check_draft(tab, season, lead, visit.client))
      }
    })
  }

  for words in ["if you give", "already given", "already heard"] {
    expect shown.any(it => it.contains(words))
  }
}
