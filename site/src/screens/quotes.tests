// Wherever the page repeats a telling, it has that telling's details and no others.
import test_tabs { BrowserTab, css }
import ../rules/lead { leads }
import ../rules/playthrough { each_version, random_moves, random_season, visit_moments }
import ../rules/season { Season }
import ../rules/station { Event, Happening, Reckoning }
import ../rules/trouble { Trouble }
import ../rules/version { Version }
import ../rules/weeks { haircut, quiet_weeks }
import ../stories/all { ring, stories }
import ../words/narration { narrate }
import ./helpers { open_after, said_in_chair, store_moves, version_in }

with test_tabs

test "whichever version you say, the report and the diary quote that one" {
  version = each_version()
  tab = open_after(quiet_weeks([:marit]) + haircut(:yuna) + [:tell(ring, version)])
  for label in ["Diary", "Week 2: Yuna's haircut"] { tab.click(label) }

  expect tab.texts(css(".event-talk")).map(words => version_in(words, stories[ring]))
    == [version, version]
}

fn details_listed_in(words: Str) -> Version {
  Version {
    who: words.contains("the who"),
    what: words.contains("the what"),
    place: words.contains("the where"),
    why: words.contains("the why"),
  }
}

fn check_event(words: Str, event: Event) {
  match event.happening {
    :told(listener, version) => expect words.starts_with("You tell {listener.label}: ")
      and version_in(words, stories[event.trouble]) == version
    :gossiped(teller, listener, version) => expect words.starts_with(teller.label)
      and words.ends_with("to {listener.label}.")
      and details_listed_in(words) == version
    :came_back(back) => expect words.starts_with("Through {back.bearer.label}")
      and details_listed_in(words) == back.version
    :owned_up(regret) => expect words.starts_with("You own up to {regret.owner.label} ")
      and details_listed_in(words) == regret.back.version
    :helped(_) | :refused(_, _) | :lapsed | :thought_again(_) => {}
  }
}

test "whichever version is passed on or gets back, its sentence has just those details" {
  version = each_version()
  back = Reckoning { bearer: :kit, version, suspects: [:barber], costs: Map() }
  happening: Happening =
    each(:told(:kit, version), :gossiped(:tavi, :kit, version), :came_back(back))
  check_event(narrate(Trouble(stories[ring]), happening), Event {
    week: 1,
    trouble: ring,
    happening,
  })
}

// A report groups the week's events by trouble.
fn check_report(tab: BrowserTab, season: Season) {
  events = season.station.events.filter(event => event.week == season.week())
  grouped = events.sorted_by(event => events.find_where(it => it.trouble == event.trouble) else 0)
  shown = tab.texts(css(".panel .event"))
  expect shown.size == grouped.size
  for at, event in grouped { check_event(shown[at], event) }
}

fn check_cards(tab: BrowserTab, season: Season) {
  for at, lead in leads(season.station) {
    heard = said_in_chair(season, lead.id)
    shown = tab.texts(css(".lead:nth-child({at + 1}) .prose"))
      .map(words => version_in(words, stories[lead.id]))
    expect shown.all(it => heard.has(it)) and heard.all(it => shown.any(kept => kept.covers(it)))
  }
}

test "every report and card in a season has just the details that were passed on" {
  set_time_limit(120s)
  tab = open_after([])
  var visited = 0
  visit_moments(random_moves(each(1, 8)), (season, so_far) => {
    if season.stage is not :review(_) { return }
    store_moves(tab, so_far)
    check_report(tab, season)
    check_cards(tab, season)
    visited += 1
  })

  expect visited == 24
}

test "after landing, each step of each secret's trail is quoted as it was told" {
  tab = open_after(random_moves(1))
  for trouble in random_season(1).station.troubles {
    tab.type(css("select"), "{trouble.story.title} ({trouble.story.owner.label})")
    expect tab.texts(css(".trail q")).map(words => version_in(words, trouble.story))
      == trouble.secret.tellings.map(telling => telling.version)
  }
}
