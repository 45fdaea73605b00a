import test_tabs { BrowserTab, css }
import ../rules/playthrough { random_moves, random_season, visit_moments }
import ../rules/season { Season }
import ../rules/station { Happening }
import ../rules/weeks { haircut, quiet_weeks, season_after }
import ../stories/all { stories }
import ./helpers { open_after, said_in_chair, store_moves, was_confided }

with test_tabs

const unheard = "Something you weren't told"

// Between them, these seasons have every kind of event befall a trouble that the barber hasn't
// heard.
const seeds = [0, 108]

fn heading_for(season: Season, id: Int) -> Text {
  story = stories[id]
  if was_confided(season, id) { return story.title }
  version = said_in_chair(season, id).max_by(it => it.details().size) else return unheard
  who: Text = if version.who { story.owner.label } else { "Someone" }
  "{who} {if version.what { story.what.retold } else { story.vague }}"
}

fn headings(season: Season, week: Int) -> List<Text> {
  var ids = List<Int>()
  for event in season.station.events {
    if event.week == week and not ids.has(event.trouble) { ids.push(event.trouble) }
  }

  ids.map(id => heading_for(season, id))
}

fn expect_nothing_unheard(tab: BrowserTab, season: Season) {
  screen = tab.screen()
  for id, story in stories {
    heard = said_in_chair(season, id)
    expect was_confided(season, id) or not screen.contains(story.title)
    expect heard.any(it => it.what) or not screen.contains(story.what.retold)
    expect heard.any(it => it.why) or not screen.contains(story.why.retold)
  }
}

test "a trouble that the barber never heard has no title in the week that it lapses" {
  tab = open_after(
    quiet_weeks([:marit, :yuna, :kit, :marit, :yuna, :kit]) + haircut(:marit) + [:keep_quiet]
  )
  expect tab.texts(css(".panel article:has(.event-loss) h3")) == [unheard]
  expect tab.has_text(css(".panel .event-loss"), "Dov's hand slips on a valve")
}

test "no screen before landing has a title, a what or a why that the barber hasn't heard" {
  set_time_limit(120s)
  moves = random_moves(seeds[each(0..seeds.size)])
  tab = open_after([])
  visit_moments(moves[..moves.size - 1], (season, so_far) => {
    store_moves(tab, so_far)
    expect_nothing_unheard(tab, season)
    if season.stage is :review(report) {
      expect tab.texts(css(".panel h3")) == headings(season, report.week)
    }
  })

  last = season_after(moves)
  tab.click("Diary")
  for report in last.reports {
    tab.click("Week {report.week}: {report.client.label}'s haircut")
    expect tab.texts(css("details[open] h3")) == headings(last, report.week)
    expect_nothing_unheard(tab, last)
  }
}

test "those seasons do have unheard troubles spread, get help, come back, be refused and lapse" {
  var missed = List<Happening>()
  for seed in seeds {
    season = random_season(seed)
    for event in season.station.events {
      if said_in_chair(season, event.trouble).is_empty() { missed.push(event.happening) }
    }
  }

  expect missed.any(it => it is :gossiped(_, _, _)) and missed.any(it => it is :helped(_))
  expect missed.any(it => it is :came_back(_)) and missed.any(it => it is :refused(_, _))
  expect missed.has(:lapsed)
}

test "making amends shows no title, what or why that the barber hasn't heard" {
  set_time_limit(120s)
  moves = random_moves(each(17, 150), makes_amends: true)
  tab = open_after([])
  visit_moments(moves[..moves.size - 1], (season, so_far) => {
    store_moves(tab, so_far)
    expect_nothing_unheard(tab, season)
    expect tab.count(css(".notebook .amends")) == season.station.amends().size
      or season.reports.size == 24
  })

  expect season_after(moves).station.events.count(it => it.happening is :thought_again(_)) >= 3
}
