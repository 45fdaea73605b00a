// What a card for amends says of second thoughts: the refused versions, and their forecasts.
import test_tabs { BrowserTab, css }
import ../rules/playthrough { random_moves, returns_on_second_thoughts, visit_moments }
import ../rules/season { Move, Season, move_for }
import ../rules/station { Amends, Reckoning, Refusal, TroubleId }
import ../rules/version { Detail, Version }
import ../rules/weeks { haircut, play_on, quiet_weeks, telling_week }
import ../stories/all { cardigan, helmet, stories, stowaway, unsent }
import ../words/phrases { names }
import ./amends { dov_has_refused, ends_a_feud, two_ways_to_end_a_feud }
import ./helpers { open_after, said_in_chair, store_moves, version_in }

with test_tabs

test "before you deliver a branch, the page warns of what second thoughts would bring back" {
  tab = open_after(dov_has_refused + quiet_weeks([:marit]) + haircut(:dov))
  expect tab.texts(css(".changes p")) == ["Marit and Dov will go from 1 to 2: civil.", ends_a_feud]
  expect tab.texts(css(".refused .prose"))
    == ["“Marit has lost a wedding ring behind the vent in Node Two for one reason or another.”"]
  expect tab.texts(css(".forecast")) == ["Marit would suspect you and Noor, and cool toward both."]
  tab.click("Deliver Marit's words")
  expect tab.has_text(css(".panel .event-help"), "Dov opens the vent")
}

test "each refused version has its forecast, even if it wasn't enough" {
  moves = quiet_weeks([:noor])
    + telling_week(:yuna, cardigan, [:who, :what])
    + quiet_weeks([:kit, :noor])
    + telling_week(:yuna, cardigan, [:why])
    + quiet_weeks([:dov, :marit])
  tab = open_after(moves + haircut(:yuna))
  expect tab.texts(css(".refused .prose")).map(words => version_in(words, stories[cardigan]))
    == [Version.keeping([:who, :what]), Version { why: true }]
  expect tab.texts(css(".forecast")) == [
    "Noor would suspect you, Dov and Tavi: too many to blame.",
    "Only you could have told. Noor would be sure of it.",
  ]
  tab.click("Deliver Noor's words")
  expect tab.is_visible("Yuna and Noor are speaking again") and tab.count(css(".event-help")) == 0
}

test "a refused version has its forecast if you've heard it, whoever told it to them" {
  moves = quiet_weeks([:tavi])
    + telling_week(:yuna, stowaway, Detail.all)
    + telling_week(:kit, helmet, [:what])
    + telling_week(:noor, helmet, Detail.all)
    + telling_week(:tavi, cardigan, Detail.all)
    + telling_week(:yuna, cardigan, [:what, :place])
  tab = open_after(moves + haircut(:noor))
  expect tab.texts(css(".refused .prose")) == [
    "“Someone has unraveled a cardigan in the greenhouse fan for one reason or another.”",
    "“Noor has unraveled a cardigan somewhere aboard and is too ashamed to admit borrowing it.”",
  ]
  expect tab.texts(css(".refused:has(.lineup) .forecast")) == [
    "Noor would suspect you and Dov, and cool toward both.",
    "Only you could have told. Noor would be sure of it.",
  ]
  expect not tab.screen().contains("haven't heard in full")
  tab.click("Deliver Yuna's words")
  expect tab.has_text(css(".panel .event-return"), "Only you could have told.")
}

fn unheard_line(helper: Str) -> Text {
  "{helper} refused something that you haven't heard in full. If it gets back, you can't tell who'll be blamed."
}

test "a refused version that you haven't heard gets a warning, and nothing more" {
  moves = quiet_weeks([:kit, :marit, :noor, :tavi])
    + telling_week(:marit, cardigan, [:who, :what, :place])
    + quiet_weeks([:yuna])
  tab = open_after(moves + haircut(:dov))
  expect tab.texts(css(".refused")) == [unheard_line("Marit")]
  expect tab.count(css(".lineup")) == 0 and not tab.screen().contains("The shakes")
  tab.click("Deliver Marit's words")
  expect tab.is_visible("Marit and Dov are speaking again") and tab.count(css(".event-help")) == 0
}

test "a card with both kinds of refusal has the one that you've heard first" {
  moves = quiet_weeks([:marit, :kit, :yuna, :tavi, :marit, :yuna, :tavi, :kit])
    + telling_week(:marit, stowaway, [:why])
    + quiet_weeks([:yuna])
    + telling_week(:tavi, unsent, [:why])
    + telling_week(:marit, unsent, [:who, :what])
    + quiet_weeks([:yuna])
  tab = open_after(moves + haircut(:dov))
  expect tab.texts(css(".panel .amends:has(.refused) .source")) == ["From Marit."]
  expect tab.texts(css("div.refused > *, p.refused")) == [
    "Marit refused this. If it gets back",
    "“Dov can't finish a letter to a daughter somewhere aboard for one reason or another.”",
    "You have this at second hand. Its owner will suspect others, and not you, unless they confide in you before it gets back, or you own up to it.",
    "Marit refused something that you haven't heard in full. If it gets back, you can't tell who'll be blamed.",
  ]
  expect tab.count(css(".lineup")) == 0
}

test "when either move would end a feud, each card has the refused versions" {
  tab = open_after(two_ways_to_end_a_feud + haircut(:marit))

  // Marit also refused what you told Tavi, once Kit passed it on.
  forecasts: List<Text> = [
    "Noor would suspect you and Dov, and cool toward both.",
    "Only you could have told. Noor would be sure of it.",
  ]
  expect tab.texts(css(".forecast")) == forecasts + forecasts
}

test "a choice with a lineup fits a small phone" {
  tab = open_after(dov_has_refused + quiet_weeks([:marit]) + haircut(:dov))
  tab.resize(340, 700)
  expect not tab.overflows_horizontally(css("html"))
}

// This goes by the ties, the reports and the rules in README.md.
fn could_be_thought_over(season: Season, amends: Amends) -> List<Refusal> {
  station = season.station
  station.events.filter_map(event => {
    :refused(helper, version) = event.happening else return none
    owner = stories[event.trouble].owner
    warmth = station.ties.between(helper, owner)
    ends_feud = warmth <= 1 and match amends {
      :deliver(branch) => branch.is_between(helper, owner)
      :own_up(it) => (it.owner == owner and warmth + it.back.cost_to(helper) >= 2)
        or (it.owner == helper and warmth + it.back.cost_to(owner) >= 2)
    }

    is_open = station.troubles[event.trouble].is_open(station.week)
    if ends_feud and is_open { Refusal { trouble: event.trouble, helper, version } } else { none }
  })
}

fn has_heard(season: Season, id: Int, version: Version) -> Bool {
  said_in_chair(season, id).any(heard => heard.covers(version))
}

// The card has each version that the barber has heard, a line for the rest, and nothing else.
fn expect_each_refusal(tab: BrowserTab, card: Str, season: Season, amends: Amends) {
  var sentences = List<Text>(), lines = List<Text>()
  for it in could_be_thought_over(season, amends) {
    sentence = "“{stories[it.trouble].retold(it.version)}”"
    line = unheard_line(it.helper.label)
    if has_heard(season, it.trouble, it.version) {
      if not sentences.has(sentence) { sentences.push(sentence) }
    } else if not lines.has(line) {
      lines.push(line)
    }
  }

  shown = tab.texts(css("{card} .refused"))
  expect tab.texts(css("{card} .refused .prose")) == sentences
  expect shown[sentences.size..] == lines

  // A refused version comes straight back, if it comes at all.
  expect shown.all(words => not words.contains("blurred"))
}

// The returns that making these amends really brings, each with its trouble.
fn returns_from(season: Season, amends: Amends) -> List<(TroubleId, Reckoning)> {
  var after = copy season
  play_on(edit after, [move_for(amends)])
  returns_on_second_thoughts(after.station.events[season.station.events.size..])
}

fn expect_no_surprise(tab: BrowserTab, card: Str, season: Season, amends: Amends) {
  shown = tab.texts(css("{card} .refused"))
  for (id, back) in returns_from(season, amends) {
    if not has_heard(season, id, back.version) {
      expect shown.has(unheard_line(back.bearer.label))
      continue
    }

    [words] = shown.filter(it => it.contains(stories[id].retold(back.version))) else {
      panic("the version that came back should be on the card once")
    }

    if words.contains("second hand") {
      expect words.contains("will suspect you") == back.suspects.has(:barber)
    } else {
      suspects = names(back.suspects)
      expect ["Only {suspects} could", "suspect {suspects},", "suspect {suspects}:"].any(
        it => words.contains(it)
      )
    }
  }
}

// Checks each card that has refusals to go with it, and returns how many there were.
fn check_cards(tab: BrowserTab, moves: [Move]) -> Int {
  var visited = 0
  visit_moments(moves, (season, so_far) => {
    :sharing(visit) = season.stage else return
    for place, amends in season.station.amends_for(visit.client) {
      if not season.station.can_make(amends) { continue }
      if could_be_thought_over(season, amends).is_empty() { continue }
      store_moves(tab, so_far)
      card = ".panel .amends:nth-child({place + 1})"
      expect_each_refusal(tab, card, season, amends)
      expect_no_surprise(tab, card, season, amends)
      visited += 1
    }
  })

  visited
}

// A barber who never makes amends is offered them for longer, while gossip brings more refusals.
test "a card warns of all that second thoughts could bring back, and has nothing unheard" {
  set_time_limit(120s)
  (first, makes_amends) = each((0, false), (100, false), (200, false), (0, true))
  tab = open_after([])
  var checked = 0
  for seed in first..first + 100 {
    checked += check_cards(tab, random_moves(seed, makes_amends: makes_amends))
  }

  expect checked > 0
}
