// Making amends, as the player sees it.
import test_tabs { BrowserTab, css }
import ../rules/playthrough { whole_season }
import ../rules/season { Move, move_for }
import ../rules/version { Detail, whole }
import ../rules/weeks { haircut, quiet_weeks, season_after, telling_week, week_with }
import ../stories/all { cardigan, examiners, helmet, ring, shakes, small_print, stowaway }
import ../stories/voices { voice_of }
import ./helpers { click_through_haircut, open_after, store_moves }

with test_tabs

// Yuna suspects you and Kit.
const kit_is_blamed =
  quiet_weeks([:yuna, :dov]) + telling_week(:tavi, helmet, [:who, :what, :place])

// Marit knows that it was you.
const you_are_blamed =
  quiet_weeks([:marit]) + telling_week(:kit, ring, Detail.all) + quiet_weeks([:tavi])

pub const dov_has_refused =
  quiet_weeks([:marit]) + telling_week(:dov, ring, [:who, :what, :place]) + quiet_weeks([:yuna])

// These moves, and then the first amends that can be made to the client in the chair.
fn then_amends(moves: List<Move>) -> List<Move> {
  season = season_after(moves)
  open = season.station.amends_for(season.cuts[season.cuts.size - 1].client)
  moves + [move_for(open[0])]
}

test "the report and the diary tell of owning up, and whom it clears" {
  tab = open_after(then_amends(kit_is_blamed + haircut(:yuna)))
  words = "You own up to Yuna for what got back in week 3: the who, the what and the where. That clears Kit."
  expect tab.texts(css(".caption")) == ["Yuna: “{voice_of(:yuna).did_not_know}”"]
  expect tab.texts(css(".panel .shifts li"))
    == ["Yuna trusts you less, and is now guarded", "Yuna and Kit are speaking again"]
  for label in ["Diary", "Week 4: Yuna's haircut"] { tab.click(label) }

  expect tab.texts(css(".event")) == [words, words]
}

test "a client who knew that it was you says so" {
  tab = open_after(then_amends(you_are_blamed + haircut(:marit)))
  expect tab.texts(css(".caption")) == ["Marit: “{voice_of(:marit).knew}”"]
  expect tab.has_text(css(".panel .event"), "Marit knew, but is glad to hear it from you.")
}

test "a client says the words of their branch in the chair" {
  tab = open_after(dov_has_refused + [:seat(:marit)])
  tab.click("Just listen")
  expect tab.texts(css(".talk li")).reversed()[..2]
    == [voice_of(:marit).branch, "Marit asks you to take a few words to Dov."]
}

test "the report and the diary tell of a branch, and then of the second thoughts" {
  tab = open_after(then_amends(dov_has_refused + quiet_weeks([:marit]) + haircut(:dov)))
  expect tab.texts(css(".caption")) == ["Dov: “{voice_of(:dov).moved}”"]
  events = tab.texts(css(".panel .event"))
  expect events[..2] == [
    "You bring Dov a few words from Marit: “{voice_of(:marit).branch}”",
    "Dov is speaking to Marit now, and thinks again.",
  ]
  expect events[2].starts_with("Dov opens the vent") and events[3].contains("you and Noor")
  for label in ["Diary", "Week 5: Dov's haircut"] { tab.click(label) }

  expect tab.texts(css("details[open] .event")) == events
}

test "owning up isn't noted as passing the secret on" {
  moves = quiet_weeks([:yuna, :kit]) + telling_week(:marit, helmet, Detail.all)
  tab = open_after(then_amends(moves + haircut(:yuna)))
  expect tab.texts(css(".told")) == ["You've told Marit."]
}

pub const ends_a_feud =
  "Once they're speaking, either may think again about a trouble that they refused."

test "before you own up, the page shows what the ties will become" {
  tab = open_after(kit_is_blamed + haircut(:yuna))
  expect tab.texts(css(".panel .source")) == ["The helmet, week 3. Yuna blamed you and Kit."]
  expect tab.texts(css(".changes p")) == [
    "Yuna's trust in you will go from 3 to 2: guarded.",
    "Yuna and Kit will go from 1 to 3: civil.",
    ends_a_feud,
  ]
  tab.click("Own up for week 3")
  expect tab.has_text(css(".panel"), "That clears Kit.")
}

test "a feud that won't end isn't said to" {
  moves = quiet_weeks([:yuna, :tavi, :noor, :dov, :yuna, :tavi])
    + week_with(:dov, [:tell(helmet, whole.blurring(:why)), :shrug])
  tab = open_after(moves + haircut(:yuna))
  expect tab.texts(css(".changes p"))[1..] == ["Yuna and Kit will go from 0 to 1: not speaking."]
}

// Yuna is silent, and you have Noor's branch for her.
const yuna_is_silent =
  quiet_weeks([:noor, :yuna]) + telling_week(:marit, helmet, Detail.all) + quiet_weeks([:noor])

test "the page says why a silent client can't be given a branch, and lets you own up" {
  tab = open_after(yuna_is_silent + haircut(:yuna))
  expect tab.is_disabled("Deliver Noor's words") and tab.has_text(css(".panel"), "Yuna is silent")
  expect tab.texts(css(".changes p")) == ["Yuna's trust in you will go from 0 to 2: guarded."]
  tab.click("Own up for week 3")
  expect tab.is_visible("Yuna trusts you more, and is now guarded")
}

test "amends are offered only to the client whom they're for" {
  expect open_after(yuna_is_silent + haircut(:dov)).count(css(".panel .amends")) == 0
}

const cards = css(".notebook .amends h3")

test "a chance to own up has a card and a mark until it's used" {
  tab = open_after(kit_is_blamed)
  expect tab.texts(cards) == ["Own up to Yuna"]
  expect tab.texts(css(".errands:not(:empty)")) == ["You could own up"]
  expect tab.has_text("Seat Yuna", "You could own up")
  click_through_haircut(tab, :yuna)
  for label in ["Own up for week 3", "Next week"] { tab.click(label) }

  tab.reload()
  expect tab.is_visible("Month 2 · Week 5 of 24")
  expect not tab.texts(cards).has("Own up to Yuna") and not tab.has_text("Seat Yuna", "own up")
}

test "a branch is something to tell you, and then has a card and marks whom it's for" {
  tab = open_after(dov_has_refused)
  expect tab.has_text("Seat Marit", "Has something to tell you") and tab.count(cards) == 0
  store_moves(tab, dov_has_refused + quiet_weeks([:marit]))
  expect tab.texts(cards) == ["An olive branch for Dov"]
  expect tab.texts(css(".errands:not(:empty)")) == ["A branch from Marit"]
  expect tab.has_text("Seat Dov", "A branch from Marit")
  click_through_haircut(tab, :dov)
  tab.click("Deliver Marit's words")
  tab.reload()
  expect tab.texts(cards) == ["Own up to Marit"]
}

test "you keep the card for a branch that a silent client wouldn't take" {
  tab = open_after(yuna_is_silent + quiet_weeks([:yuna]))
  expect tab.texts(cards) == ["An olive branch for Yuna", "Own up to Yuna"]
  expect tab.has_text("Seat Yuna", "A branch from Noor · You could own up")
}

test "the cards go once the last haircut is over" {
  moves = whole_season(:blunt)
  expect open_after(moves[..moves.size - 2]).count(cards) > 0
  expect open_after(moves[..moves.size - 1]).count(cards) == 0
}

// You have Noor's branch for Marit, and owning up to Marit would end that feud too.
pub const two_ways_to_end_a_feud = quiet_weeks([:marit, :dov, :noor])
  + telling_week(:tavi, cardigan, [:what, :why])
  + telling_week(:kit, ring, [:who, :place])
  + telling_week(:marit, cardigan, [:who, :what, :place])
  + quiet_weeks([:tavi, :noor])

test "a branch's card goes, undelivered, when owning up ends the same feud" {
  tab = open_after(two_ways_to_end_a_feud + haircut(:marit))
  expect tab.texts(cards).has("An olive branch for Marit")
  tab.click("Own up for week 5")
  expect tab.has_text(css(".panel"), "Marit orders Noor to hand over the wool")
  expect not tab.texts(cards).has("An olive branch for Marit")
}

// Both the notebook and the panel have this card, once.
fn expect_card(tab: BrowserTab, title: Str, sentence: Str, source: Str) {
  for part in [".notebook", ".panel"] {
    titles = tab.texts(css("{part} .amends h3"))
    expect titles.count(it => it == title) == 1
    card = "{part} .amends:nth-child({(titles.find(title) else panic("it's there")) + 1})"
    expect tab.texts(css("{card} > p")) == [sentence, source]
  }
}

test "a card for owning up has the version that came back, without a name that it didn't have" {
  moves = quiet_weeks([:yuna]) + telling_week(:dov, helmet, [:place, :why]) + quiet_weeks([:noor])
  expect_card(
    open_after(moves + haircut(:yuna)),
    "Own up to Yuna",
    "Someone is dreading part of the job in the suit room ever since a helmet filled with water.",
    "The helmet, week 2. Yuna blamed you.",
  )
}

test "a card for owning up to a nameless rumor keeps the name out of its sentence and title" {
  moves = quiet_weeks([:dov])
    + telling_week(:yuna, shakes, [:who, :what])
    + telling_week(:noor, helmet, [:who, :what])
    + telling_week(:dov, helmet, [:place, :why])
    + telling_week(:yuna, stowaway, [:what, :place])
    + quiet_weeks([:noor])
  expect_card(
    open_after(moves + haircut(:tavi)),
    "Own up to Tavi",
    "Someone has a sourdough starter dying behind the galley oven for one reason or another.",
    "Someone has a sourdough starter dying, week 5. Tavi blamed Dov and Kit.",
  )
}

test "you can own up to a silent client even if no tie will change" {
  up_to_week_11 = quiet_weeks([:noor, :dov, :tavi, :kit])
    + telling_week(:dov, cardigan, [:who, :place])
    + quiet_weeks([:noor, :kit, :yuna])
    + telling_week(:tavi, cardigan, [:who, :why])
    + quiet_weeks([:marit])
    + haircut(:noor)
  tab = open_after(
    then_amends(up_to_week_11)
      + [:next_week]
      + telling_week(:yuna, small_print, Detail.all)
      + quiet_weeks([:marit, :kit])
      + telling_week(:dov, examiners, [:who, :what])
      + haircut(:noor)
  )
  expect tab.texts(css(".caption")) == ["Noor isn't talking, but can still hear you."]
  card = ".panel .amends:last-child"
  expect tab.has_text(css("{card} .source"), "week 15")
  expect tab.texts(css("{card} .changes p")) == ["No tie will change."]
  tab.click("Own up for week 15")
  expect tab.has_text(
    css(".panel .event-amends"),
    "You own up to Noor for what got back in week 15",
  )
}
