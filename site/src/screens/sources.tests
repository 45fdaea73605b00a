// Where a rumor came from, in the chair and on its card.
import test_tabs { BrowserTab, css }
import ../rules/people { Crew }
import ../rules/season { Move }
import ../rules/version { Detail, Version }
import ../rules/weeks { haircut, quiet_weeks, telling_week }
import ../stories/all { helmet, ring, shakes, stories, stowaway, unsent }
import ./helpers { click_through_haircut, open_after }

with test_tabs

fn sentence(id: Size, details: [Detail]) -> Text { stories[id].retold(Version.keeping(details)) }

// The haircut that follows these moves, once the client has said everything.
fn listen_to(client: Crew, moves: List<Move>) -> BrowserTab {
  tab = open_after(moves + [:seat(client)])
  tab.click("Just listen")
  tab
}

// This reads the client's last words, and then ends the haircut.
fn expect_rumor(tab: BrowserTab, words: Str, source: Str) {
  expect tab.texts(css(".talk li")).reversed()[..2]
    == [source, "You didn't get this from me. {words}"]
  tab.click("Your turn to talk")
}

// All that's under a card's heading, from top to bottom. It's empty if there's no such card.
fn card(tab: BrowserTab, title: Str) -> List<Text> {
  at = tab.texts(css(".lead h3")).find_where(it => it == title) else return []
  tab.texts(css(".lead:nth-child({at + 1}) p"))
}

fn wish(id: Size) -> Text { "“{stories[id].wish}”" }

test "a client who had a rumor from its owner says so" {
  tab = listen_to(:kit, quiet_weeks([:kit, :dov, :marit, :kit, :dov, :marit]))
  words = sentence(helmet, [:who, :what, :place])
  expect_rumor(tab, words, "I had it straight from Yuna.")
  noted: List<Text> = [words, "Kit told you in week 7, and had it straight from Yuna."]
  expect card(tab, "Yuna has been having panic attacks") == noted
  tab.reload()
  expect card(tab, "Yuna has been having panic attacks") == noted
}

test "a client names who first told them that version, and not who told them a fuller one" {
  tab = listen_to(:kit, quiet_weeks([:kit, :marit, :noor, :kit, :marit, :noor]))
  words = sentence(shakes, [:who, :what])
  expect_rumor(tab, words, "I had it from Tavi.")
  expect card(tab, "Dov has been hiding a shaking hand")
    == [words, "Kit told you in week 7, and had it from Tavi."]
}

test "a source goes back only one step" {
  tab = listen_to(:dov, quiet_weeks([:dov, :marit, :tavi, :dov, :marit, :tavi]))
  words = sentence(helmet, [:what])
  expect_rumor(tab, words, "I had it from Tavi.")
  expect card(tab, "Someone has been having panic attacks")
    == [words, "Dov told you in week 7, and had it from Tavi."]
  expect card(tab, "Unsent") == [sentence(unsent, Detail.all), wish(unsent)]
}

test "when a sentence gives way to a fuller one, its line goes with it" {
  tab = open_after(quiet_weeks([:tavi, :kit, :dov, :tavi, :kit, :dov, :tavi]))
  expect card(tab, "Someone has been having panic attacks")
    == [sentence(helmet, [:what, :place]), "Tavi told you in week 7, and had it from Kit."]
  click_through_haircut(tab, :kit)
  expect card(tab, "Yuna has been having panic attacks") == [
    sentence(helmet, [:who, :what, :place]),
    "Kit told you in week 8, and had it straight from Yuna.",
  ]
}

test "each sentence has its own line, until the owner confides all of it" {
  tab = open_after(quiet_weeks([:yuna, :kit, :tavi, :noor, :kit, :yuna, :noor, :kit, :yuna]))
  expect card(tab, "Dov can't finish a letter to a daughter") == [
    sentence(unsent, [:who, :what, :place]),
    "Kit told you in week 8, and had it straight from Dov.",
    sentence(unsent, [:who, :what, :why]),
    "Yuna told you in week 9, and had it straight from Dov.",
  ]
  click_through_haircut(tab, :dov)
  expect card(tab, "Unsent") == [sentence(unsent, Detail.all), wish(unsent)]
}

test "a rumor keeps its line beside a guarded confidence that lacks some of it" {
  tab = open_after(
    quiet_weeks([:yuna, :kit, :tavi, :yuna])
      + telling_week(:kit, stowaway, [:what, :why])
      + quiet_weeks([:tavi, :yuna])
      + haircut(:dov)
  )
  expect card(tab, "Unsent") == [
    sentence(unsent, [:who, :what, :why]),
    "Yuna told you in week 7, and had it straight from Dov.",
    sentence(unsent, [:who, :what, :place]),
    wish(unsent),
  ]
}

test "a rumor loses its line when its owner confides that same version" {
  tab = open_after(
    quiet_weeks([:dov, :kit, :noor, :tavi, :kit])
      + telling_week(:yuna, shakes, Detail.all)
      + quiet_weeks([:marit, :kit])
  )
  words = sentence(unsent, [:who, :what, :place])
  expect card(tab, "Dov can't finish a letter to a daughter")
    == [words, "Kit told you in week 8, and had it straight from Dov."]
  click_through_haircut(tab, :dov)
  expect card(tab, "Unsent") == [words, wish(unsent)]
}

test "a card for owning up to a rumor has no such line" {
  tab = open_after(
    quiet_weeks([:marit]) + telling_week(:kit, ring, [:place]) + quiet_weeks([:noor, :marit])
  )
  title = "Yuna has been having panic attacks"
  expect card(tab, title) == [
    sentence(helmet, [:who, :what, :why]),
    "Marit told you in week 4, and had it straight from Yuna.",
  ]
  click_through_haircut(tab, :tavi)
  tab.click(css(".offers [aria-label='{title}']"))
  for label in ["Say why", "Tell Tavi"] { tab.click(label) }

  expect card(tab, title).is_empty()
  expect tab.texts(css(".notebook .amends:last-child p")) == [
    "Yuna has been having panic attacks somewhere aboard for one reason or another.",
    "Yuna has been having panic attacks, week 5. Yuna blamed Marit and Kit.",
  ]
}

test "a nameless rumor that came from its owner doesn't gain the name" {
  tab = listen_to(:dov, quiet_weeks([:yuna, :dov, :marit, :kit, :noor, :dov, :kit, :noor]))
  words = sentence(stowaway, [:what, :place])
  expect_rumor(tab, words, "I had it first hand.")
  expect card(tab, "Someone {stories[stowaway].what.retold}")
    == [words, "Dov told you in week 9, and had it first hand."]
}
