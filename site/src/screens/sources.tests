// Where a rumor came from, in the chair and on its card.
import test_tabs { BrowserTab, css }
import ../rules/people { Crew }
import ../rules/season { Move }
import ../rules/version { Detail, Version }
import ../stories/all { stories }
import ./helpers { open_after, quiet_weeks }

with test_tabs

const shakes = 1
const helmet = 2

fn sentence(id: Size, details: [Detail]) -> Text { stories[id].retold(Version.keeping(details)) }

// The haircut that follows these moves, once the client has said everything.
fn listen_to(client: Crew, moves: List<Move>) -> BrowserTab {
  tab = open_after(moves + [:seat(client)])
  tab.click("Just listen")
  tab
}

fn expect_rumor(tab: BrowserTab, words: Str, source: Str) {
  expect tab.texts(css(".talk li")).reversed()[..2]
    == [source, "You didn't get this from me. {words}"]
}

test "a client who had a rumor from its owner says so" {
  tab = listen_to(:kit, quiet_weeks([:kit, :dov, :marit, :kit, :dov, :marit]))
  words = sentence(helmet, [:who, :what, :place])
  expect_rumor(tab, words, "I had it straight from Yuna.")
}

test "a client names who first told them that version, and not who told them a fuller one" {
  tab = listen_to(:kit, quiet_weeks([:kit, :marit, :noor, :kit, :marit, :noor]))
  words = sentence(shakes, [:who, :what])
  expect_rumor(tab, words, "I had it from Tavi.")
}

test "a source goes back only one step" {
  tab = listen_to(:dov, quiet_weeks([:dov, :marit, :tavi, :dov, :marit, :tavi]))
  words = sentence(helmet, [:what])
  expect_rumor(tab, words, "I had it from Tavi.")
}
