import ../rules/people { crew }
import ../rules/station { TroubleId }
import ../rules/version { Detail, Version, whole }

fn position_of(story: Story) -> TroubleId { stories.find(story) else panic("it isn't in the game") }

// These are for any test that names a story in a move.
pub const ring = position_of(marit.the_ring)
pub const shakes = position_of(dov.the_shakes)
pub const helmet = position_of(yuna.the_helmet)
pub const stowaway = position_of(tavi.the_stowaway)
pub const cardigan = position_of(noor.the_cardigan)
pub const knocking = position_of(kit.the_knocking)
pub const unsent = position_of(dov.unsent)
pub const small_print = position_of(marit.small_print)
pub const examiners = position_of(noor.the_examiners)
pub const second_opinion = position_of(yuna.second_opinion)

test "a retelling has the words of its sharp details, and of no others" (version: Version) {
  for story in stories {
    for detail in Detail.all {
      expect story.retold(version).contains(story.phrase(detail, whole)) == version.has(detail)
    }
  }
}

expect marit.the_ring.retold(Version.keeping([:what, :place]))
  == "Someone has lost a wedding ring behind the vent in Node Two for one reason or another."

test "every trouble lasts long enough to pass on, and has two colleagues who could help" {
  for story in stories {
    expect story.due - story.starts >= 6
    expect Set.of(story.remedies.map(remedy => remedy.helper)).size == story.remedies.size >= 2
    expect story.remedy_by(story.owner) is none and story.lapse.hurts != story.owner
  }
}

test "no witness already knows enough to help, or knows the whole story" {
  for story in stories {
    for witness in story.witnesses {
      expect witness.member != story.owner and witness.knows != whole
      if story.remedy_by(witness.member) is some(remedy) {
        expect not witness.knows.covers(remedy.needs)
      }
    }
  }
}

test "an owner names just the colleagues who are witnesses" {
  for story in stories {
    named = crew.filter(member => story.who_knows.contains(member.label))
    expect named == story.witnesses.map(witness => witness.member)
  }
}

test "every helper needs something besides the name, or they'd never recognize the trouble" {
  for story in stories {
    expect story.remedies.all(remedy => remedy.is_recognized_in(remedy.needs))
  }
}

test "Noor doesn't find out whose trouble it is, as she may have been told" {
  expect yuna.after_rain.remedy_by(:noor)?.outcome.contains("finds out who") == false
  expect yuna.second_opinion.remedy_by(:noor)?.outcome.contains("asks whose") == false
}

// A test can't judge prose, but these are the usual ways to say that someone didn't know.
const words_of_ignorance = [
  "finds out", "find out", "learns", "discovers", "realizes", "guesses", "wonders", "asks around",
  "asks who", "who it", "whose",
]

test "a helper may have been told more than they need, so no good deed says that they didn't know" {
  outcomes = stories.flat_map(story => story.remedies.map(remedy => remedy.outcome))
  expect outcomes.filter(outcome => words_of_ignorance.any(words => outcome.contains(words))) == []
}
