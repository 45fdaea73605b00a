// Each lineup is for the words above it.
import test_tabs { BrowserTab, css }
import ../rules/people { Crew, crew }
import ../rules/playthrough { each_version }
import ../rules/season { Move }
import ../rules/story { Story }
import ../rules/version { Detail, whole }
import ../rules/weeks { haircut, quiet_weeks, season_after }
import ../stories/all { stories }
import ../stories/marit { the_ring }
import ../stories/noor { the_examiners }
import ./helpers { open_after, store_moves, version_in }

with test_tabs

test "when Marit asks who is half afraid of a ghost, both lineups clear the witnesses" {
  tab = open_after(quiet_weeks([:kit]) + haircut(:marit))
  for label in ["The knocking", "Say who", "Say what", "Say where", "Tell Marit"] {
    tab.click(label)
  }

  lineup: List<Text> = [
    "You", "could have told", "Yuna", "didn't know why", "Tavi", "didn't know why",
  ]
  expect tab.is_visible("Marit wants to know who")
  expect tab.texts(css(".lineup .name, .lineup .finding")) == lineup + lineup
  expect tab.texts(css(".forecast"))
    == List.filled(2, "Only you could have told. Kit would be sure of it.")
}

// The owner confides a story in its first week, and it's the barber's turn with the next client.
fn just_after(story: Story, client: Crew) -> List<Move> {
  others = crew.filter(member => member != story.owner and member != client)
  earlier = List.filled_by(story.starts - 1, week => others[week % others.size])
  quiet_weeks(earlier + [story.owner]) + haircut(client)
}

// This is for that moment, when only the barber and the story's witnesses know anything.
fn check_lineup(tab: BrowserTab, part: Str, words: Str, story: Story) {
  version = version_in(words, story)
  var known: List<(Person, Version)> = [(:barber, whole)]
  for witness in story.witnesses { known.push((witness.member, witness.knows)) }

  suspects = known.filter(it => it.1.covers(version)).map(it => it.0)
  expect tab.texts(css("{part} .suspect .name")) == suspects.map(it => "{it.label}")

  findings = tab.texts(css("{part} .finding"))
  expect findings.size == known.size
  for at, (_, knows) in known {
    expect (findings[at] == "could have told") == knows.covers(version)
    for detail in Detail.all {
      expect findings[at].contains(detail.label) == (version.has(detail) and not knows.has(detail))
    }
  }

  verdict = tab.texts(css("{part} .forecast"))[0]
  expect verdict.contains("Only you") == (suspects.size == 1)
  for witness in story.witnesses {
    expect verdict.contains(witness.member.label) == suspects.has(witness.member)
  }
}

test "whichever version is drafted, the lineup is for that one" {
  // Between them, these two have a witness who lacks each detail.
  (story, version) = (each(the_ring, the_examiners), each_version())
  tab = open_after(just_after(story, :yuna))
  tab.click(story.title)
  for detail in Detail.all {
    if not version.has(detail) { tab.click("Say {detail.label}") }
  }

  words = tab.texts(css(".words")).join(" ")
  expect version_in(words, story) == version
  check_lineup(tab, ".panel", words, story)
}

test "whatever a client asks about any story, each answer has its own lineup" {
  id = each(0..stories.size)
  (story, tab) = (stories[id], open_after([]))
  var questions = 0
  for remedy in story.remedies {
    for asked in remedy.needs.details() {
      for answered in [remedy.needs, remedy.needs.adding(:why), whole] {
        so_far = answered.blurring(asked)
        moves = just_after(story, remedy.helper) + [:tell(id, so_far)]
        if so_far.is_blank() or season_after(moves).stage is not :asked(_, _) { continue }
        store_moves(tab, moves)
        quotes = tab.texts(css(".panel .prose"))
        expect quotes.map(words => version_in(words, story)) == [answered, so_far]
        for at, words in quotes {
          check_lineup(tab, ".panel > .pile:nth-of-type({at + 1})", words, story)
        }

        questions += 1
      }
    }
  }

  expect questions > 0
}
