import test_tabs { css }
import ../rules/people { Crew }
import ../rules/weeks { haircut, quiet_weeks }
import ./helpers { open_after, ring_for }

with test_tabs

test "a secret is noted once the haircut is over, and not before" {
  tab = open_after([:seat(:dov)])
  tab.click("Just listen")
  expect tab.count(css(".lead")) == 0
  tab.click("Your turn to talk")
  expect tab.texts(css(".lead small")) == ["7 weeks left"]
  expect tab.texts(css(".lead .prose")) == [
    "Dov has been hiding a shaking hand at the airlock bench after doing two jobs on caffeine pills.",
  ]
}

test "a crew member's card has what they've let slip, and who their friends are" {
  tab = open_after(quiet_weeks([:dov]))
  tab.click("Crew")
  expect tab.texts(css(".about-dov p")) == [
    "Was a ballroom champion.",
    "Goes straight to anyone you name, unless they're feuding.",
    "Friends with Tavi.",
    "Not speaking to Marit.",
  ]
  expect tab.texts(css(".about-kit p"))
    == ["Gossips to a friend, leaving out who.", "Friends with Tavi and Noor."]
}

test "the diary lists the weeks, the latest first" {
  tab = open_after(quiet_weeks([:dov, :kit]))
  tab.click("Diary")
  expect tab.texts(css("summary")) == ["Week 2: Kit's haircut", "Week 1: Dov's haircut"]
  tab.click("Week 1: Dov's haircut")
  expect tab.is_visible("Dov trusts you more")
}

test "the booking screen recalls each client's skills, and who has been told what" {
  tab = ring_for(:yuna)
  tab.click("Tell Yuna")
  tab.click("Next week")
  expect tab.texts(css(".told")) == ["You've told Yuna."]
  expect tab.texts(css(".skills"))[1..3] == ["Engineer", "Doctor · Grew up over a bakery"]
}

test "two versions of a rumor are both kept, and neither's details are called unheard" {
  clients: List<Crew> = [:marit, :yuna, :kit, :marit, :noor, :yuna, :kit, :noor, :yuna, :tavi, :kit]
  tab = open_after(quiet_weeks(clients) + haircut(:marit))

  // Yuna knew why Dov can't finish his letter, and Kit knew where he goes to try.
  expect tab.has_text(css(".notebook"), "after missing a whole childhood")
  expect tab.has_text(css(".notebook"), "in the radio booth")
  tab.click("Dov can't finish a letter to a daughter")
  expect tab.texts(css(".phrase small")) == ["not heard with these"]
  for label in ["Say why", "Say where"] { tab.click(label) }

  expect tab.texts(css(".words"))[2] == "in the radio booth" and tab.is_disabled("Say why")
}

test "Yuna's card doesn't deny what she's doing in the chair" {
  tab = open_after(quiet_weeks([:yuna, :kit, :dov, :yuna, :kit, :tavi]) + [:seat(:yuna)])
  for label in ["Just listen", "Crew"] { tab.click(label) }

  expect tab.has_text(css(".talk"), "You didn't get this from me. Dov can't finish a letter")
  expect tab.texts(css(".about-yuna .muted")) == ["Never gossips to a colleague."]
}

test "a chatty client passes on a trouble in its last week, and its card says so" {
  tab = open_after(quiet_weeks([:noor, :tavi, :kit, :noor, :yuna, :tavi]) + [:seat(:noor)])
  words = "Dov has been hiding a shaking hand at the airlock bench for one reason or another."
  tab.click("Just listen")
  expect tab.texts(css(".talk li")).reversed()[..2]
    == ["I had it straight from Dov.", "You didn't get this from me. {words}"]
  tab.click("Your turn to talk")
  expect tab.texts(css(".lead .prose"))[0] == words
  expect tab.texts(css(".lead small"))[0] == "last chance"
}
