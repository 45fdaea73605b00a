import test_tabs { css, open_tab }
import ../rules/weeks { haircut, quiet_weeks }
import ./helpers { keep_quiet, open_after, ring_for }

with test_tabs

test "a careful telling is reported with its help, its suspects and the feud that it ends" {
  tab = ring_for(:dov)
  for label in ["Say who", "Say why", "Tell Dov"] { tab.click(label) }

  expect tab.is_visible(
    "You tell Dov: “Someone has lost a wedding ring behind the vent in Node Two for one reason or another.”"
  )
  expect tab.has_text(css(".panel .event-help"), "Dov opens the vent")
  expect tab.texts(css(".panel .event-return")) == [
    "Through Dov, it gets back to Marit: the what and the where. The suspects are you, Tavi and Noor, so Marit lets it go.",
  ]
  expect tab.texts(css(".panel .good"))
    == ["Marit trusts you more, and is now chatty", "Marit and Dov are speaking again"]
}

test "a careless telling costs the trust of the owner and her friends" {
  tab = ring_for(:kit)
  tab.click("Tell Kit")
  expect tab.has_text(css(".panel .event-return"), "Only you could have told.")
  tab.click("Next week")
  expect tab.texts(css(".client .trust"))
    == ["guarded", "open", "guarded", "open", "open", "guarded"]
  expect tab.texts(css(".client .state"))[..2]
    == ["Due again in 1 week", "Has something to tell you"]
  expect tab.is_disabled("Seat Kit") and not tab.is_disabled("Seat Dov")
}

test "a shrug leaves the trouble as it was, and an answer solves it" {
  tab = ring_for(:dov)
  for label in ["Say who", "Say where", "Say why", "Tell Dov"] { tab.click(label) }

  (reply, helps) = each(("Shrug", 0), ("Say where", 1))
  tab.click(reply)
  expect tab.is_visible("Later that week") and tab.count(css(".panel .event-help")) == helps
}

test "gossip about a trouble that the barber hasn't heard gives none of it away" {
  tab = open_after(quiet_weeks([:marit, :dov, :kit, :marit]) + haircut(:dov) + [:keep_quiet])
  expect tab.texts(css(".panel h3"))[..3]
    == ["The ring", "The shakes", "Something you weren't told"]
  expect tab.is_visible("Kit passes on the what and the where to Tavi.")
  expect not tab.screen().contains("panic attacks")
}

test "a second tab follows the same game" {
  first = ring_for(:dov)
  second = open_tab("/")
  second.click(keep_quiet)
  expect first.texts(css(".panel .good")) == ["Dov trusts you more"]
}

test "the web draws each friendship, and an arrow each way that the secret went" {
  tab = ring_for(:dov)
  for label in ["Say who", "Say why", "Tell Dov"] { tab.click(label) }

  expect tab.attribute(css(".tie.tie-broken"), "data-pair") == "yuna noor"
  expect tab.count(css(".tie")) == 15 and tab.count(css(".tie.tie-friends")) == 4

  // The barber is at (360, 344), Dov at (130, 161) and Marit at (175, 288).
  expect tab.count(css(".telling")) == 2
  expect tab.count(css(`.telling[d^="M321 329"][d$="153 196"]`)) == 1
  expect tab.count(css(`.telling[d^="M155 194"][d$="174 246"]`)) == 1
}

test "a name alone doesn't show that someone could help, so they don't refuse" {
  tab = ring_for(:dov)
  for label in ["Say what", "Say where", "Say why", "Tell Dov"] { tab.click(label) }

  expect tab.texts(css(".caption")) == ["Dov: “There's no wrench for that.”"]
  expect tab.count(css(".panel .event-loss")) == 0
}

test "a name and one needed detail are enough for a refusal" {
  tab = ring_for(:dov)
  for label in ["Say where", "Say why", "Tell Dov"] { tab.click(label) }

  expect tab.texts(css(".caption")) == ["Dov: “For anyone else aboard, I would.”"]
  expect tab.texts(css(".panel .event-loss")) == ["Dov could help, but isn't speaking to Marit."]
}

test "a client who has heard none of what they need asks nothing" {
  tab = ring_for(:kit)
  for label in ["Say who", "Say where", "Say why", "Tell Kit"] { tab.click(label) }

  expect tab.texts(css(".caption")) == ["Kit: “Oh no. I wish I was the right person for that.”"]
}

test "the report quotes what you said, with nothing added" {
  tab = open_after(quiet_weeks([:dov]) + haircut(:yuna))
  for label in ["The shakes", "Say where", "Say why", "Tell Yuna"] { tab.click(label) }

  expect tab.is_visible(
    "You tell Yuna: “Dov has been hiding a shaking hand somewhere aboard for one reason or another.”"
  )
}

test "a lone suspect who isn't you is named, even for a trouble that you weren't told" {
  tab = open_after(quiet_weeks([:tavi, :noor, :dov, :kit, :tavi]) + haircut(:dov) + [:keep_quiet])
  words = "Through Kit, it gets back to Marit: the who, the what and the where. As far as Marit knows, only Noor could have told."
  expect tab.texts(css(".panel article"))
    .any(it => it.starts_with("Something you weren't told") and it.contains(words))
  expect tab.is_visible(words)
  expect tab.is_visible("Marit and Noor have stopped speaking")
  expect tab.is_visible("Marit and Kit are now friends")
}

test "with nothing to pass on, you keep quiet, and the week is a quiet one" {
  tab = open_after(haircut(:marit))
  expect tab.texts(css(".panel .prose")) == [
    "You have nobody else's troubles to pass on just now. When you hear one, seat a colleague who could help with it.",
  ]
  tab.click(keep_quiet)
  expect tab.texts(css(".caption"))
    == ["You talk about the weather over Chile. Marit notices that you don't gossip."]
  expect tab.texts(css(".panel :is(h3, p, li)"))
    == ["A quiet week. The sun comes up 112 times.", "Marit trusts you more"]
}

test "a draft needs a detail, and one that's too vague to go on changes nothing" {
  tab = ring_for(:dov)
  for label in ["Say who", "Say what", "Say where", "Say why"] { tab.click(label) }

  expect tab.is_visible("That's too vague to be worth saying. Keep at least one detail.")
  expect tab.count(css(".lineup")) == 0
  for label in ["Say what", "Tell Dov"] { tab.click(label) }

  expect tab.is_visible("Dov wants to know where")
  tab.click("Shrug")
  expect tab.texts(css(".caption"))
    == ["Dov: “That might be my sort of thing, but it's much too vague to go on.”"]
  expect tab.texts(css(".panel :is(h3, p, li)")) == [
    "The ring",
    "You tell Dov: “Someone has lost a wedding ring somewhere aboard for one reason or another.”",
  ]
}
