import test_tabs { css }
import ../rules/weeks { haircut, quiet_weeks }
import ./helpers { open_after, ring_for }

with test_tabs

test "the calendar turns over once the week's report has been read" {
  tab = open_after(quiet_weeks([:marit, :dov, :kit]) + haircut(:noor) + [:keep_quiet])
  expect tab.is_visible("Month 1 · Week 4 of 24") and tab.count(css(".weeks .is-noor.now")) == 1
  tab.click("Next week")
  expect tab.is_visible("Month 2 · Week 5 of 24")
}

test "starting over asks first, and lasts through a reload" {
  tab = ring_for(:dov)
  tab.click("Start over")
  tab.click("Cancel")
  expect tab.is_visible("Tell Dov")
  tab.click("Start over")
  tab.click("Go back")
  tab.reload()
  expect tab.is_visible("Month 1 · Week 1 of 24") and tab.count(css(".lead")) == 0
}

test "reading the help doesn't lose a half-blurred draft" {
  tab = ring_for(:dov)
  for label in ["Say who", "How to play", "Back to the shop"] { tab.click(label) }

  expect tab.texts(css(".words"))[0] == "Someone"
}

test "muting lasts through a reload" {
  tab = open_after([])
  expect tab.attribute("Mute", "aria-pressed") == "false"
  tab.click("Mute")
  tab.reload()
  expect tab.attribute("Mute", "aria-pressed") == "true"
}

test "the help says what people need to hear, and that they remember a name" {
  tab = open_after([])
  tab.click("How to play")
  expect tab.has_text(css("dialog"), "Until they hear a detail that they need, other than the name")
  expect tab.has_text(css("dialog"), "They remember a name")
}

test "the help explains both ways to make amends, and second thoughts" {
  tab = open_after([])
  tab.click("How to play")
  for words in ["Own up", "carry an olive branch", "Expect second thoughts"] {
    expect tab.has_text(css("dialog"), words)
  }
}

test "the help says that a rumor comes with its source" {
  tab = open_after([])
  tab.click("How to play")
  expect tab.has_text(css("dialog"), "says how they came by it, and its card keeps that")
}
