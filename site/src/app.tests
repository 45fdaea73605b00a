import test_tabs { css, open_tab }
import ./rules/playthrough { whole_season }
import ./screens/helpers { click_through_haircut, keep_quiet, open_after, ring_for }

with test_tabs

test "at launch, all six are due a haircut and have something to tell" {
  tab = open_tab("/")
  expect tab.texts(css(".client .name")) == ["Marit", "Dov", "Yuna", "Tavi", "Noor", "Kit"]
  expect tab.texts(css(".client .state")) == List.filled(6, "Has something to tell you")
  expect tab.count(css(".client .lit")) == 18
}

test "the first two weeks go as README.md shows them" {
  tab = open_tab("/")
  expect tab.is_visible("Who's next?")
  for label in ["Seat Marit", "Snip and catch", "Just listen"] { tab.click(label) }

  expect tab.is_visible("Don't stop cutting. I've lost my wedding ring.")
  for label in ["Your turn to talk", keep_quiet] { tab.click(label) }

  expect tab.is_visible("Marit trusts you more")
  tab.click("Next week")
  click_through_haircut(tab, :dov)
  tab.click("The ring")
  warnings = css(".feud, .forecast")
  expect tab.texts(warnings) == [
    "Dov isn't speaking to Marit, and won't help if you give the name.",
    "Only you could have told. Marit would be sure of it.",
  ]
  for detail in ["who", "why"] { tab.click(css(".kind", text: detail)) }

  expect tab.texts(warnings) == ["Marit would suspect you, Tavi and Noor: too many to blame."]
  tab.click("Tell Dov")
  expect tab.has_text(
    css(".panel .event-talk"),
    "Someone has lost a wedding ring behind the vent in Node Two for one reason or another.",
  )
  expect tab.has_text(css(".panel .event-help"), "Dov opens the vent")
  expect tab.count(css(".panel .shifts .bad")) == 0
  expect tab.texts(css(".panel .shifts li")).last() == "Marit and Dov are speaking again"
}

test "a crew member can be seated from the picture" {
  tab = open_tab("/")
  tab.click(css(".waiting-tavi .suit"))
  expect tab.is_visible("Tavi is in the chair")
}

test "a double click makes one move" {
  tab = ring_for(:kit)
  tab.double_click("Tell Kit")
  expect tab.is_visible("Later that week")
  tab.double_click("Next week")
  expect tab.is_visible("Who's next?") and tab.bounding_box("Seat Dov").width > 0.0
}

test "the game goes on when it can't be saved" {
  tab = open_tab("/")
  tab.set_storage_full(true)
  click_through_haircut(tab, :kit)
  expect tab.is_visible("Anything to tell Kit?")
}

test "every screen fits a small phone" {
  set_time_limit(120s)
  moves = whole_season(:tactful)
  tab = open_after(moves[..each(24, 25, 26, 27, 96)])
  tab.resize(340, 700)
  expect not tab.overflows_horizontally(css("html"))
}

test "clicking at random breaks nothing" {
  set_time_limit(120s)
  ring_for(:dov).run_random_steps(200)
}
