import test_tabs { css, open_tab, wait }
import ./rules/playthrough { whole_season }
import ./screens/helpers { click_through_haircut, open_after, ring_for }

with test_tabs

test "at launch, all six are due a haircut and have something to tell" {
  tab = open_tab("/")
  expect tab.texts(css(".client .name")) == ["Marit", "Dov", "Yuna", "Tavi", "Noor", "Kit"]
  expect tab.texts(css(".client .state")) == List.filled(6, "Has something to tell you")
  expect tab.count(css(".client .lit")) == 18
}

const shop = css(".workspace")

test "a client talks as their clippings are snipped and chased" {
  tab = open_tab("/")
  tab.click("Seat Marit")
  tab.point_at(shop, 360.0, 104.0)
  tab.pointer_down()
  tab.pointer_up()
  expect tab.count(css(".workspace .lock")) == 6 and tab.count(css(".clipping")) == 2
  expect tab.texts(css(".talk li")) == ["Regulation length, please. You have eleven minutes."]
  wait(2s)
  expect tab.texts(css(".hint")) == ["Chase the clippings · 0 of 14 caught"]
  for x in 240..520 by 30 { tab.point_at(shop, F64(x), 120.0) }

  expect tab.texts(css(".hint")) == ["Tap the hair to snip · 2 of 14 caught"]
  expect tab.count(css(".clipping")) == 0 and tab.count(css(".talk li")) == 2
}

test "the haircut can be done by its buttons, and has to be finished" {
  tab = open_tab("/")
  tab.click("Seat Marit")
  for _ in 0..4 { tab.click("Snip and catch") }

  expect tab.count(css(".talk li")) == 4 and not tab.is_visible("Your turn to talk")
  tab.click("Just listen")
  expect tab.count(css(".talk li")) == 7 and tab.is_visible("Your turn to talk")
  expect tab.texts(css(".tone-secret"))[0] == "Don't stop cutting. I've lost my wedding ring."
}

test "a reload in the middle of a haircut keeps the client in the chair" {
  tab = open_tab("/")
  tab.click("Seat Kit")
  tab.click("Snip and catch")
  tab.reload()
  expect tab.is_visible("Kit is in the chair") and tab.count(css(".workspace .lock")) == 7
}

test "a crew member can be seated from the picture" {
  tab = open_tab("/")
  tab.click(css(".waiting-tavi .suit"))
  expect tab.is_visible("Tavi is in the chair")
}

test "a finger snips too, and catches nothing once it has been lifted" {
  tab = open_after([:seat(:dov)])
  tab.resize(390, 800)
  tab.finger_down(shop, 360.0, 104.0)
  tab.finger_up()
  wait(3s)
  expect tab.count(css(".clipping")) == 2 and tab.count(css(".hand")) == 0
}

test "a double click makes one move" {
  tab = ring_for(:kit)
  tab.double_click("Tell Kit")
  expect tab.is_visible("Later that week")
  tab.double_click("Next week")
  expect tab.is_visible("Who's next?") and tab.bounding_box("Seat Dov").width > 0.0
}

test "the game goes on when it can't be saved" {
  tab = open_tab("/")
  tab.set_storage_full(true)
  click_through_haircut(tab, :kit)
  expect tab.is_visible("Anything to tell Kit?")
}

test "every screen fits a small phone" {
  set_time_limit(120s)
  moves = whole_season(:tactful)
  tab = open_after(moves[..each(24, 25, 26, 27, 96)])
  tab.resize(340, 700)
  expect not tab.overflows_horizontally(css("html"))
}

test "clicking at random breaks nothing" {
  set_time_limit(120s)
  ring_for(:dov).run_random_steps(200)
}
