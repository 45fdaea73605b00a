// The haircut, by pointer, finger and buttons. Its layout is tested in cutting_layout.tests.
import test_tabs { BrowserTab, css, open_tab, wait }
import ../sound { Speaker }
import ./helpers { open_after }

with test_tabs

const picture = css(".workspace")

test "a client talks as their clippings are snipped and chased" {
  tab = open_tab("/")
  tab.click("Seat Marit")
  tab.point_at(picture, 360.0, 104.0)
  tab.pointer_down()
  tab.pointer_up()
  expect tab.count(css(".workspace .lock")) == 6 and tab.count(css(".clipping")) == 2
  expect tab.texts(css(".talk li")) == ["Regulation length, please. You have eleven minutes."]
  wait(2s)
  expect tab.texts(css(".hint")) == ["Chase the clippings · 0 of 14 caught"]
  for x in 240..520 by 30 { tab.point_at(picture, F64(x), 120.0) }

  expect tab.texts(css(".hint")) == ["Tap the hair to snip · 2 of 14 caught"]
  expect tab.count(css(".clipping")) == 0 and tab.count(css(".talk li")) == 2
}

test "the haircut can be done by its buttons, and has to be finished" {
  tab = open_tab("/")
  tab.click("Seat Marit")
  for _ in 0..4 { tab.click("Snip and catch") }

  expect tab.count(css(".talk li")) == 4 and not tab.is_visible("Your turn to talk")
  tab.click("Just listen")
  expect tab.count(css(".talk li")) == 7 and tab.is_visible("Your turn to talk")
  expect tab.texts(css(".tone-secret"))[0] == "Don't stop cutting. I've lost my wedding ring."
}

test "a reload in the middle of a haircut keeps the client in the chair" {
  tab = open_tab("/")
  tab.click("Seat Kit")
  tab.click("Snip and catch")
  tab.reload()
  expect tab.is_visible("Kit is in the chair") and tab.count(css(".workspace .lock")) == 7
}

test "a finger snips too, and catches nothing once it has been lifted" {
  tab = open_after([:seat(:dov)])
  tab.resize(390, 800)
  tab.finger_down(picture, 360.0, 104.0)
  tab.finger_up()
  wait(3s)
  expect tab.count(css(".clipping")) == 2 and tab.count(css(".hand")) == 0
}

// The tests above play through the browser's own speaker. Those below count the notes instead.
data QuietSpeaker {}

QuietSpeaker is Speaker {
  fn play(self, _frequency: F64, _seconds: F64, _delay: F64) {}
}

// A snip is two clicks, and a chime is one long note.
fn snips() -> Int {
  Speaker.play.calls.count(call => call.args.seconds < 1.0) / 2
}

fn chimes() -> Int { Speaker.play.calls.count(call => call.args.seconds >= 1.0) }

test "the pointer snips as it cuts, and chimes as it catches" with Speaker = QuietSpeaker {} {
  tab = open_after([:seat(:marit)])
  tab.point_at(picture, 360.0, 104.0)
  tab.pointer_down()
  tab.pointer_up()
  expect (snips(), chimes()) == (1, 0)
  wait(2s)
  for x in 240..520 by 30 { tab.point_at(picture, F64(x), 120.0) }

  expect (snips(), chimes()) == (1, 2)
}

test "a haircut by the buttons snips and chimes" with Speaker = QuietSpeaker {} {
  tab = open_after([:seat(:marit)])
  for _ in 0..2 { tab.click("Snip and catch") }

  expect (snips(), chimes()) == (2, 1)
  tab.click("Just listen")
  expect (snips(), chimes()) == (2, 2)
}

// How many locks are left, and how many clippings have been caught.
fn progress(tab: BrowserTab) -> (Int, Int) {
  locks = tab.count(css(".workspace .lock"))
  (locks, total_clippings - 2 * locks - tab.count(css(".clipping")))
}

test "a button always sounds just what it does, unless it's muted" with Speaker = QuietSpeaker {} {
  (presses, last, is_muted) = (each(0..8), each("Snip and catch", "Just listen"), each(false, true))
  tab = open_after([:seat(:marit)])
  if is_muted { tab.click("Mute") }
  for label in List.filled(presses, "Snip and catch") + [last] {
    (locks, caught) = progress(tab)
    heard = (snips(), chimes())
    tab.click(label)
    (locks_now, caught_now) = progress(tab)
    should_snip = not is_muted and locks_now < locks and label != "Just listen"
    should_chime = not is_muted and caught_now > caught
    expect snips() - heard.0 == if should_snip { 1 } else { 0 }
    expect chimes() - heard.1 == if should_chime { 1 } else { 0 }
  }
}
