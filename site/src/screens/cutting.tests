import test_tabs { BrowserTab, css, wait }
import ../sound { Speaker }
import ./helpers { open_after }

data QuietSpeaker {}

QuietSpeaker is Speaker {
  fn play(self, _frequency: F64, _seconds: F64, _delay: F64) {}
}

with test_tabs, Speaker = QuietSpeaker {}

// A snip is two clicks, and a chime is one long note.
fn snips() -> Int {
  Speaker.play.calls.count(call => call.args.seconds < 1.0) / 2
}

fn chimes() -> Int { Speaker.play.calls.count(call => call.args.seconds >= 1.0) }

test "the pointer snips as it cuts, and chimes as it catches" {
  tab = open_after([:seat(:marit)])
  tab.point_at(css(".workspace"), 360.0, 104.0)
  tab.pointer_down()
  tab.pointer_up()
  expect (snips(), chimes()) == (1, 0)
  wait(2s)
  for x in 240..520 by 30 { tab.point_at(css(".workspace"), F64(x), 120.0) }

  expect (snips(), chimes()) == (1, 2)
}

test "a haircut by the buttons snips and chimes" {
  tab = open_after([:seat(:marit)])
  for _ in 0..2 { tab.click("Snip and catch") }

  expect (snips(), chimes()) == (2, 1)
  tab.click("Just listen")
  expect (snips(), chimes()) == (2, 2)
}

// How many locks are left, and how many clippings have been caught.
fn progress(tab: BrowserTab) -> (Int, Int) {
  locks = tab.count(css(".workspace .lock"))
  (locks, total_clippings - 2 * locks - tab.count(css(".clipping")))
}

test "at any point in a haircut, a button sounds just what it does, unless the shop is muted" {
  (presses, last, is_muted) = (each(0..8), each("Snip and catch", "Just listen"), each(false, true))
  tab = open_after([:seat(:marit)])
  if is_muted { tab.click("Mute") }
  for label in List.filled(presses, "Snip and catch") + [last] {
    (locks, caught) = progress(tab)
    heard = (snips(), chimes())
    tab.click(label)
    (locks_now, caught_now) = progress(tab)
    should_snip = not is_muted and locks_now < locks and label != "Just listen"
    should_chime = not is_muted and caught_now > caught
    expect snips() - heard.0 == if should_snip { 1 } else { 0 }
    expect chimes() - heard.1 == if should_chime { 1 } else { 0 }
  }
}
