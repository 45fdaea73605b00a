// A haircut is all in view on any screen that's wider than it's tall.
import test_tabs { BrowserTab, css, open_blank_tab, wait }
import ../rules/haircut { head, lock_angles, room_height, room_width }
import ../rules/playthrough { random_moves, visit_moments }
import ../rules/season { Move }
import ../words/script { script }
import ./helpers { store_moves }

with test_tabs

const picture = css(".workspace")
const words = css(".caption span")

// A touch screen, with the page open on it.
data Screen { tab: BrowserTab, width: Int, height: Int }

fn Screen.new(size: (Int, Int)) -> Screen {
  (tab, (width, height)) = (open_blank_tab(), size)
  tab.add_touch_screen()
  tab.resize(width, height)
  tab.set_frame_rate(20)
  tab.visit("/")
  Screen { tab, width, height }
}

fn Screen.set_height(edit self, height: Int) {
  @height = height
  @tab.resize(@width, height)
}

fn Screen.shows(self, target: Str) -> Bool {
  box = @tab.bounding_box(target)
  0.0 <= box.x <= F64(@width) - box.width and 0.0 <= box.y <= F64(@height) - box.height
}

fn Screen.expect_haircut_in_view(self) {
  expect [picture, words, "Snip and catch", "Just listen"].filter(it => not @shows(it)) == []
}

// The point is in the picture's own units.
fn Screen.touch(self, x: F64, y: F64) {
  @tab.finger_down(picture, x, y)
  @tab.finger_up()
}

fn Screen.snip(self, lock: F64) {
  radians = lock.to_radians()
  @touch(head.x + radians.sin() * 108.0, head.y - radians.cos() * 108.0)
}

// The finger goes to where a clipping is drawn, so this also checks that the picture isn't skewed.
fn Screen.catch_a_clipping(self) {
  adrift = @tab.bounding_boxes(css(".clipping circle"))
  room = @tab.bounding_box(css(".workspace > rect:first-of-type"))
  (x, y) = (adrift[0].x + adrift[0].width / 2.0, adrift[0].y + adrift[0].height / 2.0)
  expect 0.0 < x < F64(@width) and 0.0 < y < F64(@height)
  @touch((x - room.x) * room_width / room.width, (y - room.y) * room_height / room.height)
  expect @tab.count(css(".clipping")) < adrift.size
}

test "on a phone held sideways, Marit's haircut can be followed and finished by finger" {
  set_time_limit(120s)
  screen = Screen(each((844, 390), (640, 360), (667, 375), (896, 414), (915, 412)))
  tab = screen.tab
  tab.tap("Seat Marit")
  screen.expect_haircut_in_view()
  tab.reload()
  screen.expect_haircut_in_view()
  expect tab.texts(words) == ["“Regulation length, please. You have eleven minutes.”"]

  for lock in lock_angles { screen.snip(lock) }

  wait(1s)
  while tab.count(css(".clipping")) > 0 {
    screen.catch_a_clipping()
    screen.expect_haircut_in_view()
    expect tab.texts(words) == ["“{tab.texts(css(".talk li:last-child"))[0]}”"]
  }

  expect screen.shows("Your turn to talk")
  tab.tap("Your turn to talk")
  expect tab.is_visible("Anything to tell Marit?")
}

// The moves that lead to the haircut with the longest line, and to the one with the most to read.
fn wordiest_haircuts() -> List<List<Move>> {
  var found = List<(List<Move>, List<Int>)>()
  for seed in 0..20 {
    moves = random_moves(seed, makes_amends: true, discretion: 0.5)
    visit_moments(moves, (season, so_far) => {
      :cutting(visit) = season.stage else return
      found.push((so_far.list(), script(season, visit).map(line => Int(line.text.size))))
    })
  }

  [found.max_by(it => it.1.max() else 0), found.max_by(it => it.1.sum())].filter_map(it => it?.0)
}

test "on any screen that's wider than it's tall, the wordiest haircuts stay in view to the end" {
  set_time_limit(240s)

  // The page's layout changes between 896 and 897.
  (width, haircuts) = (each(640, 740, 896, 897, 1100, 1366, 2560), wordiest_haircuts())
  expect haircuts.size == 2
  var screen = Screen((width, 360))
  for height in [360, 480, 600, width - 1] {
    screen.set_height(height)
    for moves in haircuts {
      store_moves(screen.tab, moves)
      screen.tab.reload()
      screen.expect_haircut_in_view()
      while not screen.tab.is_disabled("Snip and catch") {
        screen.tab.click("Snip and catch")
        screen.expect_haircut_in_view()
      }

      expect screen.shows("Your turn to talk")
      expect not screen.tab.overflows_horizontally(css("html"))
    }
  }
}

// Each of four style sheets has the query for a cramped screen: at most 896 wide, or 576 tall.
test "the columns, masthead, caption and talk all tighten on the same screens" {
  (size, is_cramped) =
    each(((896, 700), true), ((897, 700), false), ((1200, 576), true), ((1200, 577), false))
  tab = Screen(size).tab
  tab.tap("Seat Marit")
  (stage, panel) = (tab.bounding_box(css(".stage")), tab.bounding_box(css(".panel")))

  // The greeting may wrap. A small line is 19.2 pixels tall, and a usual one is 25.1.
  small_lines = tab.bounding_box(css(".talk li")).height / 19.2
  expect [
    panel.x - stage.x - stage.width < 10.0,
    tab.bounding_box(css(".page > header")).height == 48.0,
    tab.bounding_box(css(".caption")).height > 84.0,
    (small_lines - small_lines.round()).abs() < 0.01,
  ] == [is_cramped; 4]
}
