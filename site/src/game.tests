import random
import test_tabs { css, open_tab }
import ./rules/playthrough { random_moves }
import ./screens/helpers { open_after, quiet_weeks, ring_for, store_moves }

with test_tabs

const notice = "The saved game couldn't be continued, so this is a new season."

test "a save that can't be continued starts a new season, with a notice until the first move" {
  tab = open_tab("/")
  tab.store(
    :local,
    "season",
    each("not a save", "", "null", `{"moves":[{"seat":"barber"}]}`, `{"moves":["answer"]}`),
  )
  tab.reload()
  expect tab.is_visible(notice) and tab.is_visible("Month 1 · Week 1 of 24")
  tab.reload()
  expect tab.is_visible(notice)
  tab.click("Seat Kit")
  expect tab.is_visible("Kit is in the chair") and not tab.is_visible(notice)
  tab.reload()
  expect tab.is_visible("Kit is in the chair") and not tab.is_visible(notice)
}

test "a saved move that's refused isn't skipped" {
  tab = open_after(quiet_weeks([:marit, :marit, :dov]))
  expect tab.is_visible(notice) and tab.is_visible("Month 1 · Week 1 of 24")
  expect tab.count(css(".lead")) == 0
}

test "a first visit gets no notice" {
  tab = open_tab("/")
  expect not tab.is_visible(notice)
  tab.reload()
  expect not tab.is_visible(notice)
}

test "a save with a move lost, repeated or out of place is played in full, or else not at all" {
  seed = each(0..4)
  var rng = random.new(seed)
  moves = random_moves(seed)[..30].list()
  tab = open_after([])
  first_screen = tab.texts(css("main"))
  for at in 0..moves.size {
    var damaged = copy moves
    match at % 3 {
      0 => damaged.remove(at)
      1 => damaged.insert(at, moves[at])
      else => damaged.swap(at, rng.below(moves.size))
    }

    var played = Season(stories), is_whole = true
    for move in damaged { is_whole = played.play(move) and is_whole }

    store_moves(tab, damaged)
    expect tab.is_visible(notice) == not is_whole
    if is_whole {
      expect tab.has_text(css(".calendar"), "Week {played.week()} of")
    } else {
      expect tab.texts(css("main")) == first_screen
    }
  }
}

test "whichever character of a save is damaged, the same game comes back or the page says not" {
  tab = ring_for(:dov)
  for label in ["Say who", "Say why", "Tell Dov"] { tab.click(label) }

  (text, screen) = (tab.stored(:local, "season") else panic("it was saved"), tab.screen())
  for at in 0..text.size {
    for damaged in ["{text[..at]}", "{text[..at]}x{text[at + 1..]}"] {
      tab.store(:local, "season", damaged)
      expect tab.is_visible(notice) or tab.screen() == screen
    }
  }

  tab.store(:local, "season", text)
  tab.reload()
  expect tab.screen() == screen
}
