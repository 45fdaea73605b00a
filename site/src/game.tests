import codec
import json
import random
import sha256
import test_tabs { BrowserTab, css, open_tab }
import ./rules/playthrough { random_moves, random_season }
import ./rules/weeks { quiet_weeks }
import ./screens/helpers { click_through_haircut, open_after, ring_for, store_moves }

with test_tabs

const notice = "The saved game couldn't be continued, so this is a new season."

test "a save that can't be continued starts a new season, with a notice until the first move" {
  tab = open_tab("/")
  tab.store(
    :local,
    "season",
    each(
      "not a save",
      "",
      "null",
      "\{\"edition\":{rules_edition}}",
      "\{\"edition\":{rules_edition},\"moves\":[\{\"seat\":\"barber\"}]}",
      "\{\"edition\":{rules_edition},\"moves\":[\"answer\"]}",
    ),
  )
  tab.reload()
  expect tab.is_visible(notice) and tab.is_visible("Month 1 · Week 1 of 24")
  tab.reload()
  expect tab.is_visible(notice)
  tab.click("Seat Kit")
  expect tab.is_visible("Kit is in the chair") and not tab.is_visible(notice)
  tab.reload()
  expect tab.is_visible("Kit is in the chair") and not tab.is_visible(notice)
}

test "a saved move that's refused isn't skipped" {
  tab = open_after(quiet_weeks([:marit, :marit, :dov]))
  expect tab.is_visible(notice) and tab.is_visible("Month 1 · Week 1 of 24")
  expect tab.count(css(".lead")) == 0
}

test "a first visit gets no notice" {
  tab = open_tab("/")
  expect not tab.is_visible(notice)
  tab.reload()
  expect not tab.is_visible(notice)
}

// The page then takes the next save as it would on opening, and far sooner than by a reload.
fn forget_game(tab: BrowserTab) { tab.store(:local, "season", none) }

test "a save with a move lost, repeated or out of place is played in full, or else not at all" {
  set_time_limit(120s)
  seed = each(0..4)
  var rng = random.new(seed)
  moves = random_moves(seed)[..30].list()
  tab = open_after([])
  first_screen = tab.texts(css("main"))
  for at in 0..moves.size {
    var damaged = copy moves
    match at % 3 {
      0 => damaged.remove(at)
      1 => damaged.insert(at, moves[at])
      else => damaged.swap(at, rng.below(moves.size))
    }

    var played = Season(stories), is_whole = true
    for move in damaged { is_whole = played.play(move) and is_whole }

    forget_game(tab)
    store_moves(tab, damaged)
    expect tab.is_visible(notice) == not is_whole
    if is_whole {
      expect tab.has_text(css(".calendar"), "Week {played.week()} of")
    } else {
      expect tab.texts(css("main")) == first_screen
    }
  }
}

test "whichever character of a save is damaged, the same game comes back or the page says not" {
  set_time_limit(120s)
  tab = ring_for(:dov)
  for label in ["Say who", "Say why", "Tell Dov"] { tab.click(label) }

  (text, screen) = (tab.stored(:local, "season") else panic("it was saved"), tab.screen())
  for at in 0..text.size {
    for damaged in ["{text[..at]}", "{text[..at]}x{text[at + 1..]}"] {
      forget_game(tab)
      tab.store(:local, "season", damaged)
      expect tab.is_visible(notice) or tab.screen() == screen
    }
  }

  tab.store(:local, "season", text)
  tab.reload()
  expect tab.screen() == screen
}

test "a save that was made under other rules isn't continued, even if its moves are allowed" {
  edition = each("", `"edition":0,`, "\"edition\":{rules_edition + 1},")
  text = "\{{edition}\"moves\":{json.encode(quiet_weeks([:marit]))}}"
  tab = open_tab("/")
  tab.store(:local, "season", text)
  tab.reload()
  expect tab.is_visible(notice) and tab.is_visible("Month 1 · Week 1 of 24")
  tab.click("Seat Marit")
  expect tab.is_visible("Marit is in the chair") and not tab.is_visible(notice)
  expect tab.stored(:local, "season.unread") == text
}

test "the notice goes with the first move, even if that can't be saved" {
  tab = open_after([:answer])
  tab.set_storage_full(true)
  expect tab.is_visible(notice)
  click_through_haircut(tab, :kit)
  expect tab.is_visible("Anything to tell Kit?") and not tab.is_visible(notice)
}

test "starting over clears the notice, in every tab" {
  (first, second) = (open_after([:answer]), open_tab("/"))
  expect first.is_visible(notice) and second.is_visible(notice)
  for label in ["Start over", "Go back"] { second.click(label) }

  first.reload()
  expect not first.is_visible(notice) and not second.is_visible(notice)
}

test "an open page keeps its game if the save is spoiled, and saves it again at the next move" {
  tab = open_after(quiet_weeks([:marit]))
  tab.store(:local, "season", "not a save", is_heard: each(true, false))
  expect tab.is_visible("Month 1 · Week 2 of 24") and not tab.is_visible(notice)
  tab.click("Seat Kit")
  tab.reload()
  expect tab.is_visible("Month 1 · Week 2 of 24") and tab.is_visible("Kit is in the chair")
}

// An earlier build saved this, without the line breaks. Record it afresh for each new edition.
const saved_season: Str = embed "saved_season.json"

test "a season that was saved under this edition still comes out as it did" {
  tab = open_tab("/")
  tab.store(:local, "season", saved_season.replace("\n", ""))
  tab.reload()
  expect tab.is_visible("Six closed doors")
    and tab.texts(css(".figures b")) == ["5", "3", "1", "9", "0", "0"]
  expect not tab.is_visible(notice)
}

// All that was said in a season, and all that it did to people's ties.
fn course_of(season: Season) -> Text {
  var course = ""
  for id, trouble in season.station.troubles {
    for it in trouble.secret.tellings {
      course.add("{id} {it.week} {it.teller.name} {it.listener.name} {json.encode(it.version)};")
    }
  }

  for report in season.reports {
    for it in report.shifts {
      course.add("{report.week} {it.one.name} {it.other.name} {it.after};")
    }
  }

  course
}

// If this fails, saved games would change too. So raise rules_edition along with the checksum.
test "the rules are still those of their edition" {
  courses = List.filled_by(40, seed => course_of(random_season(seed)))
  expect (rules_edition, codec.hex(sha256.sha256(courses.join("\n")))[..16])
    == (1, "844583ad582c6283")
}

test "the rules for making amends are still those of their edition" {
  courses = List.filled_by(40, seed => course_of(random_season(seed, makes_amends: true)))
  expect (rules_edition, codec.hex(sha256.sha256(courses.join("\n")))[..16])
    == (1, "4a67d2ccfa335a22")
}
