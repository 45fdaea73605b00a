// The page names a trouble's owner just when the barber has heard the name.
import test_tabs { BrowserTab, css }
import ../rules/lead { leads }
import ../rules/people { Crew }
import ../rules/playthrough { random_moves, visit_moments }
import ../rules/season { Season }
import ../rules/weeks { haircut, quiet_weeks }
import ../stories/all { stories }
import ./helpers { open_after, said_in_chair, store_moves, was_confided }

with test_tabs

test "a nameless rumor's button says Someone, and its card has no portrait" {
  tab = open_after(quiet_weeks([:tavi, :noor, :marit, :tavi, :dov, :noor]) + haircut(:tavi))
  rumor = "Someone has been having panic attacks"
  (button, card) = (".offers [aria-label='{rumor}']", ".lead:nth-child(2)")
  expect tab.texts(css("{button} small")) == ["Someone · 3 weeks left"]
  expect tab.texts(css("{card} .prose")) == ["{rumor} in the suit room for one reason or another."]
  expect tab.count(css("{card} .portrait")) == 0
    and tab.count(css(".lead:first-child .portrait")) == 1
  expect not tab.has_text(css(button), "Yuna") and not tab.has_text(css(card), "Yuna")
}

fn heard_owner(season: Season, id: Int) -> Crew? {
  if said_in_chair(season, id).any(version => version.who) { stories[id].owner } else { none }
}

// A name could show as words, or as a person's portrait or color.
fn expect_no_sign_of(tab: BrowserTab, part: Str, owner: Crew) {
  expect tab.count(css(part)) > 0 and tab.texts(css(part)).all(it => not it.contains(owner.label))
  expect tab.count(css("{part}.is-{owner.name}, {part} .is-{owner.name}")) == 0
  for attribute in ["aria-label", "title", "data-tip"] {
    named = "[{attribute}*='{owner.label}']"
    expect tab.count(css("{part}{named}, {part} {named}")) == 0
  }
}

fn check_cards(tab: BrowserTab, season: Season) {
  for at, lead in leads(season.station) {
    card = ".lead:nth-child({at + 1})"
    if heard_owner(season, lead.id) is some(owner) {
      expect tab.count(css("{card} .portrait .is-{owner.name}")) == 1
    } else {
      expect tab.count(css("{card} .portrait")) == 0
      expect_no_sign_of(tab, card, stories[lead.id].owner)
    }
  }
}

fn check_offers(tab: BrowserTab, season: Season, client: Crew) {
  offers = leads(season.station).filter(lead => stories[lead.id].owner != client)
  expect tab.count(css(".offers button")) == offers.size
  for at, lead in offers {
    (button, owner) = (".offers button:nth-child({at + 1})", heard_owner(season, lead.id))
    expect tab.texts(css("{button} small"))[0].starts_with("{owner?.label else "Someone"} · ")
    if was_confided(season, lead.id) { continue }
    tab.click(css(button))
    expect tab.count(css(".lineup")) == 0
    if owner is none {
      for part in [button, ".panel > .pile"] {
        expect_no_sign_of(tab, part, stories[lead.id].owner)
      }
    }
  }
}

fn has_nameless_rumor(season: Season) -> Bool {
  leads(season.station).any(lead => heard_owner(season, lead.id) is none)
}

test "every card, button and draft has its owner's name just if the barber has heard it" {
  set_time_limit(120s)
  tab = open_after([])
  var visited = 0
  visit_moments(random_moves(each(8, 57, 143)), (season, so_far) => {
    if not has_nameless_rumor(season) { return }
    store_moves(tab, so_far)
    check_cards(tab, season)
    if season.stage is :sharing(visit) { check_offers(tab, season, visit.client) }
    visited += 1
  })

  expect visited > 0
}
