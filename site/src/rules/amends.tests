// The rules for making amends, each in a short season: owning up, branches, second thoughts, and
// then the outlook.
import ../stories/all { cardigan, helmet, ring, stories }
import ./ending { Tally }
import ./people { Crew, Person }
import ./playthrough { random_moves, returns_on_second_thoughts, visit_moments }
import ./season { Report, Season }
import ./station { Branch, Regret, Station }
import ./story { Remedy, Story, Witness }
import ./version { Detail, Version, whole }
import ./weeks { haircut, play_on, quiet_weeks, season_after, telling_week, week_with }

fn Season.regrets(self, owner: Crew) -> List<Regret> {
  @station.amends()
    .filter_map(it => if it is :own_up(regret) and regret.owner == owner { regret } else { none })
}

fn Season.own_up_to(edit self, client: Crew) {
  [regret] = @regrets(client) else panic("there's just one thing to own up to")
  play_on(edit self, week_with(client, [:own_up(regret.id)]))
}

fn Season.tie(self, one: Person, other: Person) -> Int { @station.ties.between(one, other) }

fn Season.last_suspects(self, id: Size) -> List<Person>? {
  events = @station.events.filter(event => event.trouble == id)
  events
    .filter_map(it => if it.happening is :came_back(back) { back.suspects } else { none })
    .last()
}

// Yuna suspects the barber and Kit.
fn after_the_helmet() -> Season {
  season_after(quiet_weeks([:yuna, :dov]) + telling_week(:tavi, helmet, [:who, :what, :place]))
}

test "owning up clears a colleague, costs a little trust, and can be done once" {
  var season = after_the_helmet()
  expect season.last_suspects(helmet) == [:barber, :kit]
  expect season.tie(:yuna, :kit) == 1 and season.tie(:yuna, :barber) == 3
  used = season.regrets(:yuna)[0].id
  season.own_up_to(:yuna)
  expect season.tie(:yuna, :kit) == 3 and season.tie(:yuna, :barber) == 2
  play_on(edit season, quiet_weeks([:marit, :noor]) + haircut(:yuna))
  expect season.regrets(:yuna) == [] and not season.play(:own_up(used))
}

test "you can own up only to a return, to its owner, and once their hair is cut" {
  var season = after_the_helmet()
  id = season.regrets(:yuna)[0].id
  client: Crew = each(:yuna, :kit)
  expect not season.play(:own_up(id))
  expect season.play(:seat(client)) and not season.play(:own_up(id))
  expect season.play(:finish_cut)
  for other in [0, id - 1, id + 1, 999] { expect not season.play(:own_up(other)) }

  expect season.play(:own_up(id)) == (client == :yuna)
}

test "a lone suspect who owns up is trusted more, but not by the friends who were warned" {
  var season = season_after(
    quiet_weeks([:marit]) + telling_week(:kit, ring, Detail.all) + quiet_weeks([:tavi])
  )
  expect season.last_suspects(ring) == [:barber] and season.tie(:marit, :barber) == 1
  season.own_up_to(:marit)
  expect [Person.marit, :yuna, :kit].map(it => season.tie(it, :barber)) == [3, 2, 2]
  expect Tally(season.station).exposed == 1
}

test "there's nothing to own up to among three suspects" {
  season = season_after(quiet_weeks([:marit]) + telling_week(:kit, ring, [:place]))
  expect season.last_suspects(ring)?.size == 3 and season.station.amends() == []
}

test "a colleague regains only what the return really cost them" {
  var season = season_after(quiet_weeks([:yuna, :tavi, :noor, :dov, :yuna, :tavi]))
  expect season.tie(:yuna, :kit) == 1 and season.regrets(:yuna) == []
  play_on(edit season, week_with(:dov, [:tell(helmet, whole.blurring(:why)), :shrug]))
  expect season.last_suspects(helmet) == [:barber, :kit] and season.tie(:yuna, :kit) == 0
  season.own_up_to(:yuna)
  expect season.tie(:yuna, :kit) == 1
}

test "you needn't have been a suspect, and you're counted as knowing it from then on" {
  var season = season_after(
    quiet_weeks([:marit]) + telling_week(:kit, ring, [:place]) + quiet_weeks([:noor, :marit])
  )
  expect season.station.troubles[helmet].secret.heard_by(:barber) == [whole.blurring(:place)]
  play_on(edit season, telling_week(:tavi, helmet, [:who, :what]))
  expect season.last_suspects(helmet) == [:marit, :kit]
  ties = [Person.marit, :kit, :barber]
  expect ties.map(it => season.tie(:yuna, it)) == [3, 1, 4]
  season.own_up_to(:yuna)
  expect ties.map(it => season.tie(:yuna, it)) == [5, 3, 3]

  secret = season.station.troubles[helmet].secret
  expect secret.belief_about(:barber) == Version.keeping([:who, :what])
  expect not secret.is_confided() and secret.heard_by(:barber) == [whole.blurring(:place)]
}

const from_marit = Branch { from: :marit, to: :dov }
const from_noor = Branch { from: :noor, to: :yuna }

test "a branch comes when there's nothing to confide, and changes nothing until it's delivered" {
  var season = season_after(quiet_weeks([:marit, :kit, :yuna]))
  expect season.station.branches == []
  play_on(edit season, quiet_weeks([:marit]))
  expect season.station.branches == [from_marit] and season.tie(:marit, :dov) == 1
  play_on(edit season, week_with(:dov, [:deliver(:marit)]))
  expect season.station.branches == [] and season.tie(:marit, :dov) == 2

  // It took the place of keeping quiet.
  expect season.tie(:dov, :barber) == 3
}

test "a pair has only one branch, whichever of them gave it" {
  season = season_after(quiet_weeks([:noor, :yuna, :kit, :noor, :yuna]))
  expect season.cuts[4].confidence is none and season.station.branches == [from_noor]
}

test "a branch can be delivered only to the one whom it's for" {
  var season = season_after(quiet_weeks([:marit, :kit, :yuna, :marit]))
  client: Crew = each(:dov, :tavi)
  expect season.play(:seat(client)) and not season.play(:deliver(:marit))
  expect season.play(:finish_cut)
  expect not season.play(:deliver(client)) and not season.play(:deliver(:noor))
  expect season.play(:deliver(:marit)) == (client == :dov)
}

test "a silent client takes no branch, but hears you own up" {
  var season = season_after(
    quiet_weeks([:noor, :yuna])
      + telling_week(:marit, helmet, Detail.all)
      + quiet_weeks([:noor])
      + haircut(:yuna)
  )
  expect season.tie(:yuna, :barber) == 0 and not season.play(:deliver(:noor))
  expect season.play(:own_up(season.regrets(:yuna)[0].id))
  expect season.tie(:yuna, :barber) == 2 and season.station.branches == [from_noor]
}

test "a branch is dropped when the pair make up without it" {
  season = season_after(
    quiet_weeks([:marit, :kit, :yuna, :marit]) + telling_week(:dov, ring, [:what, :place])
  )
  expect season.tie(:marit, :dov) == 3 and season.station.branches == []
}

fn Season.helper(self, id: Size) -> Crew? { @station.troubles[id].secret.help?.helper }

test "a branch brings second thoughts, and the refused version comes back as usual" {
  season = season_after(
    quiet_weeks([:marit])
      + telling_week(:dov, ring, [:who, :what, :place])
      + quiet_weeks([:yuna, :marit])
      + week_with(:dov, [:deliver(:marit)])
  )
  expect season.cuts[4].branch is none and season.helper(ring) == :dov
  expect [Person.dov, :noor, :barber].map(it => season.tie(:marit, it)) == [4, 1, 4]
  expect season.regrets(:marit).map(it => it.back.suspects) == [[:barber, :noor]]
}

test "two refused versions aren't spliced, and you may tell them again" {
  var season = season_after(
    quiet_weeks([:noor])
      + telling_week(:yuna, cardigan, [:who, :what])
      + quiet_weeks([:kit, :noor])
      + telling_week(:yuna, cardigan, [:why])
  )
  expect season.station.events.count(it => it.happening is :refused(:yuna, _)) == 2
  play_on(edit season, quiet_weeks([:dov, :marit]) + week_with(:yuna, [:deliver(:noor)]))
  expect season.tie(:noor, :yuna) == 2 and season.helper(cardigan) is none
  play_on(edit season, quiet_weeks([:dov, :marit]) + telling_week(:yuna, cardigan, [:what, :why]))
  expect season.helper(cardigan) == :yuna
}

test "owning up can end a feud too, and the client may be the one who thinks again" {
  var season = season_after(
    quiet_weeks([:marit, :dov, :noor])
      + telling_week(:tavi, cardigan, [:what, :why])
      + telling_week(:kit, ring, [:who, :place])
  )
  expect season.tie(:marit, :noor) <= 1
  play_on(
    edit season,
    telling_week(:marit, cardigan, [:who, :what, :place]) + quiet_weeks([:tavi, :noor]),
  )
  expect season.helper(cardigan) is none
  expect season.station.branches.has(Branch { from: :noor, to: :marit })
  season.own_up_to(:marit)
  expect season.helper(cardigan) == :marit and season.last_suspects(cardigan) == [:barber, :dov]
  expect season.tie(:marit, :noor) == 5 and season.station.branches.all(it => it.from != :noor)
}

// A trouble that lasts eight weeks. Its witnesses know all but the why.
fn story_of(owner: Crew, witnesses: [Crew], helpers: [Crew]) -> Story {
  Story {
    ..stories[ring],
    owner,
    witnesses: witnesses.map(member => Witness(member, [:who, :what, :place])),
    remedies: helpers.map(member => Remedy(member, [:what, :place], "It's solved.")),
  }
}

test "the earliest version that was enough comes back, in time for a trouble's last week" {
  var station = Station([story_of(:marit, [], [:dov])])
  station.hear(0, :marit, whole)
  for version in [whole.blurring(:place), whole.blurring(:why), whole] {
    station.tell(0, :dov, version)
  }

  weeks = each(7, 8)
  station.take_branch(from_marit)
  for _ in 0..weeks { station.pass_week() }

  station.make_amends(:deliver(from_marit))
  expect station.troubles[0].secret.help?.version
    == if weeks == 7 { some(whole.blurring(:why)) } else { none }
}

test "troubles are taken in order, until the blame for one starts the feud again" {
  witnesses: List<Crew> = each([:dov], [:dov, :yuna])
  var station = Station([story_of(:marit, witnesses, [:dov]), story_of(:marit, [:dov], [:dov])])
  for _ in 0..5 { station.pass_week() }

  station.take_branch(from_marit)
  station.make_amends(:deliver(from_marit))
  expect station.troubles.map(it => it.secret.help is not none) == [true, witnesses.size == 2]
}

test "a feud that ends in another way brings no second thoughts, then or at later amends" {
  var station = Station(List.filled(2, story_of(:marit, [], [:dov])))
  for id in 0..2 { station.hear(id, :marit, whole) }

  station.tell(0, :dov, whole)
  station.tell(1, :dov, whole.blurring(:who))
  station.pass_week()
  expect station.ties.between(:marit, :dov) == 3 and station.amends().size == 1
  station.make_amends(station.amends()[0])
  expect station.troubles[0].secret.help is none
}

test "when owning up ends two feuds, the colleague who refused first is the one who helps" {
  var station =
    Station([story_of(:yuna, [:tavi, :kit], [:dov]), story_of(:yuna, [], [:tavi, :kit])])
  station.hear(0, :kit, whole.blurring(:why))
  station.hear(1, :yuna, whole)
  station.tell(0, :dov, whole.blurring(:why))
  helpers: List<Crew> = each([:tavi, :kit], [:kit, :tavi])
  for helper in helpers { station.tell(1, helper, whole) }

  station.make_amends(station.amends()[0])
  expect station.troubles[1].secret.help?.helper == helpers[0]
}

test "the outlook for owning up counts you as knowing that version already" {
  rumor = whole.blurring(:why)
  var station = Station([story_of(:yuna, [:marit, :kit], [:kit])])
  station.hear(0, :marit, rumor)
  station.tell(0, :dov, rumor)
  station.tell(0, :kit, rumor)
  outlook = station.outlook(station.amends()[0]) else panic("you can own up to anyone")
  expect outlook.heard.keys() == [(0, rumor)] and outlook.heard.values() == [[:kit]]
  expect outlook.station.troubles[0].secret.suspects(rumor) == [:barber, :marit, :dov, :kit]
}

test "the outlook has a version that you never told just if you've heard all of it at once" {
  // Dov refuses what he saw for himself, which is all but the why.
  seen = whole.blurring(:why)
  (heard, is_shown) = each<(List<Version>, Bool)>(
    ([whole], true),
    ([seen], true),
    ([whole.blurring(:who), whole.blurring(:place)], false),
    ([], false),
  )
  var station = Station([story_of(:marit, [:dov], [:dov])])
  for version in heard { station.hear(0, :marit, version) }

  for _ in 0..5 { station.pass_week() }

  station.take_branch(from_marit)
  outlook = station.outlook(:deliver(from_marit)) else panic("Dov isn't silent")
  if is_shown {
    expect outlook.heard.keys() == [(0, seen)] and outlook.heard.values() == [[:dov]]
    expect outlook.unheard == []
  } else {
    expect outlook.heard.is_empty() and outlook.unheard == [:dov]
  }

  station.make_amends(:deliver(from_marit))
  expect station.troubles[0].secret.help?.helper == :dov
}

test "each person who refused what you haven't heard is in the outlook once" {
  var station = Station([
    story_of(:dov, [:marit], [:marit]),
    story_of(:marit, [:dov], [:dov]),
    story_of(:dov, [:marit], [:marit]),
  ])
  for _ in 0..5 { station.pass_week() }

  station.take_branch(from_marit)
  expect station.outlook(:deliver(from_marit))?.unheard == [:marit, :dov]
}

test "a version is in the outlook once, however often it was refused, and by however many" {
  part = whole.blurring(:why)
  var station =
    Station([story_of(:yuna, [:tavi, :kit], [:dov]), story_of(:yuna, [], [:tavi, :kit])])
  station.hear(0, :kit, part)
  station.hear(1, :yuna, whole)
  station.tell(0, :dov, part)
  tellings: List<(Crew, Version)> = [(:kit, whole), (:kit, part), (:tavi, whole), (:kit, whole)]
  for (helper, version) in tellings { station.tell(1, helper, version) }

  outlook = station.outlook(station.amends()[0]) else panic("you can own up to anyone")
  expect outlook.heard.keys() == [(1, whole), (1, part)]
  expect outlook.heard.values() == [[:kit, :tavi], [:kit]]
}

test "second thoughts bring just the suspects that were foreseen" {
  var latest = Station(stories)
  visit_moments(random_moves(each(0..100), makes_amends: true), (season, _) => {
    before = replace(edit latest, season.station)
    :review(Report { turn: :make_amends(amends), .. }) = season.stage else return
    outlook = before.outlook(amends) else panic("the move was allowed")
    for (id, back) in returns_on_second_thoughts(season.station.events[before.events.size..]) {
      was_heard = before.troubles[id].secret.can_retell(:barber, back.version)
      expect if was_heard {
        outlook.heard.get((id, back.version))?.has(back.bearer) == true
      } else {
        outlook.unheard.has(back.bearer)
      }

      expect outlook.station.troubles[id].secret.suspects(back.version) == back.suspects
    }
  })
}
