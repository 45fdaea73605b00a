// The rules for making amends, each in a short season.
import ../stories/all { stories }
import ./ending { Tally }
import ./people { Crew, Person }
import ./season { Move, Season }
import ./station { Branch, Regret }
import ./version { Detail, Version, whole }

const ring = 0
const helmet = 2
const cardigan = 4

// A whole week, in which the barber makes these moves after the haircut.
fn Season.week_with(edit self, client: Crew, moves: [Move]) {
  for move in [Move.seat(client), :finish_cut] + moves + [:next_week] { expect @play(move) }
}

fn Season.seat(edit self, clients: [Crew]) {
  for client in clients { @week_with(client, [:keep_quiet]) }
}

fn Season.tell_to(edit self, client: Crew, id: Size, details: [Detail]) {
  @week_with(client, [:tell(id, Version.keeping(details))])
}

fn Season.regrets(self, owner: Crew) -> List<Regret> {
  @station.amends()
    .filter_map(it => if it is :own_up(regret) and regret.owner == owner { regret } else { none })
}

fn Season.own_up_to(edit self, client: Crew) {
  [regret] = @regrets(client) else panic("there's just one thing to own up to")
  @week_with(client, [:own_up(regret.id)])
}

fn Season.tie(self, one: Person, other: Person) -> Int { @station.ties.between(one, other) }

fn Season.last_suspects(self, id: Size) -> List<Person>? {
  events = @station.events.filter(event => event.trouble == id)
  events
    .filter_map(it => if it.happening is :came_back(back) { back.suspects } else { none })
    .last()
}

// Yuna suspects the barber and Kit.
fn after_the_helmet() -> Season {
  var season = Season(stories)
  season.seat([:yuna, :dov])
  season.tell_to(:tavi, helmet, [:who, :what, :place])
  season
}

test "owning up clears a colleague, costs a little trust, and can be done once" {
  var season = after_the_helmet()
  expect season.last_suspects(helmet) == [:barber, :kit]
  expect season.tie(:yuna, :kit) == 1 and season.tie(:yuna, :barber) == 3
  used = season.regrets(:yuna)[0].id
  season.own_up_to(:yuna)
  expect season.tie(:yuna, :kit) == 3 and season.tie(:yuna, :barber) == 2
  season.seat([:marit, :noor])
  expect season.play(:seat(:yuna)) and season.play(:finish_cut)
  expect season.regrets(:yuna) == [] and not season.play(:own_up(used))
}

test "you can own up only to a return, to its owner, and once their hair is cut" {
  var season = after_the_helmet()
  id = season.regrets(:yuna)[0].id
  client: Crew = each(:yuna, :kit)
  expect not season.play(:own_up(id))
  expect season.play(:seat(client)) and not season.play(:own_up(id))
  expect season.play(:finish_cut)
  for other in [0, id - 1, id + 1, 999] { expect not season.play(:own_up(other)) }

  expect season.play(:own_up(id)) == (client == :yuna)
}

test "a lone suspect who owns up is trusted more, but not by the friends who were warned" {
  var season = Season(stories)
  season.seat([:marit])
  season.tell_to(:kit, ring, Detail.all)
  season.seat([:tavi])
  expect season.last_suspects(ring) == [:barber] and season.tie(:marit, :barber) == 1
  season.own_up_to(:marit)
  expect [Person.marit, :yuna, :kit].map(it => season.tie(it, :barber)) == [3, 2, 2]
  expect Tally(season.station).exposed == 1
}

test "there's nothing to own up to among three suspects" {
  var season = Season(stories)
  season.seat([:marit])
  season.tell_to(:kit, ring, [:place])
  expect season.last_suspects(ring)?.size == 3 and season.station.amends() == []
}

test "a colleague regains only what the return really cost them" {
  var season = Season(stories)
  season.seat([:yuna, :tavi, :noor, :dov, :yuna, :tavi])
  expect season.tie(:yuna, :kit) == 1 and season.regrets(:yuna) == []
  season.week_with(:dov, [:tell(helmet, whole.blurring(:why)), :shrug])
  expect season.last_suspects(helmet) == [:barber, :kit] and season.tie(:yuna, :kit) == 0
  season.own_up_to(:yuna)
  expect season.tie(:yuna, :kit) == 1
}

test "you needn't have been a suspect, and you're counted as knowing it from then on" {
  var season = Season(stories)
  season.seat([:marit])
  season.tell_to(:kit, ring, [:place])
  season.seat([:noor, :marit])
  expect season.station.troubles[helmet].secret.heard_by(:barber) == [whole.blurring(:place)]
  season.tell_to(:tavi, helmet, [:who, :what])
  expect season.last_suspects(helmet) == [:marit, :kit]
  ties = [Person.marit, :kit, :barber]
  expect ties.map(it => season.tie(:yuna, it)) == [3, 1, 4]
  season.own_up_to(:yuna)
  expect ties.map(it => season.tie(:yuna, it)) == [5, 3, 3]

  secret = season.station.troubles[helmet].secret
  expect secret.belief_about(:barber) == Version.keeping([:who, :what])
  expect not secret.is_confided() and secret.heard_by(:barber) == [whole.blurring(:place)]
}

const from_marit = Branch { from: :marit, to: :dov }
const from_noor = Branch { from: :noor, to: :yuna }

test "a branch comes when there's nothing to confide, and changes nothing until it's delivered" {
  var season = Season(stories)
  season.seat([:marit, :kit, :yuna])
  expect season.station.branches == []
  season.seat([:marit])
  expect season.station.branches == [from_marit] and season.tie(:marit, :dov) == 1
  season.week_with(:dov, [:deliver(:marit)])
  expect season.station.branches == [] and season.tie(:marit, :dov) == 2

  // It took the place of keeping quiet.
  expect season.tie(:dov, :barber) == 3
}

test "a pair has only one branch, whichever of them gave it" {
  var season = Season(stories)
  season.seat([:noor, :yuna, :kit, :noor, :yuna])
  expect season.cuts[4].confidence is none and season.station.branches == [from_noor]
}

test "a branch can be delivered only to the one whom it's for" {
  var season = Season(stories)
  season.seat([:marit, :kit, :yuna, :marit])
  client: Crew = each(:dov, :tavi)
  expect season.play(:seat(client)) and not season.play(:deliver(:marit))
  expect season.play(:finish_cut)
  expect not season.play(:deliver(client)) and not season.play(:deliver(:noor))
  expect season.play(:deliver(:marit)) == (client == :dov)
}

test "a silent client takes no branch, but hears you own up" {
  var season = Season(stories)
  season.seat([:noor, :yuna])
  season.tell_to(:marit, helmet, Detail.all)
  season.seat([:noor])
  expect season.play(:seat(:yuna)) and season.play(:finish_cut)
  expect season.tie(:yuna, :barber) == 0 and not season.play(:deliver(:noor))
  expect season.play(:own_up(season.regrets(:yuna)[0].id))
  expect season.tie(:yuna, :barber) == 2 and season.station.branches == [from_noor]
}

test "a branch is dropped when the pair make up without it" {
  var season = Season(stories)
  season.seat([:marit, :kit, :yuna, :marit])
  season.tell_to(:dov, ring, [:what, :place])
  expect season.tie(:marit, :dov) == 3 and season.station.branches == []
}
