// Whole seasons, played by three kinds of barber and at random.
import random
import ../stories/all { stories }
import ./people { Crew, Person, crew }
import ./season { Move, Season, move_for }
import ./station { Station, TroubleId }
import ./version { Detail, Version }
import ./visit { Visit }

pub type Manner = mute | blunt | tactful

// A telling that would get this client to help, and that suits the barber's manner.
fn useful_move(season: Season, client: Crew, manner: Manner) -> Move? {
  if manner == :mute { return none }
  station = season.station
  for id, trouble in station.troubles {
    remedy = trouble.story.remedy_by(client) else continue
    heard = trouble.secret.heard_by(:barber).last() else continue
    version = if manner == :blunt { heard } else { remedy.needs }
    if manner == :tactful and trouble.secret.suspects(version).size < 2 { continue }
    would_help = trouble.reaction(client, version, station.ties) == :will_help
    if would_help and station.can_tell(id, client, version) { return :tell(id, version) }
  }

  none
}

fn promise_of(season: Season, member: Crew, manner: Manner) -> (Int, Int) {
  has_news = Visit(season.station, member).confidence is not none
  can_help = useful_move(season, member, manner) is not none
  cuts: Int = season.cuts.count(cut => cut.client == member)
  ([has_news, can_help].count(it => it), -cuts)
}

pub fn whole_season(manner: Manner) -> List<Move> {
  var season = Season(stories), moves = List<Move>()
  loop {
    move: Move = match season.stage {
      :booking => {
        ready = crew.filter(member => season.weeks_to_regrow(member) == 0)
        :seat(
          ready.max_by(member => promise_of(season, member, manner)) else panic("nobody is due")
        )
      }
      :cutting(_) => :finish_cut
      :sharing(visit) => useful_move(season, visit.client, manner) else :keep_quiet
      :asked(_, _) => :shrug
      :review(_) => :next_week
      :landed => return moves
    }

    expect season.play(move)
    moves.push(move)
  }
}

test "tact helps more people than bluntness or silence, and only bluntness quiets the chair" {
  seasons = Manner.all.map(manner => Season.replay(stories, whole_season(manner)))
  expect seasons.map(season => season.cuts.size) == [24, 24, 24]
  expect seasons.map(season => season.station.troubles.count(it => it.secret.help is not none))
    == [1, 12, 15]
  expect seasons.map(season => season.cuts.any(cut => cut.mood == :silent)) == [false, true, false]
}

// A test that calls this runs once for each of the fifteen versions that can be told.
pub fn each_version() -> Version {
  bits = each(1..16)
  Version.keeping(Detail.all.filter(detail => (bits >> Int(detail)) & 1 == 1))
}

// Second thoughts are rare by chance alone, so this also has tellings that would be refused.
fn moves_toward_amends(station: Station, client: Crew) -> List<Move> {
  var moves = List<Move>()
  for id, trouble in station.troubles {
    heard = trouble.secret.heard_by(:barber).last() else continue
    is_news = station.can_tell(id, client, heard) and not trouble.secret.can_retell(client, heard)
    if is_news and trouble.reaction(client, heard, station.ties) == :refuses {
      moves.push(:tell(id, heard))
    }
  }

  if not moves.is_empty() { return moves }
  station.amends_for(client).map(move_for)
}

pub fn random_season(seed: Int, makes_amends: Bool = false) -> Season {
  Season.replay(stories, random_moves(seed, makes_amends: makes_amends))
}

// Only a barber who often keeps quiet has chatty clients, and hears many rumors.
pub fn random_moves(seed: Int, makes_amends: Bool = false, discretion: F64 = 0.04) -> List<Move> {
  var rng = random.new(seed), season = Season(stories), moves = List<Move>()
  while season.stage != :landed {
    version = Version {
      who: rng.chance(0.6),
      what: rng.chance(0.7),
      place: rng.chance(0.5),
      why: rng.chance(0.2),
    }

    move: Move = match season.stage {
      :booking if makes_amends and rng.chance(0.8) => {
        client = crew[rng.below(crew.size)]
        if moves_toward_amends(season.station, client).is_empty() { continue }
        :seat(client)
      }
      :booking => :seat(crew[rng.below(crew.size)])
      :cutting(_) => :finish_cut
      :sharing(visit) if makes_amends and rng.chance(0.5) => {
        options = moves_toward_amends(season.station, visit.client)
        if options.is_empty() { continue }
        options[rng.below(options.size)]
      }
      :sharing(_) => if rng.chance(discretion) {
        :keep_quiet
      } else {
        :tell(rng.below(stories.size), version)
      }
      :asked(_, _) => if rng.chance(0.5) { :answer } else { :shrug }
      :review(_) | :landed => :next_week
    }

    if season.play(move) { moves.push(move) }
  }

  moves
}

// The one walk through a season. After each move, `visit` gets the season and the moves so far,
// which store_moves will show on a page.
pub fn visit_moments(moves: [Move], visit: fn(Season, [Move])) {
  var season = Season(stories)
  for at, move in moves {
    expect season.play(move)
    visit(season, moves[..=at])
  }
}

// A plain model of one secret. It's fed from the haircuts and the events, which are what the player
// is shown, and never looks at the secret's own record.
type Model { reached: List<(Person, List<Detail>)> = [], believed: Set<(Person, Detail)> = Set() }

fn Model.share_with_owner(edit self, person: Person, version: Version) {
  for detail in version.details() { @believed.add((person, detail)) }
}

fn Model.confide(edit self, listener: Person, version: Version) {
  @reached.push((listener, version.details()))
  @share_with_owner(listener, version)
}

fn Model.has(self, person: Person, version: Version) -> Bool {
  @reached.any(((hearer, heard)) => hearer == person and version.details().all(it => heard.has(it)))
}

fn Model.retell(edit self, teller: Person, listener: Person, version: Version) {
  expect @has(teller, version)
  @reached.push((listener, version.details()))
}

fn check_trouble(season: Season, id: TroubleId) {
  var model = Model {}
  for witness in stories[id].witnesses { model.confide(witness.member, witness.knows) }

  for cut in season.cuts {
    if cut.confidence is some(own) and own.trouble == id { model.confide(:barber, own.version) }
    if cut.hearsay is some(other) and other.trouble == id {
      model.retell(cut.client, :barber, other.version)
    }

    for event in season.station.events.filter(it => it.week == cut.week and it.trouble == id) {
      match event.happening {
        :told(listener, version) => model.retell(:barber, listener, version)
        :gossiped(teller, listener, version) => model.retell(teller, listener, version)
        :helped(helper) =>
          expect stories[id].remedies.any(it => it.helper == helper and model.has(helper, it.needs))
        :refused(helper, version) =>
          expect model.has(helper, Version { who: true }) and model.has(helper, version)
        :came_back(back) => {
          details = back.version.details()
          expect model.has(back.bearer, back.version)
          expect back.suspects
            == Person.all.filter(person => details.all(it => model.believed.has((person, it))))
          model.share_with_owner(back.bearer, back.version)
        }
        :owned_up(regret) => {
          expect model.has(:barber, regret.back.version)
          model.share_with_owner(:barber, regret.back.version)
        }
        :lapsed | :thought_again(_) => {}
      }
    }
  }
}

test "whatever the barber does, all that's reported keeps the brief's three rules" {
  season = random_season(each(0..40), makes_amends: each(false, true))
  for id in 0..stories.size { check_trouble(season, id) }
}
