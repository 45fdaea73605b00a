// Whole seasons for tests to use, played by three kinds of barber and at random, and ways to go
// through them.
import random
import ../stories/all { stories }
import ./people { Crew, crew }
import ./season { Move, Season, move_for }
import ./station { Event, Reckoning, Station, TroubleId }
import ./version { Detail, Version }
import ./visit { Visit }

pub type Manner = mute | blunt | tactful

// A telling that would get this client to help, and that suits the barber's manner.
fn useful_move(season: Season, client: Crew, manner: Manner) -> Move? {
  if manner == :mute { return none }
  station = season.station
  for id, trouble in station.troubles {
    remedy = trouble.story.remedy_by(client) else continue
    heard = trouble.secret.heard_by(:barber).last() else continue
    version = if manner == :blunt { heard } else { remedy.needs }
    if manner == :tactful and trouble.secret.suspects(version).size < 2 { continue }
    would_help = trouble.reaction(client, version, station.ties) == :will_help
    if would_help and station.can_tell(id, client, version) { return :tell(id, version) }
  }

  none
}

fn promise_of(season: Season, member: Crew, manner: Manner) -> (Int, Int) {
  has_news = Visit(season.station, member).confidence is not none
  can_help = useful_move(season, member, manner) is not none
  cuts: Int = season.cuts.count(cut => cut.client == member)
  ([has_news, can_help].count(it => it), -cuts)
}

pub fn whole_season(manner: Manner) -> List<Move> {
  var season = Season(stories), moves = List<Move>()
  loop {
    move: Move = match season.stage {
      :booking => {
        ready = crew.filter(member => season.weeks_to_regrow(member) == 0)
        :seat(
          ready.max_by(member => promise_of(season, member, manner)) else panic("nobody is due")
        )
      }
      :cutting(_) => :finish_cut
      :sharing(visit) => useful_move(season, visit.client, manner) else :keep_quiet
      :asked(_, _) => :shrug
      :review(_) => :next_week
      :landed => return moves
    }

    expect season.play(move)
    moves.push(move)
  }
}

// A test that calls this runs once for each of the fifteen versions that can be told.
pub fn each_version() -> Version {
  bits = each(1..16)
  Version.keeping(Detail.all.filter(detail => (bits >> Int(detail)) & 1 == 1))
}

// Second thoughts are rare by chance alone, so this also has tellings that would be refused.
fn moves_toward_amends(station: Station, client: Crew) -> List<Move> {
  var moves = List<Move>()
  for id, trouble in station.troubles {
    heard = trouble.secret.heard_by(:barber).last() else continue
    is_news = station.can_tell(id, client, heard) and not trouble.secret.can_retell(client, heard)
    if is_news and trouble.reaction(client, heard, station.ties) == :refuses {
      moves.push(:tell(id, heard))
    }
  }

  if not moves.is_empty() { return moves }
  station.amends_for(client).map(move_for)
}

pub fn random_season(seed: Int, makes_amends: Bool = false) -> Season {
  Season.replay(stories, random_moves(seed, makes_amends: makes_amends))
}

// Only a barber who often keeps quiet has chatty clients, and hears many rumors.
pub fn random_moves(seed: Int, makes_amends: Bool = false, discretion: F64 = 0.04) -> List<Move> {
  var rng = random.new(seed), season = Season(stories), moves = List<Move>()
  while season.stage != :landed {
    version = Version {
      who: rng.chance(0.6),
      what: rng.chance(0.7),
      place: rng.chance(0.5),
      why: rng.chance(0.2),
    }

    move: Move = match season.stage {
      :booking if makes_amends and rng.chance(0.8) => {
        client = crew[rng.below(crew.size)]
        if moves_toward_amends(season.station, client).is_empty() { continue }
        :seat(client)
      }
      :booking => :seat(crew[rng.below(crew.size)])
      :cutting(_) => :finish_cut
      :sharing(visit) if makes_amends and rng.chance(0.5) => {
        options = moves_toward_amends(season.station, visit.client)
        if options.is_empty() { continue }
        options[rng.below(options.size)]
      }
      :sharing(_) => if rng.chance(discretion) {
        :keep_quiet
      } else {
        :tell(rng.below(stories.size), version)
      }
      :asked(_, _) => if rng.chance(0.5) { :answer } else { :shrug }
      :review(_) | :landed => :next_week
    }

    if season.play(move) { moves.push(move) }
  }

  moves
}

// The one walk through a season. After each move, `visit` gets the season and the moves so far,
// which store_moves will show on a page.
pub fn visit_moments(moves: [Move], visit: fn(Season, [Move])) {
  var season = Season(stories)
  for at, move in moves {
    expect season.play(move)
    visit(season, moves[..=at])
  }
}

// What came back on second thoughts among these events, each with its trouble. A second thought is
// reported as three events in a row: thinking again, the help, and the return that all help brings.
pub fn returns_on_second_thoughts(events: [Event]) -> List<(TroubleId, Reckoning)> {
  var returns = List<(TroubleId, Reckoning)>()
  for at, event in events {
    if event.happening is not :thought_again(_) { continue }
    [_, :helped(_), :came_back(back), ..] = events[at..].map(it => it.happening) else {
      panic("a second thought is followed by help, and then its return")
    }

    returns.push((event.trouble, back))
  }

  returns
}
