import ../stories/all { cardigan, helmet, ring, shakes, small_print, stories }
import ./playthrough { Manner, each_version, whole_season }
import ./story { Remedy }
import ./version { whole }
import ./weeks { haircut, play_on, quiet_weeks, season_after, telling_week }

const what = Version { what: true }
const what_where = Version.keeping([:what, :place])

// Marit has told the barber about her ring, and the next client's haircut has just been finished.
fn ready_to_tell(client: Crew) -> Season { season_after(quiet_weeks([:marit]) + haircut(client)) }

test "the barber hears a secret only once the cut is finished" {
  var season = season_after([:seat(:marit)])
  expect season.station.troubles[ring].secret.heard_by(:barber).is_empty()
  play_on(edit season, [:finish_cut])
  expect season.station.troubles[ring].secret.heard_by(:barber) == [whole]
}

test "hair takes three weeks to grow back" {
  var season = season_after(quiet_weeks([:marit, :dov]))
  expect season.weeks_to_regrow(:marit) == 1 and not season.play(:seat(:marit))
  play_on(edit season, quiet_weeks([:kit]))
  expect season.play(:seat(:marit))
}

test "a client who is one detail short asks, and helps only if answered" {
  var season = ready_to_tell(:dov)
  play_on(edit season, [:tell(ring, what)])
  expect season.stage is :asked(_, Question { detail: :place, .. })
  does_answer = each(true, false)
  play_on(edit season, [if does_answer { :answer } else { :shrug }])
  secret = season.station.troubles[ring].secret
  expect secret.heard_by(:dov) == [if does_answer { what_where } else { what }]
  expect (secret.help is not none) == does_answer
}

test "a client who is two details short doesn't ask" {
  remedy = Remedy(:dov, [:what, :place, :why], "Dov opens the vent.")
  season = after_telling(Story { ..stories[ring], remedies: [remedy] }, :dov, Version { why: true })
  expect season.stage is :review(Report {
    week: 2,
    client: :dov,
    turn: :tell(_, :needs_more([:what, :place])),
    shifts: [],
  })
}

test "a move that's out of turn, or a secret that wasn't heard, is refused" {
  var season = ready_to_tell(:dov)
  move: Move =
    each(:seat(:kit), :finish_cut, :answer, :next_week, :tell(helmet, what), :tell(99, what))
  expect not season.play(move)
}

test "a betrayed client holds back the reason, until the barber has kept quiet for long enough" {
  var season = season_after(quiet_weeks([:marit]) + telling_week(:kit, ring, Detail.all))
  expect season.station.ties.trust(:marit) == 1
  play_on(edit season, quiet_weeks([:dov, :tavi, :noor, :dov, :tavi, :marit]))
  expect season.cuts.last()?.confidence?.version == whole.blurring(:why)
  play_on(edit season, quiet_weeks([:dov, :tavi, :marit, :dov, :tavi, :marit]))
  expect season.cuts.last()?.confidence?.version == whole
}

test "a silent client confides nothing" {
  season = season_after(
    quiet_weeks([:dov])
      + telling_week(:marit, shakes, [:what])
      + telling_week(:kit, ring, Detail.all)
      + quiet_weeks([:dov, :tavi, :noor, :dov])
  )
  visit = Visit(season.station, :marit)
  expect season.station.troubles[small_print].is_open(visit.week)
  expect visit.mood == :silent and visit.confidence is none
}

test "a barber who said nothing still shares the blame for a witness's gossip" {
  season = season_after(quiet_weeks([:marit, :dov, :kit, :marit, :dov, :kit]))
  expect season.reports[5].shifts.has(Shift { one: :barber, other: :marit, before: 5, after: 4 })
}

test "a chatty client passes on just the version that they have" {
  var season =
    Season.replay([stories[helmet]], quiet_weeks([:marit, :dov, :kit, :marit, :dov, :kit]))
  expect season.cuts.all(cut => cut.hearsay is none)
  play_on(edit season, haircut(:marit))
  expect season.station.troubles[0].secret.heard_by(:barber) == [whole.blurring(:place)]
}

test "an owner doesn't bring up their trouble when it's too late to pass on" {
  var season = Season.replay([stories[shakes]], quiet_weeks([:marit, :yuna, :kit, :marit, :yuna]))
  expect Visit(season.station, :dov).confidence is not none
  play_on(edit season, quiet_weeks([:kit]))
  expect Visit(season.station, :dov).confidence is none
}

// Marit would mend Noor's cardigan if she knew whose it was, but the two have stopped speaking.
fn cardigan_without_a_name() -> List<Move> {
  quiet_weeks([:marit])
    + telling_week(:kit, ring, [:who, :what, :place])
    + quiet_weeks([:noor])
    + haircut(:marit)
    + [:tell(cardigan, what)]
}

test "a client asks for a name without knowing that it will make them refuse" {
  var season = season_after(cardigan_without_a_name())
  expect season.station.ties.standing(:marit, :noor) == :broken
  expect season.stage is :asked(_, Question { detail: :who, .. })
  play_on(edit season, [:answer])
  expect season.stage is :review(Report { turn: :tell(_, :refuses), .. })
}

test "a client asks for a detail that the barber never heard, and can only be given a shrug" {
  var season = season_after(
    quiet_weeks([:dov, :marit, :kit, :dov, :marit, :kit, :dov])
      + haircut(:tavi)
      + [:tell(helmet, what)]
  )
  expect season.stage is :asked(_, Question { detail: :who, .. })
  expect not season.play(:answer)
  play_on(edit season, [:shrug])
  expect season.stage is :review(Report { turn: :tell(_, :needs_more([:who])), .. })
}

test "a replay stops at a move that's refused, and makes up no reply to a question" {
  expect Season.replay(stories, cardigan_without_a_name() + [:next_week]) fails RefusedMove {
    move: :next_week,
  }
}

// The game just after the barber has heard a whole story, and given the next client one version.
fn after_telling(story: Story, client: Crew, version: Version) -> Season {
  Season.replay(
    [Story { ..story, starts: 1, due: 8 }],
    quiet_weeks([story.owner]) + haircut(client) + [:tell(0, version)],
  )
}

test "until they hear a needed detail besides the name, a helper is just like one who can't help" {
  version = each_version()
  for story in stories {
    for remedy in story.remedies {
      needed = remedy.needs.details().filter(detail => detail != :who)
      if needed.any(detail => version.has(detail)) { continue }
      able = after_telling(story, remedy.helper, version)
      unable = after_telling(Story { ..story, remedies: [] }, remedy.helper, version)
      expect able.stage == unable.stage and able.station.events == unable.station.events
    }
  }
}

test "a helper doesn't forget whose trouble it is" {
  season = season_after(
    quiet_weeks([:marit])
      + telling_week(:dov, ring, [:who, :what, :place])
      + quiet_weeks([:yuna, :kit])
      + haircut(:dov)
      + [:tell(ring, what_where)]
  )
  expect season.stage is :review(Report { turn: :tell(_, :refuses), .. })
  expect season.station.troubles[ring].secret.help is none
}

test "tact helps more people than bluntness or silence, and only bluntness quiets the chair" {
  seasons = Manner.all.map(manner => season_after(whole_season(manner)))
  expect seasons.map(season => season.cuts.size) == [24, 24, 24]
  expect seasons.map(season => season.station.troubles.count(it => it.secret.help is not none))
    == [1, 12, 15]
  expect seasons.map(season => season.cuts.any(cut => cut.mood == :silent)) == [false, true, false]
}
