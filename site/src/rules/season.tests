import ../stories/all { stories }
import ./playthrough { each_version }
import ./story { Remedy }
import ./version { whole }

const ring = 0
const shakes = 1
const helmet = 2
const cardigan = 4
const small_print = 7
const what = Version { what: true }
const what_where = Version.keeping([:what, :place])

fn Season.play_all(edit self, moves: [Move]) {
  for move in moves { expect @play(move) }
}

fn Season.quiet_weeks(edit self, clients: [Crew]) {
  for client in clients {
    @play_all([:seat(client), :finish_cut, :keep_quiet, :next_week])
  }
}

// Marit has told the barber about her ring, and the next client's haircut has just been finished.
fn ready_to_tell(client: Crew) -> Season {
  var season = Season(stories)
  season.quiet_weeks([:marit])
  season.play_all([:seat(client), :finish_cut])
  season
}

test "the barber hears a secret only once the cut is finished" {
  var season = Season.replay(stories, [:seat(:marit)])
  expect season.station.troubles[ring].secret.heard_by(:barber).is_empty()
  season.play_all([:finish_cut])
  expect season.station.troubles[ring].secret.heard_by(:barber) == [whole]
}

test "hair takes three weeks to grow back" {
  var season = Season(stories)
  season.quiet_weeks([:marit, :dov])
  expect season.weeks_to_regrow(:marit) == 1 and not season.play(:seat(:marit))
  season.quiet_weeks([:kit])
  expect season.play(:seat(:marit))
}

test "a client who is one detail short asks, and helps only if answered" {
  var season = ready_to_tell(:dov)
  season.play_all([:tell(ring, what)])
  expect season.stage is :asked(_, Question { detail: :place, .. })
  does_answer = each(true, false)
  season.play_all([if does_answer { :answer } else { :shrug }])
  secret = season.station.troubles[ring].secret
  expect secret.heard_by(:dov) == [if does_answer { what_where } else { what }]
  expect (secret.help is not none) == does_answer
}

test "a client who is two details short doesn't ask" {
  remedy = Remedy(:dov, [:what, :place, :why], "Dov opens the vent.")
  season = after_telling(Story { ..stories[ring], remedies: [remedy] }, :dov, Version { why: true })
  expect season.stage is :review(Report {
    week: 2,
    client: :dov,
    reaction: some(:needs_more([:what, :place])),
    amends: none,
    shifts: [],
  })
}

test "a move that's out of turn, or a secret that wasn't heard, is refused" {
  var season = ready_to_tell(:dov)
  move: Move =
    each(:seat(:kit), :finish_cut, :answer, :next_week, :tell(helmet, what), :tell(99, what))
  expect not season.play(move)
}

test "a betrayed client holds back the reason, until the barber has kept quiet for long enough" {
  var season = ready_to_tell(:kit)
  season.play_all([:tell(ring, whole), :next_week])
  expect season.station.ties.trust(:marit) == 1
  season.quiet_weeks([:dov, :tavi, :noor, :dov, :tavi, :marit])
  expect season.cuts.last()?.confidence?.version == whole.blurring(:why)
  season.quiet_weeks([:dov, :tavi, :marit, :dov, :tavi, :marit])
  expect season.cuts.last()?.confidence?.version == whole
}

test "a silent client confides nothing" {
  var season = Season(stories)
  season.quiet_weeks([:dov])
  season.play_all([:seat(:marit), :finish_cut, :tell(shakes, what), :next_week])
  season.play_all([:seat(:kit), :finish_cut, :tell(ring, whole), :next_week])
  season.quiet_weeks([:dov, :tavi, :noor, :dov])
  visit = Visit(season.station, :marit)
  expect season.station.troubles[small_print].is_open(visit.week)
  expect visit.mood == :silent and visit.confidence is none
}

test "a barber who said nothing still shares the blame for a witness's gossip" {
  var season = Season(stories)
  season.quiet_weeks([:marit, :dov, :kit, :marit, :dov, :kit])
  expect season.reports[5].shifts.has(Shift { one: :barber, other: :marit, before: 5, after: 4 })
}

test "a chatty client passes on just the version that they have" {
  var season = Season([stories[helmet]])
  season.quiet_weeks([:marit, :dov, :kit, :marit, :dov, :kit])
  expect season.cuts.all(cut => cut.hearsay is none)
  season.play_all([:seat(:marit), :finish_cut])
  expect season.station.troubles[0].secret.heard_by(:barber) == [whole.blurring(:place)]
}

test "an owner doesn't bring up their trouble when it's too late to pass on" {
  var season = Season([stories[shakes]])
  season.quiet_weeks([:marit, :yuna, :kit, :marit, :yuna])
  expect Visit(season.station, :dov).confidence is not none
  season.quiet_weeks([:kit])
  expect Visit(season.station, :dov).confidence is none
}

// Marit would mend Noor's cardigan if she knew whose it was, but the two have stopped speaking.
fn cardigan_without_a_name() -> List<Move> {
  [:seat(:marit), :finish_cut, :keep_quiet, :next_week]
    + [:seat(:kit), :finish_cut, :tell(ring, whole.blurring(:why)), :next_week]
    + [:seat(:noor), :finish_cut, :keep_quiet, :next_week]
    + [:seat(:marit), :finish_cut, :tell(cardigan, what)]
}

test "a client asks for a name without knowing that it will make them refuse" {
  var season = Season.replay(stories, cardigan_without_a_name())
  expect season.station.ties.standing(:marit, :noor) == :broken
  expect season.stage is :asked(_, Question { detail: :who, .. })
  season.play_all([:answer])
  expect season.stage is :review(Report { reaction: some(:refuses), .. })
}

test "a client asks for a detail that the barber never heard, and can only be given a shrug" {
  var season = Season(stories)
  season.quiet_weeks([:dov, :marit, :kit, :dov, :marit, :kit, :dov])
  season.play_all([:seat(:tavi), :finish_cut, :tell(helmet, what)])
  expect season.stage is :asked(_, Question { detail: :who, .. })
  expect not season.play(:answer)
  season.play_all([:shrug])
  expect season.stage is :review(Report { reaction: some(:needs_more([:who])), .. })
}

test "a replay stops at a move that's refused, and makes up no reply to a question" {
  expect Season.replay(stories, cardigan_without_a_name() + [:next_week]) fails RefusedMove {
    move: :next_week,
  }
}

// The game just after the barber has heard a whole story, and given the next client one version.
fn after_telling(story: Story, client: Crew, version: Version) -> Season {
  var season = Season([Story { ..story, starts: 1, due: 8 }])
  season.quiet_weeks([story.owner])
  season.play_all([:seat(client), :finish_cut, :tell(0, version)])
  season
}

test "until they hear a needed detail besides the name, a helper is just like one who can't help" {
  version = each_version()
  for story in stories {
    for remedy in story.remedies {
      needed = remedy.needs.details().filter(detail => detail != :who)
      if needed.any(detail => version.has(detail)) { continue }
      able = after_telling(story, remedy.helper, version)
      unable = after_telling(Story { ..story, remedies: [] }, remedy.helper, version)
      expect able.stage == unable.stage and able.station.events == unable.station.events
    }
  }
}

test "a helper doesn't forget whose trouble it is" {
  var season = ready_to_tell(:dov)
  season.play_all([:tell(ring, whole.blurring(:why)), :next_week])
  season.quiet_weeks([:yuna, :kit])
  season.play_all([:seat(:dov), :finish_cut, :tell(ring, what_where)])
  expect season.stage is :review(Report { reaction: some(:refuses), .. })
  expect season.station.troubles[ring].secret.help is none
}
