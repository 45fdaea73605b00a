import ../stories/dov { the_shakes }
import ../stories/marit { the_ring }
import ../stories/yuna { the_helmet }
import ./people { crew }
import ./version { whole }

const what_where = Version.keeping([:what, :place])

// A station with one trouble, a week after the barber has heard it all and passed on a version.
fn after_telling(story: Story, listener: Crew, version: Version) -> Station {
  var station = Station([story])
  station.hear(0, story.owner, whole)
  station.tell(0, listener, version)
  station.pass_week()
  station
}

fn Station.happenings(self) -> List<Happening> { @events.map(event => event.happening) }
fn Station.trusts(self) -> List<Int> { crew.map(member => Int(@ties.trust(member))) }

fn back(bearer: Crew, version: Version, suspects: [Person], cost: Warmth) -> Happening {
  :came_back(Reckoning { bearer, version, suspects, costs: Map.of(suspects, it => (it, cost)) })
}

test "a well blurred secret mends a feud, and nobody is blamed" {
  station = after_telling(the_ring, :dov, what_where)
  expect station.happenings()
    == [:told(:dov, what_where), :helped(:dov), back(:dov, what_where, [:barber, :tavi, :noor], 0)]
  expect station.ties.between(:marit, :dov) == 3
  expect station.trusts() == [4, 3, 3, 3, 3, 3]
}

test "one detail too many leaves only the barber, and the owner warns her friend" {
  station = after_telling(the_ring, :dov, what_where.adding(:why))
  expect station.happenings().last() == back(:dov, what_where.adding(:why), [:barber], 4)
  expect station.trusts() == [0, 3, 2, 3, 3, 3]
}

test "an innocent witness shares the blame" {
  station = after_telling(the_ring, :kit, what_where.adding(:who))
  expect station.trusts() == [2, 3, 3, 3, 3, 3]
  expect station.ties.standing(:marit, :noor) == :broken
}

test "repeating what the owner never told the barber leaves a friend with all the blame" {
  var station = Station([the_helmet])
  from_the_file = whole.blurring(:place)
  station.hear(0, :marit, from_the_file)
  station.tell(0, :tavi, from_the_file)
  station.pass_week()
  expect station.happenings().last() == back(:tavi, from_the_file, [:marit], 4)
  expect station.ties.standing(:yuna, :marit) == :broken and station.ties.trust(:yuna) == 4
}

test "gossip takes a week for each step, and can reach a helper" {
  var station = after_telling(the_ring, :noor, whole)
  expect station.happenings().last() == :gossiped(:noor, :kit, whole.blurring(:why))
  station.pass_week()
  expect station.happenings()[2..]
    == [:helped(:kit), back(:kit, whole.blurring(:why), [:barber, :noor], 2)]
}

test "witnesses who gossip hold out for four weeks, and a trouble lapses after its last" {
  var station = Station([the_shakes])
  for _ in 0..12 { station.pass_week() }

  expect station.events.map(event => (event.week, event.happening)) == [
    (5, :gossiped(:tavi, :kit, Version.keeping([:who, :what]))),
    (5, :gossiped(:noor, :kit, whole.blurring(:why))),
    (6, :gossiped(:kit, :tavi, what_where)),
    (7, :lapsed),
  ]
  expect station.ties.standing(:dov, :noor) == :broken
}

test "the barber can pass on only a live trouble, as heard, to someone else" {
  var station = Station([the_ring])
  expect not station.can_tell(0, :dov, what_where)
  station.hear(0, :marit, whole.blurring(:why))
  expect station.can_tell(0, :dov, what_where)
  expect not station.can_tell(0, :dov, whole) and not station.can_tell(0, :dov, Version {})
  expect not station.can_tell(0, :marit, what_where) and not station.can_tell(1, :dov, what_where)
  station.tell(0, :dov, what_where)
  station.pass_week()
  expect not station.can_tell(0, :kit, what_where)
}

test "a return costs no more than the tie had to lose" {
  var station = Station([the_ring])
  station.hear(0, :marit, whole)
  station.tell(0, :dov, whole)
  station.bring_back(0, :dov, whole)
  expect station.happenings()[1..] == [:refused(:dov, whole), back(:dov, whole, [:barber], 3)]
}
