import ../stories/marit { the_ring }
import ../stories/noor { the_cardigan }
import ./version { whole }

const what_where = Version.keeping([:what, :place])

// What a crew member does at launch, on hearing this version from the barber.
fn deed_of(member: Crew, story: Story, version: Version) -> Deed? {
  var trouble = Trouble(story)
  telling = Telling { teller: :barber, listener: member, version, week: 1 }
  trouble.secret.confide(:barber, whole, 1)
  trouble.secret.retell(telling)
  trouble.deed(member, telling, Ties.at_launch())
}

test "a colleague helps only if they have the skill and the details" {
  (ring, ties) = (Trouble(the_ring), Ties.at_launch())
  expect ring.reaction(:dov, what_where, ties) == :will_help
  expect ring.reaction(:dov, Version { what: true }, ties) == :needs_more([:place])
  expect ring.reaction(:dov, Version { why: true }, ties) == :cannot_help
  expect ring.reaction(:yuna, whole, ties) == :cannot_help
}

test "a feud stops a helper only if they hear the name" {
  expect deed_of(:dov, the_ring, whole) == :refuse
  expect deed_of(:dov, the_ring, whole.blurring(:who)) == :help
  expect deed_of(:kit, the_ring, whole) == :help
}

// A trouble whose owner has given this crew member their name, and nothing else.
fn named_to(member: Crew, story: Story) -> Trouble {
  var trouble = Trouble(story)
  trouble.secret.confide(member, Version { who: true }, 1)
  trouble
}

test "a remembered name brings a refusal only for a needed detail, and while the feud lasts" {
  ring = named_to(:dov, the_ring)
  var ties = Ties.at_launch()
  expect ring.reaction(:dov, what_where, ties) == :refuses
  expect ring.reaction(:dov, Version { what: true }, ties) == :refuses
  expect ring.reaction(:dov, Version { why: true }, ties) == :cannot_help
  ties.shift(:dov, :marit, 1)
  expect ring.reaction(:dov, what_where, ties) == :will_help
}

test "a remembered name doesn't supply a detail, or send anyone to the owner" {
  (cardigan, ties) = (named_to(:marit, the_cardigan), Ties.at_launch())
  heard = Telling { teller: :barber, listener: :marit, version: what_where, week: 2 }
  expect cardigan.reaction(:marit, what_where, ties) == :needs_more([:who])
  expect cardigan.deed(:marit, heard, ties) is none
}

test "Yuna keeps what she can't help with" { expect deed_of(:yuna, the_ring, whole) is none }

test "Dov asks the owner about it, if he has a name" {
  expect deed_of(:dov, the_cardigan, whole) == :tell_owner(whole)
  expect deed_of(:dov, the_cardigan, whole.blurring(:who)) is none
}

test "Tavi tells his closest friend, and forgets where" {
  expect deed_of(:tavi, the_ring, whole) == :gossip(:kit, whole.blurring(:place))
  expect deed_of(:tavi, the_ring, Version { place: true }) is none
}

test "a gossip skips a friend who knows, and tells the owner only by accident" {
  what = Version { what: true }
  expect deed_of(:kit, the_cardigan, what) == :tell_owner(what)
  expect deed_of(:kit, the_cardigan, what.adding(:who)) is none
}

test "a trouble is open from its first week to its last" {
  ring = Trouble(the_ring)
  expect [0, 1, 8, 9].map(week => ring.is_open(week)) == [false, true, true, false]
}
