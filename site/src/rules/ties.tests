test "the crew launch with four friendships and two feuds, and are open with the barber" {
  ties = Ties.at_launch()
  expect ties.colleagues(:tavi, :friends) == [:kit, :dov]
  expect ties.colleagues(:dov, :broken) == [:marit]
  expect crew.sum(member => ties.colleagues(member, :friends).size) == 8
  expect crew.sum(member => ties.colleagues(member, :broken).size) == 4
  expect crew.all(member => ties.mood(member) == :open)
}

test "being the only one who could have told silences the chair" {
  var ties = Ties.at_launch()
  ties.blame(:marit, [:barber])
  expect ties.mood(:marit) == :silent
}

test "two suspects share the blame, which can break a tie" {
  var ties = Ties.at_launch()
  ties.blame(:marit, [:barber, :tavi])
  expect ties.mood(:marit) == :guarded and ties.standing(:tavi, :marit) == :broken
  expect ties.shifts_since(Ties.at_launch()) == [
    Shift { one: :barber, other: :marit, before: 3, after: 1 },
    Shift { one: :marit, other: :tavi, before: 3, after: 1 },
  ]
}

test "three suspects are too many to blame" {
  var ties = Ties.at_launch()
  ties.blame(:marit, [:barber, :tavi, :noor])
  expect ties.shifts_since(Ties.at_launch()).is_empty()
}
