import ./version { whole }

const who_what = Version.keeping([:who, :what])
const what_where = Version.keeping([:what, :place])

// Marit has told the barber everything, and Yuna and Tavi a different half each.
fn marits_secret() -> Secret {
  var secret = Secret(:marit)
  secret.confide(:barber, whole, 1)
  secret.confide(:yuna, who_what, 1)
  secret.confide(:tavi, what_where, 1)
  secret
}

test "each detail that comes back narrows the suspects" {
  secret = marits_secret()
  expect secret.suspects(Version { what: true }) == [:barber, :yuna, :tavi]
  expect secret.suspects(what_where) == [:barber, :tavi]
  expect secret.suspects(what_where.adding(:who)) == [:barber]
}

test "someone who knows without the owner's knowledge isn't suspected" {
  var secret = marits_secret()
  secret.retell(Telling { teller: :barber, listener: :kit, version: whole, week: 2 })
  secret.retell(Telling { teller: :kit, listener: :dov, version: who_what, week: 2 })
  expect secret.bring_back(:dov, who_what, 3) == [:barber, :yuna]
}

test "whoever brought a secret back is a suspect the next time, for what they brought" {
  var secret = marits_secret()
  secret.retell(Telling { teller: :barber, listener: :dov, version: whole, week: 2 })
  _ = secret.bring_back(:dov, who_what, 2)
  expect secret.suspects(who_what) == [:barber, :dov, :yuna]
  expect secret.suspects(whole) == [:barber]
}

test "two halves can't be spliced into a fuller version" {
  var secret = marits_secret()
  secret.retell(Telling { teller: :tavi, listener: :yuna, version: what_where, week: 2 })
  expect secret.heard_by(:yuna) == [who_what, what_where]
  expect secret.can_retell(:yuna, who_what) and secret.can_retell(:yuna, what_where)
  expect not secret.can_retell(:yuna, who_what.adding(:place))
}

test "someone who has heard nothing can repeat nothing" (version: Version) {
  expect not marits_secret().can_retell(:noor, version)
}

test "a source is whoever first gave someone that much, and goes back only one step" {
  var secret = marits_secret()
  secret.retell(Telling { teller: :tavi, listener: :kit, version: what_where, week: 2 })
  secret.retell(Telling { teller: :yuna, listener: :kit, version: who_what, week: 3 })
  secret.retell(Telling { teller: :kit, listener: :noor, version: who_what, week: 4 })
  secret.retell(Telling { teller: :barber, listener: :noor, version: who_what, week: 5 })
  expect secret.source_of(:kit, what_where) == :gossip(:tavi)
  expect secret.source_of(:kit, who_what) == :gossip(:yuna)
  expect secret.source_of(:noor, who_what) == :gossip(:kit)
}

test "a name that was heard elsewhere isn't added to a nameless version's source" {
  var secret = marits_secret()
  secret.retell(Telling { teller: :yuna, listener: :tavi, version: who_what, week: 2 })
  expect secret.source_of(:yuna, who_what) == :first_hand(:marit)
  expect secret.source_of(:tavi, what_where) == :first_hand(none)
}
