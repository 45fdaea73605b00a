// Owning up to a client for a return of their secret.
part of station

// Changes of trust on owning up.
const trust_if_they_knew = 2
const trust_if_they_did_not = -1

// A return that the barber can own up to.
pub data Regret { id: EventId, week: Int, trouble: TroubleId, owner: Crew, back: Reckoning }

pub fn Regret.owner_knew(self) -> Bool { @back.suspects == [:barber] }

fn Event.owns_up_to(self, id: EventId) -> Bool { @happening is :owned_up(it) and it.id == id }

fn Station.has_owned_up_to(self, id: EventId) -> Bool { @events.any(it => it.owns_up_to(id)) }

// The chance to own up to this event, if there is one.
pub fn Station.regret(self, id: EventId) -> Regret? {
  // Someone was blamed for a version that the barber had let out, and it hasn't been used.
  claim (result is not none)
    == (@events.get(id) is some(it)
      and it.happening is :came_back(returned)
      and 1 <= returned.suspects.size <= 2
      and (any earlier in 0..id {
        @events[earlier].trouble == it.trouble
          and @events[earlier].happening is :told(_, said)
          and said.covers(returned.version)
      })
      and every other in @events { not (other.happening is :owned_up(used) and used.id == id) })
  claim if result is some(regret) {
    regret.id == id
      and @events[id]
        == Event { week: regret.week, trouble: regret.trouble, happening: :came_back(regret.back) }
      and regret.owner == @troubles[regret.trouble].secret.owner
  }

  event = try @events.get(id)
  :came_back(back) = event.happening else return none
  was_repeated = @events[..id].any(
    it => it.trouble == event.trouble
      and it.happening is :told(_, version)
      and version.covers(back.version)
  )
  if blame_among(back.suspects.size) == 0 or not was_repeated or @has_owned_up_to(id) {
    return none
  }

  owner = @troubles[event.trouble].secret.owner
  Regret { id, week: event.week, trouble: event.trouble, owner, back }
}

fn Station.own_up(edit self, regret: Regret) {
  proved require @regret(regret.id) == regret

  // It isn't another return.
  claim @events
    == old @events + [Event { week: @week, trouble: regret.trouble, happening: :owned_up(regret) }]

  // Each colleague regains what that return cost them, and no more.
  claim every member: Crew {
    @ties.between(regret.owner, member)
      == min((old @ties).between(regret.owner, member) + regret.back.cost_to(member), max_warmth)
  }

  claim @ties.trust(regret.owner)
    == if regret.back.suspects == [:barber] {
      min((old @ties).trust(regret.owner) + 2, max_warmth)
    } else {
      max((old @ties).trust(regret.owner) - 1, 0)
    }

  // Nobody is warned, and no other tie changes.
  claim every a: Person {
    every b: Person {
      a == regret.owner or b == regret.owner or @ties.between(a, b) == (old @ties).between(a, b)
    }
  }

  id = regret.trouble
  @troubles[id].own_up(regret.back.version, @week)
  proof stays_true(old @troubles[id].secret, @troubles[id].secret)
  give_back(edit @ties, regret)
  @record(id, :owned_up(regret))
}

fn give_back(edit ties: Ties, regret: Regret) {
  for member in crew {
    ties.shift(regret.owner, member, i8(regret.back.cost_to(member)))
  }

  change: i8 = if regret.owner_knew() { trust_if_they_knew } else { trust_if_they_did_not }
  ties.shift(regret.owner, :barber, change)
}
