// What the barber can do to put things right, in place of telling or keeping quiet.
part of station

// Changes of trust on owning up.
const trust_if_they_knew = 2
const trust_if_they_did_not = -1

const warmth_after_a_branch = 2

// A return that the barber can own up to.
pub data Regret { id: EventId, week: Int, trouble: TroubleId, owner: Crew, back: Reckoning }

pub fn Regret.owner_knew(self) -> Bool { @back.suspects == [:barber] }

// A few words for a colleague. It has nothing of any secret.
pub data Branch { from: Crew, to: Crew } where from != to

pub fn Branch.is_between(self, one: Person, other: Person) -> Bool {
  (@from == one and @to == other) or (@from == other and @to == one)
}

pub type Amends = own_up(Regret) | deliver(Branch)

// Who has to be in the chair.
pub fn Amends.client(self) -> Crew {
  match self {
    :own_up(regret) => regret.owner
    :deliver(branch) => branch.to
  }
}

fn Event.owns_up_to(self, id: EventId) -> Bool { @happening is :owned_up(it) and it.id == id }

fn Station.has_owned_up_to(self, id: EventId) -> Bool { @events.any(it => it.owns_up_to(id)) }

// The chance to own up to this event, if there is one.
pub fn Station.regret(self, id: EventId) -> Regret? {
  // Someone was blamed for a version that the barber had let out, and it hasn't been used.
  claim (result is not none)
    == (@events.get(id) is some(it)
      and it.happening is :came_back(returned)
      and 1 <= returned.suspects.size <= 2
      and (any earlier in 0..id {
        @events[earlier].trouble == it.trouble
          and @events[earlier].happening is :told(_, said)
          and said.covers(returned.version)
      })
      and every other in @events { not (other.happening is :owned_up(used) and used.id == id) })
  claim if result is some(regret) {
    regret.id == id
      and @events[id]
        == Event { week: regret.week, trouble: regret.trouble, happening: :came_back(regret.back) }
      and regret.owner == @troubles[regret.trouble].secret.owner
  }

  event = try @events.get(id)
  :came_back(back) = event.happening else return none
  was_repeated = @events[..id].any(
    it => it.trouble == event.trouble
      and it.happening is :told(_, version)
      and version.covers(back.version)
  )
  if blame_among(back.suspects.size) == 0 or not was_repeated or @has_owned_up_to(id) {
    return none
  }

  owner = @troubles[event.trouble].secret.owner
  Regret { id, week: event.week, trouble: event.trouble, owner, back }
}

// All that the barber could put right, given the right client.
pub fn Station.amends(self) -> List<Amends> {
  claim every branch: Branch { result.has(:deliver(branch)) == @branches.has(branch) }
  claim every id: EventId {
    (@regret(id) is not none) == any amends in result { amends is :own_up(it) and it.id == id }
  }

  var found = @branches.map(branch => Amends.deliver(branch))
  for id in 0..@events.size {
    invariant every done: EventId {
      (done < id and @regret(done) is not none)
        == any amends in found { amends is :own_up(it) and it.id == done }
    }

    if @regret(id) is some(regret) { found.push(:own_up(regret)) }
  }

  found
}

pub fn Station.amends_for(self, client: Crew) -> List<Amends> {
  @amends().filter(amends => amends.client() == client)
}

pub fn Station.can_make(self, amends: Amends) -> Bool {
  match amends {
    :own_up(regret) => @regret(regret.id) == regret
    :deliver(branch) => @branches.has(branch) and @ties.mood(branch.to) != :silent
  }
}

pub fn Station.make_amends(edit self, amends: Amends) {
  proved require @can_make(amends)

  // Nobody is told anything but a secret's own owner, so nobody has more to repeat or act on.
  claim @tells_only_owners_since(old self)

  earlier = copy @ties
  @mend(amends)
  for id in 0..@troubles.size { @think_again(id, earlier) }
}

spec fn Station.tells_only_owners_since(self, earlier: Station) -> Bool {
  every id, trouble in earlier.troubles {
    every telling in @troubles[id].secret.tellings {
      telling.listener == trouble.secret.owner or trouble.secret.tellings.has(telling)
    }
  }
}

// The move itself, without second thoughts.
fn Station.mend(edit self, amends: Amends) {
  proved require @can_make(amends)
  claim @tells_only_owners_since(old self)

  match amends {
    :own_up(regret) => @own_up(regret)
    :deliver(branch) => @deliver(branch)
  }
}

fn Station.own_up(edit self, regret: Regret) {
  proved require @regret(regret.id) == regret

  // It isn't another return.
  claim @events
    == old @events + [Event { week: @week, trouble: regret.trouble, happening: :owned_up(regret) }]

  // Each colleague regains what that return cost them, and no more.
  claim every member: Crew {
    @ties.between(regret.owner, member)
      == min((old @ties).between(regret.owner, member) + regret.back.cost_to(member), max_warmth)
  }

  claim @ties.trust(regret.owner)
    == if regret.back.suspects == [:barber] {
      min((old @ties).trust(regret.owner) + 2, max_warmth)
    } else {
      max((old @ties).trust(regret.owner) - 1, 0)
    }

  // Nobody is warned, and no other tie changes.
  claim every a: Person {
    every b: Person {
      a == regret.owner or b == regret.owner or @ties.between(a, b) == (old @ties).between(a, b)
    }
  }

  id = regret.trouble
  @troubles[id].own_up(regret.back.version, @week)
  proof stays_true(old @troubles[id].secret, @troubles[id].secret)
  give_back(edit @ties, regret)
  @record(id, :owned_up(regret))
}

fn give_back(edit ties: Ties, regret: Regret) {
  for member in crew {
    ties.shift(regret.owner, member, i8(regret.back.cost_to(member)))
  }

  change: i8 = if regret.owner_knew() { trust_if_they_knew } else { trust_if_they_did_not }
  ties.shift(regret.owner, :barber, change)
}

// Holding a branch changes nothing else.
pub fn Station.take_branch(edit self, branch: Branch) {
  claim identical(self, Station { ..old self, branches: @branches })
  claim @branches == old @branches + [branch]

  @branches.push(branch)
}

fn Station.deliver(edit self, branch: Branch) {
  claim every a: Person {
    every b: Person {
      @ties.between(a, b) == if branch.is_between(a, b) { 2 } else { (old @ties).between(a, b) }
    }
  }

  @branches.retain(held => held != branch)
  warmth = @ties.between(branch.from, branch.to)
  @ties.shift(branch.from, branch.to, warmth_after_a_branch - i8(warmth))
}

fn Station.drop_needless_branches(edit self) {
  claim every branch: Branch {
    @branches.has(branch)
      == ((old @branches).has(branch) and @ties.standing(branch.from, branch.to) == :broken)
  }

  @branches = @branches.filter(branch => @ties.standing(branch.from, branch.to) == :broken)
}

pub data Refusal { trouble: TroubleId, helper: Crew, version: Version }

// Whether this event refused an open trouble, over a feud that has ended since the earlier ties.
spec fn Station.is_worth_a_thought(self, event: Event, earlier: Ties) -> Bool {
  trouble = @troubles[event.trouble]
  event.happening is :refused(helper, _)
    and trouble.is_open(@week)
    and earlier.between(helper, trouble.secret.owner) <= 1
    and @ties.between(helper, trouble.secret.owner) >= 2
}

fn Station.refusal_to_rethink(self, event: Event, earlier: Ties) -> Refusal? {
  proved require event.trouble < @troubles.size
  claim (result is not none) == @is_worth_a_thought(event, earlier)
  claim if result is some(it) {
    it.trouble == event.trouble and event.happening == :refused(it.helper, it.version)
  }

  :refused(helper, version) = event.happening else return none
  trouble = @troubles[event.trouble]
  if trouble.is_open(@week) and @ties.has_made_up(earlier, helper, trouble.secret.owner) {
    Refusal { trouble: event.trouble, helper, version }
  } else {
    none
  }
}

// Whether this event refused a version of the trouble that would now be enough.
spec fn Station.is_worth_undoing(self, event: Event, id: TroubleId, earlier: Ties) -> Bool {
  event.trouble == id
    and @is_worth_a_thought(event, earlier)
    and event.happening is :refused(helper, version)
    and @troubles[id].reaction(helper, version, @ties) == :will_help
}

// The earliest refusal of a trouble that has all that its helper needs, now that they're speaking.
fn Station.second_thought(self, id: TroubleId, earlier: Ties) -> Refusal? {
  proved require id < @troubles.size
  claim (result is none) == every event in @events { not @is_worth_undoing(event, id, earlier) }
  claim if result is some(it) {
    it.trouble == id and any at, event in @events {
      @is_worth_undoing(event, id, earlier)
        and event.happening == :refused(it.helper, it.version)
        and every before in 0..at { not @is_worth_undoing(@events[before], id, earlier) }
    }
  }

  for event in @events {
    if event.trouble != id { continue }
    refusal = @refusal_to_rethink(event, earlier) else continue
    if @troubles[id].reaction(refusal.helper, refusal.version, @ties) == :will_help {
      return refusal
    }
  }

  none
}

fn Station.think_again(edit self, id: TroubleId, earlier: Ties) {
  proved require id < @troubles.size
  spec thought = (old self).second_thought(id, earlier)
  claim @tells_only_owners_since(old self)

  // The help is on the very version that was refused. Without one, nothing happens.
  claim if thought is some(it) {
    @troubles[id].secret.help == Help { helper: it.helper, version: it.version }
  } else {
    identical(self, old self)
  }

  refusal = @second_thought(id, earlier) else return
  @record(id, :thought_again(refusal.helper))
  @help(id, refusal.helper, refusal.version)
}

// What the barber is shown before choosing. The station is as it would be before second thoughts.
pub data Outlook {
  station: Station,
  refusals: List<Refusal>,  // The barber has heard all of each of these in one telling.
  unheard: List<Crew>,      // These people refused something else.
}

// It covers each refusal that would be thought over. Whether one was enough isn't for the barber to
// know.
pub fn Station.outlook(self, amends: Amends) -> Outlook? {
  claim (result is not none) == @can_make(amends)
  claim if result is some(outlook) {
    every it: Refusal {
      outlook.refusals.has(it)
        == (@has_heard(it.trouble, it.version) and any event in outlook.station.events {
          event.trouble == it.trouble
            and event.happening == :refused(it.helper, it.version)
            and outlook.station.is_worth_a_thought(event, @ties)
        })
    }
  }

  claim if result is some(outlook) {
    every member: Crew {
      outlook.unheard.has(member) == any event in outlook.station.events {
        event.happening is :refused(helper, version)
          and helper == member
          and outlook.station.is_worth_a_thought(event, @ties)
          and not @has_heard(event.trouble, version)
      }
    }
  }

  // Nothing can come back on second thoughts without a forecast, or else a warning.
  claim if result is some(outlook) {
    every id, trouble in @troubles {
      if outlook.station.second_thought(id, @ties) is some(it) {
        if trouble.secret.can_retell(:barber, it.version) {
          outlook.refusals.has(it)
        } else {
          outlook.unheard.has(it.helper)
        }
      }
    }
  }

  if not @can_make(amends) { return none }
  var after = copy self, refusals = List<Refusal>(), unheard = List<Crew>()
  after.mend(amends)
  for event in after.events {
    it = after.refusal_to_rethink(event, @ties) else continue
    if @has_heard(it.trouble, it.version) {
      if not refusals.has(it) { refusals.push(it) }
    } else if not unheard.has(it.helper) {
      unheard.push(it.helper)
    }
  }

  Outlook { station: after, refusals, unheard }
}

fn Station.has_heard(self, id: TroubleId, version: Version) -> Bool {
  @troubles.get(id) is some(trouble) and trouble.secret.can_retell(:barber, version)
}

// Each refused version once, in the order of the refusals, with everyone who refused it.
pub fn Outlook.versions(self) -> Map<(TroubleId, Version), List<Person>> {
  var versions = Map<(TroubleId, Version), List<Person>>()
  for it in @refusals {
    versions.get_or_insert((it.trouble, it.version), []).push(it.helper)
  }

  versions
}
