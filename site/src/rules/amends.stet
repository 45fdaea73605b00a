// What the barber can do to put things right, in place of telling or keeping quiet. The two
// moves are in owning_up.stet and branches.stet, and what follows either is in
// second_thoughts.stet.
part of station

pub type Amends = own_up(Regret) | deliver(Branch)

// Who has to be in the chair.
pub fn Amends.client(self) -> Crew {
  match self {
    :own_up(regret) => regret.owner
    :deliver(branch) => branch.to
  }
}

// All that the barber could put right, given the right client.
pub fn Station.amends(self) -> List<Amends> {
  claim every branch: Branch { result.has(:deliver(branch)) == @branches.has(branch) }
  claim every id: EventId {
    (@regret(id) is not none) == any amends in result { amends is :own_up(it) and it.id == id }
  }

  var found = @branches.map(branch => Amends.deliver(branch))
  for id in 0..@events.size {
    invariant every done: EventId {
      (done < id and @regret(done) is not none)
        == any amends in found { amends is :own_up(it) and it.id == done }
    }

    if @regret(id) is some(regret) { found.push(:own_up(regret)) }
  }

  found
}

pub fn Station.amends_for(self, client: Crew) -> List<Amends> {
  @amends().filter(amends => amends.client() == client)
}

pub fn Station.can_make(self, amends: Amends) -> Bool {
  match amends {
    :own_up(regret) => @regret(regret.id) == regret
    :deliver(branch) => @branches.has(branch) and @ties.mood(branch.to) != :silent
  }
}

// The move, and then the second thoughts that it brings.
pub fn Station.make_amends(edit self, amends: Amends) {
  proved require @can_make(amends)

  // Nobody is told anything but a secret's own owner, so nobody has more to repeat or act on.
  claim @tells_only_owners_since(old self)

  earlier = copy @ties
  @own_up_or_deliver(amends)
  for id in 0..@troubles.size { @help_on_second_thoughts(id, earlier) }
}

spec fn Station.tells_only_owners_since(self, earlier: Station) -> Bool {
  every id, trouble in earlier.troubles {
    every telling in @troubles[id].secret.tellings {
      telling.listener == trouble.secret.owner or trouble.secret.tellings.has(telling)
    }
  }
}

// The move itself, without second thoughts.
fn Station.own_up_or_deliver(edit self, amends: Amends) {
  proved require @can_make(amends)
  claim @tells_only_owners_since(old self)

  match amends {
    :own_up(regret) => @own_up(regret)
    :deliver(branch) => @deliver(branch)
  }
}
