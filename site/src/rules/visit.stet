// One haircut, and the secrets that the client will share during it.
import ./people { Crew, crew }
import ./secret { Telling }
import ./station { Branch, Station, TroubleId }
import ./ties { Mood }
import ./trouble { Trouble }
import ./version { Version, whole }

// One version of one trouble.
pub data Account { trouble: TroubleId, version: Version }

pub data Visit {
  week: Int,
  client: Crew,
  mood: Mood,
  confidence: Account?,
  hearsay: Account?,
  branch: Branch? = none,
}

// The client confides only their own trouble, and passes on only what has reached them of others'.
pub spec fn Visit.is_possible(self, station: Station) -> Bool {
  @week == station.week
    and (if @confidence is some(own) {
      own.trouble < station.troubles.size and station.troubles[own.trouble].secret.owner == @client
    })
    and (if @hearsay is some(other) {
      other.trouble < station.troubles.size
        and station.troubles[other.trouble].secret.owner != @client
        and station.troubles[other.trouble].secret.has_reached(@client, other.version)
    })
    and (if @branch is some(given) {
      given.from == @client and station.ties.standing(given.from, given.to) == :broken
    })
}

// Whether the client says this to the barber during the haircut.
pub spec fn Visit.includes(self, trouble: TroubleId, telling: Telling) -> Bool {
  account = Account { trouble, version: telling.version }
  telling.teller == @client
    and telling.week == @week
    and (@confidence == account or @hearsay == account)
}

pub fn Visit.new(station: Station, client: Crew) -> Visit {
  claim result.client == client and result.is_possible(station)
  claim result.confidence == confidence(station, client)
    and result.hearsay == hearsay(station, client)
    and result.branch == branch(station, client)

  Visit {
    week: station.week,
    client,
    mood: station.ties.mood(client),
    confidence: confidence(station, client),
    hearsay: hearsay(station, client),
    branch: branch(station, client),
  }
}

spec fn Account.was_heard(self, station: Station, visit: Visit) -> Bool {
  said = Telling { teller: visit.client, listener: :barber, version: @version, week: visit.week }
  station.troubles.get(@trouble) is some(trouble) and trouble.secret.tellings.has(said)
}

// The barber hears all that this client has to share.
pub fn listen(edit station: Station, visit: Visit) {
  proved require visit.is_possible(station)
  claim station.troubles.size == old station.troubles.size
  claim every id, earlier in old station.troubles {
    every telling in station.troubles[id].secret.tellings {
      earlier.secret.tellings.has(telling) or visit.includes(id, telling)
    }
  }

  claim if visit.confidence is some(own) { own.was_heard(station, visit) }
  claim if visit.hearsay is some(other) { other.was_heard(station, visit) }

  if visit.hearsay is some(other) { station.hear(other.trouble, visit.client, other.version) }
  if visit.confidence is some(own) { station.hear(own.trouble, visit.client, own.version) }
  if visit.branch is some(given) { station.take_branch(given) }
}

table confided_when(mood: Mood) -> Version {
  :silent          => Version {}
  :guarded         => whole.blurring(:why)
  :open or :chatty => whole
}

// An owner knows their deadline, and that the barber can't tell a colleague until next week.
fn is_worth_confiding(trouble: Trouble, week: Int) -> Bool {
  trouble.is_open(week) and week < trouble.story.due
}

// The client's own trouble, if they're ready to say more about it than they have so far.
fn confidence(station: Station, client: Crew) -> Account? {
  // An owner goes by what they believe the barber knows, and not by what the barber has picked up.
  claim (result is none)
    == every trouble in station.troubles { not has_more_to_say(trouble, station, client) }
  claim if result is some(account) {
    account.trouble < station.troubles.size
      and has_more_to_say(station.troubles[account.trouble], station, client)
      and account.version == confided_when(station.ties.mood(client))
  }

  version = confided_when(station.ties.mood(client))
  id = try station.troubles.find_last_where(
    trouble => trouble.secret.owner == client
      and is_worth_confiding(trouble, station.week)
      and not trouble.secret.belief_about(:barber).covers(version)
  )
  Account { trouble: id, version }
}

spec fn has_more_to_say(trouble: Trouble, station: Station, client: Crew) -> Bool {
  secret = trouble.secret
  secret.owner == client
    and secret.help is none
    and trouble.story.starts <= station.week < trouble.story.due
    and not secret.could_have_told(
      :barber,
      confided_when(station.ties.mood(client)),
      secret.tellings.size,
    )
}

// A client with nothing to confide thinks of a colleague whom they aren't speaking to.
fn branch(station: Station, client: Crew) -> Branch? {
  claim if result is some(given) {
    given.from == client and would_send(station, client, given.to)
  }

  claim every other: Crew {
    if would_send(station, client, other) { result is some(given) and Int(given.to) <= Int(other) }
  }

  if station.ties.mood(client) == :silent or confidence(station, client) is not none { return none }
  to = try crew.first_where(
    other => other != client
      and station.ties.standing(client, other) == :broken
      and not station.branches.any(held => held.is_between(client, other))
  )
  Branch { from: client, to }
}

spec fn would_send(station: Station, client: Crew, other: Crew) -> Bool {
  other != client
    and station.ties.trust(client) > 0
    and station.ties.between(client, other) <= 1
    and (every trouble in station.troubles { not has_more_to_say(trouble, station, client) })
    and every held in station.branches {
      (held.from, held.to) != (client, other) and (held.from, held.to) != (other, client)
    }
}

// Something that has reached a chatty client about a colleague, and would be news to the barber.
fn hearsay(station: Station, client: Crew) -> Account? {
  claim if result is some(account) {
    account.trouble < station.troubles.size
      and would_mention(station, account.trouble, client) == account.version
  }

  claim every id in 0..(result?.trouble else station.troubles.size) {
    would_mention(station, id, client) is none
  }

  if station.ties.mood(client) != :chatty { return none }
  for id, trouble in station.troubles {
    if trouble.secret.owner == client or not trouble.is_open(station.week) { continue }
    if trouble.news_from(client) is some(version) { return Account { trouble: id, version } }
  }

  none
}

spec fn would_mention(station: Station, id: TroubleId, client: Crew) -> Version? {
  trouble = try station.troubles.get(id)
  is_live =
    trouble.secret.help is none and trouble.story.starts <= station.week <= trouble.story.due
  is_chatty = station.ties.mood(client) == :chatty
  if is_chatty and is_live and trouble.secret.owner != client {
    trouble.news_from(client)
  } else {
    none
  }
}

// A client can see whether a trouble is still going on, but not how long it has left. So what they
// pass on is the same whatever the deadlines are.
pub proof fn hearsay_ignores_deadlines(one: Station, other: Station, client: Crew) {
  require one.ties.mood(client) == other.ties.mood(client)
  require one.troubles.size == other.troubles.size and every id, trouble in one.troubles {
    trouble.secret == other.troubles[id].secret
      and trouble.is_open(one.week) == other.troubles[id].is_open(other.week)
  }

  claim hearsay(one, client) == hearsay(other, client)
}
