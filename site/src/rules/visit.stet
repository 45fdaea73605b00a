// One haircut, and the secrets that the client will share during it.
import ./people { Crew }
import ./station { Station, TroubleId }
import ./ties { Mood }
import ./trouble { Trouble }
import ./version { Version, whole }

// One version of one trouble.
pub data Account { trouble: TroubleId, version: Version }

pub data Visit { week: Int, client: Crew, mood: Mood, confidence: Account?, hearsay: Account? }

pub fn Visit.new(station: Station, client: Crew) -> Visit {
  Visit {
    week: station.week,
    client,
    mood: station.ties.mood(client),
    confidence: confidence(station, client),
    hearsay: hearsay(station, client),
  }
}

// The barber hears all that this client has to share.
pub fn listen(edit station: Station, client: Crew) {
  if hearsay(station, client) is some(other) { station.hear(other.trouble, client, other.version) }
  if confidence(station, client) is some(own) { station.hear(own.trouble, client, own.version) }
}

table confided_when(mood: Mood) -> Version {
  :silent          => Version {}
  :guarded         => whole.blurring(:why)
  :open or :chatty => whole
}

// The barber can't pass anything on until next week's haircut, so it has to last that long.
fn is_worth_sharing(trouble: Trouble, week: Int) -> Bool {
  trouble.is_open(week) and week < trouble.story.due
}

// The client's own trouble, if they're ready to say more about it than they have so far.
fn confidence(station: Station, client: Crew) -> Account? {
  version = confided_when(station.ties.mood(client))
  id = try station.troubles.find_last_where(
    trouble => trouble.secret.owner == client
      and is_worth_sharing(trouble, station.week)
      and not trouble.secret.belief_about(:barber).covers(version)
  )
  Account { trouble: id, version }
}

// Something that has reached a chatty client about a colleague, and would be news to the barber.
fn hearsay(station: Station, client: Crew) -> Account? {
  claim if result is some(account) {
    account.trouble < station.troubles.size
      and station.troubles[account.trouble].secret.can_retell(client, account.version)
  }

  if station.ties.mood(client) != :chatty { return none }
  for id, trouble in station.troubles {
    if trouble.secret.owner == client or not is_worth_sharing(trouble, station.week) { continue }
    for telling in trouble.secret.tellings {
      if telling.listener == client and not trouble.secret.can_retell(:barber, telling.version) {
        return Account { trouble: id, version: telling.version }
      }
    }
  }

  none
}
