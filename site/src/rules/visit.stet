// One haircut, and the secrets that the client will share during it.
import ./people { Crew }
import ./station { Station, TroubleId }
import ./ties { Mood }
import ./version { Version, whole }

// One version of one trouble.
pub data Account { trouble: TroubleId, version: Version }

pub data Visit { week: Int, client: Crew, mood: Mood, confidence: Account?, hearsay: Account? }

pub fn Visit.new(station: Station, client: Crew) -> Visit {
  mood = station.ties.mood(client)
  Visit {
    week: station.week,
    client,
    mood,
    confidence: confidence(station, client),
    hearsay: if mood == :chatty { hearsay(station, client) } else { none },
  }
}

table confided_when(mood: Mood) -> Version {
  :silent          => Version {}
  :guarded         => whole.blurring(:why)
  :open or :chatty => whole
}

// The client's own trouble, if they're ready to say more about it than they have so far.
fn confidence(station: Station, client: Crew) -> Account? {
  version = confided_when(station.ties.mood(client))
  id = try station.troubles.find_last_where(
    trouble => trouble.secret.owner == client
      and trouble.is_open(station.week)
      and not trouble.secret.belief_about(:barber).covers(version)
  )
  Account { trouble: id, version }
}

// Something that has reached the client about a colleague, and would be news to the barber.
fn hearsay(station: Station, client: Crew) -> Account? {
  for id, trouble in station.troubles {
    if trouble.secret.owner == client or not trouble.is_open(station.week) { continue }
    for version in trouble.secret.heard_by(client) {
      if not trouble.secret.can_retell(:barber, version) { return Account { trouble: id, version } }
    }
  }

  none
}
