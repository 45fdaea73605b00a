// A trouble as far as the barber knows it, with none of the details that they haven't heard.
import ./people { Crew, Person }
import ./station { Station, TroubleId }
import ./version { Version }

pub data Lead {
  key id: TroubleId,
  title: Text,
  owner: Crew?,
  version: Version,  // This is the fullest that the barber has heard.
  retold: Text,
  wish: Text?,         // Only the owner ever says what they wish for.
  told: List<Person>,  // The barber has already passed it on to these.
  weeks_left: Int,     // This counts the present week.
}

// The open troubles that have reached the barber, the most urgent first.
pub fn leads(station: Station) -> List<Lead> {
  var found = List<Lead>()
  for id, trouble in station.troubles {
    if not trouble.is_open(station.week) { continue }
    (story, secret) = (trouble.story, trouble.secret)
    heard = secret.heard_by(:barber)
    version = heard.max_by(it => it.details().size) else continue
    found.push(Lead {
      id,
      title: story.title,
      owner: if heard.any(it => it.who) { story.owner } else { none },
      version,
      retold: story.retold(version),
      wish: if secret.belief_about(:barber).is_blank() { none } else { story.wish },
      told: Person.all.filter(
        person => secret.tellings.any(it => it.teller == :barber and it.listener == person)
      ),
      weeks_left: story.due - station.week + 1,
    })
  }

  found.sorted_by(lead => lead.weeks_left)
}
