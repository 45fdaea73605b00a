// A trouble as far as the barber knows it, with none of the details that they haven't heard.
import ./people { Crew, Person }
import ./station { Station, TroubleId }
import ./trouble { Trouble }
import ./version { Version }

pub data Lead {
  key id: TroubleId,
  title: Text,
  owner: Crew?,
  version: Version,  // This is the fullest that the barber has heard.
  retold: Text,
  wish: Text?,         // Only the owner ever says what they wish for.
  told: List<Person>,  // The barber has already passed it on to these.
  weeks_left: Int,     // This counts the present week.
}

// Whether a lead has only what the barber has heard of this trouble.
spec fn Lead.keeps_to(self, trouble: Trouble) -> Bool {
  (story, secret) = (trouble.story, trouble.secret)
  secret.has_reached(:barber, @version)
    and @title == story.title
    and @retold == story.retold(@version)
    and (@owner is none
      or any telling in secret.tellings { telling.listener == :barber and telling.version.who })
    and (@wish is none or any telling in secret.tellings {
      telling.listener == :barber and telling.teller == story.owner
    })
}

// The open troubles that have reached the barber, the most urgent first.
pub fn leads(station: Station) -> List<Lead> {
  claim every lead in result {
    lead.id < station.troubles.size and lead.keeps_to(station.troubles[lead.id])
  }

  var found = List<Lead>()
  for id, trouble in station.troubles {
    if not trouble.is_open(station.week) { continue }
    if lead_on(trouble, id, station.week) is some(lead) { found.push(lead) }
  }

  found.sorted_by(lead => lead.weeks_left)
}

fn lead_on(trouble: Trouble, id: TroubleId, week: Int) -> Lead? {
  claim if result is some(lead) { lead.id == id and lead.keeps_to(trouble) }

  (story, secret) = (trouble.story, trouble.secret)
  heard = secret.heard_by(:barber)
  version = try heard.max_by(it => it.details().size)
  Lead {
    id,
    title: story.title,
    owner: if heard.any(it => it.who) { story.owner } else { none },
    version,
    retold: story.retold(version),
    wish: if secret.belief_about(:barber).is_blank() { none } else { story.wish },
    told: Person.all.filter(
      person => secret.tellings.any(it => it.teller == :barber and it.listener == person)
    ),
    weeks_left: story.due - week + 1,
  }
}
