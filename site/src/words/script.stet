// What a client says during one haircut.
import ../rules/people { Crew, Person }
import ../rules/season { Season }
import ../rules/station { Station }
import ../rules/visit { Account, Visit }
import ../stories/voices { voice_of }
import ./phrases { had_it, names }

pub type Tone = aside | chat | secret | clue
pub data Line { tone: Tone, text: Text }

fn line(tone: Tone, text: Str) -> Line { Line { tone, text } }

pub fn script(season: Season, visit: Visit) -> List<Line> {
  voice = voice_of(visit.client)
  if visit.mood == :silent {
    return [line(:aside, voice.sulk), line(:aside, "The fans hum. The scissors sound very loud.")]
  }

  chats = chats_before(season, visit.client, visit.week)
  var lines: List<Line> = [line(:chat, voice.hellos[chats % voice.hellos.size])]
  if aftermath(season, visit) is some(remark) { lines.push(line(:chat, remark)) }
  if voice.sidelines.get(chats) is some(sideline) { lines.push(line(:clue, sideline.said)) }
  if visit.confidence is some(own) {
    lines.append(confession(season.station, own))
  } else {
    lines.push(line(:chat, voice.musings[chats % voice.musings.size]))
  }

  if visit.branch is some(branch) {
    lines.push(
      line(:aside, "{branch.from.label} asks you to take a few words to {branch.to.label}.")
    )
    lines.push(line(:clue, voice.branch))
  }

  if visit.hearsay is some(other) {
    trouble = season.station.troubles[other.trouble]
    lines.push(line(:secret, "You didn't get this from me. {trouble.story.retold(other.version)}"))
    lines.push(line(:clue, "I {had_it(trouble.secret.source_of(visit.client, other.version))}."))
  }

  lines
}

// The sidelines that have come out in finished haircuts.
pub fn known_sidelines(season: Season, member: Crew) -> List<Text> {
  sidelines = voice_of(member).sidelines
  chats = chats_before(season, member, season.station.week + 1)
  sidelines[..min(chats, sidelines.size)].map(sideline => sideline.retold)
}

fn chats_before(season: Season, member: Crew, week: Int) -> Size {
  season.cuts.count(cut => cut.client == member and cut.week < week and cut.mood != :silent)
}

fn confession(station: Station, account: Account) -> List<Line> {
  trouble = station.troubles[account.trouble]
  story = trouble.story
  var lines: List<Line> = [
    line(:secret, story.what.said),
    line(:secret, story.place.said),
    if account.version.why {
      line(:secret, story.why.said)
    } else {
      line(:aside, "{story.owner.label} starts to say why, looks at you, and thinks better of it.")
    },
    line(:clue, story.who_knows),
  ]

  // The story's own account is of its first week, and the secret may have come back since.
  bearers = Person.all.filter(
    person => trouble.secret.tellings.any(it => it.teller == person and it.listener == story.owner)
  )
  if not bearers.is_empty() {
    lines.push(
      line(:clue, "That's how it was, anyway, until {names(bearers)} came to me about it.")
    )
  }

  lines.push(line(:clue, story.wish))
  lines
}

// A remark on the latest thing to befall the client's own secrets since their last haircut.
fn aftermath(season: Season, visit: Visit) -> Text? {
  previous = try season.cuts.last_where(cut => cut.client == visit.client and cut.week < visit.week)
  for event in reverse season.station.events {
    secret = season.station.troubles[event.trouble].secret
    owner = secret.owner
    if owner != visit.client or not (previous.week <= event.week < visit.week) { continue }
    match event.happening {
      :came_back(reckoning) => match reckoning.suspects {
        [:barber] => return voice_of(owner).betrayed
        [:barber, other] if not secret.is_confided() => return "That thing you owned up to has come back again. It was you or {other.label}, this time."
        [:barber, other] => return "What I told you got around. It was you or {other.label}, and I keep changing my mind."
        else => {}
      }
      :helped(_) if secret.is_confided() => return voice_of(owner).relieved
      :lapsed => return "I've had a bad few weeks. I expect you heard. It's too late now."
      else => {}
    }
  }

  none
}
