// A trouble as far as the barber knows it, with none of the details that they haven't heard.
import ./people { Crew, Person }
import ./secret { Secret, Source, Telling }
import ./station { Station, TroubleId }
import ./trouble { Trouble }
import ./version { Detail, Version }

// Who passed a version on in the chair, when, and how they said that they came by it.
pub data Rumor { teller: Person, week: Int, source: Source }

// One version on a card. It's no longer a rumor once its owner has confided it.
pub data Sentence { words: Text, rumor: Rumor? }

pub data Lead {
  key id: TroubleId,
  title: Text,
  owner: Crew?,
  version: Version,        // This is the fullest that the barber has heard.
  retold: List<Sentence>,  // There's more than one if no single version has all that was heard.
  wish: Text?,             // Only the owner ever says what they wish for.
  told: List<Person>,      // The barber has already passed it on to these.
  weeks_left: Int,         // This counts the present week.
}

// Whether a lead has only what the barber has heard of this trouble.
spec fn Lead.keeps_to(self, trouble: Trouble) -> Bool {
  (story, secret) = (trouble.story, trouble.secret)
  secret.has_reached(:barber, @version)
    and @title == title_of(trouble)
    and (every sentence in @retold {
      any heard in secret.heard_by(:barber) {
        sentence.words == story.retold(heard) and is_note_on(secret, heard, sentence.rumor)
      }
    })
    and @owner == (if secret.is_named_to(:barber) { some(story.owner) } else { none })
    and (@wish is none or secret.is_confided())
}

// Whether this is what belongs under a version that the barber has heard.
spec fn is_note_on(secret: Secret, version: Version, rumor: Rumor?) -> Bool {
  is_confided = any telling in secret.tellings {
    telling.teller == secret.owner and telling.listener == :barber and telling.version == version
  }

  note = rumor else return is_confided
  said = Telling { teller: note.teller, listener: :barber, version, week: note.week }
  not is_confided
    and secret.tellings.has(said)
    and note.source == secret.source_of(note.teller, version)
}

// Whether a lead leaves out nothing that the barber could pass on.
spec fn Lead.has_all_of(self, trouble: Trouble) -> Bool {
  versions = trouble.secret.heard_by(:barber)
  every heard in versions {
    any shown in versions {
      shown.covers(heard)
        and any sentence in @retold { sentence.words == trouble.story.retold(shown) }
    }
  }
}

// The open troubles that have reached the barber, the most urgent first.
pub fn leads(station: Station) -> List<Lead> {
  claim every lead in result {
    lead.id < station.troubles.size and lead.keeps_to(station.troubles[lead.id])
  }

  claim every id, trouble in station.troubles {
    if trouble.is_open(station.week) and not trouble.secret.heard_by(:barber).is_empty() {
      any lead in result { lead.id == id and lead.has_all_of(trouble) }
    }
  }

  var found = List<Lead>()
  for id, trouble in station.troubles {
    // This is proved without the invariant too, but only by a long search.
    invariant every done, earlier in station.troubles {
      if done < id
          and earlier.is_open(station.week)
          and not earlier.secret.heard_by(:barber).is_empty() {
        any lead in found { lead.id == done and lead.has_all_of(earlier) }
      }
    }

    if not trouble.is_open(station.week) { continue }
    if lead_on(trouble, id, station.week) is some(lead) { found.push(lead) }
  }

  found.sorted_by(lead => lead.weeks_left)
}

fn lead_on(trouble: Trouble, id: TroubleId, week: Int) -> Lead? {
  claim if result is some(lead) {
    lead.id == id and lead.keeps_to(trouble) and lead.has_all_of(trouble)
  }

  claim (result is none) == trouble.secret.heard_by(:barber).is_empty()

  (story, secret) = (trouble.story, trouble.secret)
  heard = secret.heard_by(:barber)
  version = try fullest(heard)
  Lead {
    id,
    title: try title_of(trouble),
    owner: if heard.any(it => it.who) { story.owner } else { none },
    version,
    retold: without_repeats(heard).map(it => sentence_for(trouble, it)),
    wish: if secret.is_confided() { story.wish } else { none },
    told: Person.all.filter(
      person => person != story.owner
        and secret.tellings.any(it => it.teller == :barber and it.listener == person)
    ),
    weeks_left: story.due - week + 1,
  }
}

fn sentence_for(trouble: Trouble, version: Version) -> Sentence {
  Sentence { words: trouble.story.retold(version), rumor: rumor_of(trouble.secret, version) }
}

fn rumor_of(secret: Secret, version: Version) -> Rumor? {
  claim if secret.has_reached(:barber, version) { is_note_on(secret, version, result) }

  tellings = secret.tellings.filter(it => it.listener == :barber and it.version == version)
  if tellings.any(it => it.teller == secret.owner) { return none }
  first = try tellings.first()
  Rumor { teller: first.teller, week: first.week, source: secret.source_of(first.teller, version) }
}

fn fullest(versions: [Version]) -> Version? { versions.max_by(it => it.details().size) }

// This leaves out each version that adds nothing to one of the others.
fn without_repeats(versions: [Version]) -> List<Version> {
  claim every kept in result { versions.has(kept) }
  claim every version in versions {
    any kept in result { kept.covers(version) }
  }

  var fuller = List<Version>()
  for version in versions {
    if fuller.any(it => it.covers(version)) { continue }
    fuller.retain(it => not version.covers(it))
    fuller.push(version)
  }

  fuller
}

// What the barber calls a trouble, if they've heard of it. A story's title can give away any of its
// details, so a rumor goes by its own opening words.
pub fn title_of(trouble: Trouble) -> Text? {
  claim (result is none) == every telling in trouble.secret.tellings { telling.listener != :barber }
  claim if trouble.secret.is_confided() { result == trouble.story.title }

  story = trouble.story
  version = try fullest(trouble.secret.heard_by(:barber))
  if trouble.secret.is_confided() { return story.title }
  "{story.phrase(:who, version)} {story.phrase(:what, version)}"
}

// The barber has both troubles only at second hand, and in the very same words.
pub spec fn are_same_rumor(one: Trouble, other: Trouble) -> Bool {
  one.secret.heard_by(:barber) == other.secret.heard_by(:barber)
    and not one.secret.is_confided()
    and not other.secret.is_confided()
    and every version in one.secret.heard_by(:barber) {
      every detail: Detail {
        one.story.phrase(detail, version) == other.story.phrase(detail, version)
      }
    }
}

// A rumor gains no detail in the notebook. Whatever else is true of it, its card reads the same.
pub proof fn card_follows_from_the_rumor(one: Trouble, other: Trouble, id: TroubleId, week: Int) {
  require are_same_rumor(one, other)

  spec (card, other_card) = (lead_on(one, id, week), lead_on(other, id, week))

  claim card?.title == other_card?.title
  claim card?.retold.map(it => it.words) == other_card?.retold.map(it => it.words)
  claim card?.wish == other_card?.wish

  spec shown = without_repeats(one.secret.heard_by(:barber))
  prove shown == without_repeats(other.secret.heard_by(:barber))
  prove every version in shown { one.story.retold(version) == other.story.retold(version) }
  prove shown.map(it => one.story.retold(it)) == shown.map(it => other.story.retold(it))
}
