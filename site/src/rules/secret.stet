// One secret, and the record of everyone who has told it to anyone. The brief's three rules start
// here, and no other file can write to the record. trouble.stet and season.stet limit what can be
// recorded as the owner's own words.
import ./people { Crew, Person }
import ./version { Detail, Version }

pub data Telling { teller: Person, listener: Person, version: Version, week: Int }

// Who acted on the secret, and the version that they acted on.
pub data Help { helper: Crew, version: Version }

// How someone came by a version, as they'd tell it. The owner's name is a detail of the secret, so
// it's here only if the version has it.
pub type Source = gossip(teller: Person) | first_hand(owner: Crew?)

pub type Secret {
  pub readonly owner: Crew,
  pub readonly tellings: List<Telling> = [],
  pub readonly help: Help? = none,
}
  // A retold secret never gains detail. Anyone but the owner had heard, in a single earlier
  // telling, everything that they said.
  claim every at, telling in @tellings {
    telling.teller == @owner or any earlier in 0..at {
      @tellings[earlier].listener == telling.teller
        and @tellings[earlier].version.covers(telling.version)
    }
  }
  // So however far it has gone, nobody has more than the owner once let out to one person.
  claim every telling in @tellings {
    any source in @tellings {
      source.teller == @owner
        and source.listener != @owner
        and source.version.covers(telling.version)
    }
  }
  // The barber never takes a secret back to its owner, except to own up to a version that a
  // colleague had already brought.
  claim every at, telling in @tellings {
    telling.teller != :barber or telling.listener != @owner or any earlier in 0..at {
      @tellings[earlier].teller != :barber
        and @tellings[earlier].listener == @owner
        and @tellings[earlier].version == telling.version
    }
  }
  // Crew members act only on versions that have reached them.
  claim if @help is some(help) {
    any telling in @tellings {
      telling.listener == help.helper and telling.version == help.version
    }
  }
  // The very version that a helper heard has come back to the owner.
  claim if @help is some(help) {
    any telling in @tellings {
      telling.teller == help.helper
        and telling.listener == @owner
        and telling.version == help.version
    }
  }
  // Nothing that's been said is ever taken back.
  claim every method { @follows_from(old self) }

pub spec fn Secret.follows_from(self, earlier: Secret) -> Bool {
  @owner == earlier.owner
    and @tellings.size >= earlier.tellings.size
    and (every at, telling in earlier.tellings { @tellings[at] == telling })
    and (earlier.help is none or @help == earlier.help)
}

pub fn Secret.new(owner: Crew) -> Secret { Secret { owner } }

// The versions that have reached this person, oldest first.
pub fn Secret.heard_by(self, person: Person) -> List<Version> {
  claim every version: Version {
    result.has(version)
      == any telling in @tellings { telling.listener == person and telling.version == version }
  }

  @tellings.filter(telling => telling.listener == person).map(telling => telling.version)
}

pub fn Secret.has_reached(self, person: Person, version: Version) -> Bool {
  @tellings.any(telling => telling.listener == person and telling.version == version)
}

// Whether any telling so far has given this person the owner's name.
pub fn Secret.is_named_to(self, person: Person) -> Bool {
  claim result == any telling in @tellings { telling.listener == person and telling.version.who }

  @heard_by(person).any(version => version.who)
}

// Two partial versions can't be spliced into a fuller one, since that would gain detail.
pub fn Secret.can_retell(self, teller: Person, version: Version) -> Bool {
  claim result == any heard in @heard_by(teller) {
    every detail: Detail { heard.has(detail) or not version.has(detail) }
  }

  @tellings.any(telling => telling.listener == teller and telling.version.covers(version))
}

// Where this person first got a version that they can retell.
pub fn Secret.source_of(self, person: Person, version: Version) -> Source {
  require @can_retell(person, version)
  claim @came_by(person, version, result)

  // A nameless version doesn't gain the name from its source.
  claim version.who or (result != :gossip(@owner) and result is not :first_hand(some(_)))

  talks = @tellings.filter(it => it.listener == person)
  first = talks.first_where(it => it.version.covers(version)) else panic("they've heard it")
  if first.teller != @owner { return :gossip(first.teller) }
  :first_hand(if version.who { @owner } else { none })
}

// Whether this source was the first to give a person that much.
pub spec fn Secret.came_by(self, person: Person, version: Version, source: Source) -> Bool {
  talks = @tellings.filter(it => it.listener == person)
  any at, telling in talks {
    telling.version.covers(version)
      and (every earlier in 0..at { not talks[earlier].version.covers(version) })
      and match source {
        :gossip(teller) => telling.teller == teller and teller != @owner
        :first_hand(some(name)) => telling.teller == @owner and version.who and name == @owner
        :first_hand(none) => telling.teller == @owner and not version.who
      }
  }
}

// Whether the barber has it from its owner, and not just at second hand.
pub fn Secret.is_confided(self) -> Bool {
  claim result
    == any telling in @tellings { telling.teller == @owner and telling.listener == :barber }

  @tellings.any(telling => telling.teller == @owner and telling.listener == :barber)
}

// An owner knows only of the conversations that they were part of.
fn Secret.is_believed_to_know(self, person: Person, detail: Detail) -> Bool {
  @tellings.any(telling => telling.is_between(@owner, person) and telling.version.has(detail))
}

fn Telling.is_between(self, one: Person, other: Person) -> Bool {
  (@teller == one and @listener == other) or (@teller == other and @listener == one)
}

// All that the owner believes this person knows.
pub fn Secret.belief_about(self, person: Person) -> Version {
  claim every detail: Detail {
    result.has(detail) == @had_shared(person, detail, @tellings.size)
  }

  Version {
    who: @is_believed_to_know(person, :who),
    what: @is_believed_to_know(person, :what),
    place: @is_believed_to_know(person, :place),
    why: @is_believed_to_know(person, :why),
  }
}

// Whether, in the first `count` tellings, a detail had passed between the owner and this person.
// It's for the claims, and shares no code with what they check.
pub spec fn Secret.had_shared(self, person: Person, detail: Detail, count: Int) -> Bool {
  opaque

  any at, telling in @tellings {
    at < count
      and telling.version.has(detail)
      and ((telling.teller == @owner and telling.listener == person)
        or (telling.teller == person and telling.listener == @owner))
  }
}

// The brief's rule for suspicion, in the brief's words, as things stood after `count` tellings.
pub spec fn Secret.could_have_told(self, person: Person, version: Version, count: Int) -> Bool {
  person != @owner and every detail: Detail {
    if version.has(detail) { @had_shared(person, detail, count) }
  }
}

// Each suspect is listed once, since the blame depends on how many there are.
pub spec fn Secret.are_suspects(self, people: [Person], version: Version, count: Int) -> Bool {
  (every person: Person {
    people.has(person) == @could_have_told(person, version, count)
  })
    and every later in 0..people.size {
      every earlier in 0..later { people[earlier] != people[later] }
    }
}

// This version came back in this week, and these were the suspects at that moment.
pub spec fn Secret.came_back(
  self,
  bearer: Crew,
  version: Version,
  week: Int,
  suspects: [Person],
) -> Bool {
  opaque

  bearer != @owner and any at, telling in @tellings {
    telling == Telling { teller: bearer, listener: @owner, version, week }
      and @are_suspects(suspects, version, at)
  }
}

// Whom the owner would suspect if this version came back now.
pub fn Secret.suspects(self, version: Version) -> List<Person> {
  claim @are_suspects(result, version, @tellings.size)

  // A version that anyone has heard never leaves the owner with nobody to suspect.
  claim if any telling in @tellings { telling.version.covers(version) } { not result.is_empty() }

  Person.all.filter(person => person != @owner and @belief_about(person).covers(version))
}

// Whether the barber isn't a suspect for this version, but would be if it lost some details.
pub fn Secret.could_blurring_expose(self, version: Version) -> Bool {
  claim result
    == (not @could_have_told(:barber, version, @tellings.size) and any detail: Detail {
      version.has(detail) and @had_shared(:barber, detail, @tellings.size)
    })

  believed = @belief_about(:barber)
  not believed.covers(version) and version.details().any(detail => believed.has(detail))
}

// The owner tells someone, or knowingly lets them see.
pub fn Secret.confide(edit self, listener: Person, version: Version, week: Int) {
  proved require listener != @owner
  claim @tellings == old @tellings + [Telling { teller: @owner, listener, version, week }]

  @tellings.push(Telling { teller: @owner, listener, version, week })
}

// Someone repeats the secret behind its owner's back.
pub fn Secret.retell(edit self, telling: Telling) {
  proved require telling.teller != @owner and telling.listener != @owner
  proved require @can_retell(telling.teller, telling.version)
  claim @tellings == old @tellings + [telling]

  // The owner can't read minds, so this puts nobody under suspicion.
  claim every person: Person { @belief_about(person) == old @belief_about(person) }

  @tellings.push(telling)
}

// The secret comes back to its owner, and this returns the suspects. From then on, the owner also
// counts the bearer as knowing what they brought.
pub fn Secret.bring_back(edit self, bearer: Crew, version: Version, week: Int) -> List<Person> {
  proved require bearer != @owner and @can_retell(bearer, version)
  claim (old self).are_suspects(result, version, old @tellings.size)
  claim @came_back(bearer, version, week, result)
  claim @tellings == old @tellings + [Telling { teller: bearer, listener: @owner, version, week }]

  suspects = @suspects(version)
  @tellings.push(Telling { teller: bearer, listener: @owner, version, week })
  proof same_suspects(old self, self, old @tellings.size)
  prove @are_suspects(suspects, version, old @tellings.size)
  suspects
}

// Nobody can help without showing how much they've heard, so that version comes back too. This
// returns the suspects.
pub fn Secret.act_on(edit self, helper: Crew, version: Version, week: Int) -> List<Person> {
  proved require @help is none and helper != @owner and @has_reached(helper, version)
  claim @help == Help { helper, version } and @came_back(helper, version, week, result)
  claim (old self).are_suspects(result, version, old @tellings.size)
  claim @tellings == old @tellings + [Telling { teller: helper, listener: @owner, version, week }]

  suspects = @bring_back(helper, version, week)
  spec brought_back = self
  @help = Help { helper, version }
  proof still_came_back(brought_back, self, helper, version, week, suspects)
  suspects
}

// The barber admits to having known a version that has come back.
pub fn Secret.own_up(edit self, version: Version, week: Int) {
  proved require @can_retell(:barber, version) and @has_reached(@owner, version)
  claim @tellings == old @tellings + [Telling { teller: :barber, listener: @owner, version, week }]

  // The owner counts the barber as knowing that much, and thinks no differently of anyone else.
  claim every person: Person {
    every detail: Detail {
      @belief_about(person).has(detail)
        == ((old self).belief_about(person).has(detail)
          or (person == :barber and version.has(detail)))
    }
  }

  @tellings.push(Telling { teller: :barber, listener: @owner, version, week })
}

// What's said later doesn't change who could have told before.
proof fn same_suspects(earlier: Secret, later: Secret, count: Int) {
  require later.follows_from(earlier) and count <= earlier.tellings.size
  claim every person: Person {
    every detail: Detail {
      later.had_shared(person, detail, count) == earlier.had_shared(person, detail, count)
    }
  }
}

// Whatever is said meanwhile, and however much is lost on the way back, the barber's blame is no
// worse than could be foreseen.
pub proof fn blame_is_no_worse(now: Secret, later: Secret, told: Version, back: Version) {
  require later.follows_from(now) and told.covers(back) and not back.is_blank()

  spec (foreseen, suspects) = (now.suspects(told), later.suspects(back))

  // Everyone who was going to share the blame still does.
  claim every person in foreseen { suspects.has(person) }

  // Unless the owner has confided more or heard the barber own up, suspicion is no surprise.
  claim if suspects.has(:barber) and later.belief_about(:barber) == now.belief_about(:barber) {
    foreseen.has(:barber) or now.could_blurring_expose(told)
  }
}

// What's said later doesn't change a source, so a card goes on agreeing with the chair.
pub proof fn same_source(earlier: Secret, later: Secret, person: Person, version: Version) {
  require later.follows_from(earlier) and earlier.can_retell(person, version)
  claim later.source_of(person, version) == earlier.source_of(person, version)
}

pub proof fn still_came_back(
  earlier: Secret,
  later: Secret,
  bearer: Crew,
  version: Version,
  week: Int,
  suspects: [Person],
) {
  require later.follows_from(earlier)
  claim if earlier.came_back(bearer, version, week, suspects) {
    later.came_back(bearer, version, week, suspects)
  }

  prove every at in 0..earlier.tellings.size {
    if earlier.are_suspects(suspects, version, at) { later.are_suspects(suspects, version, at) }
  } by {
    same_suspects(earlier, later, at)
  }
}
