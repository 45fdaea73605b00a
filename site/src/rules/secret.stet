// One secret, and the record of everyone who has told it to anyone. The brief's three rules are all
// kept here, and no other file can write to the record.
import ./people { Crew, Person }
import ./version { Detail, Version }

pub data Telling { teller: Person, listener: Person, version: Version, week: Int }

// Who acted on the secret, and the version that they acted on.
pub data Help { helper: Crew, version: Version }

pub type Secret {
  pub readonly owner: Crew,
  pub readonly tellings: List<Telling> = [],
  pub readonly help: Help? = none,
}
  // A retold secret never gains detail. Anyone but the owner had heard, in a single earlier
  // telling, everything that they said.
  claim every at, telling in @tellings {
    telling.teller == @owner or any earlier in 0..at {
      @tellings[earlier].listener == telling.teller
        and @tellings[earlier].version.covers(telling.version)
    }
  }
  // Crew members act only on versions that have reached them.
  claim if @help is some(help) {
    any telling in @tellings {
      telling.listener == help.helper and telling.version == help.version
    }
  }

pub fn Secret.new(owner: Crew) -> Secret { Secret { owner } }

// The versions that have reached this person, oldest first.
pub fn Secret.heard_by(self, person: Person) -> List<Version> {
  @tellings.filter(telling => telling.listener == person).map(telling => telling.version)
}

pub fn Secret.has_reached(self, person: Person, version: Version) -> Bool {
  @tellings.any(telling => telling.listener == person and telling.version == version)
}

// Two partial versions can't be spliced into a fuller one, since that would gain detail.
pub fn Secret.can_retell(self, teller: Person, version: Version) -> Bool {
  @tellings.any(telling => telling.listener == teller and telling.version.covers(version))
}

// An owner knows only of the conversations that they were part of.
pub fn Secret.is_believed_to_know(self, person: Person, detail: Detail) -> Bool {
  @tellings.any(telling => telling.is_between(@owner, person) and telling.version.has(detail))
}

fn Telling.is_between(self, one: Person, other: Person) -> Bool {
  (@teller == one and @listener == other) or (@teller == other and @listener == one)
}

// All that the owner believes this person knows.
pub fn Secret.belief_about(self, person: Person) -> Version {
  claim every detail: Detail { result.has(detail) == @is_believed_to_know(person, detail) }

  Version {
    who: @is_believed_to_know(person, :who),
    what: @is_believed_to_know(person, :what),
    place: @is_believed_to_know(person, :place),
    why: @is_believed_to_know(person, :why),
  }
}

// The brief's rule for suspicion, in the brief's words.
pub spec fn Secret.could_have_told(self, person: Person, version: Version) -> Bool {
  person != @owner and every detail: Detail {
    if version.has(detail) { @is_believed_to_know(person, detail) }
  }
}

// Whom the owner would suspect if this version came back now.
pub fn Secret.suspects(self, version: Version) -> List<Person> {
  claim every person: Person { result.has(person) == @could_have_told(person, version) }

  Person.all.filter(person => person != @owner and @belief_about(person).covers(version))
}

// The owner tells someone, or knowingly lets them see.
pub fn Secret.confide(edit self, listener: Person, version: Version, week: Int) {
  claim @tellings == old @tellings + [Telling { teller: @owner, listener, version, week }]

  @tellings.push(Telling { teller: @owner, listener, version, week })
}

// Someone repeats the secret behind its owner's back.
pub fn Secret.retell(edit self, telling: Telling) {
  proved require telling.teller != @owner and telling.listener != @owner
  proved require @can_retell(telling.teller, telling.version)
  claim @tellings == old @tellings + [telling]

  // The owner can't read minds, so this puts nobody under suspicion.
  claim every person: Person { @belief_about(person) == old @belief_about(person) }

  @tellings.push(telling)
}

// The secret comes back to its owner, and this returns the suspects. From then on, the owner also
// counts the bearer as knowing what they brought.
pub fn Secret.bring_back(edit self, bearer: Crew, version: Version, week: Int) -> List<Person> {
  proved require @can_retell(bearer, version)
  claim every person: Person {
    result.has(person) == (old self).could_have_told(person, version)
  }

  claim @tellings == old @tellings + [Telling { teller: bearer, listener: @owner, version, week }]

  suspects = @suspects(version)
  @tellings.push(Telling { teller: bearer, listener: @owner, version, week })
  suspects
}

pub fn Secret.act_on(edit self, helper: Crew, version: Version) {
  proved require @has_reached(helper, version)
  claim @help == Help { helper, version } and @tellings == old @tellings

  @help = Help { helper, version }
}
