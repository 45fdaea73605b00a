// What a crew member does depends only on what has reached them. Each lemma here takes any two
// worlds that the member couldn't tell apart, and says that they'd do the same in both. The story,
// its owner, other people's ties and every talk that the member had no part in may all differ.
part of trouble

pub spec data World { trouble: Trouble, ties: Ties }

// What a crew member can tell that they'd need in order to help. Until a version has some of that,
// other than the name, they can't tell their world from one in which they're of no use.
spec fn World.needs_seen_in(self, version: Version, member: Crew) -> Version? {
  needs = (try @trouble.story.remedy_by(member)).needs
  is_seen = any detail: Detail { detail != :who and needs.has(detail) and version.has(detail) }
  if is_seen { needs } else { none }
}

// A crew member also knows how they get on with each colleague.
spec fn World.feels_like(self, other: World, member: Crew, version: Version) -> Bool {
  @needs_seen_in(version, member) == other.needs_seen_in(version, member) and every person: Person {
    @ties.between(member, person) == other.ties.between(member, person)
  }
}

pub proof fn reaction_follows_from_what_is_heard(
  one: World,
  other: World,
  member: Crew,
  version: Version,
) {
  spec (secret, other_secret) = (one.trouble.secret, other.trouble.secret)

  require one.feels_like(other, member, version)

  // Of all that they've heard before, only the name counts.
  require secret.is_named_to(member) == other_secret.is_named_to(member)
  require not (version.who or secret.is_named_to(member)) or secret.owner == other_secret.owner

  claim one.trouble.reaction(member, version, one.ties)
    == other.trouble.reaction(member, version, other.ties)
}

pub proof fn deed_follows_from_what_is_heard(
  one: World,
  other: World,
  member: Crew,
  heard: Telling,
) {
  spec (secret, other_secret) = (one.trouble.secret, other.trouble.secret)

  require one.feels_like(other, member, heard.version)
  require secret.heard_by(member) == other_secret.heard_by(member)
    and secret.heard_by(member).has(heard.version)
  require secret.heard_by(member).all(version => not version.who)
    or secret.owner == other_secret.owner

  // This is an exception: a gossip's friend would say if they'd already heard it.
  require if habit_of(member) is :gossips(left_out) {
    every friend: Crew {
      one.ties.standing(member, friend) != :friends
        or secret.can_retell(friend, heard.version.blurring(left_out))
          == other_secret.can_retell(friend, heard.version.blurring(left_out))
    }
  }

  claim one.deed_as_meant(member, heard) == other.deed_as_meant(member, heard)
}

// Someone who tells the owner may not know that it's the owner, so only the listener is compared.
spec fn World.deed_as_meant(self, member: Crew, heard: Telling) -> Deed? {
  deed = @trouble.deed(member, heard, @ties)
  if deed is some(:tell_owner(version)) { :gossip(@trouble.secret.owner, version) } else { deed }
}

pub proof fn hearsay_follows_from_what_is_heard(one: Trouble, other: Trouble, client: Crew) {
  require one.secret.heard_by(client) == other.secret.heard_by(client)

  // This is the same exception: the barber would say if they'd already heard it.
  require every version in one.secret.heard_by(client) {
    one.secret.can_retell(:barber, version) == other.secret.can_retell(:barber, version)
  }

  claim one.news_from(client) == other.news_from(client)
}

// A talk as its listener knows it. They can tell that it's first hand, but not always from whom.
spec fn talks_with(secret: Secret, member: Crew) -> [(Person?, Version)] {
  secret.tellings
    .filter(it => it.listener == member)
    .map(it => (if it.teller == secret.owner { none } else { some(it.teller) }, it.version))
}

pub proof fn source_follows_from_what_is_heard(
  one: Secret,
  other: Secret,
  client: Crew,
  version: Version,
) {
  require talks_with(one, client) == talks_with(other, client)
  require one.can_retell(client, version) and other.can_retell(client, version)
  require not version.who or one.owner == other.owner

  claim one.source_of(client, version) == other.source_of(client, version)
}
