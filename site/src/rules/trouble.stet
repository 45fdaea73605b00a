// A story while it's being lived, and what a colleague makes of a version of it.
import ./people { Crew, Person }
import ./secret { Secret, Telling }
import ./story { Story, Witness }
import ./ties { Ties }
import ./version { Detail, Version }

part knowledge

pub type Trouble { pub readonly story: Story, pub readonly secret: Secret }
  claim @secret.owner == @story.owner
  // The owner tells nobody but the barber and the story's witnesses, so no retelling can pass as
  // the owner's own words.
  claim every telling in @secret.tellings {
    if telling.teller == @story.owner and telling.listener != :barber {
      any witness in @story.witnesses { telling == seen_by(witness, @story) }
    }
  }
  claim every witness in @story.witnesses { @secret.tellings.has(seen_by(witness, @story)) }
  // Whoever helped had the skill, and every detail that they needed.
  claim if @secret.help is some(help) {
    any remedy in @story.remedies {
      remedy.helper == help.helper and help.version.covers(remedy.needs)
    }
  }
  claim every method { @story == old @story }

spec fn seen_by(witness: Witness, story: Story) -> Telling {
  Telling {
    teller: story.owner,
    listener: witness.member,
    version: witness.knows,
    week: story.starts,
  }
}

pub fn Trouble.new(story: Story) -> Trouble {
  claim result.story == story and result.secret.help is none
  claim result.secret.tellings == story.witnesses.map(witness => seen_by(witness, story))

  var secret = Secret(story.owner)
  for witness in story.witnesses { secret.confide(witness.member, witness.knows, story.starts) }

  Trouble { story, secret }
}

pub fn Trouble.confide_in_barber(edit self, version: Version, week: Int) {
  @secret.confide(:barber, version, week)
}

pub fn Trouble.retell(edit self, telling: Telling) {
  proved require telling.teller != @secret.owner and telling.listener != @secret.owner
  proved require @secret.can_retell(telling.teller, telling.version)

  @secret.retell(telling)
}

// This returns the suspects.
pub fn Trouble.bring_back(edit self, bearer: Crew, version: Version, week: Int) -> List<Person> {
  proved require bearer != @secret.owner and @secret.can_retell(bearer, version)

  @secret.bring_back(bearer, version, week)
}

pub fn Trouble.own_up(edit self, version: Version, week: Int) {
  proved require @secret.can_retell(:barber, version)
    and @secret.has_reached(@secret.owner, version)

  @secret.own_up(version, week)
}

// This is the only way to solve a trouble, and it's open only to the willing. It returns the
// suspects.
pub fn Trouble.solve(
  edit self,
  helper: Crew,
  version: Version,
  ties: Ties,
  week: Int,
) -> List<Person> {
  proved require @is_open(week) and helper != @secret.owner and @secret.has_reached(helper, version)
  proved require @reaction(helper, version, ties) == :will_help

  // Nobody helps a person they're feuding with, once they've heard whose trouble it is.
  claim ties.standing(helper, @secret.owner) != :broken or every telling in old @secret.tellings {
    telling.listener != helper or not telling.version.who
  }

  @secret.act_on(helper, version, week)
}

pub fn Trouble.is_open(self, week: Int) -> Bool {
  @story.starts <= week <= @story.due and @secret.help is none
}

pub type Reaction = will_help | refuses | needs_more(List<Detail>) | cannot_help

// A listener goes by this one version, and not by the truth, except that they remember a name. So
// someone who isn't speaking to the owner will still help, as long as they've never heard it.
pub fn Trouble.reaction(self, listener: Crew, version: Version, ties: Ties) -> Reaction {
  spec holds_grudge = ties.standing(listener, @secret.owner) == :broken
    and (version.who or any heard in @secret.heard_by(listener) { heard.who })
  claim (result == :will_help)
    == (@story.remedy_by(listener) is some(fitting)
      and fitting.is_recognized_in(version)
      and version.covers(fitting.needs)
      and not holds_grudge)

  claim (result == :refuses)
    == (@story.remedy_by(listener) is some(fitting)
      and fitting.is_recognized_in(version)
      and holds_grudge)
  claim (result == :cannot_help)
    == not (@story.remedy_by(listener) is some(fitting) and fitting.is_recognized_in(version))
  claim if result is :needs_more(lacking) {
    @story.remedy_by(listener) is some(fitting) and every detail: Detail {
      lacking.has(detail) == (fitting.needs.has(detail) and not version.has(detail))
    }
  }

  remedy = @story.remedy_by(listener) else return :cannot_help
  if not remedy.is_recognized_in(version) { return :cannot_help }
  knows_whose = version.who or @secret.is_named_to(listener)
  if knows_whose and ties.standing(listener, @secret.owner) == :broken { return :refuses }
  if version.covers(remedy.needs) { return :will_help }
  :needs_more(remedy.needs.details().filter(detail => not version.has(detail)))
}

// How a client who isn't speaking to the owner would know whose trouble it is.
pub type FeudWarning = draft_has_name | barber_gave_name | gossip_gave_name

// What the barber can tell of a feud's bearing on a draft, whether or not the client could help.
pub fn Trouble.feud_warning(self, client: Crew, version: Version, ties: Ties) -> FeudWarning? {
  // A refusal comes unwarned only if the barber hasn't heard the who, or the client has it only as
  // a witness.
  claim if result is none and @reaction(client, version, ties) == :refuses {
    not @secret.is_named_to(:barber)
      or (not version.who and every telling in @secret.tellings {
        telling.listener != client or not telling.version.who or telling.teller == @secret.owner
      })
  }

  // No warning puts the barber off a client who would have helped.
  claim result is none or @reaction(client, version, ties) != :will_help

  // A warning names the owner, so there's none for a barber who hasn't heard the who.
  claim result is none
    or any telling in @secret.tellings { telling.listener == :barber and telling.version.who }

  if ties.standing(client, @secret.owner) != :broken { return none }
  if not @secret.is_named_to(:barber) { return none }
  namings = @secret.tellings.filter(it => it.listener == client and it.version.who)
  if namings.any(it => it.teller == :barber) { return :barber_gave_name }

  // The reports show all gossip, but not what a witness had from the owner.
  if namings.any(it => it.teller != @secret.owner) { return :gossip_gave_name }
  if version.who { :draft_has_name } else { none }
}

// What someone does with a secret that they can't help with.
pub type Habit = keeps_it | asks_the_owner | gossips(leaving_out: Detail)

pub table habit_of(member: Crew) -> Habit {
  :marit or :dov   => :asks_the_owner
  :tavi            => :gossips(:place)
  :noor            => :gossips(:why)
  :kit             => :gossips(:who)
  :yuna or :barber => :keeps_it
}

pub type Deed = help | refuse | tell_owner(Version) | gossip(Crew, Version)

// What a crew member does about one telling that they've heard, if anything.
pub fn Trouble.deed(self, member: Crew, heard: Telling, ties: Ties) -> Deed? {
  claim (result == :help) == (@reaction(member, heard.version, ties) == :will_help)
  claim (result == :refuse) == (@reaction(member, heard.version, ties) == :refuses)
  claim if result is some(:tell_owner(version)) { heard.version.covers(version) }
  claim if result is some(:gossip(friend, version)) {
    heard.version.covers(version) and friend != @secret.owner
  }

  match @reaction(member, heard.version, ties) {
    :will_help => return :help
    :refuses => return :refuse
    :needs_more(_) | :cannot_help => {}
  }

  match habit_of(member) {
    :keeps_it => none
    :asks_the_owner if @would_ask_owner(member, heard, ties) => :tell_owner(heard.version)
    :asks_the_owner => none
    :gossips(left_out) => {
      version = heard.version.blurring(left_out)
      friend = try @audience(member, heard, version, ties)
      if friend == @secret.owner { :tell_owner(version) } else { :gossip(friend, version) }
    }
  }
}

fn Trouble.would_ask_owner(self, member: Crew, heard: Telling, ties: Ties) -> Bool {
  owner = @secret.owner
  heard.version.who and heard.teller != owner and ties.standing(member, owner) != :broken
}

spec fn Trouble.would_pass_to(
  self,
  gossip: Crew,
  friend: Crew,
  heard: Telling,
  version: Version,
  ties: Ties,
) -> Bool {
  not version.is_blank()
    and friend != gossip
    and friend != heard.teller
    and ties.standing(gossip, friend) == :friends
    and not @secret.can_retell(friend, version)
    and (friend != @secret.owner or @secret.heard_by(gossip).all(known => not known.who))
}

// A gossip goes to the closest friend for whom the version is news. That can be the owner, if the
// gossip has never heard whose secret it is.
fn Trouble.audience(self, gossip: Crew, heard: Telling, version: Version, ties: Ties) -> Crew? {
  claim if result is some(chosen) { @would_pass_to(gossip, chosen, heard, version, ties) }
  claim every friend: Crew {
    if @would_pass_to(gossip, friend, heard, version, ties) {
      result is some(chosen) and ties.puts_first(gossip, chosen, friend)
    }
  }

  if version.is_blank() { return none }
  knows_whose = @secret.is_named_to(gossip)
  for friend in ties.colleagues(gossip, :friends) {
    is_news = friend != heard.teller and not @secret.can_retell(friend, version)
    if is_news and not (knows_whose and friend == @secret.owner) { return friend }
  }

  none
}

// The first version to reach a client that the barber hasn't heard.
pub fn Trouble.news_from(self, client: Crew) -> Version? {
  claim if result is some(version) { @secret.has_reached(client, version) }

  @secret.heard_by(client).first_where(version => not @secret.can_retell(:barber, version))
}

// A client's source gave them the very version that they pass on, and is never the barber.
pub proof fn source_gave_the_news(trouble: Trouble, client: Crew, version: Version) {
  require trouble.news_from(client) == version

  spec secret = trouble.secret
  spec giver = match secret.source_of(client, version) {
    :gossip(teller) => teller
    :first_hand(_) => secret.owner
  }

  claim giver != :barber and any telling in secret.tellings {
    telling.teller == giver and telling.listener == client and telling.version == version
  }
}
