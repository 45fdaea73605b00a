// A story while it's being lived, and what a colleague makes of a version of it.
import ./people { Crew }
import ./secret { Secret, Telling }
import ./story { Story }
import ./ties { Ties }
import ./version { Detail, Version }

pub data Trouble { story: Story, secret: Secret }

pub fn Trouble.new(story: Story) -> Trouble {
  var secret = Secret(story.owner)
  for witness in story.witnesses { secret.confide(witness.member, witness.knows, story.starts) }

  Trouble { story, secret }
}

pub fn Trouble.is_open(self, week: Int) -> Bool {
  @story.starts <= week <= @story.due and @secret.help is none
}

pub type Reaction = will_help | refuses | needs_more(List<Detail>) | cannot_help

// A listener goes by this one version, and not by the truth. So someone who isn't speaking to the
// owner will still help, as long as the name is blurred.
pub fn Trouble.reaction(self, listener: Crew, version: Version, ties: Ties) -> Reaction {
  claim (result == :will_help)
    == (@story.remedy_by(listener) is some(fitting)
      and version.covers(fitting.needs)
      and not (version.who and ties.standing(listener, @secret.owner) == :broken))

  remedy = @story.remedy_by(listener) else return :cannot_help
  if version.who and ties.standing(listener, @secret.owner) == :broken { return :refuses }
  if version.covers(remedy.needs) { return :will_help }
  :needs_more(remedy.needs.details().filter(detail => not version.has(detail)))
}

// What someone does with a secret that they can't help with.
pub type Habit = keeps_it | asks_the_owner | gossips(leaving_out: Detail)

pub table habit_of(member: Crew) -> Habit {
  :marit or :dov   => :asks_the_owner
  :tavi            => :gossips(:place)
  :noor            => :gossips(:why)
  :kit             => :gossips(:who)
  :yuna or :barber => :keeps_it
}

pub type Deed = help | refuse | tell_owner(Version) | gossip(Crew, Version)

// What a crew member does about one telling that they've heard, if anything.
pub fn Trouble.deed(self, member: Crew, heard: Telling, ties: Ties) -> Deed? {
  claim if result is some(:tell_owner(version)) { heard.version.covers(version) }
  claim if result is some(:gossip(friend, version)) {
    heard.version.covers(version) and friend != @secret.owner
  }

  match @reaction(member, heard.version, ties) {
    :will_help => return :help
    :refuses => return :refuse
    :needs_more(_) | :cannot_help => {}
  }

  match habit_of(member) {
    :keeps_it => none
    :asks_the_owner if @would_ask_owner(member, heard, ties) => :tell_owner(heard.version)
    :asks_the_owner => none
    :gossips(left_out) => {
      version = heard.version.blurring(left_out)
      friend = try @audience(member, heard, version, ties)
      if friend == @secret.owner { :tell_owner(version) } else { :gossip(friend, version) }
    }
  }
}

fn Trouble.would_ask_owner(self, member: Crew, heard: Telling, ties: Ties) -> Bool {
  owner = @secret.owner
  heard.version.who and heard.teller != owner and ties.standing(member, owner) != :broken
}

// A gossip goes to the closest friend for whom the version is news. That can be the owner, if the
// gossip has never heard whose secret it is.
fn Trouble.audience(self, gossip: Crew, heard: Telling, version: Version, ties: Ties) -> Crew? {
  if version.is_blank() { return none }
  knows_whose = @secret.heard_by(gossip).any(known => known.who)
  for friend in ties.colleagues(gossip, :friends) {
    is_news = friend != heard.teller and not @secret.can_retell(friend, version)
    if is_news and not (knows_whose and friend == @secret.owner) { return friend }
  }

  none
}
