// Everything that happens between haircuts: secrets travel, people help, and owners count suspects.
import ./people { Crew, Person, crew }
import ./secret { Help, Secret, Telling, still_came_back }
import ./story { Story }
import ./ties { Ties, Warmth, blame_among, max_warmth }
import ./trouble { Deed, Trouble }
import ./version { Version }

part amends, owning_up, branches, second_thoughts, outlook

// A gossip holds out this long with something that the owner told them in person.
const weeks_a_confidence_keeps = 4

// Changes of warmth. The ones for blame are in ties.stet.
const warmth_for_helper = 2
const trust_for_good_luck = 1
const trust_for_discretion = 1
const trust_after_betraying_a_friend = -1
const warmth_after_lapse = -2

// A position in the station's troubles.
pub type TroubleId = Size

// A position in the station's events.
pub type EventId = Size

pub type Happening =
  | told(listener: Crew, version: Version)
  | gossiped(teller: Crew, listener: Crew, version: Version)
  | helped(helper: Crew)
  | refused(helper: Crew, version: Version)
  | came_back(Reckoning)
  | lapsed
  | owned_up(Regret)
  | thought_again(helper: Crew)

pub data Reckoning {
  bearer: Crew,
  version: Version,
  suspects: List<Person>,
  costs: Map<Person, Warmth>,  // This is less than the blame, for a tie that had less to lose.
}

pub fn Reckoning.cost_to(self, person: Person) -> Warmth { @costs.get(person) else 0 }

pub data Event { week: Int, trouble: TroubleId, happening: Happening }

pub type Station {
  pub readonly week: Int = 1,
  pub readonly troubles: List<Trouble>,
  pub readonly ties: Ties,
  pub readonly events: List<Event> = [],
  pub readonly branches: List<Branch> = [],  // The barber is holding these.
}
  // All that's reported really happened, so the reports keep the rules that a secret does.
  claim every event in @events {
    event.trouble < @troubles.size and bears_out(@troubles[event.trouble].secret, event)
  }
  claim every method {
    @troubles.size == old @troubles.size and every id, earlier in old @troubles {
      @troubles[id].story == earlier.story and @troubles[id].secret.follows_from(earlier.secret)
    }
  }
  claim every method {
    @events.size >= old @events.size and every at, event in old @events { @events[at] == event }
  }
  // No return is owned up to twice.
  claim every at, event in @events {
    if event.happening is :owned_up(regret) {
      every earlier in 0..at { not @events[earlier].owns_up_to(regret.id) }
    }
  }
  // The barber learns nothing between haircuts.
  claim every method except [hear] {
    every id, earlier in old @troubles {
      every telling in @troubles[id].secret.tellings {
        telling.listener != :barber or earlier.secret.tellings.has(telling)
      }
    }
  }

spec fn bears_out(secret: Secret, event: Event) -> Bool {
  opaque

  week = event.week
  match event.happening {
    :told(listener, version) =>
      secret.tellings.has(Telling { teller: :barber, listener, version, week })
    :gossiped(teller, listener, version) => teller != secret.owner
      and listener != secret.owner
      and secret.tellings.has(Telling { teller, listener, version, week })
    :helped(helper) => secret.help?.helper == helper
    :refused(helper, version) => helper != secret.owner
      and secret.has_reached(helper, version)
      and any telling in secret.tellings { telling.listener == helper and telling.version.who }
    :came_back(back) => secret.came_back(back.bearer, back.version, week, back.suspects)
    :lapsed | :thought_again(_) => true
    :owned_up(regret) => secret.tellings.has(Telling {
      teller: :barber,
      listener: secret.owner,
      version: regret.back.version,
      week,
    })
  }
}

// What's said later doesn't change what had happened.
proof fn stays_true(earlier: Secret, later: Secret) {
  require later.follows_from(earlier)
  claim every event: Event {
    if bears_out(earlier, event) { bears_out(later, event) }
  } by {
    if event.happening is :came_back(back) {
      still_came_back(earlier, later, back.bearer, back.version, event.week, back.suspects)
    }
  }
}

pub fn Station.new(stories: [Story]) -> Station {
  Station { troubles: stories.map(story => Trouble(story)), ties: Ties.at_launch() }
}

pub fn Station.can_tell(self, id: TroubleId, listener: Crew, version: Version) -> Bool {
  claim result
    == (@troubles.get(id) is some(it)
      and it.story.starts <= @week <= it.story.due
      and it.secret.help is none
      and listener != it.story.owner
      and version != Version {}
      and it.secret.can_retell(:barber, version))

  trouble = @troubles.get(id) else return false
  trouble.is_open(@week)
    and listener != trouble.secret.owner
    and not version.is_blank()
    and trouble.secret.can_retell(:barber, version)
}

// Every time that a secret was repeated in this week by someone other than its owner.
pub fn Station.retellings_in(self, week: Int) -> List<Telling> {
  @troubles.flat_map(
    trouble => trouble.secret.tellings.filter(
      it => it.week == week and it.teller != trouble.secret.owner
    )
  )
}

// The barber hears a secret, from its owner or at second hand.
pub fn Station.hear(edit self, id: TroubleId, teller: Crew, version: Version) {
  proved require id < @troubles.size
  proved require teller == @troubles[id].secret.owner
    or @troubles[id].secret.can_retell(teller, version)
  claim @troubles[id].secret.tellings
    == old @troubles[id].secret.tellings
      + [Telling { teller, listener: :barber, version, week: @week }]
  claim every other, earlier in old @troubles { other == id or @troubles[other] == earlier }

  if teller == @troubles[id].secret.owner {
    @troubles[id].confide_in_barber(version, @week)
  } else {
    @troubles[id].retell(Telling { teller, listener: :barber, version, week: @week })
  }

  proof stays_true(old @troubles[id].secret, @troubles[id].secret)
}

// The listener acts at once, before anything else this week can change what the barber foresaw.
pub fn Station.tell(edit self, id: TroubleId, listener: Crew, version: Version) {
  proved require @can_tell(id, listener, version)
  spec before = old @troubles[id]
  spec said = Telling { teller: :barber, listener, version, week: old @week }
  claim @troubles[id].secret.tellings[before.secret.tellings.size] == said
  claim @events.get(old @events.size)
    == Event { week: @week, trouble: id, happening: :told(listener, version) }

  // Whoever is willing does help, and nobody else.
  claim @troubles[id].secret.help
    == if before.reaction(listener, version, old @ties) == :will_help {
      some(Help { helper: listener, version })
    } else {
      none
    }

  telling = Telling { teller: :barber, listener, version, week: @week }
  @troubles[id].retell(telling)
  proof stays_true(old @troubles[id].secret, @troubles[id].secret)
  @record(id, :told(listener, version))
  @follow_up(id, telling)
}

// A client notices when the barber repeats nothing about anyone.
pub fn Station.keep_quiet(edit self, client: Crew) {
  @ties.shift(client, :barber, trust_for_discretion)
}

pub fn Station.pass_week(edit self) {
  claim @week == old @week + 1
  claim every branch in @branches { @ties.standing(branch.from, branch.to) == :broken }
  claim never uses Trouble.retell except [Station.follow_up]
  claim every each_id in 0..old @troubles.size { Station.pass_week_of(id: each_id) called }

  for id in 0..@troubles.size { @pass_week_of(id) }

  @drop_needless_branches()
  @week += 1
}

fn Station.pass_week_of(edit self, id: TroubleId) {
  proved require id < @troubles.size
  spec earlier = old @troubles[id]

  // When someone acts depends only on the talk that they were in, for as long as it's unsolved.
  claim before Station.follow_up(heard: telling) {
    acting_week(telling, earlier.secret.owner) == old @week
  }

  claim if earlier.is_open(@week) and @troubles[id].secret.help is none {
    every telling in earlier.secret.tellings {
      acting_week(telling, earlier.secret.owner) != @week
        or Station.follow_up(heard: telling) called
    }
  }

  // The record grows as it's read, but nothing that's added is acted on until a later week.
  var at = 0
  while @troubles[id].is_open(@week) and @troubles[id].secret.tellings.get(at) is some(telling) {
    invariant @troubles[id].secret.follows_from(earlier.secret)
    invariant every done, it in earlier.secret.tellings {
      done >= at
        or acting_week(it, earlier.secret.owner) != @week
        or Station.follow_up(heard: it) called
    }

    if acting_week(telling, @troubles[id].secret.owner) == @week { @follow_up(id, telling) }
    at += 1
  }

  if @troubles[id].is_open(@week) and @troubles[id].story.due == @week { @lapse(id) }
}

// The week in which a listener does something about what a colleague told them.
fn acting_week(telling: Telling, owner: Crew) -> Int? {
  if telling.teller == :barber { return none }
  telling.week + (if telling.teller == owner { weeks_a_confidence_keeps } else { 1 })
}

spec fn deed_about(trouble: Trouble, heard: Telling, ties: Ties) -> Deed? {
  member = try Crew.of(heard.listener)
  if member == trouble.secret.owner { none } else { trouble.deed(member, heard, ties) }
}

spec fn said_in(deed: Deed?, heard: Telling, owner: Crew, week: Int) -> [Telling] {
  teller = heard.listener
  match deed {
    none | some(:refuse) => []
    some(:help) => [Telling { teller, listener: owner, version: heard.version, week }]
    some(:tell_owner(version)) => [Telling { teller, listener: owner, version, week }]
    some(:gossip(listener, version)) => [Telling { teller, listener, version, week }]
  }
}

fn Station.follow_up(edit self, id: TroubleId, heard: Telling) {
  proved require id < @troubles.size and @troubles[id].secret.tellings.has(heard)
  proved require @troubles[id].is_open(@week)
  spec before = old @troubles[id]
  spec deed = deed_about(before, heard, old @ties)

  // The listener does what they decided to, and nothing else.
  claim @troubles[id].secret.tellings
    == before.secret.tellings + said_in(deed, heard, before.secret.owner, @week)
  claim if @troubles[id].secret.help is some(help) {
    deed == :help
      and help.helper == heard.listener
      and help.version == heard.version
      and @events.last()?.happening is some(:came_back(back))
      and back.bearer == help.helper
      and back.version == help.version
  } else {
    deed != :help
  }

  member = Crew.of(heard.listener) else return
  if member == @troubles[id].secret.owner { return }
  match @troubles[id].deed(member, heard, @ties) else return {
    :help => @help(id, member, heard.version)
    :refuse => @record(id, :refused(member, heard.version))
    :tell_owner(version) => @bring_back(id, member, version)
    :gossip(listener, version) => {
      @troubles[id].retell(Telling { teller: member, listener, version, week: @week })
      proof stays_true(old @troubles[id].secret, @troubles[id].secret)
      @record(id, :gossiped(member, listener, version))
    }
  }
}

fn Station.help(edit self, id: TroubleId, helper: Crew, version: Version) {
  proved require id < @troubles.size
  proved require @troubles[id].is_open(@week) and helper != @troubles[id].secret.owner
  proved require @troubles[id].secret.has_reached(helper, version)
  proved require @troubles[id].reaction(helper, version, @ties) == :will_help
  spec before = old @troubles[id].secret
  claim @events.last()?.happening is some(:came_back(reckoning))
    and reckoning.version == version
    and before.are_suspects(reckoning.suspects, version, before.tellings.size)
  claim every person: Person {
    before.could_have_told(person, version, before.tellings.size)
      or @ties.between(before.owner, person) >= (old @ties).between(before.owner, person)
  }

  owner = @troubles[id].secret.owner
  suspects = @troubles[id].solve(helper, version, @ties, @week)
  proof stays_true(old @troubles[id].secret, @troubles[id].secret)
  @ties.shift(owner, helper, warmth_for_helper)
  @ties.shift(owner, :barber, trust_for_good_luck)
  @record(id, :helped(helper))
  @reckon(id, helper, version, suspects)
}

fn Station.bring_back(edit self, id: TroubleId, bearer: Crew, version: Version) {
  proved require id < @troubles.size
  proved require bearer != @troubles[id].secret.owner
    and @troubles[id].secret.can_retell(bearer, version)
  spec before = old @troubles[id].secret
  claim @events.last()?.happening is some(:came_back(reckoning))
    and before.are_suspects(reckoning.suspects, version, before.tellings.size)

  // The owner never cools toward someone who, as far as they know, couldn't have told.
  claim every person: Person {
    before.could_have_told(person, version, before.tellings.size)
      or @ties.between(before.owner, person) == (old @ties).between(before.owner, person)
  }

  suspects = @troubles[id].bring_back(bearer, version, @week)
  proof stays_true(old @troubles[id].secret, @troubles[id].secret)
  @reckon(id, bearer, version, suspects)
}

fn Station.reckon(edit self, id: TroubleId, bearer: Crew, version: Version, suspects: [Person]) {
  proved require id < @troubles.size
  proved require @troubles[id].secret.came_back(bearer, version, @week, suspects)

  spec owner_before = old @troubles[id].secret.owner
  claim every person: Person {
    @ties.between(owner_before, person) == max(
      (old @ties).between(owner_before, person)
        - if suspects.has(person) { blame_among(suspects.size) } else { 0 },
      0,
    )
  }

  // The record has what the return really cost each person.
  claim @events.last()?.happening is some(:came_back(back)) and every person: Person {
    back.cost_to(person)
      == (old @ties).between(owner_before, person) - @ties.between(owner_before, person)
  }

  (owner, before) = (@troubles[id].secret.owner, copy @ties)
  @ties.blame(owner, suspects)
  costs = @ties.losses_since(before, owner, suspects)
  if suspects == [:barber] { warn_friends(edit @ties, owner) }
  @record(id, :came_back(Reckoning { bearer, version, suspects, costs }))
}

fn warn_friends(edit ties: Ties, owner: Crew) {
  friends = ties.colleagues(owner, :friends)
  for friend in friends { ties.shift(friend, :barber, trust_after_betraying_a_friend) }
}

fn Station.lapse(edit self, id: TroubleId) {
  proved require id < @troubles.size

  @ties.shift(@troubles[id].secret.owner, @troubles[id].story.lapse.hurts, warmth_after_lapse)
  @record(id, :lapsed)
}

fn Station.record(edit self, id: TroubleId, take happening: Happening) {
  proved require id < @troubles.size
  proved require bears_out(@troubles[id].secret, Event { week: @week, trouble: id, happening })
  proved require if happening is :owned_up(regret) { not @has_owned_up_to(regret.id) }

  @events.push(Event { week: @week, trouble: id, happening })
}
