// A slow, plain second version of the whole game, written from README.md. It calls none of the
// rules. Each person has their own memories here, and decides from those alone, so the game stops
// agreeing with it as soon as anyone goes by something that they never heard.
import ../stories/all { stories }
import ../words/phrases { rumor_note }
import ../words/script { script }
import ./lead { leads }
import ./people { Crew, Person, crew }
import ./playthrough { Manner, random_moves, visit_moments, whole_season }
import ./season { Move, Season }
import ./station { Amends, Branch, Event, Happening, Reckoning, Regret, TroubleId }
import ./ties { Shift, Warmth }
import ./version { Detail, Version }
import ./visit { Account }
import ./weeks { season_after }

// A memory has the owner's name only if the telling did.
data Memory { from: Person, details: List<Detail>, name: Person? }

type Rumor {
  memories: List<(Person, Memory)> = [],
  plans: List<(Int, Crew, Memory)> = [],  // In this week, this person will act on this memory.
  believed: Set<(Person, Detail)> = Set(),
  repeated: List<List<Detail>> = [],  // The barber has said each of these in one telling.
  refusals: List<(Crew, Memory)> = [],
  card: List<(List<Detail>, Text?)> = [],  // Each sentence, and the line under it.
  is_solved: Bool = false,
}

type Model {
  week: Int = 1,
  warmth: Map<(Person, Person), Int> = Map(),
  rumors: List<Rumor> = [],
  events: List<Event> = [],
  regrets: List<Regret> = [],
  branches: List<Branch> = [],
  sources: List<Text> = [],  // What clients have said of how they came by their rumors.
}

type Choice = nothing | help | refuse | ask_owner | gossip(Crew, List<Detail>)

const habits: List<(Crew, Detail)> = [(:tavi, :place), (:noor, :why), (:kit, :who)]

fn includes(details: [Detail], others: [Detail]) -> Bool { others.all(it => details.has(it)) }

// This is all that a crew member has to go on. `has_heard_it` is a friend's own answer.
fn choose(
  me: Crew,
  memory: Memory,
  my_memories: [Memory],
  my_needs: List<Detail>?,
  my_warmth: fn(Person) -> Int,
  has_heard_it: fn(Crew, List<Detail>) -> Bool,
) -> Choice {
  is_feuding = my_memories.any(it => it.name is some(owner) and my_warmth(owner) <= 1)
  if my_needs is some(needs) and needs.any(it => it != :who and memory.details.has(it)) {
    if is_feuding { return :refuse }
    if includes(memory.details, needs) { return :help }
  }

  if me is :marit | :dov {
    would_ask = memory.name is some(owner) and owner != memory.from and not is_feuding
    return if would_ask { :ask_owner } else { :nothing }
  }

  (_, left_out) = habits.first_where(habit => habit.0 == me) else return :nothing
  details = memory.details.filter(detail => detail != left_out)
  for warmth in [6, 5, 4] {
    for friend in crew {
      if friend == me or friend == memory.from or my_warmth(friend) != warmth { continue }
      if details.is_empty() or my_memories.any(it => it.name == friend) { continue }
      if not has_heard_it(friend, details) { return :gossip(friend, details) }
    }
  }

  :nothing
}

fn Model.new() -> Model {
  var model = Model {}
  for one in Person.all {
    for other in Person.all { model.warmth[(one, other)] = 3 }
  }

  at_launch: List<(Person, Person, Int)> = [
    (:marit, :yuna, 2),
    (:tavi, :kit, 2),
    (:dov, :tavi, 1),
    (:noor, :kit, 1),
    (:marit, :dov, -2),
    (:yuna, :noor, -2),
  ]
  for (one, other, change) in at_launch { model.warm(one, other, change) }

  for id, story in stories {
    model.rumors.push(Rumor {})
    for witness in story.witnesses {
      model.say(id, story.owner, witness.member, witness.knows.details(), story.starts + 4)
    }
  }

  model
}

fn Model.tie(self, one: Person, other: Person) -> Int {
  @warmth.get((one, other)) else panic("every pair has a tie")
}

fn Model.warm(edit self, one: Person, other: Person, change: Int) {
  warmth = (@tie(one, other) + change).clamp(0, 6)
  @warmth[(one, other)] = warmth
  @warmth[(other, one)] = warmth
}

fn Model.memories(self, id: TroubleId, person: Person) -> List<Memory> {
  @rumors[id].memories.filter(it => it.0 == person).map(it => it.1)
}

fn Model.has_heard(self, id: TroubleId, person: Person, details: [Detail]) -> Bool {
  @memories(id, person).any(memory => includes(memory.details, details))
}

fn Model.is_open(self, id: TroubleId) -> Bool {
  stories[id].starts <= @week <= stories[id].due and not @rumors[id].is_solved
}

fn Model.note(edit self, id: TroubleId, take happening: Happening) {
  @events.push(Event { week: @week, trouble: id, happening })
}

fn Model.say(edit self, id: TroubleId, from: Person, to: Person, details: [Detail], acts_in: Int?) {
  owner = stories[id].owner
  expect from == owner or @has_heard(id, from, details)
  memory = Memory { from, details, name: if details.has(:who) { owner } else { none } }
  edit rumor = @rumors[id]
  rumor.memories.push((to, memory))
  if acts_in is some(week) and Crew.of(to) is some(member) {
    rumor.plans.push((week, member, memory))
  }

  for detail in details {
    if from == owner { rumor.believed.add((to, detail)) }
    if to == owner { rumor.believed.add((from, detail)) }
  }
}

fn Model.act(edit self, id: TroubleId, member: Crew, memory: Memory) {
  story = stories[id]
  choice = choose(
    member,
    memory,
    @memories(id, member),
    story.remedies.first_where(it => it.helper == member).map(it => it.needs.details()),
    other => @tie(member, other),
    (friend, details) => @has_heard(id, friend, details),
  )
  match choice {
    :nothing => {}
    :refuse => {
      @rumors[id].refusals.push((member, memory))
      @note(id, :refused(member, Version.keeping(memory.details)))
    }
    :help => {
      @rumors[id].is_solved = true
      @warm(story.owner, member, 2)
      @warm(story.owner, :barber, 1)
      @note(id, :helped(member))
      @come_back(id, member, memory.details)
    }
    :ask_owner => @come_back(id, member, memory.details)
    :gossip(friend, details) if friend == story.owner => @come_back(id, member, details)
    :gossip(friend, details) => {
      @say(id, member, friend, details, @week + 1)
      @note(id, :gossiped(member, friend, Version.keeping(details)))
    }
  }
}

fn Model.come_back(edit self, id: TroubleId, bearer: Crew, details: [Detail]) {
  owner = stories[id].owner
  suspects = Person.all.filter(person => details.all(it => @rumors[id].believed.has((person, it))))
  var costs = Map<Person, Warmth>()
  for suspect in suspects {
    cost = min([0, 4, 2].get(suspects.size) else 0, @tie(owner, suspect))
    @warm(owner, suspect, -cost)
    costs[suspect] = Warmth(cost)
  }

  for friend in crew {
    if suspects == [:barber] and @tie(owner, friend) >= 4 { @warm(friend, :barber, -1) }
  }

  @say(id, bearer, owner, details, none)
  back = Reckoning { bearer, version: Version.keeping(details), suspects, costs }
  if suspects.size <= 2 and @rumors[id].repeated.any(it => includes(it, details)) {
    @regrets.push(Regret { id: @events.size, week: @week, trouble: id, owner, back })
  }

  @note(id, :came_back(back))
}

fn Model.write_down(edit self, id: TroubleId, details: [Detail], take line: Text?) {
  edit card = @rumors[id].card
  card.retain(it => not includes(details, it.0))
  if not card.any(it => includes(it.0, details)) { card.push((details, line)) }
}

fn Model.give_source(edit self, id: TroubleId, client: Crew, details: [Detail]) {
  first =
    @memories(id, client).first_where(it => it.details == details) else panic("they remember it")
  expect first.from != :barber
  how: Text = if first.from != stories[id].owner {
    "from {first.from.label}"
  } else if first.name is some(owner) {
    "straight from {owner.label}"
  } else {
    "first hand"
  }

  @sources.push("I had it {how}.")
  @write_down(id, details, "{client.label} told you in week {@week}, and had it {how}.")
}

// What the client confides, what they pass on about someone else, and the branch that they give.
fn Model.haircut(edit self, client: Crew) -> (Account?, Account?, Branch?) {
  trust = @tie(client, :barber)
  details = Detail.all.filter(detail => trust >= if detail == :why { 3 } else { 1 })
  var own: Account? = none, other: Account? = none
  for id, story in stories {
    if not @is_open(id) { continue }
    if story.owner == client {
      if @week == story.due { continue }
      if details.all(it => @rumors[id].believed.has((:barber, it))) { continue }
      own = Account { trouble: id, version: Version.keeping(details) }
    } else if trust >= 5 and other is none {
      news = @memories(id, client).first_where(it => not @has_heard(id, :barber, it.details))
      other = news.map(it => Account { trouble: id, version: Version.keeping(it.details) })
    }
  }

  if other is some(it) { @give_source(it.trouble, client, it.version.details()) }
  if own is some(it) { @write_down(it.trouble, it.version.details(), none) }
  for account in [other, own] {
    if account is some(it) {
      @say(it.trouble, client, :barber, it.version.details(), none)
    }
  }

  for to in crew {
    if trust == 0 or own is not none or to == client or @tie(client, to) > 1 { continue }
    branch = Branch { from: client, to }
    if @branches.has(branch) or @branches.has(Branch { from: to, to: client }) { continue }
    @branches.push(branch)
    return (own, other, branch)
  }

  (own, other, none)
}

fn Model.tell(edit self, id: TroubleId, client: Crew, version: Version) {
  expect @is_open(id) and client != stories[id].owner
  @say(id, :barber, client, version.details(), none)
  @rumors[id].repeated.push(version.details())
  @note(id, :told(client, version))
  @act(id, client, @memories(id, client).last() else panic("they've just been told"))
}

fn Model.own_up(edit self, client: Crew, regret: Regret) {
  expect regret.owner == client and @regrets.has(regret)
  @regrets.retain(it => it != regret)
  for suspect, cost in regret.back.costs {
    if suspect != :barber { @warm(client, suspect, cost) }
  }

  @warm(client, :barber, if regret.back.suspects == [:barber] { 2 } else { -1 })
  for detail in regret.back.version.details() {
    @rumors[regret.trouble].believed.add((:barber, detail))
  }

  @note(regret.trouble, :owned_up(regret))
}

fn Model.make_amends(edit self, client: Crew, amends: Amends) {
  foes = crew.filter(other => @tie(client, other) <= 1)
  match amends {
    :own_up(regret) => @own_up(client, regret)
    :deliver(branch) => {
      expect branch.to == client and @branches.has(branch) and @tie(client, :barber) > 0
      @branches.retain(it => it != branch)
      @warm(branch.from, client, 2 - @tie(branch.from, client))
    }
  }

  reconciled = foes.filter(other => @tie(client, other) > 1)
  pairs = reconciled.flat_map(other => [(client, other), (other, client)])
  for id, story in stories {
    for (member, memory) in copy @rumors[id].refusals {
      if not pairs.has((member, story.owner)) or @tie(member, story.owner) <= 1 { continue }
      is_enough = story.remedies.any(
        it => it.helper == member and includes(memory.details, it.needs.details())
      )
      if @is_open(id) and is_enough {
        @note(id, :thought_again(member))
        @act(id, member, memory)
      }
    }
  }
}

fn Model.amends(self) -> List<Amends> {
  @branches.map(it => Amends.deliver(it)) + @regrets.map(it => Amends.own_up(it))
}

fn Model.pass_week(edit self) {
  for id, story in stories {
    for (week, member, memory) in copy @rumors[id].plans {
      if week == @week and @is_open(id) { @act(id, member, memory) }
    }

    if @is_open(id) and @week == story.due {
      @warm(story.owner, story.lapse.hurts, -2)
      @note(id, :lapsed)
    }
  }

  @branches = @branches.filter(it => @tie(it.from, it.to) <= 1)
  @week += 1
}

fn Model.shifts_since(self, earlier: Model) -> List<Shift> {
  Person.all.flat_map(
    one => crew
      .filter(other => Int(one) < Int(other) and @tie(one, other) != earlier.tie(one, other))
      .map(other => Shift { one, other, before: earlier.tie(one, other), after: @tie(one, other) })
  )
}

fn Model.expect_cards_of(self, season: Season) {
  for lead in leads(season.station) {
    shown = lead.retold.map(it => (it.words, it.rumor.map(rumor_note)))
    noted = @rumors[lead.id].card.map(it => (stories[lead.id].retold(Version.keeping(it.0)), it.1))
    expect shown.size == noted.size and noted.all(it => shown.has(it))
  }
}

// The model takes only the barber's choices from the season: whom to seat, and what to say to them.
fn expect_same_as_model(moves: [Move]) {
  var model = Model(), sources = List<Text>()
  visit_moments(moves, (season, _) => {
    if season.stage is :cutting(visit) {
      sources.append(
        script(season, visit).map(it => it.text).filter(it => it.starts_with("I had it "))
      )
    }

    if season.stage is not :review(_) { return }
    at = season.reports.size - 1
    (cut, earlier) = (season.cuts[at], copy model)
    events = season.station.events.filter(event => event.week == at + 1)
    expect (cut.confidence, cut.hearsay, cut.branch) == model.haircut(cut.client)
    match season.reports[at].turn {
      :tell(account, _) => model.tell(account.trouble, cut.client, account.version)
      :make_amends(amends) => model.make_amends(cut.client, amends)
      :keep_quiet => model.warm(cut.client, :barber, 1)
    }

    model.pass_week()
    expect events == model.events[earlier.events.size..]
    expect season.reports[at].shifts == model.shifts_since(earlier)
    expect season.station.amends() == model.amends()
    expect sources == model.sources
    model.expect_cards_of(season)
  })

  last = season_after(moves)
  expect last.cuts.size == last.reports.size == 24
}

test "every week of a random season goes as it does in the model" {
  expect_same_as_model(random_moves(each(0..100)))
}

test "every week of a random season with amends goes as it does in the model" {
  set_time_limit(120s)
  expect_same_as_model(random_moves(each(0..200), makes_amends: true))
}

test "every week of a discreet season, with many rumors, goes as it does in the model" {
  set_time_limit(120s)
  expect_same_as_model(random_moves(each(0..50), makes_amends: each(false, true), discretion: 0.3))
}

test "every week of a mute, a blunt and a tactful season goes as it does in the model" {
  expect_same_as_model(whole_season(each(Manner.mute, :blunt, :tactful)))
}
