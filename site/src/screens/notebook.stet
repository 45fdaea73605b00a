// The barber's notebook, which is open beside every screen.
import widgets/tabs
import ../game
import ../pictures/face { Portrait }
import ../rules/lead { Lead, leads }
import ../rules/people { Crew, crew }
import ../rules/story { last_week }
import ../rules/ties { Standing }
import ../words/phrases { habit_note, in_words, names, rumor_note, time_left }
import ../words/script { known_sidelines }
import ./amends { AmendsCard }
import ./chronicle { Chronicle }
import ./parts { Name, Trust }

table Section | label: Str {
  secrets     | "Secrets"
  people      | "Crew"
  diary       | "Diary"
}

pub view Notebook() {
  var section = Section.secrets

  <section class="notebook" aria-label="Your notebook">
    <tabs.Tabs
      id="notebook"
      aria-label="Notebook"
      items={Section.all}
      selected={@section}
      on.select={@section = value}
    >
      view label(tab) { {tab.label} }
    </tabs.Tabs>
    <tabs.Panel id="notebook">
      match @section {
        :secrets => <Secrets/>
        :people => <ul class="cards">
          for member in crew { <CrewCard member={member}/> }
        </ul>
        :diary => <Diary/>
      }
    </tabs.Panel>
  </section>
}

view Secrets() {
  live open = leads(game.station)
  live amends = game.station.amends()

  if @open.is_empty() {
    <p class="muted">
      "You aren't carrying anyone's troubles. What you hear in the chair is noted here."
    </p>
  }
  <ul class="cards">
    for lead in @open { <LeadCard lead={lead}/> }
  </ul>
  if not @amends.is_empty() and game.station.week <= last_week {
    <h3 class="eyebrow to-make">"Amends to make"</h3>
    <ul class="cards">
      for i, it in @amends key i { <AmendsCard amends={it}/> }
    </ul>
  }
}

view LeadCard(lead: Lead) {
  <li class="pile lead">
    <header>
      if lead.owner is some(owner) { <Portrait person={owner}/> }
      <h3>{lead.title}</h3>
      <small class.bad={lead.weeks_left <= 2}>{time_left(lead.weeks_left)}</small>
    </header>
    for i, sentence in lead.retold key i {
      <div>
        <p class="prose">{sentence.words}</p>
        if sentence.rumor is some(rumor) { <p class="muted rumor">{rumor_note(rumor)}</p> }
      </div>
    }
    if lead.wish is some(wish) { <p class="muted wish">"“{wish}”"</p> }
    if not lead.told.is_empty() { <p class="told">"You've told {names(lead.told)}."</p> }
  </li>
}

view CrewCard(member: Crew) {
  <li class="pile about-{member.name}">
    <header>
      <Portrait person={member} mood={game.station.ties.mood(member)}/>
      <h3><Name person={member}/>" " <small>{member.job}</small></h3>
      <Trust member={member}/>
    </header>
    <div>
      for sideline in known_sidelines(game.season, member) { <p>"{sideline}."</p> }
      <p class="muted">"{habit_note(member)}."</p>
      if colleagues(member, :friends) is some(friends) {
        <p class="good">"Friends with {friends}."</p>
      }
      if colleagues(member, :broken) is some(foes) { <p class="bad">"Not speaking to {foes}."</p> }
    </div>
  </li>
}

fn colleagues(member: Crew, standing: Standing) -> Text? {
  others = game.station.ties.colleagues(member, standing)
  if others.is_empty() { none } else { in_words(others.map(other => "{other.label}")) }
}

view Diary() {
  if game.season.reports.is_empty() {
    <p class="muted">"Nothing has happened yet. Give someone a haircut."</p>
  }
  for report in game.season.reports.reversed() key report.week {
    <details name="diary">
      <summary>"Week {report.week}: {report.client.label}'s haircut"</summary>
      <div class="pile"><Chronicle report={report}/></div>
    </details>
  }
}
