// The cards for making amends, in the notebook and after a haircut.
import ../game
import ../pictures/face { Portrait }
import ../rules/people { Crew, crew }
import ../rules/season { move_for }
import ../rules/station { Amends, Outlook }
import ../stories/voices { voice_of }
import ../words/forecasts {
  forecast_if_straight_back, may_think_again, no_tie_will_change, refusal_heading, tie_forecast,
  unheard_refusal_forecast,
}
import ../words/narration { heading }
import ../words/phrases { names }
import ./lineup { Lineup }
import ./parts { MoveButton }

pub view AmendsCard(amends: Amends, is_offered: Bool = false) {
  <li class="pile amends">
    match amends {
      :own_up(regret) => {
        trouble = game.station.troubles[regret.trouble]
        <Header member={regret.owner} title="Own up to {regret.owner.label}"/>
        <p class="prose">{trouble.story.retold(regret.back.version)}</p>
        <p class="muted source">
          "{heading(trouble)}, week {regret.week}. {regret.owner.label} blamed {names(regret.back.suspects)}."
        </p>
      }
      :deliver(branch) => {
        <Header member={branch.to} title="An olive branch for {branch.to.label}"/>
        <p class="prose">"“{voice_of(branch.from).branch}”"</p>
        <p class="muted source">"From {branch.from.label}."</p>
      }
    }
    if is_offered { <Choice amends={amends}/> }
  </li>
}

view Header(member: Crew, title: Str) {
  <header><Portrait person={member}/><h3>{title}</h3></header>
}

// All that could be put right with the client in the chair.
pub view AmendsChoices(client: Crew) {
  live choices = game.station.amends_for(client)

  if not @choices.is_empty() {
    <section class="choices">
      <h3 class="eyebrow">"Or make amends"</h3>
      <ul class="pile">
        for i, amends in @choices key i {
          <AmendsCard amends={amends} is_offered={true}/>
        }
      </ul>
    </section>
  }
}

view Choice(amends: Amends) {
  live outlook = game.station.outlook(amends)
  live label = match amends {
    :own_up(regret) => "Own up for week {regret.week}"
    :deliver(branch) => "Deliver {branch.from.label}'s words"
  }

  if @outlook is some(outlook) {
    <Consequences client={amends.client()} outlook={outlook}/>
  } else {
    <p class="bad">
      "{amends.client().label} is silent, and won't take a message from you until you've earned some trust."
    </p>
  }
  <MoveButton disabled={@outlook is none} move={move_for(amends)}>{@label}</MoveButton>
}

view Consequences(client: Crew, outlook: Outlook) {
  live ties = outlook.station.ties
  live shifts = @ties.shifts_since(game.station.ties)

  <div class="changes">
    for i, shift in @shifts key i {
      <p class={if shift.after > shift.before { "good" } else { "bad" }}>
        {tie_forecast(shift)}
      </p>
    }
    if @shifts.is_empty() { <p>{no_tie_will_change}</p> }
    if crew.any(other => @ties.has_made_up(game.station.ties, client, other)) {
      <p>{may_think_again}</p>
    }
  </div>
  for (id, version), helpers in outlook.heard {
    trouble = outlook.station.troubles[id]
    forecast = forecast_if_straight_back(trouble.secret, version)
    <div class="pile refused">
      <h4 class="eyebrow">{refusal_heading(helpers)}</h4>
      <p class="prose">"“{trouble.story.retold(version)}”"</p>
      <Lineup secret={trouble.secret} version={version} forecast={forecast}/>
    </div>
  }
  for helper in outlook.unheard {
    <p class="refused">{unheard_refusal_forecast(helper)}</p>
  }
}
