// The start of a week, when the barber chooses a client.
import ../game
import ../pictures/face { Portrait }
import ../pictures/waiting_room { WaitingRoom }
import ../rules/people { Crew, crew }
import ../rules/visit { Visit }
import ../words/script { known_sidelines }
import ./parts { Name, Panel, Stage, Trust }

pub view Booking() {
  <Stage><WaitingRoom/></Stage>
  <Panel title="Who's next?">
    if game.season.cuts.is_empty() {
      <p class="prose">
        "Six people, six months, one chair. They'll tell you things that a colleague could put right. "
        "Pass on enough to help, but never so much that you're the only one who could have told."
      </p>
    }
    <ul class="pile">
      for member in crew { <li><Client member={member}/></li> }
    </ul>
  </Panel>
}

view Client(member: Crew) {
  live weeks = game.season.weeks_to_regrow(member)
  live skills = ["{member.job}"] + known_sidelines(game.season, member)
  live visit = Visit(game.station, member)
  live has_news = @weeks == 0 and (@visit.confidence is not none or @visit.branch is not none)
  live errands = errands_for(member)

  <button
    class="plain client"
    aria-label="Seat {member.label}"
    aria-describedby="state-{member.name} errands-{member.name}"
    disabled={@weeks > 0}
    on.click={game.play(:seat(member))}
  >
    <Portrait person={member} mood={game.station.ties.mood(member)}/>
    <span class="about">
      <span><Name person={member}/>" " <small class="skills">{@skills.join(" · ")}</small></span>
      <small id="state-{member.name}" class="state" class.news={@has_news}>
        if @weeks > 0 {
          "Due again in {@weeks.with_noun("week", "weeks")}"
        } else if @has_news {
          "Has something to tell you"
        } else {
          "Could use a trim"
        }
      </small>
      <small id="errands-{member.name}" class="errands">{@errands.join(" · ")}</small>
    </span>
    <Trust member={member}/>
  </button>
}

fn errands_for(member: Crew) -> List<Text> {
  amends = game.station.amends_for(member)
  var errands = List<Text>()
  for it in amends {
    if it is :deliver(branch) { errands.push("A branch from {branch.from.label}") }
  }

  if amends.any(it => it is :own_up(_)) { errands.push("You could own up") }
  errands
}
