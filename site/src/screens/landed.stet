// The end of the six months, when the player can at last follow where each secret went.
import ../game
import ../pictures/face { Portrait }
import ../pictures/web { Web }
import ../rules/ending { Tally, pairs_who_are }
import ../rules/people { Crew, crew }
import ../rules/ties { Ties }
import ../rules/trouble { Trouble }
import ../stories/voices { voice_of }
import ./masthead
import ./parts { Name, Panel, Stage }

pub view Landed() {
  var followed: Int? = none
  live trouble = if @followed is some(id) { game.station.troubles.get(id) } else { none }
  live tally = Tally(game.station)

  <Stage>
    <Web ties={game.station.ties} tellings={@trouble?.secret.tellings else []}/>
    <div class="pile follow">
      <label>
        "Now it can be told"
        <select value={edit @followed}>
          <option value="">"Choose a secret, and see everywhere it went"</option>
          for id, it in game.station.troubles key id {
            <option value="{id}">"{it.story.title} ({it.story.owner.label})"</option>
          }
        </select>
      </label>
      if @trouble is some(trouble) { <Trail trouble={trouble}/> }
    </div>
  </Stage>
  <Panel title={@tally.ending().title}>
    <p class="prose">{@tally.ending().text}</p>
    <Figures tally={@tally}/>
    <ul class="pile">
      for member in crew { <Goodbye member={member}/> }
    </ul>
    <button class="primary" on.click={masthead.ask_to_start_over()}>"Fly again"</button>
  </Panel>
}

view Figures(tally: Tally) {
  live launch = Ties.at_launch()
  live owned_up = game.season.reports.count(report => report.turn is :make_amends(:own_up(_)))
  live delivered = game.season.reports.count(report => report.turn is :make_amends(:deliver(_)))

  <ul class="figures">
    <li><b>"{tally.helped}"</b>" of {game.station.troubles.size} troubles solved"</li>
    <li><b>"{tally.exposed}"</b>" traced to you alone"</li>
    <li>
      <b>"{tally.friendships}"</b>
      " {if tally.friendships == 1 { "friendship" } else { "friendships" }}, from {pairs_who_are(@launch, :friends)} at launch"
    </li>
    <li>
      <b>"{tally.feuds}"</b>
      " {if tally.feuds == 1 { "feud" } else { "feuds" }}, from {pairs_who_are(@launch, :broken)} at launch"
    </li>
    <li>
      <b>"{@owned_up}"</b>" {if @owned_up == 1 { "time" } else { "times" }} that you owned up"
    </li>
    <li>
      <b>"{@delivered}"</b>" olive {if @delivered == 1 { "branch" } else { "branches" }} delivered"
    </li>
  </ul>
}

view Goodbye(member: Crew) {
  live mood = game.station.ties.mood(member)
  live words = if @mood is :open | :chatty {
    voice_of(member).fond_goodbye
  } else {
    voice_of(member).cold_goodbye
  }

  <li class="goodbye">
    <Portrait person={member} mood={@mood}/>
    <p><Name person={member}/>" " <span class="prose">"“{@words}”"</span></p>
  </li>
}

view Trail(trouble: Trouble) {
  <ol class="pile trail">
    for i, telling in trouble.secret.tellings key i {
      <li>
        <span><Name person={telling.teller}/>" → " <Name person={telling.listener}/></span>
        <q>{trouble.story.retold(telling.version)}</q>
      </li>
    }
  </ol>
}
