// After the haircut, the barber may repeat one secret, with any of its details blurred.
import icons { Icon }
import ../game
import ../pictures/shop { Trimmed }
import ../rules/lead { Lead, leads }
import ../rules/people { Crew }
import ../rules/version { Detail, Version }
import ../rules/visit { Visit }
import ../words/forecasts { feud_forecast, forecast_if_gossips_may_blur }
import ../words/phrases { habit_note, time_left }
import ../words/script { Line, known_sidelines }
import ./amends { AmendsChoices }
import ./lineup { Lineup }
import ./parts { Caption, MoveButton, Panel, Stage }

pub view Sharing(visit: Visit) {
  var chosen: Lead? = none
  live client = visit.client
  live offers =
    leads(game.station).filter(lead => game.station.can_tell(lead.id, @client, lead.version))
  live notes = ["{@client.job}"] + known_sidelines(game.season, @client) + [habit_note(@client)]

  <Stage>
    <Trimmed member={@client} mood={visit.mood}/>
    <Caption line={prompt(visit)}/>
  </Stage>
  <Panel title="Anything to tell {@client.label}?">
    <p class="muted notes">"{@notes.join(". ")}."</p>
    if @offers.is_empty() {
      <p class="prose">
        "You have nobody else's troubles to pass on just now. When you hear one, seat a colleague who could help with it."
      </p>
    } else {
      <h3 class="eyebrow choose">"Choose a secret to repeat"</h3>
      <div class="offers">
        for lead in @offers {
          <button
            class="plain"
            aria-label={lead.title}
            aria-pressed={@chosen?.id == lead.id}
            on.click={@chosen = lead}
          >
            {lead.title}
            <small>"{lead.owner?.label else "Someone"} · {time_left(lead.weeks_left)}"</small>
          </button>
        }
      </div>
    }
    if @chosen is some(lead) { <Draft key={lead.id} lead={lead} client={@client}/> }
    <AmendsChoices client={@client}/>
    <MoveButton class.primary={@offers.is_empty()} move={:keep_quiet}>
      "Keep quiet, and earn a little trust"
    </MoveButton>
  </Panel>
}

fn prompt(visit: Visit) -> Line {
  if visit.mood == :silent {
    return Line {
      tone: :aside,
      text: "{visit.client.label} isn't talking, but can still hear you.",
    }
  }

  Line { tone: :chat, text: "That's better. So, what have you been hearing?" }
}

view Draft(lead: Lead, client: Crew) {
  var version = lead.version
  live trouble = game.station.troubles[lead.id]

  <div class="pile">
    <h3 class="eyebrow">"Tap a detail to blur it"</h3>
    <div class="sentence">
      for detail in Detail.all {
        <Phrase lead={lead} detail={detail} version={edit @version}/>
      }
    </div>
    if feud_forecast(@trouble, client, @version, game.station.ties) is some(warning) {
      <p class="bad feud">{warning}</p>
    }
  </div>
  <div class="pile">
    <h3 class="eyebrow">"If it gets back"</h3>
    if @version.is_blank() {
      <p>"That's too vague to be worth saying. Keep at least one detail."</p>
    } else {
      forecast = forecast_if_gossips_may_blur(@trouble.secret, @version)
      <Lineup secret={@trouble.secret} version={@version} forecast={forecast}/>
    }
  </div>
  <MoveButton class="primary" disabled={@version.is_blank()} move={:tell(lead.id, @version)}>
    "Tell {client.label}"
  </MoveButton>
}

view Phrase(lead: Lead, detail: Detail, edit version: Version) {
  live trouble = game.station.troubles[lead.id]
  live is_sharp = @version.has(detail)
  live toggled = if @is_sharp { @version.blurring(detail) } else { @version.adding(detail) }
  live can_toggle = @trouble.secret.can_retell(:barber, @toggled)
  live was_heard = @trouble.secret.can_retell(:barber, Version.keeping([detail]))

  <button
    class="plain phrase"
    aria-label="Say {detail.label}"
    aria-describedby="words-{detail.name}"
    aria-pressed={@is_sharp}
    disabled={not @can_toggle}
    on.click={@version = @toggled}
  >
    <span class="kind">{detail.label}</span>
    <span class="words prose" id="words-{detail.name}" key={@is_sharp}>
      {@trouble.story.phrase(detail, @version)}
    </span>
    if @can_toggle {
      <Icon name={if @is_sharp { icons.eye } else { icons.eye_off }}/>
    } else {
      <small>
        if @was_heard { "not heard with these" } else { "not heard" }
      </small>
    }
  </button>
}
