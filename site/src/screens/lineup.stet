// Everyone who the owner thinks knows something, and whether they could have told a given version.
import ../pictures/face { Portrait }
import ../rules/people { Person }
import ../rules/secret { Secret }
import ../rules/version { Version }
import ../words/phrases { draft_forecast, forecast, in_words }
import ./parts { Name }

// Only the owner can tell the barber who else they think knows.
pub view Lineup(secret: Secret, version: Version, comes_straight_back: Bool = false) {
  live words = if comes_straight_back {
    forecast(secret, version)
  } else {
    draft_forecast(secret, version)
  }

  if secret.is_confided() {
    <Suspects secret={secret} version={version} words={@words}/>
  } else {
    <p>{@words}</p>
  }
}

view Suspects(secret: Secret, version: Version, words: Str) {
  live suspects = secret.suspects(version)

  <ul class="lineup">
    for person in Person.all {
      believed = secret.belief_about(person)
      if believed.is_blank() { continue }
      <li class.suspect={@suspects.has(person)}>
        <Portrait person={person}/>
        <Name person={person}/>
        <small class="knows">{believed.details().map(detail => detail.label).join(", ")}</small>
        <small class="finding">
          if @suspects.has(person) { "could have told" } else { {alibi(believed, version)} }
        </small>
      </li>
    }
  </ul>
  <p class="forecast among-{@suspects.size}" role="status">{words}</p>
}

fn alibi(believed: Version, version: Version) -> Text {
  unknown = version.details().filter(detail => not believed.has(detail))
  "didn't know {in_words(unknown.map(detail => "{detail.label}"), conjunction: "or")}"
}
