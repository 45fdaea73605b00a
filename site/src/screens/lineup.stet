// Everyone who the owner thinks knows something, and whether they could have told a given version.
import ../pictures/face { Portrait }
import ../rules/people { Person }
import ../rules/secret { Secret }
import ../rules/version { Version }
import ../words/phrases { in_words }
import ./parts { Name }

// The forecast is for this version, from words/forecasts.stet. Only the owner can tell the barber
// who else they think knows, so a rumor has the words alone.
pub view Lineup(secret: Secret, version: Version, forecast: Str) {
  if secret.is_confided() {
    suspects = secret.suspects(version)
    <Suspects secret={secret} version={version} suspects={suspects}/>
    <p class="forecast among-{suspects.size}" role="status">{forecast}</p>
  } else {
    <p>{forecast}</p>
  }
}

view Suspects(secret: Secret, version: Version, suspects: [Person]) {
  <ul class="lineup">
    for person in Person.all {
      believed = secret.belief_about(person)
      if believed.is_blank() { continue }
      <li class.suspect={suspects.has(person)}>
        <Portrait person={person}/>
        <Name person={person}/>
        <small class="knows">{believed.details().map(detail => detail.label).join(", ")}</small>
        <small class="finding">
          if suspects.has(person) { "could have told" } else { {alibi(believed, version)} }
        </small>
      </li>
    }
  </ul>
}

fn alibi(believed: Version, version: Version) -> Text {
  unknown = version.details().filter(detail => not believed.has(detail))
  "didn't know {in_words(unknown.map(detail => "{detail.label}"), conjunction: "or")}"
}
