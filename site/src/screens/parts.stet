// Small pieces that several screens use.
import ../game
import ../rules/people { Crew, Person }
import ../rules/season { Move }
import ../rules/ties { max_warmth, mood_at }
import ../words/script { Line }

pub view Name(person: Person) { <span class="name is-{person.name}">{person.label}</span> }

pub view Trust(member: Crew) {
  live trust = game.station.ties.trust(member)
  live mood = mood_at(@trust)

  <span class="trust trust-{@mood.name}" data-tip="{member.label} {@mood.meaning}">
    {@mood.name}
    <span class="pips" role="img" aria-label="Trust {@trust} of {max_warmth}">
      for pip in 1..=max_warmth { <i class.lit={pip <= @trust}></i> }
    </span>
  </span>
}

// Each screen has a picture on the stage, and a panel beside it. A haircut has to fit a wide screen
// without scrolling, so its panel and caption are fitted.
pub view Stage(children: view()) { <div class="stage">children()</div> }

// The heading takes the focus, since the button that led here has just gone.
pub view Panel(title: Str, is_fitted: Bool = false, children: view()) {
  <section class="panel" class.fitted={is_fitted} tabindex="-1">
    <h2 tabindex="-1" autofocus>{title}</h2>
    children()
  </section>
}

// Name the speaker if they aren't in the picture.
pub view Caption(line: Line, speaker: Crew? = none, is_fitted: Bool = false) {
  <p class="caption prose" class.aside={line.tone == :aside} class.fitted={is_fitted}>
    <span key={line.text}>
      if line.tone == :aside {
        {line.text}
      } else {
        if speaker is some(member) { "{member.label}: " }
        "“{line.text}”"
      }
    </span>
  </p>
}

pub view MoveButton(move: Move, children: view(), ...button) {
  <button on.click={game.play(move)} ...>children()</button>
}
