// Small pieces that several panels use.
import ../game
import ../rules/people { Crew, Person }
import ../rules/ties { max_warmth, mood_at }

pub view Name(person: Person) { <span class="name is-{person.name}">{person.label}</span> }

pub view Trust(member: Crew) {
  live trust = game.station.ties.trust(member)
  live mood = mood_at(@trust)

  <span class="trust trust-{@mood.name}" data-tip="{member.label} {@mood.meaning}">
    {@mood.name}
    <span class="pips" role="img" aria-label="Trust {@trust} of {max_warmth}">
      for pip in 1..=max_warmth { <i class.lit={pip <= @trust}></i> }
    </span>
  </span>
}
