// Short pieces of wording that several screens share.
import ../rules/lead { Rumor }
import ../rules/people { Crew, Person }
import ../rules/secret { Secret, Source }
import ../rules/trouble { habit_of }
import ../rules/version { Version }

// This gives "a", "a and b", or "a, b and c".
pub fn in_words(items: [Text], conjunction: Str = "and") -> Text {
  if items.size < 2 { return items.join("") }
  "{items[..items.size - 1].join(", ")} {conjunction} {items[items.size - 1]}"
}

pub fn names(people: [Person]) -> Text {
  in_words(people.map(person => if person == :barber { "you" } else { "{person.label}" }))
}

// These are about talk between haircuts. In the chair, anyone who's chatty repeats what they have.
pub fn habit_note(member: Crew) -> Text {
  match habit_of(member) {
    :keeps_it => "Never gossips to a colleague"
    :asks_the_owner => "Goes straight to anyone you name, unless they're feuding"
    :gossips(left_out) => "Gossips to a friend, leaving out {left_out.label}"
  }
}

// The chair and the notebook both use these words.
pub fn had_it(source: Source) -> Text {
  match source {
    :gossip(teller) => "had it from {teller.label}"
    :first_hand(some(owner)) => "had it straight from {owner.label}"
    :first_hand(none) => "had it first hand"
  }
}

pub fn rumor_note(rumor: Rumor) -> Text {
  "{rumor.teller.label} told you in week {rumor.week}, and {had_it(rumor.source)}."
}

pub fn time_left(weeks: Int) -> Text {
  if weeks == 1 { "last chance" } else { "{weeks} weeks left" }
}

// What the barber can expect from telling this version, which gossips may blur before it gets back.
pub fn draft_forecast(secret: Secret, version: Version) -> Text {
  words = forecast(secret, version)
  if not secret.could_blurring_expose(version) { return words }
  "{words} If it's blurred on the way, you could still be suspected."
}

// What the barber can expect if this very version gets back. Only its owner can say who else knows.
pub fn forecast(secret: Secret, version: Version) -> Text {
  if not secret.is_confided() {
    if secret.suspects(version).has(:barber) {
      return "You have this at second hand, but you've owned up to knowing this much. Its owner will suspect you and whoever else they think knows."
    }

    return "You have this at second hand. Its owner will suspect others, and not you, unless they confide in you before it gets back, or you own up to it."
  }

  (owner, suspects) = (secret.owner, secret.suspects(version))
  verdict = match suspects.size {
    1 => "Only {names(suspects)} could have told. {owner.label} would be sure of it."
    2 => "{owner.label} would suspect {names(suspects)}, and cool toward both."
    else => "{owner.label} would suspect {names(suspects)}: too many to blame."
  }

  if suspects.has(:barber) { return verdict }
  "{verdict} You're in the clear, unless {owner.label} tells you the rest before it gets back, or you own up to it."
}

expect names([:barber]) == "you" and names([:barber, :dov, :kit]) == "you, Dov and Kit"
expect time_left(1) == "last chance" and time_left(2) == "2 weeks left"
