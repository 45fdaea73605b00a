// Short pieces of wording that several screens share.
import ../rules/lead { Rumor }
import ../rules/people { Crew, Person }
import ../rules/secret { Source }
import ../rules/trouble { habit_of }

// This gives "a", "a and b", or "a, b and c".
pub fn in_words(items: [Text], conjunction: Str = "and") -> Text {
  if items.size < 2 { return items.join("") }
  "{items[..items.size - 1].join(", ")} {conjunction} {items[items.size - 1]}"
}

pub fn names(people: [Person]) -> Text {
  in_words(people.map(person => if person == :barber { "you" } else { "{person.label}" }))
}

// These are about talk between haircuts. In the chair, anyone who's chatty repeats what they have.
pub fn habit_note(member: Crew) -> Text {
  match habit_of(member) {
    :keeps_it => "Never gossips to a colleague"
    :asks_the_owner => "Goes straight to anyone you name, unless they're feuding"
    :gossips(left_out) => "Gossips to a friend, leaving out {left_out.label}"
  }
}

// The chair and the notebook both use these words.
pub fn had_it(source: Source) -> Text {
  match source {
    :gossip(teller) => "had it from {teller.label}"
    :first_hand(some(owner)) => "had it straight from {owner.label}"
    :first_hand(none) => "had it first hand"
  }
}

pub fn rumor_note(rumor: Rumor) -> Text {
  "{rumor.teller.label} told you in week {rumor.week}, and {had_it(rumor.source)}."
}

pub fn time_left(weeks: Int) -> Text {
  if weeks == 1 { "last chance" } else { "{weeks} weeks left" }
}

expect names([:barber]) == "you" and names([:barber, :dov, :kit]) == "you, Dov and Kit"
expect time_left(1) == "last chance" and time_left(2) == "2 weeks left"
