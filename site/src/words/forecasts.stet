// All that the barber is warned of before a move: the blame for a version, a feud that would spoil
// it, and what amends would bring.
import ../rules/people { Crew }
import ../rules/secret { Secret }
import ../rules/ties { Shift, Ties, mood_at, standing_at }
import ../rules/trouble { Reaction, Trouble }
import ../rules/version { Version }
import ./phrases { names }

// What the barber can expect if this very version gets back. Only its owner can say who else knows.
pub fn forecast_if_straight_back(secret: Secret, version: Version) -> Text {
  if not secret.is_confided() {
    if secret.suspects(version).has(:barber) {
      return "You have this at second hand, but you've owned up to knowing this much. Its owner will suspect you and whoever else they think knows."
    }

    return "You have this at second hand. Its owner will suspect others, and not you, unless they confide in you before it gets back, or you own up to it."
  }

  (owner, suspects) = (secret.owner, secret.suspects(version))
  verdict = match suspects.size {
    1 => "Only {names(suspects)} could have told. {owner.label} would be sure of it."
    2 => "{owner.label} would suspect {names(suspects)}, and cool toward both."
    else => "{owner.label} would suspect {names(suspects)}: too many to blame."
  }

  if suspects.has(:barber) { return verdict }
  "{verdict} You're in the clear, unless {owner.label} tells you the rest before it gets back, or you own up to it."
}

// What the barber can expect from telling this version, which gossips may blur before it gets back.
pub fn forecast_if_gossips_may_blur(secret: Secret, version: Version) -> Text {
  words = forecast_if_straight_back(secret, version)
  if not secret.could_blurring_expose(version) { return words }
  "{words} If it's blurred on the way, you could still be suspected."
}

// Why a client would refuse a draft, if the barber can tell that they would.
pub fn feud_forecast(trouble: Trouble, client: Crew, version: Version, ties: Ties) -> Text? {
  start = "{client.label} isn't speaking to {trouble.secret.owner.label}, and won't help"
  match try trouble.feud_warning(client, version, ties) {
    :draft_has_name => "{start} if you give the name."
    :barber_gave_name => "{start}, since you've already given the name."
    :gossip_gave_name => "{start}, having already heard the name."
  }
}

// A client who asked for a detail has all that they need once it's given, so only a feud stops
// them.
pub fn answer_forecast(client: Crew, reaction: Reaction) -> Text {
  outcome = if reaction == :will_help { "help" } else { "refuse, because of their feud" }
  "Answer, and {client.label} will {outcome}"
}

// A change that amends would make, in figures.
pub fn tie_forecast(shift: Shift) -> Text {
  change = "from {shift.before} to {shift.after}"
  if shift.one == :barber {
    return "{shift.other.label}'s trust in you will go {change}: {mood_at(shift.after).name}."
  }

  "{shift.one.label} and {shift.other.label} will go {change}: {standing_at(shift.after).label}."
}

pub const no_tie_will_change = "No tie will change."

pub const may_think_again =
  "Once they're speaking, either may think again about a trouble that they refused."

// This goes above a version that second thoughts could bring back.
pub fn refusal_heading(helpers: [Crew]) -> Text { "{names(helpers)} refused this. If it gets back" }

pub fn unheard_refusal_forecast(helper: Crew) -> Text {
  "{helper.label} refused something that you haven't heard in full. If it gets back, you can't tell who'll be blamed."
}
