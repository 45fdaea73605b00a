// How the events of a week are put to the player.
import ../rules/lead { are_same_rumor, title_of }
import ../rules/people { Crew }
import ../rules/season { Report }
import ../rules/station { Branch, Happening, Reckoning, Regret }
import ../rules/ties { Shift, mood_at, standing_at }
import ../rules/trouble { Trouble }
import ../rules/version { Version }
import ../stories/voices { voice_of }
import ./phrases { in_words, names }
import ./script { Line }

// What the client says on the way out.
pub fn parting(report: Report) -> Line {
  voice = voice_of(report.client)
  text: Text = match report.turn {
    :tell(_, :will_help) => voice.resolved
    :tell(_, :refuses) => "For anyone else aboard, I would."
    :tell(_, :needs_more(_)) => "That might be my sort of thing, but it's much too vague to go on."
    :tell(_, :cannot_help) => voice.stumped
    :make_amends(:own_up(regret)) if regret.owner_knew() => voice.knew
    :make_amends(:own_up(_)) => voice.did_not_know
    :make_amends(:deliver(_)) => voice.moved
    :keep_quiet => return Line {
      tone: :aside,
      text: "You talk about the weather over Chile. {report.client.label} notices that you don't gossip.",
    }
  }

  Line { tone: :chat, text }
}

// A report names a trouble only if it has reached the barber, however it has turned out.
pub fn heading(trouble: Trouble) -> Text {
  claim result
    == if any telling in trouble.secret.tellings { telling.listener == :barber } {
      title_of(trouble)
    } else {
      "Something you weren't told"
    }

  title_of(trouble) else "Something you weren't told"
}

// A rumor gains no detail from its heading.
pub proof fn heading_follows_from_the_rumor(one: Trouble, other: Trouble) {
  require are_same_rumor(one, other)
  claim heading(one) == heading(other)
}

pub fn narrate(trouble: Trouble, happening: Happening) -> Text {
  // The report quotes just the version that the barber said.
  claim if happening is :told(listener, version) {
    result == "You tell {listener.label}: “{trouble.story.retold(version)}”"
  }

  story = trouble.story
  match happening {
    :told(listener, version) => "You tell {listener.label}: “{story.retold(version)}”"
    :gossiped(teller, listener, version) =>
      "{teller.label} passes on {the_details(version)} to {listener.label}."
    :helped(helper) => story.remedy_by(helper)?.outcome else panic("a helper always has a remedy")
    :refused(helper, _) => "{helper.label} could help, but isn't speaking to {story.owner.label}."
    :came_back(reckoning) =>
      "Through {reckoning.bearer.label}, it gets back to {story.owner.label}: "
        + "{the_details(reckoning.version)}. {verdict(story.owner, reckoning)}"
    :lapsed => story.lapse.outcome
    :thought_again(helper) =>
      "{helper.label} is speaking to {story.owner.label} now, and thinks again."
    :owned_up(regret) =>
      "You own up to {regret.owner.label} for what got back in week {regret.week}: "
        + "{the_details(regret.back.version)}. {pardon(regret)}"
  }
}

fn pardon(regret: Regret) -> Text {
  if regret.owner_knew() {
    return "{regret.owner.label} knew, but is glad to hear it from you."
  }

  "That clears {names(regret.back.suspects.filter(it => it != :barber))}."
}

pub fn delivery(branch: Branch) -> Text {
  "You bring {branch.to.label} a few words from {branch.from.label}: “{voice_of(branch.from).branch}”"
}

fn the_details(version: Version) -> Text {
  in_words(version.details().map(detail => "the {detail.label}"))
}

fn verdict(owner: Crew, reckoning: Reckoning) -> Text {
  suspects = names(reckoning.suspects)
  match reckoning.suspects {
    [:barber] => "Only you could have told."
    [_] => "As far as {owner.label} knows, only {suspects} could have told."
    [_, _] => "That narrows it to {suspects}, and {owner.label} cools toward both."
    else => "The suspects are {suspects}, so {owner.label} lets it go."
  }
}

pub fn describe(shift: Shift) -> Text {
  (one, other) = (shift.one.label, shift.other.label)
  is_warmer = shift.after > shift.before
  if shift.one == :barber {
    mood = mood_at(shift.after)
    change = "{other} trusts you {if is_warmer { "more" } else { "less" }}"
    return if mood == mood_at(shift.before) { change } else { "{change}, and is now {mood.name}" }
  }

  change = match (standing_at(shift.before), standing_at(shift.after)) {
    (before, after) if before == after => if is_warmer { "are closer" } else { "are cooler" }
    (_, :broken) => "have stopped speaking"
    (_, :friends) => "are now friends"
    (:broken, _) => "are speaking again"
    else => "have drifted apart"
  }

  "{one} and {other} {change}"
}

expect describe(Shift { one: :barber, other: :kit, before: 4, after: 0 })
  == "Kit trusts you less, and is now silent"

expect describe(Shift { one: :dov, other: :kit, before: 3, after: 1 })
  == "Dov and Kit have stopped speaking"

expect describe(Shift { one: :dov, other: :kit, before: 4, after: 2 })
  == "Dov and Kit have drifted apart"

expect describe(Shift { one: :dov, other: :kit, before: 6, after: 4 }) == "Dov and Kit are cooler"
