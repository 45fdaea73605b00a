import ../rules/people { Person }
import ../rules/playthrough { each_version }
import ../rules/secret { Telling }
import ../rules/ties { blame_among }
import ../rules/version { Detail, whole }

// The most that a player who read this forecast was warned that they could lose. A condition counts
// only if it came true.
fn warned_of(words: Str, has_shared_more: Bool, was_blurred: Bool) -> Int {
  if words.contains("Only you") or (has_shared_more and words.contains("before it gets back")) {
    return blame_among(1)
  }

  if words.contains("suspect you and") or (was_blurred and words.contains("still be suspected")) {
    return blame_among(2)
  }

  0
}

const confidences: List<Version?> = [none, whole.blurring(:why), whole]

// Yuna is a witness who passes this on to the barber, and then takes it back to the owner.
fn own_up_to_rumor(edit secret: Secret, version: Version) {
  secret.confide(:yuna, version, 1)
  secret.retell(Telling { teller: :yuna, listener: :barber, version, week: 1 })
  _ = secret.bring_back(:yuna, version, 1)
  secret.own_up(version, 1)
}

test "whatever happens before it gets back, the barber's blame is no worse than was forecast" (
  witnesses: List<(Crew, Version)>,
  owned_up_before: Version?,
  told: Version,
  lost_on_the_way: List<Detail>,
  owned_up_after: Version?,
) {
  var secret = Secret(:marit)
  for (member, knows) in witnesses {
    if member != :marit { secret.confide(member, knows, 1) }
  }

  if confidences[each(0..3)] is some(version) { secret.confide(:barber, version, 1) }
  if owned_up_before is some(version) { own_up_to_rumor(edit secret, version) }
  if not secret.can_retell(:barber, told) { secret.confide(:yuna, told, 1) }
  words = forecast_if_gossips_may_blur(secret, told)

  believed = secret.belief_about(:barber)
  if confidences[each(0..3)] is some(version) { secret.confide(:barber, version, 2) }
  if owned_up_after is some(version) { own_up_to_rumor(edit secret, version) }
  back = Version.keeping(told.details().filter(detail => not lost_on_the_way.has(detail)))
  suspects = secret.suspects(back)
  warned = warned_of(words, secret.belief_about(:barber) != believed, back != told)

  // Nobody passes on a version with no details.
  expect back.is_blank() or not suspects.has(:barber) or blame_among(suspects.size) <= warned
}

test "a draft's forecast adds a sentence just if the barber is thought to know only part of it" {
  (known, told) = (each_version(), each_version())
  var secret = Secret(:marit)
  secret.confide(:yuna, whole, 1)
  if each(false, true) {
    secret.confide(:barber, known, 1)
  } else {
    own_up_to_rumor(edit secret, known)
  }

  shared = told.details().count(detail => known.has(detail))
  added: Text = if 0 < shared < told.details().size {
    " If it's blurred on the way, you could still be suspected."
  } else {
    ""
  }

  expect forecast_if_gossips_may_blur(secret, told)
    == forecast_if_straight_back(secret, told) + added
}

test "a forecast doesn't say that you're clear of a rumor that you've owned up to" {
  (rumor, admitted) = (whole.blurring(:why), Version.keeping([:who, :what]))
  var secret = Secret(:marit)
  secret.confide(:yuna, rumor, 1)
  for listener in [Person.barber, :dov] {
    secret.retell(Telling { teller: :yuna, listener, version: rumor, week: 2 })
  }

  _ = secret.bring_back(:dov, admitted, 3)
  expect forecast_if_straight_back(secret, admitted).ends_with("or you own up to it.")
  secret.own_up(admitted, 4)
  expect forecast_if_straight_back(secret, admitted).contains("will suspect you and")
  expect forecast_if_straight_back(secret, rumor).contains("and not you")
}
