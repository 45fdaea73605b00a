import ../rules/ties { blame_among }
import ../rules/version { Detail, whole }

// The most that a player who reads this forecast has been warned that they could lose.
fn warned_of(words: Str) -> Int {
  if words.contains("Only you") or words.contains("before it gets back") { return blame_among(1) }
  if words.contains("suspect you and") { blame_among(2) } else { 0 }
}

const confidences: List<Version?> = [none, whole.blurring(:why), whole]

test "whatever happens before it gets back, the barber's blame is no worse than was forecast" (
  witnesses: List<(Crew, Version)>,
  told: Version,
  lost_on_the_way: Detail?,
) {
  var secret = Secret(:marit)
  for (member, knows) in witnesses {
    if member != :marit { secret.confide(member, knows, 1) }
  }

  if confidences[each(0..3)] is some(version) { secret.confide(:barber, version, 1) }
  if not secret.can_retell(:barber, told) { secret.confide(:yuna, told, 1) }
  words = forecast(secret, told)

  if confidences[each(0..3)] is some(version) { secret.confide(:barber, version, 2) }
  suspects = secret.suspects(lost_on_the_way.map(detail => told.blurring(detail)) else told)
  expect not suspects.has(:barber) or blame_among(suspects.size) <= warned_of(words)
}
