// When amends end a feud, whoever refused to help because of it thinks again. That takes three
// steps: find the refusals over a feud that has ended, pick the first that had enough to help on,
// and help. Each `is_` function is for the claims, so keep it apart from the step that it checks.
part of station

pub data Refusal { trouble: TroubleId, helper: Crew, version: Version }

// Whether this event refused an open trouble, over a feud that has ended since the earlier ties.
spec fn Station.is_refusal_over_ended_feud(self, event: Event, earlier: Ties) -> Bool {
  trouble = @troubles[event.trouble]
  event.happening is :refused(helper, _)
    and trouble.is_open(@week)
    and earlier.between(helper, trouble.secret.owner) <= 1
    and @ties.between(helper, trouble.secret.owner) >= 2
}

fn Station.refusal_over_ended_feud(self, event: Event, earlier: Ties) -> Refusal? {
  proved require event.trouble < @troubles.size
  claim (result is not none) == @is_refusal_over_ended_feud(event, earlier)
  claim if result is some(it) {
    it.trouble == event.trouble and event.happening == :refused(it.helper, it.version)
  }

  :refused(helper, version) = event.happening else return none
  trouble = @troubles[event.trouble]
  if trouble.is_open(@week) and @ties.has_made_up(earlier, helper, trouble.secret.owner) {
    Refusal { trouble: event.trouble, helper, version }
  } else {
    none
  }
}

// Whether this event refused a version of the trouble that would now be enough.
spec fn Station.is_refusal_to_help_on(self, event: Event, id: TroubleId, earlier: Ties) -> Bool {
  event.trouble == id
    and @is_refusal_over_ended_feud(event, earlier)
    and event.happening is :refused(helper, version)
    and @troubles[id].reaction(helper, version, @ties) == :will_help
}

// The earliest refusal of a trouble that has all that its helper needs, now that they're speaking.
fn Station.first_refusal_to_help_on(self, id: TroubleId, earlier: Ties) -> Refusal? {
  proved require id < @troubles.size
  claim (result is none)
    == every event in @events { not @is_refusal_to_help_on(event, id, earlier) }
  claim if result is some(it) {
    it.trouble == id and any at, event in @events {
      @is_refusal_to_help_on(event, id, earlier)
        and event.happening == :refused(it.helper, it.version)
        and every before in 0..at { not @is_refusal_to_help_on(@events[before], id, earlier) }
    }
  }

  for event in @events {
    if event.trouble != id { continue }
    refusal = @refusal_over_ended_feud(event, earlier) else continue
    if @troubles[id].reaction(refusal.helper, refusal.version, @ties) == :will_help {
      return refusal
    }
  }

  none
}

fn Station.help_on_second_thoughts(edit self, id: TroubleId, earlier: Ties) {
  proved require id < @troubles.size
  spec thought = (old self).first_refusal_to_help_on(id, earlier)
  claim @tells_only_owners_since(old self)

  // The help is on the very version that was refused. Without one, nothing happens.
  claim if thought is some(it) {
    @troubles[id].secret.help == Help { helper: it.helper, version: it.version }
  } else {
    identical(self, old self)
  }

  refusal = @first_refusal_to_help_on(id, earlier) else return
  @record(id, :thought_again(refusal.helper))
  @help(id, refusal.helper, refusal.version)
}
