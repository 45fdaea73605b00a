// What the barber may know of amends before making them. words/ puts it into sentences.
part of station

pub data Outlook {
  station: Station,  // This is as it would be before second thoughts.

  // Each refused version that the barber has heard in one telling, with everyone who refused it.
  // They're in the order of the refusals.
  heard: Map<(TroubleId, Version), List<Crew>>,

  // These people refused something else.
  unheard: List<Crew>,
}

spec fn Outlook.shows(self, refusal: Refusal) -> Bool {
  @heard.get((refusal.trouble, refusal.version)) is some(helpers) and helpers.has(refusal.helper)
}

// It covers each refusal that would be thought over. Whether one was enough isn't for the barber to
// know.
pub fn Station.outlook(self, amends: Amends) -> Outlook? {
  claim (result is not none) == @can_make(amends)
  claim if result is some(outlook) {
    every it: Refusal {
      outlook.shows(it)
        == (@has_heard(it.trouble, it.version) and any event in outlook.station.events {
          event.trouble == it.trouble
            and event.happening == :refused(it.helper, it.version)
            and outlook.station.is_refusal_over_ended_feud(event, @ties)
        })
    }
  }

  // No version is listed without someone who refused it.
  claim if result is some(outlook) {
    every _, helpers in outlook.heard { not helpers.is_empty() }
  }

  claim if result is some(outlook) {
    every member: Crew {
      outlook.unheard.has(member) == any event in outlook.station.events {
        event.happening is :refused(helper, version)
          and helper == member
          and outlook.station.is_refusal_over_ended_feud(event, @ties)
          and not @has_heard(event.trouble, version)
      }
    }
  }

  // Nothing can come back on second thoughts without a forecast, or else a warning.
  claim if result is some(outlook) {
    every id, trouble in @troubles {
      if outlook.station.first_refusal_to_help_on(id, @ties) is some(it) {
        if trouble.secret.can_retell(:barber, it.version) {
          outlook.shows(it)
        } else {
          outlook.unheard.has(it.helper)
        }
      }
    }
  }

  if not @can_make(amends) { return none }
  var after = copy self, heard = Map<(TroubleId, Version), List<Crew>>(), unheard = List<Crew>()
  after.own_up_or_deliver(amends)
  for at, event in after.events {
    invariant every refusal: Refusal {
      Outlook { station: after, heard, unheard }.shows(refusal)
        == (@has_heard(refusal.trouble, refusal.version) and any done in after.events[..at] {
          done.trouble == refusal.trouble
            and done.happening == :refused(refusal.helper, refusal.version)
            and after.is_refusal_over_ended_feud(done, @ties)
        })
    }

    it = after.refusal_over_ended_feud(event, @ties) else continue
    if @has_heard(it.trouble, it.version) {
      edit helpers = heard.get_or_insert((it.trouble, it.version), [])
      if not helpers.has(it.helper) { helpers.push(it.helper) }
    } else if not unheard.has(it.helper) {
      unheard.push(it.helper)
    }
  }

  Outlook { station: after, heard, unheard }
}

fn Station.has_heard(self, id: TroubleId, version: Version) -> Bool {
  @troubles.get(id) is some(trouble) and trouble.secret.can_retell(:barber, version)
}
