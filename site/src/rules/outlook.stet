// What the barber may know of amends before making them. words/ puts it into sentences.
part of station

// What the barber is shown before choosing. The station is as it would be before second thoughts.
pub data Outlook {
  station: Station,
  refusals: List<Refusal>,  // The barber has heard all of each of these in one telling.
  unheard: List<Crew>,      // These people refused something else.
}

// It covers each refusal that would be thought over. Whether one was enough isn't for the barber to
// know.
pub fn Station.outlook(self, amends: Amends) -> Outlook? {
  claim (result is not none) == @can_make(amends)
  claim if result is some(outlook) {
    every it: Refusal {
      outlook.refusals.has(it)
        == (@has_heard(it.trouble, it.version) and any event in outlook.station.events {
          event.trouble == it.trouble
            and event.happening == :refused(it.helper, it.version)
            and outlook.station.is_refusal_over_ended_feud(event, @ties)
        })
    }
  }

  claim if result is some(outlook) {
    every member: Crew {
      outlook.unheard.has(member) == any event in outlook.station.events {
        event.happening is :refused(helper, version)
          and helper == member
          and outlook.station.is_refusal_over_ended_feud(event, @ties)
          and not @has_heard(event.trouble, version)
      }
    }
  }

  // Nothing can come back on second thoughts without a forecast, or else a warning.
  claim if result is some(outlook) {
    every id, trouble in @troubles {
      if outlook.station.first_refusal_to_help_on(id, @ties) is some(it) {
        if trouble.secret.can_retell(:barber, it.version) {
          outlook.refusals.has(it)
        } else {
          outlook.unheard.has(it.helper)
        }
      }
    }
  }

  if not @can_make(amends) { return none }
  var after = copy self, refusals = List<Refusal>(), unheard = List<Crew>()
  after.own_up_or_deliver(amends)
  for event in after.events {
    it = after.refusal_over_ended_feud(event, @ties) else continue
    if @has_heard(it.trouble, it.version) {
      if not refusals.has(it) { refusals.push(it) }
    } else if not unheard.has(it.helper) {
      unheard.push(it.helper)
    }
  }

  Outlook { station: after, refusals, unheard }
}

fn Station.has_heard(self, id: TroubleId, version: Version) -> Bool {
  @troubles.get(id) is some(trouble) and trouble.secret.can_retell(:barber, version)
}

// Each refused version once, in the order of the refusals, with everyone who refused it.
pub fn Outlook.versions(self) -> Map<(TroubleId, Version), List<Person>> {
  var versions = Map<(TroubleId, Version), List<Person>>()
  for it in @refusals {
    versions.get_or_insert((it.trouble, it.version), []).push(it.helper)
  }

  versions
}
