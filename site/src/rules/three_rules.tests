// A plain model of one secret, for just the brief's three rules. It's fed from the haircuts and the
// events, which are what the player is shown, and never looks at the secret's own record. It shares
// nothing with model.tests, which has the plain model of the whole game.
import ../stories/all { stories }
import ./people { Person }
import ./playthrough { random_season }
import ./season { Season }
import ./station { TroubleId }
import ./version { Detail, Version }

// Who has heard what of one secret, and who its owner believes knows each detail.
type Grapevine {
  reached: List<(Person, List<Detail>)> = [],
  believed: Set<(Person, Detail)> = Set(),
}

fn Grapevine.share_with_owner(edit self, person: Person, version: Version) {
  for detail in version.details() { @believed.add((person, detail)) }
}

fn Grapevine.confide(edit self, listener: Person, version: Version) {
  @reached.push((listener, version.details()))
  @share_with_owner(listener, version)
}

fn Grapevine.has(self, person: Person, version: Version) -> Bool {
  @reached.any(((hearer, heard)) => hearer == person and version.details().all(it => heard.has(it)))
}

fn Grapevine.retell(edit self, teller: Person, listener: Person, version: Version) {
  expect @has(teller, version)
  @reached.push((listener, version.details()))
}

fn check_trouble(season: Season, id: TroubleId) {
  var grapevine = Grapevine {}
  for witness in stories[id].witnesses { grapevine.confide(witness.member, witness.knows) }

  for cut in season.cuts {
    if cut.confidence is some(own) and own.trouble == id { grapevine.confide(:barber, own.version) }
    if cut.hearsay is some(other) and other.trouble == id {
      grapevine.retell(cut.client, :barber, other.version)
    }

    for event in season.station.events.filter(it => it.week == cut.week and it.trouble == id) {
      match event.happening {
        :told(listener, version) => grapevine.retell(:barber, listener, version)
        :gossiped(teller, listener, version) => grapevine.retell(teller, listener, version)
        :helped(helper) => expect stories[id].remedies.any(
          it => it.helper == helper and grapevine.has(helper, it.needs)
        )
        :refused(helper, version) =>
          expect grapevine.has(helper, Version { who: true }) and grapevine.has(helper, version)
        :came_back(back) => {
          details = back.version.details()
          expect grapevine.has(back.bearer, back.version)
          expect back.suspects
            == Person.all.filter(person => details.all(it => grapevine.believed.has((person, it))))
          grapevine.share_with_owner(back.bearer, back.version)
        }
        :owned_up(regret) => {
          expect grapevine.has(:barber, regret.back.version)
          grapevine.share_with_owner(:barber, regret.back.version)
        }
        :lapsed | :thought_again(_) => {}
      }
    }
  }
}

test "whatever the barber does, all that's reported keeps the brief's three rules" {
  season = random_season(each(0..40), makes_amends: each(false, true))
  for id in 0..stories.size { check_trouble(season, id) }
}
