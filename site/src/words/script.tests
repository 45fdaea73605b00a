import ../rules/people { crew }
import ../rules/playthrough { each_version, random_moves, visit_moments }
import ../rules/station { Happening }
import ../rules/story { Story, Witness }
import ../rules/ties { Mood }
import ../rules/version { Version, whole }
import ../rules/weeks { haircut, quiet_weeks, season_after, telling_week, week_with }
import ../stories/all { knocking, ring, stories, unsent }
import ../stories/marit { the_ring }
import ../stories/yuna { the_helmet }

fn marits_lines(mood: Mood, version: Version) -> List<Text> {
  confidence = Account { trouble: ring, version }
  visit = Visit { week: 1, client: :marit, mood, confidence, hearsay: none }
  script(Season(stories), visit).map(it => it.text)
}

test "an open client gives the reason, a guarded one doesn't, and a silent one says nothing" {
  expect marits_lines(:open, whole).has(the_ring.why.said)
  guarded = marits_lines(:guarded, whole.blurring(:why))
  expect guarded.has(the_ring.place.said) and not guarded.has(the_ring.why.said)
  expect not marits_lines(:silent, whole).has(the_ring.what.said)
}

// Tavi's last two lines, as he passes on a version that he had from Marit herself.
fn tavis_hearsay(version: Version) -> (Text, Text) {
  story = Story { ..the_ring, witnesses: [Witness { member: :tavi, knows: version }] }
  hearsay = Account { trouble: 0, version }
  visit = Visit { week: 1, client: :tavi, mood: :chatty, confidence: none, hearsay }
  lines = script(Season([story]), visit).reversed()
  (lines[1].text, lines[0].text)
}

test "hearsay is spoken as the version that it is" {
  expect tavis_hearsay(Version { what: true }).0
    == "You didn't get this from me. Someone has lost a wedding ring somewhere aboard for one reason or another."
}

test "whichever version a client passes on, they say that one" {
  version = each_version()
  expect tavis_hearsay(version).0 == "You didn't get this from me. {the_ring.retold(version)}"
}

test "a client who had it first hand names the owner only if the version does" {
  version = each_version()
  expect tavis_hearsay(version).1
    == if version.who { "I had it straight from Marit." } else { "I had it first hand." }
}

fn marits_remark_after(version: Version) -> Text? {
  moves = quiet_weeks([:marit]) + week_with(:kit, [:tell(ring, version)]) + quiet_weeks([:dov])
  season = season_after(moves)
  aftermath(season, Visit(season.station, :marit))
}

test "a client remarks on how their secret came back" {
  expect marits_remark_after(Version { place: true }) == voice_of(:marit).relieved
  expect marits_remark_after(whole) == voice_of(:marit).betrayed
  expect marits_remark_after(whole.blurring(:why))?.contains("you or Noor") == true
}

test "a sideline is known once the haircut in which it came out is over" {
  expect known_sidelines(season_after([:seat(:kit)]), :kit).is_empty()
  season = season_after(haircut(:kit))
  expect known_sidelines(season, :kit) == ["Fits down any duct"]
}

test "a client doesn't say that they told the barber about a trouble that they kept to themselves" {
  moves = quiet_weeks([:yuna, :kit, :dov, :yuna, :kit, :tavi, :yuna])
    + telling_week(:marit, unsent, [:what, :why])
  season = season_after(moves)

  // Dov confided his shakes, which lapsed. It was Yuna who told the barber about his letter.
  expect season.station.troubles[unsent].secret.help?.helper == :marit
  expect aftermath(season, Visit(season.station, :dov))
    == "I've had a bad few weeks. I expect you heard. It's too late now."
}

test "a client's remark is true of a trouble of theirs, and of one they confided if it says so" {
  visit_moments(random_moves(each(0..100), makes_amends: each(false, true)), (season, _) => {
    :cutting(visit) = season.stage else return
    cuts = season.cuts.filter(cut => cut.client == visit.client)
    since = cuts.last()?.week else return
    recent = season.station.events.filter(
      event => event.week >= since and stories[event.trouble].owner == visit.client
    )
    of_confided: List<Happening> = recent
      .filter(event => cuts.any(cut => cut.confidence?.trouble == event.trouble))
      .map(event => event.happening)
    was_solved = of_confided.any(it => it is :helped(_))
    suspects =
      of_confided.filter_map(it => if it is :came_back(back) { back.suspects } else { none })

    voice = voice_of(visit.client)
    expect match aftermath(season, visit) {
      none => not was_solved and not suspects.has([:barber])
      some(remark) if remark == voice.relieved => was_solved
      some(remark) if remark == voice.betrayed => suspects.has([:barber])
      some(remark) if remark.contains("What I told you") =>
        suspects.any(it => it is [:barber, other] and remark.contains(other.label))
      some(remark) if remark.contains("you owned up to") => recent.any(
        event => event.happening is :came_back(back)
          and back.suspects is [:barber, other]
          and remark.contains(other.label)
          and season.station.events.any(
            it => it.trouble == event.trouble and it.happening is :owned_up(_)
          )
      )
      some(remark) => remark.contains("too late") and recent.any(it => it.happening == :lapsed)
    }
  })
}

test "an owner's account of who knows includes someone who has already brought it back" {
  season = season_after(quiet_weeks([:noor, :tavi, :yuna, :noor, :marit, :yuna]))

  // Kit let only Yuna and Tavi in on the knocking, but Tavi told Dov, and Dov asked Kit about it.
  expect not season.station.troubles[knocking].secret.belief_about(:dov).is_blank()
  expect script(season, Visit(season.station, :kit)).any(it => it.text.contains("Dov"))
}

test "an owner names just the colleagues who they believe know something, as of that haircut" {
  visit_moments(random_moves(each(0..100), makes_amends: each(false, true)), (season, _) => {
    :cutting(visit) = season.stage else return
    own = visit.confidence else return
    (story, secret) = (stories[own.trouble], season.station.troubles[own.trouble].secret)
    account =
      confession(season.station, own).filter(it => it.tone == :clue and it.text != story.wish)
    for member in crew {
      believed = secret.belief_about(member)
      mentions = account.filter(it => it.text.contains(member.label))
      expect mentions.is_empty() == believed.is_blank()

      // The written account won't do for a witness who has since shown that they know more.
      at_first = story.witnesses.first_where(it => it.member == member)?.knows else Version {}
      expect believed == at_first or mentions.any(it => it.text != story.who_knows)
    }
  })
}

test "each of the crew has their own words for making amends, and they name nobody" {
  lines =
    crew.map(it => voice_of(it)).flat_map(it => [it.branch, it.moved, it.knew, it.did_not_know])
  expect Set.of(lines).size == 24
  expect lines.all(words => crew.all(member => not words.contains(member.label)))
}

test "a client doesn't say that they told you something that you only owned up to" {
  // Yuna has a second trouble to confide, so the barber has this one only from Marit.
  rumor = Story { ..the_helmet, due: 20, witnesses: [Witness(:marit, [:who, :what])] }
  repeat = telling_week(:marit, 0, [:who, :what])
  moves = quiet_weeks([:marit, :dov, :kit, :marit, :dov, :kit])
    + repeat
    + week_with(:yuna, [:own_up(1)])
    + quiet_weeks([:dov])
    + repeat
  season = Season.replay([rumor, Story { ..rumor, witnesses: [] }], moves)
  expect aftermath(season, Visit(season.station, :yuna))
    == "That thing you owned up to has come back again. It was you or Marit, this time."
}
