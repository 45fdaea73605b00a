import ../rules/people { crew }
import ../rules/playthrough { random_moves, visit_moments }
import ../rules/season { Season }
import ../rules/version { Detail, Version }
import ../stories/all { stories }

// Whether someone's note was true of one move. A note that's reworded needs its meaning given here.
fn kept_to_note(member: Crew, before: Season, after: Season) -> Bool {
  var gossip = List<Version>(), named: Int? = none, taken_back = List<Int>()
  for event in after.station.events[before.station.events.size..] {
    match event.happening {
      :told(listener, version) if listener == member and version.who => named = event.trouble
      :gossiped(teller, _, version) if teller == member => gossip.push(version)
      :came_back(back) if back.bearer == member => taken_back.push(event.trouble)
      else => {}
    }
  }

  note = habit_note(member)
  if note == "Never gossips to a colleague" { return gossip.is_empty() }
  if note == "Goes straight to anyone you name, unless they're feuding" {
    id = named else return gossip.is_empty()
    is_feuding = before.station.ties.standing(member, stories[id].owner) == :broken
    return gossip.is_empty() and (taken_back.has(id) or is_feuding)
  }

  Detail.all.any(
    detail => note == "Gossips to a friend, leaving out {detail.label}"
      and gossip.all(version => not version.has(detail))
  )
}

test "what the notebook says of each person's habits is true of every move in forty seasons" {
  var before = Season(stories)
  visit_moments(random_moves(each(0..40)), (season, _) => {
    expect crew.filter(member => not kept_to_note(member, before, season)) == []
    before = season
  })
}
