// What happened in one week, trouble by trouble.
import ../game
import ../rules/season { Report }
import ../rules/station { Happening }
import ../words/narration { delivery, describe, heading, narrate }

pub view Chronicle(report: Report) {
  live events = game.station.events.filter(event => event.week == report.week)
  live trouble_ids = Set.of(@events.map(event => event.trouble))

  if report.turn is :make_amends(:deliver(branch)) {
    <article class="pile">
      <h3 class="eyebrow">"An olive branch"</h3>
      <p class="event event-amends">{delivery(branch)}</p>
    </article>
  } else if @events.is_empty() {
    <p class="prose muted">"A quiet week. The sun comes up 112 times."</p>
  }
  for id in @trouble_ids {
    trouble = game.station.troubles[id]
    <article class="pile">
      <h3 class="eyebrow">{heading(trouble)}</h3>
      for i, event in @events.filter(it => it.trouble == id) key i {
        <p class="event event-{kind_of(event.happening)}">{narrate(trouble, event.happening)}</p>
      }
    </article>
  }
  <ul class="shifts">
    for i, shift in report.shifts key i {
      <li class={if shift.after > shift.before { "good" } else { "bad" }}>
        {describe(shift)}
      </li>
    }
  </ul>
}

table kind_of(happening: Happening) -> Str {
  :told(_, _) or :gossiped(_, _, _) => "talk"
  :helped(_)                        => "help"
  :refused(_, _) or :lapsed         => "loss"
  :owned_up(_) or :thought_again(_) => "amends"
  :came_back(_)                     => "return"
}
