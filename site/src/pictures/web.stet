// The station's ring, with the crew's friendships strung across it and the way that secrets went.
import math { tau }
import ../rules/haircut { room_height, room_width }
import ../rules/people { Crew, Person, crew_pairs }
import ../rules/secret { Telling }
import ../rules/ties { Standing, Ties }
import ./face { Medallion }
import ./shop { Earth, scene_box }

const center_x = 360.0
const center_y = 194.0

// An arrow stops this far from the middle of a portrait.
const clearance = 42.0

// Everyone has a place around an ellipse, and the barber's is at the bottom.
fn place_of(person: Person) -> (F64, F64) {
  angle = tau * F64(Int(person)) / F64(Person.all.size)
  ((center_x - 236.0 * angle.sin()).round(), (center_y + 150.0 * angle.cos()).round())
}

// An arrow bows to one side, to keep clear of the friendship under it and of any reply.
fn arrow(telling: Telling) -> Text {
  ((x1, y1), (x2, y2)) = (place_of(telling.teller), place_of(telling.listener))
  bend = ((x1 + x2) / 2.0 + (y2 - y1) * 0.16, (y1 + y2) / 2.0 - (x2 - x1) * 0.16)
  "M{toward((x1, y1), bend)} Q{bend.0} {bend.1} {toward((x2, y2), bend)}"
}

fn toward(from: (F64, F64), to: (F64, F64)) -> Text {
  (dx, dy) = (to.0 - from.0, to.1 - from.1)
  share = clearance / dx.hypot(dy)
  "{(from.0 + dx * share).to_fixed(0)} {(from.1 + dy * share).to_fixed(0)}"
}

pub view Web(ties: Ties, tellings: [Telling] = []) {
  <svg
    class="scene web"
    viewBox={scene_box}
    role="img"
    aria-label="The crew's friendships, which the notebook also lists"
  >
    <Sky/>
    <ellipse class="hull" cx={center_x} cy={center_y} rx="236" ry="150"/>
    for (one, other) in crew_pairs() key "{one.name} {other.name}" {
      ((x1, y1), (x2, y2)) = (place_of(one), place_of(other))
      <path
        class="tie tie-{ties.standing(one, other).name}"
        data-pair="{one.name} {other.name}"
        d="M{x1} {y1}L{x2} {y2}"
      />
    }
    <marker
      id="arrowhead"
      viewBox="0 0 10 10"
      refX="6"
      refY="5"
      markerWidth="4.5"
      markerHeight="4.5"
      orient="auto"
    >
      <path d="M0 0L10 5L0 10z"/>
    </marker>
    for i, telling in tellings key i {
      <path class="rumor telling" marker-end="url(#arrowhead)" d={arrow(telling)}/>
    }
    for person in Person.all { <Berth person={person} ties={ties}/> }
    <Legend has_rumors={not tellings.is_empty()}/>
  </svg>
}

view Sky() {
  <rect width={room_width} height={room_height} fill="#0a1020"/>
  for star in 1..70 {
    <circle
      cx={star * star * 37 % 719}
      cy={star * star * star % 433}
      r={0.6 + F64(star % 3) * 0.35}
      fill="white"
      opacity="0.5"
    />
  }
  <g transform="translate(770 540)"><Earth/></g>
}

view Berth(person: Person, ties: Ties) {
  live place = place_of(person)
  live is_on_left = @place.0 < center_x

  <g transform="translate({@place.0} {@place.1})">
    <g transform="scale(0.34)">
      <Medallion
        person={person}
        mood={Crew.of(person).map(member => ties.mood(member)) else :open}
      />
    </g>
    <text
      class="label is-{person.name}"
      x={if @is_on_left { -42 } else { 42 }}
      y={if @place.1 < center_y { -14 } else { 28 }}
      text-anchor={if @is_on_left { "end" } else { "start" }}
    >
      {person.label}
    </text>
  </g>
}

view Legend(has_rumors: Bool) {
  <g class="legend" transform="translate(22 418)">
    <path class="tie-friends" d="M0 0h28"/>
    <text x="38" y="5">{Standing.friends.label}</text>
    <path class="tie-broken" d="M112 0h28"/>
    <text x="150" y="5">{Standing.broken.label}</text>
    if has_rumors {
      <path class="rumor" d="M264 0h28"/>
      <text x="302" y="5">"a secret traveled"</text>
    }
  </g>
}
