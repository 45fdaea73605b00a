// The shop between haircuts, with the crew floating around the empty chair. Clicking one is just a
// shortcut for their button in the booking list.
import ../game
import ../rules/people { crew }
import ./shop { Chair, Floater, Room, scene_box }

// Each has an x, a y and a tilt in degrees, in the same order as the crew.
const places = [
  (262, 100, -6), (76, 322, 14), (376, 92, -52), (556, 96, 8), (190, 300, -4), (508, 268, -8),
]

pub view WaitingRoom() {
  <svg
    class="scene"
    viewBox={scene_box}
    role="img"
    aria-label="The crew float around an empty barber's chair"
  >
    <Room/>
    <Chair/>
    for i, member in crew key i {
      (x, y, tilt) = places[i]
      growth = game.season.hair_growth(member)
      <g
        role="presentation"
        class="waiting-{member.name}"
        class.due={growth == 1.0}
        transform="translate({x} {y}) rotate({tilt}) scale(0.37)"
        on.click={game.play(:seat(member))}
      >
        <Floater member={member} mood={game.station.ties.mood(member)} growth={growth}/>
      </g>
    }
  </svg>
}
