// The haircut itself. The client says a little more for each clipping that's caught.
import icons { Icon }
import ../game
import ../pictures/shop { Chair, Room, Sitter, scene_box }
import ../rules/haircut { Clipping, Haircut, Point, room_width, total_clippings }
import ../rules/visit { Visit }
import ../sound
import ../words/script { script }
import ./parts { Caption, MoveButton, Panel, Stage }

pub view Cutting(visit: Visit) {
  var cut = Haircut()
  live lines = script(game.season, visit)
  live spoken = @cut.lines_spoken(@lines.size)

  fn snip_and_catch() {
    if not @cut.locks.is_empty() { sound.snip() }
    was_adrift = not @cut.clippings.is_empty()
    @cut.step()
    if was_adrift { sound.chime(@cut.caught) }
  }

  fn just_listen() {
    while not @cut.is_done() { @cut.step() }

    sound.chime(@cut.caught)
  }

  <Stage>
    <Workspace visit={visit} cut={edit @cut}/>
    <Caption line={@lines[@spoken - 1]} is_fitted={true}/>
  </Stage>
  <Panel title="{visit.client.label} is in the chair" is_fitted={true}>
    <div class="row">
      <button disabled={@cut.is_done()} on.click={snip_and_catch()}>
        <Icon name={icons.scissors}/>"Snip and catch"
      </button>
      <button class="ghost" disabled={@cut.is_done()} on.click={just_listen()}>
        <Icon name={icons.ear}/>"Just listen"
      </button>
    </div>
    <div class="so-far">
      <ol class="pile talk prose" aria-live="polite">
        for i, line in @lines[..@spoken] key i {
          <li class="tone-{line.tone.name}">{line.text}</li>
        }
      </ol>
    </div>
    if @cut.is_done() {
      <MoveButton class="primary" autofocus move={:finish_cut}>"Your turn to talk"</MoveButton>
    }
  </Panel>
}

view Workspace(visit: Visit, edit cut: Haircut) {
  var hand: Point? = none

  fn reach(pointer: PointerEvent) -> Point {
    scale = room_width / pointer.width
    at = Point { x: pointer.x * scale, y: pointer.y * scale }
    @hand = at
    sweep()
    at
  }

  fn sweep() {
    if @hand is some(at) and @cut.sweep(at) { sound.chime(@cut.caught) }
  }

  task drift {
    run while not @cut.clippings.is_empty()

    var last_frame = await Window.next_frame()
    loop {
      now = await Window.next_frame()

      // A hidden tab gets no frames, so a long gap counts as a short one.
      @cut.drift(min(now - last_frame, 50.0) / 1000.0)
      sweep()
      last_frame = now
    }
  }

  <svg
    class="scene workspace is-{visit.client.name}"
    class.busy={not @cut.is_done()}
    viewBox={scene_box}
    role="img"
    aria-label="{visit.client.label} in the barber's chair"
    on.pointerdown={
      at = reach(event)
      if @cut.snip(at) { sound.snip() }
    }
    on.pointermove={_ = reach(event)}
    on.pointerleave={@hand = none}
  >
    <Room/>
    <Chair/>
    <Sitter member={visit.client} mood={visit.mood} locks={@cut.locks}/>
    <rect class="hint-plate" x="190" y="4" width="340" height="32" rx="16"/>
    <text class="hint" x="360" y="26">{hint(@cut)}</text>
    for clipping in @cut.clippings { <Wisp clipping={clipping}/> }
    if @hand is some(at) and not @cut.is_done() { <Hand at={at}/> }
  </svg>
}

fn hint(cut: Haircut) -> Text {
  if cut.is_done() { return "Not a hair out of place" }
  task_name = if cut.clippings.is_empty() { "Tap the hair to snip" } else { "Chase the clippings" }
  "{task_name} · {cut.caught} of {total_clippings} caught"
}

view Wisp(clipping: Clipping) {
  live spin = F64(clipping.id * 70) + clipping.age * F64(50 - clipping.id % 2 * 110)

  <g class="clipping" transform="translate({clipping.at.x} {clipping.at.y}) rotate({@spin})">
    <circle r="21"/>
    <path d="M-13-4Q-4-15 3-5T14-5M-13 4Q-3-5 3 3T13 4M-8 11Q-1 4 7 11"/>
  </g>
}

view Hand(at: Point) {
  <g class="hand" transform="translate({at.x} {at.y})">
    <circle r="34"/>
    <path
      transform="rotate(-30)"
      d="M-6 9L9-24M6 9L-9-24M-6 9a7 7 0 1 0 .4 .4M6 9a7 7 0 1 1-.4 .4"
    />
  </g>
}
