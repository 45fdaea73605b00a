// The end of a week, when the barber learns what came of it.
import ../game
import ../pictures/web { Web }
import ../rules/season { Report }
import ../rules/story { last_week }
import ../words/narration { parting }
import ./chronicle { Chronicle }
import ./parts { Caption, MoveButton, Panel, Stage }

pub view Review(report: Report) {
  <Stage>
    <Web ties={game.station.ties} tellings={game.station.retellings_in(report.week)}/>
    <Caption line={parting(report)} speaker={report.client}/>
  </Stage>
  <Panel title="Later that week">
    <Chronicle report={report}/>
    <MoveButton class="primary" move={:next_week}>
      if report.week < last_week { "Next week" } else { "Pack up the scissors" }
    </MoveButton>
  </Panel>
}
