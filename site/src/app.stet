// The page: a picture on one side, and on the other whatever the barber has to decide.
import widgets/tooltips { Tooltips }
import ./game
import ./rules/haircut { room_height, room_width }
import ./screens/asked { Asked }
import ./screens/booking { Booking }
import ./screens/cutting { Cutting }
import ./screens/landed { Landed }
import ./screens/masthead { Masthead }
import ./screens/notebook { Notebook }
import ./screens/review { Review }
import ./screens/sharing { Sharing }
import ./sound { BrowserSpeaker, Speaker }

with Speaker = BrowserSpeaker {}

view Page() {
  live is_cutting = game.season.stage is :cutting(_)

  <div
    class="page dark"
    style.--room-width="{room_width}"
    style.--room-height="{room_height}"
    class.cutting={@is_cutting}
  >
    <Masthead is_fitted={@is_cutting}/>
    if game.is_save_lost {
      <p class="alert warning lost-save" role="alert">
        "The saved game couldn't be continued, so this is a new season."
      </p>
    }
    <main>
      match game.season.stage {
        :booking => <Booking/>
        :cutting(visit) => <Cutting key="{visit.week} {visit.client.name}" visit={visit}/>
        :sharing(visit) => <Sharing key="{visit.week} {visit.client.name}" visit={visit}/>
        :asked(visit, question) => <Asked visit={visit} question={question}/>
        :review(report) => <Review report={report}/>
        :landed => <Landed/>
      }
      <Notebook/>
    </main>
    <Tooltips/>
  </div>
}
