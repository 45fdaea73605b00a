// The page: a picture on one side, and on the other whatever the barber has to decide.
import widgets/tooltips { Tooltips }
import ./game
import ./panels/booking { Booking }
import ./pictures/waiting_room { WaitingRoom }

view Page() {
  <div class="page dark">
    <header><h1>"The Space Station Barber"</h1></header>
    <main>
      <div class="stage"><WaitingRoom/></div>
      <section class="panel">
        <h2>"Who's next?"</h2>
        if game.season.stage == :booking { <Booking/> }
      </section>
    </main>
    <Tooltips/>
  </div>
}
