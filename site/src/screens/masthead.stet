// The title, the calendar, and the buttons that are always there.
import icons { Icon }
import widgets/dialog
import ../game
import ../rules/story { last_week }
import ../sound
import ./help { Help }

const weeks_in_month = 4

// A fitted masthead leaves room for a haircut on a wide screen.
pub view Masthead(is_fitted: Bool) {
  var shows_help = false

  <header class.fitted={is_fitted}>
    <h1>"The Space Station Barber"</h1>
    <Calendar/>
    <div class="tools">
      <button
        class="ghost icon"
        aria-label="Mute"
        data-tip="Mute"
        aria-pressed={sound.is_muted}
        on.click={sound.toggle()}
      >
        <Icon name={if sound.is_muted { icons.volume_x } else { icons.volume_2 }}/>
      </button>
      <button
        class="ghost icon"
        aria-label="How to play"
        data-tip="How to play"
        on.click={@shows_help = true}
      >
        <Icon name={icons.circle_question_mark}/>
      </button>
      <button
        class="ghost icon"
        aria-label="Start over"
        data-tip="Start over"
        on.click={ask_to_start_over()}
      >
        <Icon name={icons.rotate_ccw}/>
      </button>
    </div>
  </header>
  if @shows_help { <Help on.close={@shows_help = false}/> }
  <dialog.ConfirmDialog/>
}

pub action ask_to_start_over() {
  skip if running

  detail = "The crew will forget everything, and so will your notebook."
  if await dialog.confirm(
    "Go back to launch day?",
    detail: detail,
    accept: "Go back",
    is_destructive: true,
  ) {
    game.start_over()
  }
}

// Each week that's gone takes the color of its client.
view Calendar() {
  live week = game.season.week()

  <div class="calendar">
    <p class="eyebrow">"Month {@week.ceil_div(weeks_in_month)} · Week {@week} of {last_week}"</p>
    <div class="weeks" aria-hidden="true">
      for at in 0..last_week {
        <i
          class="is-{game.season.cuts.get(at)?.client.name else "unbooked"}"
          class.now={at + 1 == @week}
        ></i>
      }
    </div>
  </div>
}
