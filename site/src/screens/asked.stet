// The client might be able to help, and wants one more detail.
import ../game
import ../pictures/shop { Trimmed }
import ../rules/season { Move, Question }
import ../rules/version { Detail }
import ../rules/visit { Account, Visit }
import ../words/forecasts { answer_forecast, forecast_if_gossips_may_blur }
import ../words/script { Line }
import ./lineup { Lineup }
import ./parts { Caption, MoveButton, Panel, Stage }

table question_about(detail: Detail) -> Str {
  :who   => "I might be able to help with that. But who is it?"
  :what  => "I might be able to help with that. But what's the matter, exactly?"
  :place => "I might be able to help with that. But where?"
  :why   => "I might be able to help with that. But what's behind it?"
}

pub view Asked(visit: Visit, question: Question) {
  live outcome = game.season.foresee(visit.client, question.answered())

  <Stage>
    <Trimmed member={visit.client} mood={:guarded}/>
    <Caption line={Line { tone: :chat, text: question_about(question.detail) }}/>
  </Stage>
  <Panel title="{visit.client.label} wants to know {question.detail.label}">
    if @outcome is some(reaction) {
      <Choice
        heading={answer_forecast(visit.client, reaction)}
        account={question.answered()}
        move={:answer}
        is_primary={reaction == :will_help}
      >
        "Say {question.detail.label}"
      </Choice>
    } else {
      <p>"You haven't heard that detail together with these, so you can't say."</p>
    }
    <Choice
      heading="{if @outcome is none { "Leave" } else { "Or leave" }} it at this, which isn't enough"
      account={question.so_far}
      move={:shrug}
      is_primary={@outcome != :will_help}
    >
      "Shrug"
    </Choice>
  </Panel>
}

view Choice(heading: Str, account: Account, move: Move, is_primary: Bool, children: view()) {
  live trouble = game.station.troubles[account.trouble]
  live forecast = forecast_if_gossips_may_blur(@trouble.secret, account.version)

  <div class="pile">
    <h3 class="eyebrow">{heading}</h3>
    <p class="prose">"“{@trouble.story.retold(account.version)}”"</p>
    <Lineup secret={@trouble.secret} version={account.version} forecast={@forecast}/>
    <MoveButton class.primary={is_primary} move={move}>children()</MoveButton>
  </div>
}
