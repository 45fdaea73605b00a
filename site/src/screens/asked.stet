// The client could help, and wants one more detail.
import ../game
import ../pictures/shop { Trimmed }
import ../rules/season { Move, Question }
import ../rules/version { Detail }
import ../rules/visit { Account, Visit }
import ../words/script { Line }
import ./lineup { Lineup }
import ./parts { Caption, MoveButton, Panel, Stage }

table question_about(detail: Detail) -> Str {
  :who   => "I might be able to help with that. But who is it?"
  :what  => "I might be able to help with that. But what's the matter, exactly?"
  :place => "I might be able to help with that. But where?"
  :why   => "I might be able to help with that. But what's behind it?"
}

pub view Asked(visit: Visit, question: Question) {
  <Stage>
    <Trimmed member={visit.client} mood={:guarded}/>
    <Caption line={Line { tone: :chat, text: question_about(question.detail) }}/>
  </Stage>
  <Panel title="{visit.client.label} wants to know {question.detail.label}">
    <Choice
      heading="Answer, and {visit.client.label} will help"
      account={question.answered()}
      move={:answer}
    >
      "Say {question.detail.label}"
    </Choice>
    <Choice
      heading="Or leave it at this, which isn't enough"
      account={question.so_far}
      move={:shrug}
    >
      "Shrug"
    </Choice>
  </Panel>
}

view Choice(heading: Str, account: Account, move: Move, children: view()) {
  live trouble = game.station.troubles[account.trouble]

  <div class="pile">
    <h3 class="eyebrow">{heading}</h3>
    <p class="prose">"“{@trouble.story.retold(account.version)}”"</p>
    <Lineup secret={@trouble.secret} version={account.version}/>
    <MoveButton class.primary={move == :answer} move={move}>children()</MoveButton>
  </div>
}
