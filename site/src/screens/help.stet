import widgets/dialog
import ../rules/ties { Mood }

pub view Help(on.close) {
  <dialog.Dialog aria-label="The barber's trade" style.width="66rem" on.close={on.close()}>
    <div class="pile">
      <h2 tabindex="-1" autofocus>"The barber's trade"</h2>
      <p>
        <b>"Listen. "</b>
        "You give one haircut a week. Tap the hair to snip it, and sweep up the clippings while your client talks."
      </p>
      <p>
        <b>"Pass it on. "</b>
        "Every trouble has two or three colleagues who could solve it, if the right details reach them in time. "
        "Some have the job for it, and others have a past. "
        "Until they hear a detail that they need, other than the name, they'll seem no use at all."
      </p>
      <p>
        <b>"Blur it. "</b>
        "Whoever helps gives away what they heard. The owner then suspects everyone who they believe knew all of that. "
        "One suspect takes the whole blame, two share it, and three are too many to blame. "
        "If it could only have been you, the owner warns their friends as well."
      </p>
      <p>
        <b>"Mind the feuds. "</b>
        "Nobody helps a person they aren't speaking to, once they've heard whose trouble it is. "
        "They remember a name, whoever gave it, so it's no good blurring it later."
      </p>
      <p>
        <b>"Mind the gossips. "</b>
        "Someone who can't help may tell a friend, and even an owner's confidant may talk in the end. "
        "A story can lose details on its way, but never gains one. "
        "In your chair, anyone who's chatty will talk, whatever their habits."
      </p>
      <p>
        <b>"Note the source. "</b>
        "A client who passes on a rumor says how they came by it, and its card keeps that, with who told you and when. "
        "A rumor has no lineup, so that's your best clue to who would take the blame. "
        "They go back only one step, and won't name an owner whom the rumor doesn't."
      </p>
      <p>
        <b>"Read the reports. "</b>
        "The whole station sees how a trouble ends and whom it gets back to, but you can repeat only what you heard in the chair. "
        "You can't tell anyone their own secret, even without the name."
      </p>
      <p>
        <b>"Own up, "</b>
        "in place of telling or keeping quiet, if a version that you let out got back with one or two suspects. "
        "You can do it once for each return, even if the owner is silent. "
        "Colleagues who were blamed regain what it cost them. "
        "You gain 2 trust if you were the only suspect, and otherwise lose 1. "
        "The owner counts you as knowing that version from then on."
      </p>
      <p>
        <b>"Or carry an olive branch. "</b>
        "A client with nothing to confide gives you a few words for someone they aren't speaking to. "
        "Deliver them on your turn with that colleague, and the two are just civil again, at 2. "
        "Nobody who's silent gives or takes a branch, and it's dropped if the pair make up without it."
      </p>
      <p>
        <b>"Expect second thoughts. "</b>
        "When either move ends a feud, whoever refused an open trouble of the other's helps after all, "
        "on the first version they refused that had all they need. That version gets back as usual. "
        "If none was enough, you can tell them again. "
        "Your notebook lists the amends that you could make, and you see the ties and forecasts before you choose."
      </p>
      <p><b>"Earn trust "</b>"by keeping quiet, and when a client's trouble gets solved."</p>
      <ul>
        for mood in Mood.all {
          <li>"Someone who's " <b>{mood.name}</b> " {mood.meaning}."</li>
        }
      </ul>
      <button class="primary" on.click={on.close()}>"Back to the shop"</button>
    </div>
  </dialog.Dialog>
}
