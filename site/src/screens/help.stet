import widgets/dialog
import ../rules/ties { Mood }

pub view Help(on.close) {
  <dialog.Dialog aria-label="The barber's trade" style.width="36rem" on.close={on.close()}>
    <div class="pile">
      <h2 tabindex="-1" autofocus>"The barber's trade"</h2>
      <p>
        <b>"Listen. "</b>
        "You give one haircut a week. Tap the hair to snip it, and sweep up the clippings while your client talks."
      </p>
      <p>
        <b>"Pass it on. "</b>
        "Every trouble has two or three colleagues who could solve it, if the right details reach them in time. "
        "Some have the job for it, and others have a past. "
        "Until they hear a detail that they need, other than the name, they'll seem no use at all."
      </p>
      <p>
        <b>"Blur it. "</b>
        "Whoever helps gives away what they heard. The owner then suspects everyone who they believe knew all of that. "
        "One suspect takes the whole blame, two share it, and three are too many to blame. "
        "If it could only have been you, the owner warns their friends as well."
      </p>
      <p>
        <b>"Mind the feuds. "</b>
        "Nobody helps a person they aren't speaking to, once they've heard whose trouble it is. "
        "They remember a name, whoever gave it, so it's no good blurring it later."
      </p>
      <p>
        <b>"Mind the gossips. "</b>
        "Someone who can't help may tell a friend, and even an owner's confidant may talk in the end. "
        "A story can lose details on its way, but never gains one. "
        "In your chair, anyone who's chatty will talk, whatever their habits."
      </p>
      <p>
        <b>"Read the reports. "</b>
        "The whole station sees how a trouble ends and whom it gets back to, but you can repeat only what you heard in the chair. "
        "You can't tell anyone their own secret, even without the name."
      </p>
      <p><b>"Earn trust "</b>"by keeping quiet, and when a client's trouble gets solved."</p>
      <ul>
        for mood in Mood.all {
          <li>"Someone who's " <b>{mood.name}</b> " {mood.meaning}."</li>
        }
      </ul>
      <button class="primary" on.click={on.close()}>"Back to the shop"</button>
    </div>
  </dialog.Dialog>
}
