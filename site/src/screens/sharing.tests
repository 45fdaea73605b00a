import test_tabs { css }
import ../rules/people { Crew }
import ../rules/weeks { haircut, quiet_weeks, telling_week }
import ../stories/all { helmet, ring, second_opinion, stowaway, unsent }
import ./helpers {
  click_through_haircut, click_through_quiet_weeks, keep_quiet, open_after, ring_for,
}

with test_tabs

const rumor = "Someone has been having panic attacks"

test "each detail that's blurred changes the words, and widens the suspects" {
  tab = ring_for(:dov)
  expect tab.texts(css(".forecast")) == ["Only you could have told. Marit would be sure of it."]
  expect tab.texts(css(".knows")) == ["who, what, where, why", "what, where", "who, what, where"]
  expect tab.texts(css(".finding"))
    == ["could have told", "didn't know who or why", "didn't know why"]
  tab.click("Say why")
  expect tab.texts(css(".forecast")) == ["Marit would suspect you and Noor, and cool toward both."]
  expect tab.is_visible("Dov isn't speaking to Marit, and won't help if you give the name.")
  tab.click("Say who")
  expect tab.texts(css(".suspect .name")) == ["You", "Tavi", "Noor"]
    and tab.count(css(".feud")) == 0
  expect tab.texts(css(".words")).join(" ")
    == "Someone has lost a wedding ring behind the vent in Node Two for one reason or another"
}

test "a version with no details can't be told" {
  tab = ring_for(:dov)
  for detail in Detail.all { tab.click("Say {detail.label}") }

  expect tab.is_disabled("Tell Dov")
  tab.click("Say where")
  expect not tab.is_disabled("Tell Dov")
}

test "a client is offered only other people's secrets, and each draft starts afresh" {
  tab = open_after(quiet_weeks([:marit, :dov]) + haircut(:kit))
  expect tab.texts(css(".offers small")) == ["Dov · 5 weeks left", "Marit · 6 weeks left"]
  tab.click("The ring")
  tab.click("Say who")
  tab.click("The shakes")
  expect tab.texts(css(".words"))[..2] == ["Dov", "has been hiding a shaking hand"]
}

test "hearsay can't be given a detail that it came without" {
  tab = open_after(quiet_weeks([:dov, :marit, :kit, :dov, :marit, :kit, :dov]) + haircut(:noor))

  // This went from Kit, who left out the name, to Tavi, who left out the place, to a chatty Dov.
  tab.click(rumor)
  expect tab.texts(css(".words"))[0] == "Someone" and tab.count(css(".lineup")) == 0
  expect Detail.all.filter(detail => tab.is_disabled("Say {detail.label}")) == [:who, :place, :why]
  expect tab.texts(css(".phrase small")) == List.filled(3, "not heard")
}

test "a client who asks for a detail is shown with the cost of each answer" {
  tab = ring_for(:dov)
  for label in ["Say who", "Say where", "Say why", "Tell Dov"] { tab.click(label) }

  expect tab.is_visible("Dov wants to know where") and tab.is_visible("Answer, and Dov will help")
  expect tab.texts(css(".panel .prose")) == [
    "“Someone has lost a wedding ring behind the vent in Node Two for one reason or another.”",
    "“Someone has lost a wedding ring somewhere aboard for one reason or another.”",
  ]
}

test "no help is promised for a name that a feud would spoil" {
  tab = open_after(
    quiet_weeks([:marit])
      + telling_week(:kit, ring, [:who, :what, :place])
      + quiet_weeks([:noor])
      + haircut(:marit)
  )
  for label in ["The cardigan", "Say who", "Say where", "Say why", "Tell Marit"] {
    tab.click(label)
  }

  expect tab.is_visible("Answer, and Marit will refuse, because of their feud")
  expect tab.texts(css(".panel .primary")) == ["Shrug"]
  tab.click("Say who")
  expect tab.texts(css(".panel .event-loss")) == ["Marit could help, but isn't speaking to Noor."]
}

test "a question that the barber can't answer doesn't give the answer away" {
  tab = open_after(quiet_weeks([:dov, :marit, :kit, :dov, :marit, :kit, :dov]) + haircut(:tavi))
  for label in [rumor, "Tell Tavi"] { tab.click(label) }

  expect tab.is_visible("Tavi wants to know who") and tab.texts(css(".panel button")) == ["Shrug"]
  expect not tab.has_text(css(".panel"), "Yuna")
}

test "hearsay isn't given a title that tells more than the rumor did" {
  tab = open_after(quiet_weeks([:dov, :marit, :kit, :dov, :marit, :kit, :dov]) + haircut(:noor))

  // All that Dov said was that someone has been having panic attacks. The helmet is the reason.
  expect tab.has_text(css(".notebook"), rumor)
  expect not tab.screen().contains("helmet")
  tab.click(keep_quiet)
  tab.click("Diary")
  tab.click("Week 6: Kit's haircut")
  expect tab.is_visible("Tavi passes on the what to Dov.") and not tab.screen().contains("helmet")
}

test "a rumor isn't called safe when its owner could still confide it before it gets back" {
  clients: List<Crew> = [:yuna, :marit, :kit, :tavi, :yuna, :noor, :marit, :yuna]
  tab = open_after(quiet_weeks(clients) + haircut(:kit))
  tab.click("Dov can't finish a letter to a daughter")
  was_warned = tab.has_text(css(".panel"), "unless they confide in you before it gets back")
  for label in ["Tell Kit", "Next week"] { tab.click(label) }

  click_through_haircut(tab, :dov)
  tab.click(keep_quiet)
  expect tab.has_text(css(".panel"), "That narrows it to you and Yuna, and Dov cools toward both.")
  expect was_warned
}

const if_blurred = "If it's blurred on the way, you could still be suspected."

test "a rumor's draft warns that it could be blurred to the part that you've owned up to" {
  tab = open_after(
    quiet_weeks([:marit, :dov, :kit, :marit, :yuna, :noor])
      + telling_week(:dov, helmet, Detail.all)
      + quiet_weeks([:marit, :kit, :noor, :marit])
      + telling_week(:tavi, unsent, Detail.all)
      + quiet_weeks([:kit, :noor])
      + telling_week(:marit, second_opinion, [:who])
      + haircut(:yuna)
  )
  for label in ["Own up for week 15", "Next week"] { tab.click(label) }

  click_through_quiet_weeks(tab, [:noor, :kit, :yuna, :noor])
  click_through_haircut(tab, :tavi)
  clear = "You have this at second hand. Its owner will suspect others, and not you, unless they confide in you before it gets back, or you own up to it."
  tab.click("Yuna is worried about something")
  expect tab.is_visible("{clear} {if_blurred}")
  tab.click("Say where")
  expect tab.is_visible(
    "You have this at second hand, but you've owned up to knowing this much. Its owner will suspect you and whoever else they think knows."
  )
  for label in ["Say where", "Say who"] { tab.click(label) }

  expect tab.is_visible(clear)
  for label in ["Say who", "Tell Tavi", "Next week"] { tab.click(label) }

  click_through_haircut(tab, :yuna)
  tab.click(keep_quiet)
  expect tab.has_text(
    css(".panel"),
    "That narrows it to you and Marit, and Yuna cools toward both.",
  )
}

// Dov has confided all of "Unsent" but the why, which you have from Yuna.
const dov_was_guarded = quiet_weeks([:yuna, :kit, :tavi, :yuna])
  + telling_week(:kit, stowaway, [:what, :why])
  + quiet_weeks([:tavi, :yuna, :dov])

test "a draft warns that it could be blurred to the part that its owner confided" {
  tab = open_after(dov_was_guarded + haircut(:noor))
  tab.click("Unsent")
  expect tab.texts(css(".forecast")) == [
    "Only Yuna could have told. Dov would be sure of it. You're in the clear, unless Dov tells you the rest before it gets back, or you own up to it. {if_blurred}",
  ]
}

test "your choices when a client asks for a detail have that warning too" {
  tab = open_after(dov_was_guarded + haircut(:tavi))
  for label in ["Unsent", "Say who", "Tell Tavi"] { tab.click(label) }

  expect tab.is_visible("Tavi wants to know who")
  expect tab.texts(css(".forecast")).map(words => words.ends_with(if_blurred)) == [true, true]
}
