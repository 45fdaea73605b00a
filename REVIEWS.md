# Reviews

## 2027-01-09, of 08c42f5

One bug, which is rare, and three gaps for the owner to decide on. Each was seen in the built page,
in Chromium. To "seat" someone with nothing more said is to cut their hair and keep quiet.

### What I tried

- Sixty random seasons through the page's buttons, with reloads, beside a model that I wrote for
  this review. They had 340 returns, 279 amends and 57 rumors. The suspects, lineups, trust, feuds,
  cards and sources all agreed, and I saw no proved rule broken.
- Searches in that model for a forecast that turns out false, and then their results in the page.
- Double clicks and taps, two tabs, starting over, full storage, and two spoiled saves in a row.
  None made a second move, or lost a game without saying so.
- Haircuts by mouse and by touch, and a season's screens at widths from 320 to 900 pixels.

I didn't try other browsers, or listen to the sounds.

### Bug: a forecast says that you won't be suspected, and then you're blamed

Start a new game.

| Weeks | Moves |
|-|-|
| 1 to 6 | Seat Marit, Dov, Kit, Marit, Yuna and Noor. |
| 7 | Tell Dov all of "The helmet". |
| 8 to 11 | Seat Marit, Kit, Noor and Marit. |
| 12 | Tell Tavi all of "Unsent". |
| 13 and 14 | Seat Kit and Noor. |
| 15 | Marit passes on "Yuna is worried about something". Tell her only its who. |
| 16 | Cut Yuna's hair, and "Own up for week 15". |
| 17 to 20 | Seat Noor, Kit, Yuna and Noor. |
| 21 | Tell Tavi the who and where of that rumor. |
| 22 | Seat Yuna. |

**What it did.** The draft in week 21 says, "Its owner will suspect others, and not you, unless they
confide in you before it gets back, or you own up to it." Yuna never confides it, and you own up to
nothing after that. Tavi passes the who to Dov, and week 22's report says, "That narrows it to you
and Marit, and Yuna cools toward both." Her trust goes from 2, after keeping quiet, to 0: silent.

**The right answer** is a forecast that doesn't rule this out. README.md says, "Your blame is never
worse than the forecast warned of", and a rumor has no lineup, so the forecast is all that you have.
The suspects themselves are right.

**A shorter case, which costs no trust.** Seat Yuna, Kit, Tavi and Yuna. In week 5, tell Kit the
what and why of "The stowaway". Seat Tavi, Yuna and Dov. In week 9, tell Noor the who, what and why
of "Unsent". The draft says, "You're in the clear, unless Dov tells you the rest before it gets
back, or you own up to it." Seat Marit. Neither has happened, but week 10's report says, "The
suspects are you, Yuna and Kit, so Dov lets it go."

### For the owner to decide

README.md names each of these, so I don't count them as bugs.

1. **An olive branch can leave you the only suspect, under a milder forecast.** Seat Tavi. In weeks
   2 to 6, tell Yuna all of "The stowaway", Kit the what of "The helmet", Noor all of "The helmet",
   Tavi all of "The cardigan", and Yuna its what and where. In week 7, cut Noor's hair. The branch's
   only forecast is "Noor would suspect you and Dov, and cool toward both." Deliver it, and Yuna
   helps on another version, which she had from Tavi: "Only you could have told." Noor falls silent,
   and it counts toward the "loudspeaker" ending. Should a version that you never told get a
   forecast, or at least a warning?
2. **A blurred draft can be refused with no warning.** Seat Tavi. In week 2, tell Dov the who and
   what of "The stowaway". Seat Marit. In week 4, tell Tavi all of "The ring". In week 5, tell Dov
   all of it but the who. The draft has no feud warning, and he refuses, since Tavi gave him the
   name. Should the draft warn of a name that an earlier report showed being passed on?
3. **A save that can't be continued is kept, but the page can't bring it back.** Cut the stored
   "season" short, reload and make a move. The old text is under "season.unread", which only the
   browser's own tools can reach. Raising the rules' edition does that to every game under way.

## 2027-01-09, of f77c0f3

A second look at the same code, where the review above didn't go. It found one bug, in the layout,
and none in the rules. The bug and the three gaps above are still open.

### What I tried

All of it was in the built page, in Chromium.

- The ticket's eight cases, which all read as it says.
- 300 random seasons, each played in this build and in that of 6099124, from before the ticket.
  The chair, cards, drafts, reports, endings and saves were the same, but for the lines on sources.
- The last screen of each. Its counts of amends and of "traced to you alone" agreed with the
  reports, and so did who told whom in the eighteen trails.
- Replacing the game from another tab 205 times, over open drafts and half-done haircuts, and
  starting over after about half of them. Also Back to a page that another tab had outrun, a frozen
  tab, blocked storage, and closing the browser during a haircut. No game was lost without a notice.
- Two weeks and both dialogs by keyboard alone, the names that a screen reader is given, high
  contrast, and the notes that are played, with and without Mute.
- Short screens, with emulated touch.

I didn't try a real phone, a real screen reader or other browsers, or listen to the sounds.

### Bug: on a phone held sideways, a haircut's words are off the screen, and swiping won't scroll

Open a new game on a touch screen of 844 by 390 pixels, and seat Marit. Swipe up on the picture to
see the rest of it. Then snip all seven locks, and tap each clipping that you can see.

**What it did.** The page jumps to the top, and the picture runs from 96 to 600 pixels down, so it's
cut off at her chin. Her words start at 600, and "Snip and catch" and "Just listen" are below them.
A swipe on the picture doesn't scroll. One on the title bar moved the page 73 pixels, which left
hardly anything but picture to touch. Only the 10-pixel margins at its sides still scroll.

Clippings drift out of sight too. I caught all that were in view within 6 seconds, and the last came
back after 57. None of her words were on the screen until the haircut was over. Her words are
hidden, and the picture won't scroll, at 667 by 375, 740 by 360 and 896 by 414 too. At 390 by 844
everything fits, and at 915 by 412 the buttons are beside the picture.

**The right answer** is that you can read the client while you cut, and reach every clipping and the
buttons. SPEC.md says, "Everyone on the station talks while you chase their floating clippings", and
README.md offers a finger for it. Nothing is lost, and turning the phone upright gets around it.

## Since those reviews

Both bugs are fixed, and the first two gaps are closed, by the ticket "Four faults". On the third
gap, the owner decided that a save that can't be continued stays as it is.
