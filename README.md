# The Space Station Barber

A quiet game about six people, eighteen secrets and one chair. The crew confide in you while you
chase their floating clippings. Pass on enough for the right colleague to help, but not so much that
you're the only one who could have told.

It's a web page of HTML and SVG, written in Stet. Stet's pages are experimental, and this one has
been tried only in Chromium.

    stet run      # serves it on port 8080, and needs Node 22.15 or later
    stet test
    stet prove

## How to play

Each of the 24 weeks goes the same way.

1. **Seat someone.** Hair takes three weeks to grow back.
2. **Cut and listen.** Tap the hair to snip it, and sweep up the clippings with the pointer or a
   finger. Two buttons do the same from the keyboard.
3. **Repeat one secret, or keep quiet.** A secret has a who, a what, a where and a why, and you can
   blur any of them. If you had it from its owner, a lineup shows whom they'd suspect.
4. **See what came of it.** People help, refuse, gossip or go straight to the owner.

The game saves itself in the browser after each move. A reload restarts a half-finished haircut.
Nothing is left to chance, so the same choices always give the same six months.

## The rules that it keeps

These are **proved**, for any story and any order of moves.

- **A retold secret never gains detail.** Whatever anyone but the owner says, they had heard all of
  it in one earlier telling. Nobody can splice two partial versions together, not even you.
- **An owner suspects exactly those who they believe knew all the details that came back.** They
  believe that someone knows a detail if it has passed between the two of them. What's said behind
  their back doesn't change that.
- **Crew members act only on versions that have reached them.** Whoever is recorded as helping had
  been told the very version that they acted on, and the first rule covers gossiping and going to
  the owner. Someone is willing to help just when they have the skill, the version has the details
  that they need, and it doesn't name a person with whom they're feuding.
- When a secret comes back, that costs nobody their standing with its owner unless they're a suspect.
- A move that's refused changes nothing.

These are **only tested**.

- The events in the weekly reports keep the three rules too. Forty random seasons are checked
  against a separate, plain model of who knows what.
- A retelling has the phrases of its sharp details and no others. The rest of the prose, such as a
  secret's title or the account of a good deed, is checked only by reading.
- Who gossips to whom and when, what a client will confide, deadlines, and the endings.
- The haircut, saving, and all that the page draws.

## What the brief left open

- Every tie runs from 0 to 6. A lone suspect loses 4 with the owner, two lose 2 each, and three or
  more lose nothing. If it could only have been you, the owner's friends trust you 1 less too.
- Helping gives away what the helper heard, so that version always comes back. Help warms the owner
  to the helper by 2 and to you by 1. Keeping quiet earns 1 from the client.
- A trouble that nobody solves in time costs its owner 2 with one colleague.
- Bringing a secret back doesn't make someone a suspect, but they count as knowing it from then on.
- A gossip whom the owner confided in holds out for four weeks. So you can share the blame without
  having said a word.

## The code

All of it is in site/src. rules/ has the game, with no vars or views, and rules/secret.stet is the
place to start. stories/ has the writing, words/ turns events into sentences, pictures/ has the
drawings, and screens/ has the rest of the page. A save is the list of moves, so reordering the
stories or changing a rule also changes games that are under way.

The page uses Stet's look, dialogs, tabs, tooltips and icons. It leaves out extra/data_table, since
the lineup and the notebook are a few portrait cards with nothing to sort; toasts, since news has to
stay until it's read; and shortcuts, since each screen has only a few buttons.
