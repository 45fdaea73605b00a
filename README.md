# The Space Station Barber

This is a quiet game about six people, eighteen secrets and one chair. For six months, the crew
confide in you while you chase their floating clippings. Most of their troubles could be solved if
the right colleague knew. Your job is to pass on enough for that colleague to help, but not so much
that you're the only one who could have told.

## Starting it

The game is a web page of HTML and SVG, written in Stet. You need Stet, and Node 22.15 or later. Run
this in the project's folder, and then open the address that it prints, which is on port 8080.

    stet run

Stet's pages are experimental, and this one has been tried only in Chromium.

## Your first two weeks

In week 1, you hear a secret.

1. Under "Who's next?", choose **Marit**.
2. Tap her hair to snip it, and sweep up the clippings. **Snip and catch** does that by the
   keyboard, and **Just listen** skips to the end. She says, "Don't stop cutting. I've lost my
   wedding ring." She also says who else knows, and hints that Dov could help.
3. Press **Your turn to talk**. You have nobody else's troubles yet, so press **Keep quiet, and earn
   a little trust**. The report says, "Marit trusts you more". Press **Next week**.

In week 2, you pass it on.

1. Choose **Dov**, and press **Just listen** and **Your turn to talk**.
2. Choose **The ring**. Your draft has all four details, and it gets two warnings: "Dov isn't
   speaking to Marit, and won't help if you give the name." and "Only you could have told. Marit
   would be sure of it."
3. Tap **who** and **why** to blur them. The first warning goes, and the second becomes "Marit would
   suspect you, Tavi and Noor: too many to blame."
4. Press **Tell Dov**. The report quotes you: "Someone has lost a wedding ring behind the vent in
   Node Two for one reason or another." Dov opens the vent, nobody is blamed, and the report ends
   with "Marit and Dov are speaking again".

## The rules

### A week

A season has 24 weeks. Each week you cut one client's hair, which takes three weeks to grow back.
Then you repeat one secret, keep quiet or make amends, and a report tells what came of it. Nothing
is left to chance. The ending goes by the troubles solved, the returns traced to you alone, and the
friendships and feuds that are left. Amends are counted, but that count has no bearing on it.

Every tie between two people runs from 0 to 6. Colleagues at 0 or 1 are in a feud, and from 4 up
they're friends. A client's tie with you is their trust, and keeping quiet raises it by 1.

| Trust | The client |
|-|-|
| 0 | is silent, and tells you nothing. |
| 1 or 2 | confides their own trouble, but not why. |
| 3 or 4 | confides all of it. |
| 5 or 6 | also passes on one rumor that you haven't heard, just as they had it, whatever their habits. |

An owner doesn't confide a trouble in its last week, or a version that they count you as knowing.

### Secrets and help

A secret has a who, a what, a where and a why. You can blur any of them, but must keep one, and you
can't tell someone their own secret. At first only its owner and the story's witnesses know of it.

**A retold secret never gains detail.** Anyone who repeats a version must have heard all of it in
one telling, so nobody can splice two together.

**Crew members act only on versions that have reached them.** Someone with the right skill
recognizes a trouble once a version has a detail that they need, other than the name. Until then
they seem to be no use. If the version has all that they need, they help. A client who is one detail
short asks for it, even if you don't have it.

Someone who recognizes a trouble refuses it if they're in a feud with its owner and have ever heard
the name, from anyone. A remembered name doesn't supply a detail that they need, and isn't added to
what they repeat.

Help warms the owner to the helper by 2 and to you by 1. A trouble that nobody solves in time
lapses, and costs its owner 2 with one colleague. Either way, talk about it stops.

Those who neither help nor refuse follow their habits. Marit and Dov go to the owner if the version
has the name, unless they're in a feud with them or had it first hand. Tavi, Noor and Kit gossip to
their closest friend who hasn't heard it, each leaving out one detail. That friend can be the owner,
if the gossip has never heard the name. Yuna keeps it to herself. People act at once on what you
tell them, a week after gossip, and four weeks after an owner's confidence.

Without being told, the crew know only their own ties and needs, whether they had a version first
hand, whether a listener has heard it already, and whether the trouble is over.

### Blame

A secret returns when someone takes it to its owner. Helping always returns the very version that
the helper heard.

**The owner suspects exactly those who they believe knew all the details that came back.** They
believe that someone knows a detail once it has passed between the two of them, in either direction.
So bringing a secret back makes someone a suspect only for later returns, and you can share the
blame without having said a word.

A lone suspect loses 4 with the owner, two lose 2 each, and three or more lose nothing. If it could
only have been you, the owner's friends trust you 1 less too. A helper's 2 is added before any
blame.

### Making amends

You can **own up** to a client, once, for a return of their secret that had one or two suspects. You
must earlier have repeated at least those details in one telling. You needn't have been a suspect,
the trouble may be over, and the client may be silent. Each colleague who was blamed regains what
that return really cost them. The client trusts you 2 more if you were the only suspect, and
otherwise 1 less. They count you as knowing that version from then on, but it isn't another return.

A client who isn't silent, and has nothing to confide, gives you an **olive branch**. It's for the
first colleague in the crew list with whom they're in a feud, skipping any pair whose branch you
already hold. Deliver it when that colleague is in the chair and isn't silent, and the pair's tie
becomes 2. It's dropped at the end of any week that leaves the pair speaking.

When either move ends a feud, one of the pair who had refused an open trouble of the other's has
**second thoughts**, before that week's gossip and lapses. They help on the earliest version that
they refused which has all that they need. If there's none, nothing happens, and you may tell them
again. Troubles are taken in the stories' order, while the pair are still speaking. If two
colleagues could help, it's the one who refused such a version first. A feud that ends in any other
way brings no second thoughts.

### What you're shown

The notebook has a card for each open trouble that has reached you, with its deadline, and one for
each chance to make amends. A secret gets its title and its owner's wish when they confide it. Until
then it goes by the rumor's first words, and a trouble that you never heard has no title.

A client who passes on a rumor says how that version first reached them, going back one step: "I had
it from Tavi", "I had it straight from Yuna" or, if it came from its owner without the who, "I had
it first hand". The trouble's card keeps that under the sentence, with who told you and when, until
the sentence gives way to a fuller one or its owner confides it.

Reports show all gossip, how every trouble ends, and whose it was when it's refused or returns. So a
card for amends can name the owner of a nameless rumor. You can also tell whose a rumor is when it's
missing from your choices, since its owner is in the chair. You can repeat only what you heard
there.

Each draft has a forecast of the blame, with a lineup of suspects if the owner has confided in you.
If the owner counts you as knowing only some of its details, it adds, "If it's blurred on the way,
you could still be suspected." Both choices get such a forecast when a client asks for a detail.

A draft warns of a feud if it has the name, if you gave that client the name before, or if any
report showed it being passed to them, even before you knew of the trouble. There's no warning while
you haven't heard the who, or for a name that the client had only as a witness. In those two cases a
blurred draft can still be refused.

Before amends, you see what the ties will become, and each refused version that could be thought
over, if you've heard all of it in one telling. Each appears once, in the order of the refusals,
with everyone who refused it. It would come straight back, so its forecast says nothing of blurring.
Anyone who refused something else gets one line that says so. You aren't told which was enough.

### Saves and screens

The game saves itself in the browser after each move, and a reload restarts a half-finished haircut.
If a save can't be read, has a move that's refused, or was made under other rules, a new season
starts, with a notice that stays until you move or start over. The old text is then kept in the
browser's storage as "season.unread", and the page can't bring it back.

On any screen that's wider than it's tall, down to 640 by 360, a haircut's picture, latest words and
buttons stay in view without scrolling. The other screens may need it. A haircut sounds the same by
its buttons as by the pointer, except that "Just listen" has one chime.

## What is proved, and what is only tested

`stet prove` checks these for any story and any order of moves.

- The three bold sentences under "Secrets and help" and "Blame" always hold. There's always at least
  one suspect, and the owner cools toward nobody else for that return.
- Whether someone helps, asks or refuses follows the rules under "Secrets and help". Nothing that
  they haven't heard affects that, or their gossip, beyond what they know without being told.
- You say just the version that you chose, and a helper's version is the one that returns. A move is
  refused only if the rules forbid it, and it then changes nothing.
- A save is accepted only if it has this edition of the rules, none of its text is ignored, and all
  of its moves are played.
- You can own up, and are offered a branch, just when the rules say so. Amends give nobody a new
  detail of someone else's secret, and nothing else brings second thoughts.
- Owning up, delivering a branch and a second thought each do what the rules say. That's proved for
  each step alone. That your move takes those steps, in order, is only tested.
- Whoever would be suspected of a draft is still suspected when any part of it gets back. You become
  a suspect unforeseen only if the owner has since come to count you as knowing more.
- A draft is refused unwarned only in the two cases above, and a client whom you're warned about
  won't help. Before amends, each refusal that could be thought over is listed as a version just if
  you've heard it, and otherwise by who refused it. The words of all these warnings are only tested.
- Every telling, good deed and return in a report really happened, with the right suspects.
- The notebook has each open trouble that has reached you, with only versions that you've heard, and
  all that add anything. A rumor's title, sentences and heading give away nothing more of its story.
  Its source was the first to give the client that very version, and is never you.

The proofs don't cover what the page draws, or rule out a crash. They take the stories, and the
numbers for feuds, trust, blame, hair and waiting, as written. `stet test` covers the following,
which are only tested.

- In 403 seasons, 250 of them with amends, every week is compared with a plain model of the whole
  game. That covers those numbers, habits, lapses, the other changes of warmth, when a branch is
  dropped, the words for a rumor's source, and that no event or branch is left out. A second model
  checks eighty seasons against just the three rules.
- The page is read back in a few whole seasons, for quotes, and for any title, what, why or name
  that you haven't heard. Lineups are compared with the words above them.
- Forecasts are compared with the real blame, on generated secrets and on the amends of 400 seasons.
  Feud warnings are compared with the reports of thirty. The ties shown before amends have examples.
- The notes on habits, and what clients say of their own troubles, are compared with what happened.
  The rest of the prose is checked only by reading, including that a branch hints at no secret.
- A good save comes back, and any other gets the notice. A test fails if eighty seasons, or one that
  was saved earlier, go differently under the same edition.
- A haircut stays in view on five emulated phones and 28 sizes of screen. No real phone was tried.
- The endings, the haircut, its sounds, the pictures and the two weeks above have examples.

## The code

All of it is in site/src, with the tests beside the code.

- rules/ has the game, with no vars or views. Start with secret.stet, and then read trouble.stet,
  station.stet and season.stet. amends.stet leads to owning_up.stet, branches.stet and
  second_thoughts.stet, and outlook.stet has what you may know of amends beforehand. knowledge.stet
  has the proofs about what people go by.
- stories/ has the writing, and words/ turns events into sentences. All that the barber is warned of
  is in words/forecasts.stet.
- pictures/ has the drawings, and screens/ has the rest of the page. app.css explains how a haircut
  fits a wide screen.

A test sets up a season with rules/weeks.tests, and names a story by its position in
stories/all.tests. rules/playthrough.tests generates whole seasons and walks through them, and
screens/helpers.tests opens the page and clicks through it. The two plain models are
rules/model.tests and rules/three_rules.tests. Keep them, and each spec function, apart from the
code that they check and from each other.

A save is the list of moves, which name a story or a return by its position. So after reordering the
stories, changing a rule or recording more events for the same moves, raise `rules_edition` in
game.stet. That ends games that are under way.

The page uses Stet's look, dialogs, tabs, tooltips and icons. It leaves out extra/data_table, since
the lineup and the notebook are a few portrait cards with nothing to sort; toasts, since news has to
stay until it's read; and shortcuts, since each screen has only a few buttons.
