# The Space Station Barber

A quiet game about six people, eighteen secrets and one chair. The crew confide in you while you
chase their floating clippings. Pass on enough for the right colleague to help, but not so much that
you're the only one who could have told.

It's a web page of HTML and SVG, written in Stet. Stet's pages are experimental, and this one has
been tried only in Chromium.

    stet run      # serves it on port 8080, and needs Node 22.15 or later
    stet test
    stet prove

## How to play

Each of the 24 weeks goes the same way.

1. **Seat someone.** Hair takes three weeks to grow back.
2. **Cut and listen.** Tap the hair to snip it, and sweep up the clippings with the pointer or a
   finger. Two buttons do the same from the keyboard, with the same sounds. "Just listen" has one
   chime.
3. **Repeat one secret, or keep quiet.** A secret has a who, a what, a where and a why, and you can
   blur any of them. If you had it from its owner, a lineup shows whom they'd suspect. Or make
   amends instead, as below.
4. **See what came of it.** People help, refuse, gossip or go straight to the owner.

Someone sees that a trouble is their sort of thing only when the version has a detail that they
need, other than the name. So a client who seems to be no use may just have heard the wrong part.
People also remember a name. Once they've heard whose trouble it is, from anyone, blurring it won't
get around a feud. The draft warns you of that, however you blur it, if you gave the name yourself,
or if any report so far shows the who being passed to them, even from before you knew of the
trouble. There's no such warning while you haven't heard the who, or for a name that the client had
only as a witness. In those two cases a blurred draft can still be refused.

On any screen that's wider than it's tall, down to 640 by 360, a haircut needs no scrolling. The
whole picture, the client's latest words and both buttons stay in view. What they said earlier
scrolls beside the picture.

A gossip can drop the very detail that cleared you. So when the owner counts you as knowing some of
a draft's details, but not all, its forecast adds, "If it's blurred on the way, you could still be
suspected." That goes for rumors too, and for your two choices when a client asks for a detail.

The game saves itself in the browser after each move. A reload restarts a half-finished haircut.
Nothing is left to chance, so the same choices always give the same six months. If a save can't be
read, has a move that's refused, or was made under other rules, the page says that it couldn't be
continued and starts a new season. The notice stays until your first move, or you start over. The
old text is then kept in the browser under "season.unread".

## Where a rumor came from

Right after passing on a rumor, a client says how they came by that version. They go back one step.

| How it first reached them | What they say |
|-|-|
| From a colleague's gossip | "I had it from Tavi." |
| From its owner | "I had it straight from Yuna." |
| From its owner, in a version without the who | "I had it first hand." |

On a card, each sentence that came to you as a rumor has a line under it, such as "Kit told you in
week 7, and had it from Tavi." A rumor has no lineup, so that's your best clue to who would take the
blame. When a sentence gives way to a fuller one, its line goes with it. A sentence that its owner
has confided has no line, even if you had it as a rumor first. Cards for making amends have none.

## Making amends

Two more moves each take the place of telling or keeping quiet that week. The notebook has a card
for each chance, "Who's next?" marks whom it's for, and you see what the ties will become before you
choose. The report and the diary tell of both moves. The last screen counts them, but the count has
no bearing on the ending.

**Own up** to a client for a return of their secret. It must have had one or two suspects, and you
must have earlier repeated at least those details in one telling. You needn't have been a suspect,
the trouble may be over, and the client may be silent. Each return can be used once.

- Each colleague who was blamed for it regains the warmth that it really cost them, up to 6.
- If you were the only suspect, the client trusts you 2 more. Otherwise they trust you 1 less.
- The client counts you as knowing that version from then on. It isn't another return, so nobody is
  blamed or warned, and "traced to you alone" doesn't change.

**Carry an olive branch.** A client who isn't silent, and has nothing of their own to confide, gives
you a few words for a colleague they aren't speaking to. It's for the first such colleague in the
crew list, skipping any pair whose branch you already hold, either way round. Deliver it when that
colleague is in the chair, unless they're silent, and the pair's tie becomes 2. Until then it
changes nothing. It's dropped at the end of any week that leaves the pair speaking.

**Second thoughts.** When either move ends a feud, one of the pair who had refused an open trouble
of the other's thinks again, before that week's gossip and lapses. They help on the earliest version
that they refused which has all that they need, and that version comes back as usual. Without one,
nothing happens, and you may tell them again. Several troubles are taken in the stories' order,
while the pair are still speaking. A feud that ends in any other way brings no second thoughts.

Before you choose, each refused version that could be thought over gets its sentence and forecast,
if you've heard all of it in one telling, whoever told it to them. Each appears once, in the order
of the refusals. For the rest, there's one line for each person who refused: "Marit refused
something that you haven't heard in full. If it gets back, you can't tell who'll be blamed." The
card doesn't say whether a version was enough.

## The rules that it keeps

These are **proved**, for any story and any order of moves.

Secrets and suspects:

- **A retold secret never gains detail.** Anyone who repeats a secret had heard all that they say in
  one earlier telling. Nobody can splice two partial versions together, not even you. Only the
  story's witnesses have it from its owner, and you during the owner's haircut.
- **An owner suspects exactly those who they believe knew all the details that came back.** They
  believe that someone knows a detail if it has passed between the two of them. What's said behind
  their back doesn't change that. There's always at least one suspect, and the owner cools toward
  nobody else for it.
- **The very version that a helper heard comes back,** and it's the one that decides the suspects.

What the crew do:

- **Crew members act only on versions that have reached them.** What they haven't heard has no
  bearing on whether they ask for a detail, help, refuse, go to the owner or gossip, or on what they
  say to whom. Nor does it, or any deadline, affect what a client passes on in the chair. The
  exceptions are under "What the crew know without being told".
- **Until a version has a detail that someone needs,** other than the name, they act just as they
  would if they couldn't help. They don't ask, and they don't refuse.
- **Only the willing help.** Someone is willing when they have the skill, the version has the
  details that they need, and no feud stops them. If you tell someone who's willing, they do help.
- **Nobody helps a person they're feuding with, once they've heard whose trouble it is,** in this
  telling or any other. They refuse as soon as they recognize the trouble, and only while the feud
  lasts. A remembered name doesn't supply a detail that they need, and isn't added to what they
  repeat or bring back.

Your moves:

- **You say just the version that you chose,** and the report quotes that version.
- A move is refused only if it's out of turn, the client's hair hasn't grown back, you can't tell
  them that version, or you can't make those amends to them. It then changes nothing.
- A save is accepted only if it has this edition of the rules, none of its text is ignored, and
  every one of its moves is played.

Making amends:

- **You can own up just when the rule above says so, and never twice for one return.** It's the only
  way that you say a secret to its owner, and that version had already come back.
- **Making amends gives nobody a new detail of someone else's secret.**
- A client offers a branch just when the rule above says so. You hold one only for a pair who aren't
  speaking.
- Second thoughts follow only owning up or delivering a branch.

The next three rules are proved for each step alone. It's only tested that your move really takes
the step, and that each trouble is then thought over, in order and before the week's gossip.

- Owning up gives each colleague back just what that return cost them, though no tie goes above 6.
  The client's trust changes as above, and no other tie does. The client then counts you as knowing
  that version, and thinks no differently of what anyone else knows.
- Delivering a branch sets the pair's tie to 2, and changes no other.
- On second thoughts, help comes on the earliest refused version that's enough. Without one, nothing
  changes.

Forecasts and warnings. These are about which one you get, and their words are only tested.

- **Whoever would be suspected of a draft is still suspected when any part of it gets back,** so the
  blame is shared at least as widely. If you weren't among them, you become a suspect only if the
  draft warned of blurring, or the owner has since come to count you as knowing more.
- Before amends, a refused version that could be thought over gets a forecast just if you've heard
  all of it in one telling. Otherwise the person who refused it gets a line.
- **A draft is refused without a feud warning only if** you haven't heard the who, or the client had
  the name only as a witness. A client whom you're warned about won't help with that draft, and
  there's no warning before you've heard the who.

The reports and the notebook:

- Every telling, good deed and return in a report really happened, and its suspects are the right
  ones for that moment.
- The notebook has a card for every open trouble that has reached you. A card has only versions that
  you've heard, and leaves out none that adds anything. It names the owner just if you've heard the
  name, and has their wish only if they've confided in you.
- **A rumor's source really gave the client that very version,** and was the first to. It's never
  you. The owner is named as the source just if it was them and the version has the who. A source
  depends only on the client's own talks, and nothing that's said later changes it.
- A sentence on a card has a line under it unless its owner has confided that version. The line has
  who said it to you, the week in which they did, and their source.
- Until its owner confides it, a rumor's title, sentences and heading in a report give away nothing
  more of the story. A trouble that you never heard has no title.

The proofs don't cover what the page draws, or rule out a crash. They take each story's witnesses
and remedies as written, and the numbers for feuds, moods, blame, hair and waiting as they stand.
These are **only tested**.

- Those numbers, the other changes of warmth, how much a client confides, and lapses. In 403
  seasons, 250 of them with amends, every week is compared with a separate, plain model of the whole
  game, in which each person decides from their own memories. That covers the amends on offer, and
  when a branch is dropped. Eighty are also checked against just the three rules.
- That nothing is left out: each refusal and piece of gossip gets into the report, and each branch
  that's offered gets into your notebook. Second thoughts go by the refusals that were reported.
- That the page shows what the rules give it. In four seasons, every screen before landing is read
  for a title, a what or a why that you haven't heard. In three, the cards, buttons and drafts of
  nameless rumors are read for their owners. Quotes are read back and compared with what was said,
  and lineups with the words above them.
- The words for a rumor's source, in the chair and on its card. Both are compared with the plain
  model's in all of its seasons, a hundred of which have a discreet barber who hears many rumors.
- A retelling has the phrases of its sharp details and no others.
- The ties that you're shown before making amends. The words of a branch are the same whatever the
  secrets are, and only reading shows that they hint at none.
- That your blame is never worse than a forecast's words warned of. For drafts, that's tried on
  generated secrets. For amends, the cards of 400 seasons are read for each refused version, once
  and in order, and compared with what second thoughts really bring.
- Which of the three feud warnings a draft has. In thirty seasons, that's compared with the reports.
- That a haircut stays in view. Five sideways phones are played by emulated touch, and two of the
  wordiest haircuts by their buttons on 28 sizes of screen. No real phone has been tried.
- The notes on people's habits, a client's remarks on their own troubles, and the names in their
  account of who knows are true of what happened. A good deed is searched for words such as "finds
  out", since the helper may have been told. The rest of the prose is checked only by reading.
- That a good save comes back, and that any other gets the notice. Editions are raised by hand, but
  a test fails if eighty seasons, or one that was saved earlier, go differently under the same one.
  Forty of those, and the saved one, are from before there were amends.
- The endings, the haircut, when its sounds are played, and the pictures.

## What the crew know without being told

- **Whether someone has heard it already.** A gossip passes over a friend who has heard that much,
  even from someone else, since the friend would say so. A chatty client spares you in the same way.
- **Their own part.** They know how they get on with each colleague. Once they recognize a trouble
  as their sort of thing, they know which other details they'd need.
- **Whether they had it first hand.** That makes it a confidence, even if it came without a name.
- **Whether it's over.** Talk about a trouble stops once it's solved or has lapsed. Only its owner
  knows the deadline, and doesn't confide it in its last week. A chatty client still passes it on.

## What you know without being told

- **How every trouble ends, and to whom it gets back,** since the whole station sees that. The
  report also names the owner when someone refuses to help. So a card for owning up names the owner,
  even for a nameless rumor, and a refused version is listed under the feud that it was refused
  over. You can't repeat any of it.
- **A card's deadline,** even for a rumor.
- **Whose a nameless rumor is, if its owner is in the chair.** You can't tell it to them, so it's
  missing from your choices.

## What the brief left open

- Every tie runs from 0 to 6. A lone suspect loses 4 with the owner, two lose 2 each, and three or
  more lose nothing. If it could only have been you, the owner's friends trust you 1 less too.
- Helping gives away what the helper heard, so that version always comes back. Help warms the owner
  to the helper by 2 and to you by 1. Keeping quiet earns 1 from the client.
- A client who recognizes a trouble and is one detail short asks for it. They can't know whether you
  have it, or whether it's a name that will make them refuse.
- Habits don't hold in the chair. Anyone who's chatty passes on all of a version at once, even Yuna.
- A client who had a nameless version from its owner doesn't say from whom, since a retold secret
  never gains detail. That holds even if they, or you, have the name from another telling.
- A secret gets its title when its owner confides it. Until then it goes by the rumor's first words.
- A trouble that nobody solves in time costs its owner 2 with one colleague.
- Bringing a secret back doesn't make someone a suspect, but they count as knowing it from then on.
- A gossip whom the owner confided in holds out for four weeks before telling a colleague. So you
  can share the blame without having said a word.
- An owner doesn't confide a version that they count you as knowing, even if that's only because
  you owned up.
- If a helper is also blamed, the return's cost to them is counted after the 2 that helping earned.
- "Earliest" in second thoughts goes by when a version was refused. If owning up ends two feuds, and
  both colleagues could help with one trouble, it's the one who refused such a version first.
- A version that two colleagues refused has one forecast, under both of their names.
- A refused version comes straight back, so its forecast says nothing of being blurred on the way.

## The code

All of it is in site/src. rules/ has the game, with no vars or views, and rules/secret.stet is the
place to start. rules/amends.stet has owning up, branches and second thoughts, rules/knowledge.stet
has the proofs about what people go by, and rules/model.tests has the plain model. stories/ has the
writing, words/ turns events into sentences, pictures/ has the drawings, and screens/ has the rest
of the page. A save is the list of moves, which name a story or a return by its position. So after
reordering the stories, changing a rule or recording more events for the same moves, raise
`rules_edition` in game.stet, which ends games that are under way.

The page uses Stet's look, dialogs, tabs, tooltips and icons. It leaves out extra/data_table, since
the lineup and the notebook are a few portrait cards with nothing to sort; toasts, since news has to
stay until it's read; and shortcuts, since each screen has only a few buttons.
