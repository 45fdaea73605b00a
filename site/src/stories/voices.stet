// How each of the crew talks when it isn't about their troubles.
import ../rules/people { Crew }
import ../rules/story { Fact }

pub data Voice {
  hellos: List<Text>,  // They take these in turn, and so with `musings`.
  musings: List<Text>,
  sidelines: List<Fact>,  // Skills that aren't on their file. One comes out at each haircut.
  relieved: Text,         // Their trouble was solved.
  betrayed: Text,         // Only the barber could have told.
  sulk: Text,             // This describes them when they're silent.
  resolved: Text,         // They've heard something that they can help with.
  stumped: Text,          // They've heard something that they can't.
  branch: Text,           // Their olive branch. It suits any colleague, and hints at no secret.
  moved: Text,            // They've been brought a branch.
  knew: Text,             // The barber has owned up, and was the only suspect.
  did_not_know: Text,     // The barber has owned up, and a colleague had been blamed.
  fond_goodbye: Text,
  cold_goodbye: Text,
}

pub fn voice_of(member: Crew) -> read Voice {
  match member {
    :marit => marit
    :dov => dov
    :yuna => yuna
    :tavi => tavi
    :noor => noor
    :kit => kit
    :barber => panic("the barber isn't one of the crew")
  }
}

const marit = Voice {
  hellos: [
    "Regulation length, please. You have eleven minutes.",
    "The usual. If an alarm goes off, finish the side that you're on.",
  ],
  musings: [
    "This is the only seat aboard where nobody asks me to decide anything.",
    "We're over Norway. It's raining, of course. I can tell from here.",
    "Dov and I trained together, you know. He used to make me laugh in the centrifuge.",
  ],
  sidelines: [
    Fact {
      said: "You've got quick fingers. I mended my father's nets for ten years. I can still darn anything.",
      retold: "Can darn anything",
    },
    Fact {
      said: "I used to cut my girls' hair. Three daughters, and I've had to apologize to every one.",
      retold: "Raised three daughters",
    },
  ],
  relieved: "That matter I mentioned has resolved itself. Remarkable, how things do.",
  betrayed: "I told one person all of it. I can count to one.",
  sulk: "Marit straps herself in, and opens a manual.",
  resolved: "I didn't hear that. But I may have to make an inspection.",
  stumped: "Hm. I can't fix that with an order.",
  branch: "I have reviewed our last conversation, and I would like to amend my part of it.",
  moved: "Understood. You may report that it was well received.",
  knew: "I knew that. But I hadn't expected you to report it yourself, and that goes in the log too.",
  did_not_know: "So it was you. Then I've been unjust to one of my crew, and I'll see to that first.",
  fond_goodbye: "I've put you in my report under life support.",
  cold_goodbye: "Thank you for your service. That will be all.",
}

const dov = Voice {
  hellos: [
    "Short. Leave the beard. Your chair squeaks.",
    "Same as before. I see that nobody has oiled the chair.",
  ],
  musings: [
    "Hear that hum? B flat. When it goes to B, run.",
    "Everything up here is held together by one kind of tape. I have four rolls left.",
    "The commander overruled me once, in front of the ground. She was right. That's the part I mind.",
  ],
  sidelines: [
    Fact {
      said: "You turn well. I was junior ballroom champion, two years running. Tell no one.",
      retold: "Was a ballroom champion",
    },
    Fact {
      said: "Pipes, lights, helmets, it's all one job. Just tell me where the thing is.",
      retold: "Fixes anything, if he knows where",
    },
  ],
  relieved: "That thing I told you about. It's fixed. I didn't fix it. Strange feeling.",
  betrayed: "When there's a leak, I trace it. It didn't take long.",
  sulk: "Dov folds his arms under the cape, and looks at a rivet.",
  resolved: "Huh. I might be passing that way with a toolbox.",
  stumped: "There's no wrench for that.",
  branch: "I was loud. Some of it was wrong. Come and hold the other end of something.",
  moved: "Huh. Those exact words? I suppose I could pass a wrench.",
  knew: "I know. Still. Most leaks don't come and tell you.",
  did_not_know: "You? Then I've been hammering on the wrong pipe. I hate that.",
  fond_goodbye: "I oiled the chair. Don't make anything of it.",
  cold_goodbye: "Your chair still squeaks. So do you.",
}

const yuna = Voice {
  hellos: [
    "Two centimeters, please. When did you last sterilize those?",
    "Hello. You look tired. No, sorry, I'm the customer.",
  ],
  musings: [
    "We've all grown three centimeters up here. I hate having to take it back.",
    "It's nice to have someone look at the top of my head, for a change.",
    "I know everyone's resting pulse. It isn't the same as knowing them.",
  ],
  sidelines: [
    Fact {
      said: "That talc smells like flour. I grew up over a bakery. I could knead before I could read.",
      retold: "Grew up over a bakery",
    },
    Fact {
      said: "I failed my finals twice, you know. I've kept the slips.",
      retold: "Failed her exams twice",
    },
  ],
  relieved: "About last time. The patient is much improved.",
  betrayed: "In my profession, we have a word for what you did. And a hearing.",
  sulk: "Yuna holds up two fingers, for two centimeters.",
  resolved: "I see. I think it's time that I made a house call.",
  stumped: "Poor thing. I've nothing in the cupboard for that.",
  branch: "I've been short with you, and I'd like to correct the notes. You don't need an appointment.",
  moved: "Would you say that again, slowly? Thank you. I think that we'll pull through.",
  knew: "Yes, I'd made that diagnosis. It still helps to hear it from the patient.",
  did_not_know: "Then I got it wrong, and someone else took the medicine. I wish you'd come in sooner.",
  fond_goodbye: "Every doctor needs a doctor. Mine had a comb.",
  cold_goodbye: "I'll be growing it out, I think.",
}

const tavi = Voice {
  hellos: [
    "Make me beautiful, friend. Take all day.",
    "Here's my favorite colleague! I brought you a bun, but it got away.",
  ],
  musings: [
    "You can't stir anything up here. You can only persuade it.",
    "There's a pea that's been loose since launch. I've started to respect it.",
    "I tell a fine story over dinner. I just never get around to where it happened.",
  ],
  sidelines: [
    Fact {
      said: "I worked a boxer's corner once. Ninety percent of it is talking a scared person through the next minute.",
      retold: "Talks people through fear",
    },
    Fact {
      said: "On the freighters I wrote everybody's letters. Proposals, apologies, farewells. A beer a page.",
      retold: "Writes other people's letters",
    },
  ],
  relieved: "Friend, my luck has turned! It must be the haircut.",
  betrayed: "I talk, yes. But I never gave away anything that would hurt like that.",
  sulk: "Tavi says nothing at all. You hadn't known that he could.",
  resolved: "Say no more. No, really, I'm going right now.",
  stumped: "No! Really? I'm no use at all, but go on.",
  branch: "I've kept your place at the table, friend. It looks terrible without you.",
  moved: "For me? Truly? Get this cape off, friend, I have someone to hug.",
  knew: "Of course it was you! But you said it to my face, and that's half the recipe.",
  did_not_know: "You, friend? And I've been slamming pots at somebody else! Oh, that's bitter.",
  fond_goodbye: "There's a plate for you at my house, friend. Forever.",
  cold_goodbye: "I used to love talking to you. That's the pity.",
}

const noor = Voice {
  hellos: [
    "Just the dead ends. Think of it as pruning.",
    "Sorry I'm late. There may be a ladybug in there.",
  ],
  musings: [
    "The roots don't know which way is down, so they try everywhere. I sympathize.",
    "May I have the clippings? They're fifteen percent nitrogen.",
    "One strawberry is ripe. I haven't worked out how to divide it by seven.",
  ],
  sidelines: [
    Fact {
      said: "Those blades need truing. My father made spectacles, and I ground his lenses. Steadiest hands in the family.",
      retold: "Grinds lenses, with steady hands",
    },
    Fact {
      said: "I hardly sleep. If you're ever up at three in the morning, so am I.",
      retold: "Is awake all night",
    },
  ],
  relieved: "You know that thing? Somebody was kind to me about it. I'm still recovering.",
  betrayed: "It took me weeks to say that out loud. How long did it take you?",
  sulk: "Noor has brought a seedling, and keeps her eyes on that.",
  resolved: "Oh. Oh, I could do something about that.",
  stumped: "If it were a tomato, I'd know what to suggest.",
  branch: "A lot of things look dead and aren't. I'd like to try watering this one.",
  moved: "Oh. I thought that had died back for good. I'll find it some light.",
  knew: "I know it was. I've been waiting to see whether you'd say so. Thank you.",
  did_not_know: "Oh. It was you. I've been pulling up the wrong plant.",
  fond_goodbye: "Take this cutting. It does best if you talk to it.",
  cold_goodbye: "Plants don't repeat things. I'd forgotten why I like them.",
}

const kit = Voice {
  hellos: [
    "Is now okay? I can come back. It's only hair.",
    "Hi! Whatever's easiest for you, honestly.",
  ],
  musings: [
    "I picked up a taxi firm in Lima last night. I nearly ordered one.",
    "Sixteen sunrises a day, and I still feel bad if I miss one.",
    "Outside this chair, I never use names when I pass things on. So it isn't really gossip, is it?",
  ],
  sidelines: [
    Fact {
      said: "I like it snug. I used to go caving. There isn't a duct on this station that I couldn't get down.",
      retold: "Fits down any duct",
    },
    Fact {
      said: "Your scissors are in three-four time. Sorry. Give me half of any tune and I have to finish it.",
      retold: "Can finish any tune",
    },
  ],
  relieved: "Guess what? It got sorted out! And nobody even seemed annoyed.",
  betrayed: "It's fine. It's just that I'd only told you. It's fine.",
  sulk: "Kit keeps one headphone on. It isn't plugged in.",
  resolved: "Wait, I could do that! I could actually be useful!",
  stumped: "Oh no. I wish I was the right person for that.",
  branch: "Sorry. Also, hello. I'm on the usual frequency, if you ever want.",
  moved: "Really? For me? I've got a reply drafted. I've got nine.",
  knew: "I did sort of know. But nobody ever says it, so, thanks. It's actually fine now.",
  did_not_know: "Wait, that was you? Oh no. I've been so weird to the wrong person.",
  fond_goodbye: "Can I write to you? A real one?",
  cold_goodbye: "Bye. It's fine. I hope it was a good story.",
}
