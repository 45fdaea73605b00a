// Dov, the engineer, can mend anything that isn't his own.
import ../rules/story { Fact, Lapse, Remedy, Story, Witness }

pub const the_shakes = Story {
  title: "The shakes",
  owner: :dov,
  starts: 1,
  due: 7,
  vague: "hasn't been feeling right",
  what: Fact {
    said: "You have steady hands. I had those. This one has started to shake.",
    retold: "has been hiding a shaking hand",
  },
  place: Fact {
    said: "At the airlock bench I have to hold it still with the other one.",
    retold: "at the airlock bench",
  },
  why: Fact {
    said: "It's two people's work down there. I've been living on caffeine pills.",
    retold: "after doing two jobs on caffeine pills",
  },
  who_knows: "Tavi watched me chase my soup around the galley. Noor has seen it at the bench itself.",
  wish: "I know, see the doctor. She'd have to come and find me, and know what she was looking for.",
  witnesses: [Witness(:tavi, [:who, :what]), Witness(:noor, [:who, :what, :place])],
  remedies: [
    Remedy(
      :yuna,
      [:who, :what],
      "Yuna invents a routine inspection of hands. She prescribes Dov nine hours of sleep, and stands guard outside his bunk.",
    ),
    Remedy(
      :marit,
      [:place, :why],
      "Marit puts a second name on the airlock roster, and it's her own. She and Dov pass each other wrenches until it turns into talking.",
    ),
  ],
  lapse: Lapse {
    hurts: :noor,
    outcome: "Dov's hand slips on a valve, and a month of seedlings freeze. He says that it was a faulty part, and Noor knows better.",
  },
}

pub const unsent = Story {
  title: "Unsent",
  owner: :dov,
  starts: 7,
  due: 14,
  vague: "keeps putting something off",
  what: Fact {
    said: "My daughter is turning twenty. I've been writing her a letter for a month, and it says “Dear Mira.”",
    retold: "can't finish a letter to a daughter",
  },
  place: Fact {
    said: "I book the radio booth to send it, and then I sit there tightening the chair.",
    retold: "in the radio booth",
  },
  why: Fact {
    said: "I missed her whole childhood. What's the second line, after that?",
    retold: "after missing a whole childhood",
  },
  who_knows: "Kit books me the booth, and knows what for. Yuna got the story out of me, all but where I go to stew.",
  wish: "There are people who write letters for other people. And there are people who understand daughters.",
  witnesses: [Witness(:yuna, [:who, :what, :why]), Witness(:kit, [:who, :what, :place])],
  remedies: [
    Remedy(
      :tavi,
      [:who, :what],
      "Tavi tells Dov to describe the water pump, since he loves it. It runs to six pages, and by the third it isn't about the pump.",
    ),
    Remedy(
      :marit,
      [:what, :why],
      "Marit remarks to the dinner table that daughters don't want reasons, only “sorry” and a date. Dov's letter goes that night.",
    ),
  ],
  lapse: Lapse {
    hurts: :kit,
    outcome: "The birthday goes by. Kit asks brightly whether there's anything to send, and Dov says something that can't be taken back.",
  },
}

pub const the_bottle = Story {
  title: "The bottle",
  owner: :dov,
  starts: 14,
  due: 21,
  vague: "is hanging on to something unwise",
  what: Fact {
    said: "A sponsor sent up a bottle of whisky. I haven't opened it. I haven't handed it in, either.",
    retold: "keeps visiting a bottle of whisky",
  },
  place: Fact {
    said: "It's in the left boot of the spare suit. I go and check the seal.",
    retold: "in a boot of the spare spacesuit",
  },
  why: Fact {
    said: "It's for if we land, and I look along the fence, and Mira isn't there.",
    retold: "in case a daughter doesn't come to the landing",
  },
  who_knows: "I told Noor that somebody had left a bottle in that boot. I didn't get as far as who.",
  wish: "If a cook happened to find it, that would be that. Or if someone could get a call through to Earth.",
  witnesses: [Witness(:noor, [:what, :place])],
  remedies: [
    Remedy(
      :tavi,
      [:what, :place],
      "Tavi finds the bottle, scours the oven with it, and leaves ginger beer in the boot. Dov laughs until he has to be towed.",
    ),
    Remedy(
      :kit,
      [:who, :why],
      "Kit tries eleven numbers and reaches Mira at a bus stop. She tells Dov that she has had the ticket for weeks. He hands in a bottle.",
    ),
  ],
  lapse: Lapse {
    hurts: :tavi,
    outcome: "Dov breaks the seal. Tavi finds him, and sits with him until morning, and Dov can't look at him afterward.",
  },
}
