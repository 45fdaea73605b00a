// Kit, the radio officer, is the youngest aboard and would hate to be any trouble.
import ../rules/story { Fact, Lapse, Remedy, Story, Witness }

pub const the_knocking = Story {
  title: "The knocking",
  owner: :kit,
  starts: 1,
  due: 10,
  vague: "isn't sleeping well",
  what: Fact {
    said: "Something knocks. Three knocks, every ninety minutes. I haven't really slept since launch.",
    retold: "is kept awake by a knocking",
  },
  place: Fact {
    said: "It's in the wall of bunk six. The outside wall.",
    retold: "in the wall of bunk six",
  },
  why: Fact {
    said: "I can't report it, because I sort of think it's a ghost. I've started knocking back.",
    retold: "and half believes that it's a ghost",
  },
  who_knows: "I told Yuna which wall it was, when I went for earplugs. Tavi came and listened to it with me.",
  wish: "It's probably just a pipe, isn't it? Somebody must know about pipes.",
  witnesses: [Witness(:yuna, [:who, :what, :place]), Witness(:tavi, [:who, :what, :place])],
  remedies: [
    Remedy(
      :dov,
      [:what, :place],
      "Dov finds a pipe that stretches at every sunrise, and wraps it in a sock. He lets Kit knock goodbye first.",
    ),
    Remedy(
      :marit,
      [:who, :why],
      "Marit tells Kit that every good ship has a ghost, and that it's the commander's privilege to bunk with it. They swap.",
    ),
  ],
  lapse: Lapse {
    hurts: :tavi,
    outcome: "Tavi knocks three times on the bunk for a joke. Kit, who hasn't slept in ten weeks, doesn't find it funny.",
  },
}

pub const night_watch = Story {
  title: "Night watch",
  owner: :kit,
  starts: 10,
  due: 17,
  vague: "has been slipping up",
  what: Fact {
    said: "I keep nodding off on duty. Last week I missed a call from the ground, and logged it as static.",
    retold: "keeps falling asleep on duty",
  },
  place: Fact {
    said: "It's the night desk that does it. It's so quiet, and there's nobody to talk to.",
    retold: "alone at the night desk",
  },
  why: Fact {
    said: "I've been taking everyone's shifts. I thought that if I was useful enough, they'd like me.",
    retold: "after taking everyone's shifts to be liked",
  },
  who_knows: "Tavi found me asleep at that desk, and put a blanket on me. Yuna knows I've been nodding off, but not where.",
  wish: "If only someone else were up at that hour. Or if whoever does the roster would notice.",
  witnesses: [Witness(:yuna, [:who, :what]), Witness(:tavi, [:who, :what, :place])],
  remedies: [
    Remedy(
      :noor,
      [:what, :place],
      "Noor brings her seed trays to the night desk, since she's up anyway. Whenever Kit droops, she uses the plant mister.",
    ),
    Remedy(
      :marit,
      [:who, :why],
      "Marit tears up the roster, and tells Kit that being liked is not a duty, and was settled some time ago.",
    ),
  ],
  lapse: Lapse {
    hurts: :marit,
    outcome: "Kit sleeps through a debris warning. It misses by a mile, but Marit's reprimand doesn't.",
  },
}

pub const mail_call = Story {
  title: "Mail call",
  owner: :kit,
  starts: 16,
  due: 23,
  vague: "has been putting on a brave face",
  what: Fact {
    said: "You know those letters from my family, with the dog and the twins? I write them.",
    retold: "has been making up letters from home",
  },
  place: Fact {
    said: "I type them in the radio booth, just before mail call. There isn't even a dog.",
    retold: "in the radio booth before mail call",
  },
  why: Fact {
    said: "Nobody has written since launch. It's my birthday soon, and I'll have to do that one too.",
    retold: "with a birthday coming that nobody will remember",
  },
  who_knows: "Marit sees the mail count, so she knows that I make them up. She's never said a word.",
  wish: "I'd just like one real letter. Or a cake. I've never had the kind that somebody baked.",
  witnesses: [Witness(:marit, [:who, :what])],
  remedies: [
    Remedy(
      :tavi,
      [:who, :what],
      "At mail call there are six letters for Kit, all posted from a few meters away. Tavi's is signed with a paw print.",
    ),
    Remedy(
      :yuna,
      [:who, :why],
      "Yuna bakes a cake in the sterilizer. Candles aren't allowed, so everyone holds up a penlight for Kit to blow at.",
    ),
  ],
  lapse: Lapse {
    hurts: :noor,
    outcome: "Noor notices that the dog has changed its name, and says so in front of everyone. Kit stops coming to mail call.",
  },
}
