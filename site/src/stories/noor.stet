// Noor, the botanist, finds plants easier than apologies.
import ../rules/story { Fact, Lapse, Remedy, Story, Witness }

pub const the_cardigan = Story {
  title: "The cardigan",
  owner: :noor,
  starts: 1,
  due: 11,
  vague: "has spoiled something precious",
  what: Fact {
    said: "I've unraveled a hand-knitted cardigan. One whole sleeve is now a sort of cloud.",
    retold: "has unraveled a cardigan",
  },
  place: Fact {
    said: "The greenhouse fan got it. I've hidden the remains behind the tomatoes.",
    retold: "in the greenhouse fan",
  },
  why: Fact {
    said: "It's Yuna's. I borrowed it without asking, and then I swore that I hadn't.",
    retold: "and is too ashamed to admit borrowing it",
  },
  who_knows: "Dov cut me out of the fan. Tavi has seen me with the wool, but he doesn't know where it happened.",
  wish: "All these doctorates, and is there one person aboard who can use a needle?",
  witnesses: [Witness(:dov, [:who, :what, :place]), Witness(:tavi, [:who, :what])],
  remedies: [
    Remedy(
      :marit,
      [:who, :what],
      "Marit orders Noor to hand over the wool, and rebuilds the sleeve in herring-net stitch. It would now hold a ton of fish.",
    ),
    Remedy(
      :yuna,
      [:what, :why],
      "Yuna announces at breakfast that she always hated that cardigan. Noor bursts into tears, which go everywhere.",
    ),
  ],
  lapse: Lapse {
    hurts: :tavi,
    outcome: "Tavi goes picking tomatoes, and comes to dinner wearing what he found. Everyone laughs but Noor and Yuna.",
  },
}

pub const the_examiners = Story {
  title: "The examiners",
  owner: :noor,
  starts: 11,
  due: 18,
  vague: "keeps missing an appointment",
  what: Fact {
    said: "It says “Doctor” on my locker, but I haven't passed the oral exam. I've put it off three times.",
    retold: "keeps ducking a doctoral exam",
  },
  place: Fact {
    said: "They call me on the lab screen, and I unplug it and blame the sun.",
    retold: "by unplugging the lab screen",
  },
  why: Fact {
    said: "The first time, I froze. Eleven minutes. I couldn't think of the word “leaf.”",
    retold: "after freezing solid at the first try",
  },
  who_knows: "Marit signs the postponements. I once told Kit about the first time, as a funny story, and not what it was for.",
  wish: "Everyone here is so brilliant. I don't suppose that any of them has failed a thing in their life.",
  witnesses: [Witness(:marit, [:who, :what]), Witness(:kit, [:who, :why])],
  remedies: [
    Remedy(
      :yuna,
      [:what],
      "Yuna pins her own two failure slips to the galley wall, with a note: “Mock exams, ask within.” Noor asks. She passes.",
    ),
    Remedy(
      :tavi,
      [:who, :why],
      "Tavi fires questions at Noor while throwing dried apricots at her head. After that, the examiners seem restful.",
    ),
  ],
  lapse: Lapse {
    hurts: :marit,
    outcome: "Marit won't sign a fourth postponement, and the university closes the file. Noor peels the word off her locker.",
  },
}

pub const the_lullaby = Story {
  title: "The lullaby",
  owner: :noor,
  starts: 17,
  due: 24,
  vague: "is trying to remember something",
  what: Fact {
    said: "Do you know this? Hm hm, hm-hm. It's a lullaby, and I've lost the second half.",
    retold: "keeps humming half of a lullaby",
  },
  place: Fact {
    said: "I hum it to the bean rows every night, in case the rest comes by itself.",
    retold: "among the bean rows",
  },
  why: Fact {
    said: "My father doesn't know my face now. But he used to sing that, and I think he might know it.",
    retold: "to reach a father who is forgetting",
  },
  who_knows: "Marit has heard someone humming it in the beans. Dov knows that it's me in there. He thought I was a bearing.",
  wish: "Somebody with a good ear could probably tell where the tune has to go.",
  witnesses: [Witness(:marit, [:what, :place]), Witness(:dov, [:who, :what, :place])],
  remedies: [
    Remedy(
      :kit,
      [:what, :place],
      "Kit listens from behind the beans, and whistles the rest. On Sunday's call, Noor sings it through, and her father joins in.",
    ),
    Remedy(
      :marit,
      [:who, :why],
      "Marit gives Noor all of her own time on the line to Earth. On the ninth call, unprompted, her father starts to sing.",
    ),
  ],
  lapse: Lapse {
    hurts: :kit,
    outcome: "Noor's last call home is mostly silence. Kit cuts it off on the minute, as the rules say, and she won't forget it.",
  },
}
