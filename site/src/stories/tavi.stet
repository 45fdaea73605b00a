// Tavi, the cook, talks about everyone's feelings but his own.
import ../rules/story { Fact, Lapse, Remedy, Story, Witness }

pub const the_stowaway = Story {
  title: "The stowaway",
  owner: :tavi,
  starts: 1,
  due: 10,
  vague: "is nursing something sickly",
  what: Fact {
    said: "I smuggled a sourdough starter up here in a shampoo bottle. And friend, she's dying.",
    retold: "has a sourdough starter dying",
  },
  place: Fact {
    said: "I keep her behind the galley oven, in a sock. She hasn't bubbled since Tuesday.",
    retold: "behind the galley oven",
  },
  why: Fact {
    said: "She was my grandmother's. She's the last living thing that those hands touched.",
    retold: "and it's all that's left of a grandmother",
  },
  who_knows: "Dov found the sock when he serviced the oven, but not who it belongs to. Kit helps me feed her.",
  wish: "I'm a ship's cook. I do stew. This needs someone who was raised on bread.",
  witnesses: [Witness(:dov, [:what, :place]), Witness(:kit, [:who, :what, :place])],
  remedies: [
    Remedy(
      :yuna,
      [:what, :place],
      "Yuna admits the starter to the sick bay incubator, on a drip. On Sunday, Tavi bakes the first perfectly spherical loaf.",
    ),
    Remedy(
      :noor,
      [:what, :why],
      "Noor takes the starter into her lab, and coaxes one live speck of it back in a dish. Tavi kisses the dish.",
    ),
  ],
  lapse: Lapse {
    hurts: :dov,
    outcome: "The starter goes gray, and Dov throws the sock out with the trash. Tavi watches it burn up over the Pacific.",
  },
}

pub const short_rations = Story {
  title: "Short rations",
  owner: :tavi,
  starts: 10,
  due: 17,
  vague: "has been going without",
  what: Fact {
    said: "If the strap seems loose, it's me. I've been skipping every other meal.",
    retold: "has been skipping meals",
  },
  place: Fact {
    said: "I say that I'll have mine down in the stores, and then I just float there and count.",
    retold: "down in the stores",
  },
  why: Fact {
    said: "I ordered food for six. There are seven of us. I forgot the barber.",
    retold: "to hide that the food order was short",
  },
  who_knows: "Kit followed me down to the stores with a fork, and saw that there was nothing to put it in.",
  wish: "It's the commander who signs for the supply ship. Or we'd have to grow the difference.",
  witnesses: [Witness(:kit, [:who, :what, :place])],
  remedies: [
    Remedy(
      :marit,
      [:why],
      "Marit adds nine crates to the supply ship, and lists them as “morale.” When he sees the list, Tavi has two helpings.",
    ),
    Remedy(
      :noor,
      [:who, :what],
      "Noor's bean trial has a sudden surplus, which has to be eaten, by Tavi, in front of her, for science.",
    ),
  ],
  lapse: Lapse {
    hurts: :yuna,
    outcome: "Tavi blacks out over the stew. Yuna reports it to the ground, as she has to, and he loses the keys to the stores.",
  },
}

pub const two_left_feet = Story {
  title: "Two left feet",
  owner: :tavi,
  starts: 17,
  due: 24,
  vague: "is practicing something badly",
  what: Fact {
    said: "These bruises? I'm teaching myself to waltz. It's harder without a floor.",
    retold: "is trying to learn the waltz",
  },
  place: Fact {
    said: "Every night I'm in the cargo lock, with a sack of rice. The rice leads.",
    retold: "in the cargo lock with a sack of rice",
  },
  why: Fact {
    said: "I want to ask Noor for one dance before we land. Just the one.",
    retold: "in the hope of one dance with the botanist",
  },
  who_knows: "Marit has seen somebody's legs waltzing on the cargo lock camera. Kit plays me the music down there.",
  wish: "You'd think that out of seven people, one would have had lessons.",
  witnesses: [Witness(:marit, [:what, :place]), Witness(:kit, [:who, :what, :place])],
  remedies: [
    Remedy(
      :dov,
      [:what, :place],
      "Dov goes down to the cargo lock and cuts in on the rice. At the next party, Tavi and Noor waltz slowly across the ceiling.",
    ),
    Remedy(
      :noor,
      [:who, :why],
      "Noor finds Tavi in the galley, and says that she can't dance either. They hold on to each other and rotate.",
    ),
  ],
  lapse: Lapse {
    hurts: :noor,
    outcome: "At the last party, Tavi stays in the galley and scrubs a clean pan. Noor decides that he's avoiding her.",
  },
}
