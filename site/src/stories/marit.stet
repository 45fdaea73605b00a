// Marit, the commander, is on her last flight and hasn't admitted it.
import ../rules/story { Fact, Lapse, Remedy, Story, Witness }

pub const the_ring = Story {
  title: "The ring",
  owner: :marit,
  starts: 1,
  due: 8,
  vague: "has lost something small",
  what: Fact {
    said: "Don't stop cutting. I've lost my wedding ring.",
    retold: "has lost a wedding ring",
  },
  place: Fact {
    said: "It sailed into the vent in Node Two. I can hear it ticking in there at night.",
    retold: "behind the vent in Node Two",
  },
  why: Fact {
    said: "It didn't slip. I took it off, just to see how that would feel.",
    retold: "after taking it off to see how that felt",
  },
  who_knows: "Noor held the torch while I fished for it. I told Tavi that the ticking is a ring, but not whose.",
  wish: "Dov could have that vent open in a minute, and he's the last person that I could ask.",
  witnesses: [Witness(:tavi, [:what, :place]), Witness(:noor, [:who, :what, :place])],
  remedies: [
    Remedy(
      :dov,
      [:what, :place],
      "Dov opens the vent, and reads the name inside the ring. He stands a long while outside Marit's door, and then he knocks.",
    ),
    Remedy(
      :kit,
      [:place],
      "Kit goes into the duct head first and comes out gray with lint, holding up a ring. Marit has to look out of the window for a bit.",
    ),
  ],
  lapse: Lapse {
    hurts: :dov,
    outcome: "Dov purges the vents on schedule, and the ticking stops. Marit can't tell him what he has done, and can't forgive it either.",
  },
}

pub const small_print = Story {
  title: "Small print",
  owner: :marit,
  starts: 8,
  due: 15,
  vague: "is having trouble with the job",
  what: Fact {
    said: "I can't read the checklists any more. I've been learning them by heart.",
    retold: "can't read the checklists",
  },
  place: Fact {
    said: "The docking bay is the worst. In that light the letters just swim away.",
    retold: "in the gloom of the docking bay",
  },
  why: Fact {
    said: "I cheated on my last eye test. One honest answer, and they'd have grounded me.",
    retold: "having cheated on an eye test to fly",
  },
  who_knows: "Kit has to read them out to me in the bay. Tavi caught me holding one at arm's length.",
  wish: "The nearest optician is four hundred kilometers straight down. Who up here could grind a lens?",
  witnesses: [Witness(:tavi, [:who, :what]), Witness(:kit, [:who, :what, :place])],
  remedies: [
    Remedy(
      :noor,
      [:who, :what],
      "Noor grinds two lenses from a spare microscope, and frames them in trellis wire. Marit reads a whole novel in one night.",
    ),
    Remedy(
      :dov,
      [:what, :place],
      "Dov relights the docking bay like a football ground. He tells Marit that it's a new regulation, and she lets him.",
    ),
    Remedy(
      :yuna,
      [:who, :why],
      "Yuna gives Marit a real eye test and a bottle of drops, and somehow mislays the paperwork.",
    ),
  ],
  lapse: Lapse {
    hurts: :kit,
    outcome: "Marit misreads a line, and the supply ship has to go around again. She lets the log say that Kit called it wrong.",
  },
}

pub const the_speech = Story {
  title: "The speech",
  owner: :marit,
  starts: 16,
  due: 24,
  vague: "is stuck on a piece of writing",
  what: Fact {
    said: "This is my last flight. I've been trying to write a goodbye, and it keeps coming out as a safety briefing.",
    retold: "is failing to write a farewell speech",
  },
  place: Fact {
    said: "I sit in the cupola at three in the morning, and cross things out.",
    retold: "in the cupola at three in the morning",
  },
  why: Fact {
    said: "Once it's written, I'll have to go home. There's nobody in that house.",
    retold: "and dreads going home to an empty house",
  },
  who_knows: "Only Yuna knows that I'm writing it. She found a draft in my pocket.",
  wish: "I need someone who's good with other people's feelings on paper. Or just someone else who's awake.",
  witnesses: [Witness(:yuna, [:who, :what])],
  remedies: [
    Remedy(
      :tavi,
      [:who, :what],
      "Tavi has Marit talk while he chops onions, and writes it all down. They agree to blame the onions.",
    ),
    Remedy(
      :noor,
      [:place, :why],
      "Noor turns up in the cupola at three with two teas. By sunrise, the fourth of the night, they've planned Marit a garden.",
    ),
  ],
  lapse: Lapse {
    hurts: :yuna,
    outcome: "At the last dinner, Marit stands up and reads out the landing procedure. Yuna, who was waiting for a goodbye, leaves the table.",
  },
}
