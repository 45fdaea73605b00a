// Yuna, the doctor, has nobody whose patient she can be.
import ../rules/story { Fact, Lapse, Remedy, Story, Witness }

pub const the_helmet = Story {
  title: "The helmet",
  owner: :yuna,
  starts: 1,
  due: 9,
  vague: "is dreading part of the job",
  what: Fact {
    said: "I have a patient with panic attacks. She's my height. She's sitting in your chair.",
    retold: "has been having panic attacks",
  },
  place: Fact {
    said: "It only happens in the suit room, when the helmet clicks. And I'm down for a spacewalk.",
    retold: "in the suit room",
  },
  why: Fact {
    said: "In training, mine leaked. The water came up over my eyes, and I've never trusted one since.",
    retold: "ever since a helmet filled with water",
  },
  who_knows: "Marit has read my file, so she knows why. Kit heard me gasping on the suit room intercom.",
  wish: "I don't need medicine. I need someone in my corner, telling me when to breathe.",
  witnesses: [Witness(:marit, [:who, :what, :why]), Witness(:kit, [:who, :what, :place])],
  remedies: [
    Remedy(
      :tavi,
      [:who, :what],
      "Tavi talks Yuna into her helmet in three-minute rounds, with a towel around his neck. She stays outside for six hours.",
    ),
    Remedy(
      :dov,
      [:place, :why],
      "Dov takes a helmet apart in the suit room, and explains every seal to whoever is there. Yuna asks him to go through it twice.",
    ),
  ],
  lapse: Lapse {
    hurts: :marit,
    outcome: "Yuna freezes at the open hatch, and Marit has to order her back in, with the whole of ground control listening.",
  },
}

pub const after_rain = Story {
  title: "After rain",
  owner: :yuna,
  starts: 9,
  due: 16,
  vague: "has been a little low",
  what: Fact {
    said: "It's ridiculous. I'd give a kidney to smell wet earth, and I know what a kidney is worth.",
    retold: "is pining for the smell of wet earth",
  },
  place: Fact {
    said: "I shut myself in the sick bay and sniff a damp towel. It doesn't work.",
    retold: "behind the sick bay curtain",
  },
  why: Fact {
    said: "My mother is selling the garden. It will be a car park before we land.",
    retold: "because the family garden is being sold",
  },
  who_knows: "Dov came to fix the sick bay tap and found me with the towel. I told him what it was for.",
  wish: "Noor has the only soil in orbit, and I can't bring myself to ask her for a spoonful.",
  witnesses: [Witness(:dov, [:who, :what, :place])],
  remedies: [
    Remedy(
      :noor,
      [:what, :place],
      "Noor brings a jar of watered soil to the sick bay, and Yuna breathes it in. Noor only meant to drop it off. She stays an hour.",
    ),
    Remedy(
      :kit,
      [:who, :why],
      "Kit gets Yuna's mother to leave a phone out in the garden, and patches through forty minutes of rain.",
    ),
  ],
  lapse: Lapse {
    hurts: :dov,
    outcome: "The garden is sold. Dov says that at least there'll be somewhere to park, and it's the wrong day to say it.",
  },
}

pub const second_opinion = Story {
  title: "A second opinion",
  owner: :yuna,
  starts: 15,
  due: 22,
  vague: "is worried about something",
  what: Fact {
    said: "Mind the collar. I've found a lump. It's probably nothing, as I'd tell anyone else.",
    retold: "has found a lump",
  },
  place: Fact {
    said: "It's under my left shoulder blade, the one place where I can't hold the scanner.",
    retold: "under the left shoulder blade",
  },
  why: Fact {
    said: "If I report it, they'll bring us all home early, and that's everyone's work gone.",
    retold: "and won't report it for fear of ending the mission",
  },
  who_knows: "Marit has seen me rubbing that shoulder, and that's all. Nobody knows the rest but you.",
  wish: "It would take a very steady hand, or a private line to Earth. But you won't say anything, will you?",
  witnesses: [Witness(:marit, [:who, :place])],
  remedies: [
    Remedy(
      :kit,
      [:who, :what],
      "Kit opens a line that isn't in any log, to a specialist in Seoul. It's a cyst. Yuna sleeps for fourteen hours.",
    ),
    Remedy(
      :noor,
      [:what, :place],
      "Noor arrives in the sick bay with scrubbed hands, and Yuna lowers her collar. Noor holds the scanner perfectly still. It's a cyst.",
    ),
  ],
  lapse: Lapse {
    hurts: :marit,
    outcome: "Yuna carries it alone until she faints at a drill. It's only a cyst, but Marit can't get past not having been told.",
  },
}
