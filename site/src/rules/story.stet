// The shape of a crew member's trouble, as it's written in stories/.
import ./people { Crew }
import ./version { Detail, Version }

pub const last_week = 24

pub type Week = Int where 1 <= it <= last_week

// One detail, as its owner says it in the chair and as a phrase in someone else's retelling. The
// phrase has no "he" or "she" for the owner, which would give away a blurred name.
pub data Fact { said: Text, retold: Text }

// A colleague who, as the owner is aware, knows part of the story from the start.
pub data Witness { member: Crew, knows: Version }

pub fn Witness.new(member: Crew, details: [Detail]) -> Witness {
  Witness { member, knows: Version.keeping(details) }
}

// A colleague who would solve the trouble, given these details.
pub data Remedy { helper: Crew, needs: Version, outcome: Text }

pub fn Remedy.new(helper: Crew, details: [Detail], outcome: Str) -> Remedy {
  Remedy { helper, needs: Version.keeping(details), outcome }
}

// Whether the helper can tell from this version that it's their sort of thing. A name alone says
// nothing about what's wrong.
pub fn Remedy.is_recognized_in(self, version: Version) -> Bool {
  claim result == any detail: Detail {
    detail != :who and @needs.has(detail) and version.has(detail)
  }

  @needs.blurring(:who).details().any(detail => version.has(detail))
}

// What happens if nobody helps in time, and whom the owner falls out with over it.
pub data Lapse { hurts: Crew, outcome: Text }

pub data Story {
  title: Text,
  owner: Crew,
  starts: Week,
  due: Week,    // Help that comes in this week is still in time.
  vague: Text,  // This stands in for `what` when that's blurred.
  what: Fact,
  place: Fact,
  why: Fact,
  who_knows: Text,  // The owner's own account of the witnesses.
  wish: Text,       // This hints at who could help.
  witnesses: List<Witness>,
  remedies: List<Remedy>,
  lapse: Lapse,
} where witnesses.all(witness => witness.member != owner)

pub fn Story.remedy_by(self, helper: Crew) -> read Remedy? {
  claim if result is some(remedy) { remedy.helper == helper and @remedies.has(remedy) }
  claim (result is none) == every remedy in @remedies { remedy.helper != helper }

  @remedies.first_where(remedy => remedy.helper == helper)
}

pub fn Story.phrase(self, detail: Detail, version: Version) -> Text {
  match (detail, version.has(detail)) {
    (:who, true) => @owner.label
    (:who, false) => "Someone"
    (:what, true) => @what.retold
    (:what, false) => @vague
    (:place, true) => @place.retold
    (:place, false) => "somewhere aboard"
    (:why, true) => @why.retold
    (:why, false) => "for one reason or another"
  }
}

pub fn Story.retold(self, version: Version) -> Text {
  Detail.all.map(detail => @phrase(detail, version)).join(" ") + "."
}
