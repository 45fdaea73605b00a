// A secret has four details, and a version of it keeps some of them sharp and blurs the rest.
import json { Json }

pub table Detail | label: Str {
  who            | "who"
  what           | "what"
  place          | "where"
  why            | "why"
}

pub data Version { who: Bool = false, what: Bool = false, place: Bool = false, why: Bool = false }
pub Version is Json

pub const whole = Version { who: true, what: true, place: true, why: true }

pub fn Version.keeping(details: [Detail]) -> Version {
  claim every detail: Detail { result.has(detail) == details.has(detail) }

  Version {
    who: details.has(:who),
    what: details.has(:what),
    place: details.has(:place),
    why: details.has(:why),
  }
}

pub fn Version.has(self, detail: Detail) -> Bool {
  match detail {
    :who => @who
    :what => @what
    :place => @place
    :why => @why
  }
}

pub fn Version.details(self) -> List<Detail> { Detail.all.filter(detail => @has(detail)) }

pub fn Version.is_blank(self) -> Bool { self == Version {} }

// Whether this version has every detail that the other has.
pub fn Version.covers(self, other: Version) -> Bool {
  claim result == every detail: Detail {
    if other.has(detail) { @has(detail) }
  }

  (@who or not other.who)
    and (@what or not other.what)
    and (@place or not other.place)
    and (@why or not other.why)
}

pub fn Version.blurring(self, detail: Detail) -> Version {
  claim every other: Detail { result.has(other) == (@has(other) and other != detail) }

  @setting(detail, false)
}

pub fn Version.adding(self, detail: Detail) -> Version {
  claim every other: Detail { result.has(other) == (@has(other) or other == detail) }

  @setting(detail, true)
}

fn Version.setting(self, detail: Detail, is_sharp: Bool) -> Version {
  match detail {
    :who => Version { ..self, who: is_sharp }
    :what => Version { ..self, what: is_sharp }
    :place => Version { ..self, place: is_sharp }
    :why => Version { ..self, why: is_sharp }
  }
}
