// The seven people aboard. The player is the barber.
import json { Json }

pub table Person | label: Str | job: Str {
  barber         | "You"      | "Barber"
  marit          | "Marit"    | "Commander"
  dov            | "Dov"      | "Engineer"
  yuna           | "Yuna"     | "Doctor"
  tavi           | "Tavi"     | "Cook"
  noor           | "Noor"     | "Botanist"
  kit            | "Kit"      | "Radio officer"
}

pub Person is Json

pub type Crew = Person where it != :barber

pub const crew: List<Crew> = [:marit, :dov, :yuna, :tavi, :noor, :kit]

// Each of the fifteen pairs of colleagues, once.
pub fn crew_pairs() -> List<(Crew, Crew)> {
  var pairs = List<(Crew, Crew)>()
  for at, one in crew {
    for other in crew[at + 1..] { pairs.push((one, other)) }
  }

  pairs
}
