// How well each pair of people get on. A crew member's tie with the barber is their trust, which
// decides how much they say in the chair.
import ./people { Crew, Person, crew }

pub const max_warmth = 6

pub type Warmth = Int where 0 <= it <= max_warmth

const usual_warmth: Warmth = 3

pub table Standing | label: Str {
  broken           | "not speaking"
  civil            | "civil"
  friends          | "friends"
}

pub table standing_at(warmth: Warmth) -> Standing {
  0..=1 => :broken
  2..=3 => :civil
  else  => :friends
}

pub table Mood | meaning: Str {
  silent       | "tells you nothing"
  guarded      | "confides, but won't say why"
  open         | "tells you the whole story"
  chatty       | "tells you other people's stories too"
}

pub table mood_at(trust: Warmth) -> Mood {
  0     => :silent
  1..=2 => :guarded
  3..=4 => :open
  else  => :chatty
}

// The warmth that each suspect loses with a secret's owner. Among three or more, the owner can't
// hold it against anyone.
pub table blame_among(suspect_count: Int) -> Warmth {
  1    => 4
  2    => 2
  else => 0
}

pub type Ties { warmth: Map<(Person, Person), Warmth> = Map() }

// A pair has one entry, whichever way round it's named.
fn pair(one: Person, other: Person) -> (Person, Person) {
  if Int(one) <= Int(other) { (one, other) } else { (other, one) }
}

pub fn Ties.at_launch() -> Ties {
  var ties = Ties {}
  ties.shift(:marit, :yuna, 2)
  ties.shift(:tavi, :kit, 2)
  ties.shift(:dov, :tavi, 1)
  ties.shift(:noor, :kit, 1)
  ties.shift(:marit, :dov, -2)
  ties.shift(:yuna, :noor, -2)
  ties
}

pub fn Ties.between(self, one: Person, other: Person) -> Warmth {
  @warmth.get(pair(one, other)) else usual_warmth
}

pub fn Ties.standing(self, one: Crew, other: Crew) -> Standing { standing_at(@between(one, other)) }
pub fn Ties.trust(self, member: Crew) -> Warmth { @between(member, :barber) }
pub fn Ties.mood(self, member: Crew) -> Mood { mood_at(@trust(member)) }

// Whether a feud in the earlier ties has ended.
pub fn Ties.has_made_up(self, earlier: Ties, one: Crew, other: Crew) -> Bool {
  earlier.standing(one, other) == :broken and @standing(one, other) != :broken
}

// Between two who are equally warm, the crew list decides.
pub spec fn Ties.puts_first(self, member: Crew, one: Crew, other: Crew) -> Bool {
  @between(member, one) > @between(member, other)
    or (@between(member, one) == @between(member, other) and Int(one) <= Int(other))
}

// The colleagues with whom a crew member has this standing, warmest first.
pub fn Ties.colleagues(self, member: Crew, standing: Standing) -> List<Crew> {
  claim every other: Crew {
    result.has(other) == (other != member and @standing(member, other) == standing)
  }

  claim every later in 0..result.size {
    every earlier in 0..later { @puts_first(member, result[earlier], result[later]) }
  }

  crew
    .filter(other => other != member and @standing(member, other) == standing)
    .sorted_by(other => max_warmth - @between(member, other))
}

pub fn Ties.shift(edit self, one: Person, other: Person, change: i8) {
  claim every a: Person {
    every b: Person {
      @between(a, b)
        == if (a == one and b == other) or (a == other and b == one) {
          min(max(old @between(a, b) + change, 0), max_warmth)
        } else {
          old @between(a, b)
        }
    }
  }

  @warmth[pair(one, other)] = (@between(one, other) + change).clamp(0, max_warmth)
}

// A secret's owner cools toward the people whom they suspect.
pub fn Ties.blame(edit self, owner: Crew, suspects: [Person]) {
  claim every person: Person {
    if suspects.has(person) {
      @between(owner, person) == max(old @between(owner, person) - blame_among(suspects.size), 0)
    }
  }

  // No other tie pays for it.
  claim every a: Person {
    every b: Person {
      (a == owner and suspects.has(b))
        or (b == owner and suspects.has(a))
        or @between(a, b) == old @between(a, b)
    }
  }

  for person in Person.all {
    if suspects.has(person) { @shift(owner, person, -i8(blame_among(suspects.size))) }
  }
}

// How much an owner has cooled toward each of these people.
pub fn Ties.losses_since(
  self,
  earlier: Ties,
  owner: Crew,
  people: [Person],
) -> Map<Person, Warmth> {
  Map.of(people, it => (it, Warmth(earlier.between(owner, it) - @between(owner, it))))
}

pub data Shift { one: Person, other: Crew, before: Warmth, after: Warmth }

// Every tie that differs from how it was earlier. The barber, if involved, is `one`.
pub fn Ties.shifts_since(self, earlier: Ties) -> List<Shift> {
  var shifts = List<Shift>()
  for one in Person.all {
    for other in crew {
      (before, after) = (earlier.between(one, other), @between(one, other))
      if Int(one) < Int(other) and before != after {
        shifts.push(Shift { one, other, before, after })
      }
    }
  }

  shifts
}
