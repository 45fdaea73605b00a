// What the six months came to.
import ./people { crew_pairs }
import ./station { Station }
import ./ties { Standing, Ties }

pub data Tally { helped: Size, exposed: Size, friendships: Size, feuds: Size }

pub fn Tally.new(station: Station) -> Tally {
  Tally {
    helped: station.troubles.count(trouble => trouble.secret.help is not none),
    exposed: station.events.count(
      event => event.happening is :came_back(it) and it.suspects == [:barber]
    ),
    friendships: pairs_who_are(station.ties, :friends),
    feuds: pairs_who_are(station.ties, :broken),
  }
}

pub fn pairs_who_are(ties: Ties, standing: Standing) -> Size {
  crew_pairs().count(((one, other)) => ties.standing(one, other) == standing)
}

pub table Ending | title: Str         | text: Str {
  lucky_ship     | "The lucky ship"   | "They'll say that it was a lucky ship, where things had a way of working out. The agency will study it for years, and never think to ask who cut their hair."
  loudspeaker    | "The loudspeaker"  | "You meant well, and everyone knows it, because everyone knows that it was you. The next crew has asked for a set of clippers."
  good_enough    | "A decent trim"    | "Some things were mended, and some weren't. They'll meet once a year, most of them, and someone will always ask what became of the barber."
  closed_doors   | "Six closed doors" | "Too little reached the people who could have helped. They land with excellent haircuts, and leave in separate cars."
}

pub fn Tally.ending(self) -> Ending {
  if @exposed >= 4 { return :loudspeaker }
  if @helped >= 13 and @friendships > @feuds { return :lucky_ship }
  if @helped >= 7 { :good_enough } else { :closed_doors }
}

expect Tally { helped: 13, exposed: 3, friendships: 5, feuds: 4 }.ending() == :lucky_ship
expect Tally { helped: 18, exposed: 4, friendships: 9, feuds: 0 }.ending() == :loudspeaker
expect Tally { helped: 18, exposed: 0, friendships: 4, feuds: 4 }.ending() == :good_enough
expect Tally { helped: 6, exposed: 0, friendships: 4, feuds: 2 }.ending() == :closed_doors
