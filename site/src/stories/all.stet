// Every story, in the order in which they begin. A saved game refers to a story by its position.
import ../rules/story { Story }
import ./dov
import ./marit

pub const stories: List<Story> = [
  marit.the_ring,
  dov.the_shakes,
  dov.unsent,
  marit.small_print,
  dov.the_bottle,
  marit.the_speech,
]
