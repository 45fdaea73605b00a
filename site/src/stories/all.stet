// Every story, in the order in which they begin. A saved game refers to a story by its position.
import ../rules/story { Story }
import ./dov
import ./kit
import ./marit
import ./noor
import ./tavi
import ./yuna

pub const stories: List<Story> = [
  marit.the_ring,
  dov.the_shakes,
  yuna.the_helmet,
  tavi.the_stowaway,
  noor.the_cardigan,
  kit.the_knocking,
  dov.unsent,
  marit.small_print,
  yuna.after_rain,
  tavi.short_rations,
  kit.night_watch,
  noor.the_examiners,
  dov.the_bottle,
  yuna.second_opinion,
  marit.the_speech,
  kit.mail_call,
  tavi.two_left_feet,
  noor.the_lullaby,
]
