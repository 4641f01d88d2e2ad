// Every level, in the order of play.
import ../rules/level { Level }
import ./finale
import ./one_bounce
import ./two_bounces
import ./two_colors

pub const levels: List<Level> = [
  one_bounce.first_bend,
  one_bounce.off_center,
  one_bounce.the_gate,
  one_bounce.sunbeams,
  one_bounce.the_pillar,
  one_bounce.the_bulge,
  one_bounce.whispering_gallery,
  two_bounces.off_the_rail,
  two_bounces.periscope,
  two_bounces.telescope,
  two_colors.crossfire,
  two_colors.looking_glass,
  two_colors.cats_cradle,
  finale.full_circle,
]
