// Every level, in the order of play.
import ../rules/level { Level }
import ./one_bounce

pub const levels: List<Level> = [
  one_bounce.first_bend,
  one_bounce.off_center,
  one_bounce.the_gate,
  one_bounce.sunbeams,
  one_bounce.the_pillar,
  one_bounce.the_bulge,
  one_bounce.whispering_gallery,
]
