// Every level, in the order of play.
import ../rules/level { Level }
import ./one_bounce

pub const levels: List<Level> = [one_bounce.first_bend]
