// Tables and links for the tests to share.
import codec
import json
import ../rules/arrangement { Arrangement }
import ../rules/level { Level }
import ../rules/piece { Piece }
import ../rules/samples { low_road, peg_at, placed, shape_with_pegs }
import ../rules/shot { Color }
import ./design { Design }

pub fn low_road_at(peg: Int) -> Design {
  Design { name: "Low Road", original: "First Bend", arrangement: low_road(), bends: peg_at(peg) }
}

pub fn made_from(level: Level, bounces: Int, pieces: [Piece], pegs: [Int]) -> Design {
  bends = shape_with_pegs(level, pegs)
  Design { name: "Mine", original: level.name, arrangement: Arrangement { bounces, pieces }, bends }
}

// It has all the pieces and balls that a table can have, and the widest name.
pub fn fullest() -> Design {
  pieces = List.filled_by(
    4,
    i => placed(:fan(Color.all[i % 2], :spreading(-170, 170)), 220 + 180 * i, 560, 24),
  )
    + List.filled_by(2, i => placed(:pocket(Color.all[i]), 350 + 300 * i, 470, 40))
    + List.filled_by(6, i => placed(:post, 250 + 100 * i, 350, 10))
    + List.filled_by(2, i => placed(:pillar, 70 + 860 * i, 70, 60))
  Design {
    ..low_road_at(135),
    name: "W".repeat(40),
    arrangement: Arrangement { bounces: 3, pieces },
  }
}

// Links that people have sent have to go on opening, so this one is written out.
pub const low_road_code = [
  "eyJuYW1lIjoiTG93IFJvYWQiLCJvcmlnaW5hbCI6IkZpcnN0IEJlbmQiLCJhcnJhbmdlbWVudCI6eyJi",
  "b3VuY2VzIjoxLCJwaWVjZXMiOlt7ImtpbmQiOnsiZmFuIjpbImFtYmVyIix7InNwcmVhZGluZyI6Wy05",
  "NSwtNDVdfV19LCJ4IjozNzAsInkiOjU2MCwic2l6ZSI6N30seyJraW5kIjp7InBvY2tldCI6ImFtYmVy",
  "In0sIngiOjYzMCwieSI6NTYwLCJzaXplIjoyOH1dfSwiYmVuZHMiOlswLDEzNSwwLDAsMF19",
].join("")

// A code that's well formed, whatever is wrong with its table.
pub fn forged(design: Design) -> Text { codec.base64_url(json.encode(design)) }
