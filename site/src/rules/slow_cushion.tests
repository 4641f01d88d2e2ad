// A slow, plain model of the cushion, for the tests to share: a chain of very short straight lines.
import ./curve { Curve }
import ./geometry { Point, Polygon }
import ./shot { Shot, Table }

// A point of the curve that a canvas would draw, found without the game's own formula.
pub fn point_on(curve: Curve, t: F64) -> Point {
  middle = curve.start_control.mix(curve.end_control, t)
  early = curve.start.mix(curve.start_control, t).mix(middle, t)
  late = middle.mix(curve.end_control.mix(curve.end, t), t)
  early.mix(late, t)
}

pub fn chain(table: Table, links: Size) -> Polygon {
  Polygon {
    corners: table.outline.curves.flat_map(
      curve => List.filled_by(links, i => point_on(curve, F64(i) / F64(links)))
    ),
  }
}

// The chain itself is up to a tenth of a unit off the curve.
pub fn expect_on_cloth(table: Table, shots: [Shot]) {
  edge = chain(table, 40)
  for leg in shots.flat_map(shot => shot.legs) {
    // The proof of where a rolling ball is takes this for granted.
    expect leg.length > 0.0

    for step in 1..=16 {
      expect edge.depth(leg.ray.at(leg.length * F64(step) / 16.0)) > -0.2
    }
  }
}
