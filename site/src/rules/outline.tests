import ./geometry { distance, heading }

fn corner(x: F64, y: F64) -> Node { Node { at: point(x, y), is_corner: true } }

// A box whose top edge is the parabola through (0, 100), (100, top) and (200, 100).
fn arch(top: F64) -> Outline {
  Outline.through([
    corner(0, 100),
    Node { at: point(100, top) },
    corner(200, 100),
    corner(200, 300),
    corner(0, 300),
  ])
}

fn contact_from(outline: Outline, x: F64, y: F64, direction: Point) -> Contact {
  outline.contact(Ray { from: point(x, y), direction }) else panic("the ray left the table")
}

test "the edge between two corners is straight" {
  contact = contact_from(arch(0), 50, 200, point(0.6, 0.8))
  expect contact.travel.is_near(125.0, 1e-9)
  expect distance(contact.tangent, point(-1, 0)) < 1e-12
}

test "one bend between two corners is a parabola" {
  // y = (x - 100)² / 100 is 25 at x = 150, where its slope is 1.
  contact = contact_from(arch(0), 150, 200, point(0, -1))
  expect contact.travel.is_near(175.0, 1e-9)
  expect distance(contact.tangent, heading(45)) < 1e-9
}

test "a ray that cuts across a bulge meets its near side" {
  // y = 200 - (x - 100)² / 100 is 175 at x = 50 and x = 150.
  expect contact_from(arch(200), 10, 175, point(1, 0)).travel.is_near(40.0, 1e-6)
  expect contact_from(arch(200), 180, 175, point(-1, 0)).travel.is_near(30.0, 1e-6)
}

test "a ray can't slip through the joint between two curves" {
  expect contact_from(arch(0), 100, 200, point(0, -1)).travel.is_near(200.0, 1e-9)
}

test "eight nodes on a circle make a round table" (degrees: u16) {
  round = Outline.through(List.filled_by(8, i => Node { at: heading(F64(i) * 45.0) * 100.0 }))
  contact = contact_from(round, 0, 0, heading(F64(degrees)))
  expect contact.travel.is_near(100.0, 0.2)
  expect contact.tangent.dot(heading(F64(degrees))).abs() < 0.01
}
