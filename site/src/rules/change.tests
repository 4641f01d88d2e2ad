import ../levels/catalog { levels }
import ../levels/one_bounce { first_bend, sunbeams, the_bulge }
import ./geometry { Point, distance, heading, point }
import ./level { Level }
import ./samples { low_road, placed, solved, square }

fn changed(change: Change) -> Arrangement { change.applied_to(low_road(), Board(first_bend)) }

test "each change does just what it says" {
  [fan, pocket] = low_road().pieces else panic("it has two pieces")
  expect changed(:shift(1, 5, -9)).pieces == [fan, Piece { ..pocket, x: 635, y: 551 }]
  expect changed(:set(0, :y, 500)).pieces == [Piece { ..fan, y: 500 }, pocket]
  expect changed(:set(1, :size, 30)).pieces == [fan, Piece { ..pocket, size: 30 }]
  expect changed(:set(0, :first, -66)).pieces[0].kind == :fan(:amber, :spreading(-66, -45))
  expect changed(:set(0, :last, -62)).pieces[0].kind == :fan(:amber, :spreading(-95, -62))
  expect changed(:recolor(0, :blue)).pieces[0].kind == :fan(:blue, :spreading(-95, -45))
  expect changed(:recolor(1, :blue)).pieces == [fan, Piece { ..pocket, kind: :pocket(:blue) }]
  expect changed(:remove(1)).pieces == [fan]
  expect changed(:bounces(3)) == Arrangement { ..low_road(), bounces: 3 }
}

test "turning any kind of fan turns each of its shots by as much" {
  level = each(first_bend, sunbeams, the_bulge)
  before = Arrangement.of(level)
  aim = before.pieces[0].get(:aim) else panic("a fan has an aim")
  after = Change.set(0, :aim, i32(aim + 4)).applied_to(before, Board(level))
  expect after.pieces[0].get(:aim) == aim + 4 and after.refusal(level, level.unbent()) is none
  for i, ball in after.put_on(level).balls() {
    (was, now) = (level.balls()[i].ray.direction, ball.ray.direction)
    expect distance(point(was.dot(now), was.cross(now)), heading(4)) < 1e-9
  }
}

fn cues_when_aimed(level: Level, aim: i32) -> List<Point> {
  turned = Change.set(0, :aim, aim).applied_to(Arrangement.of(level), Board(level))
  turned.put_on(level).balls().map(ball => ball.ray.from)
}

test "turning a parallel fan leaves its cues where they are" {
  cues = cues_when_aimed(sunbeams, 10)
  expect cues == sunbeams.balls().map(ball => ball.ray.from)
  expect cues.first() == point(140, 112) and cues.last() == point(140, 588)
}

test "turning a converging fan swings its cues round the point that it aims at" {
  ends = [0, 9].map(i => cues_when_aimed(the_bulge, 4)[i])
  expect ends.map(cue => "{cue.x.to_fixed(1)}, {cue.y.to_fixed(1)}")
    == ["567.3, 577.5", "601.5, 89.5"]
}

test "a turn that's too large to hold is refused" {
  expect changed(:set(0, :aim, each(i32.min_value(), i32.max_value()))) fails Refusal.too_large
}

test "a new piece goes where it's allowed, on every level" {
  set_time_limit(120s)
  board = solved(levels[each(0..levels.size)])
  var arrangement = Arrangement.of(board.level)
  for kind in [new_fan(:blue), :post, :post, :pillar] {
    arrangement = Change.add(kind).applied_to(arrangement, board)
    expect arrangement.pieces.last()?.kind == kind
    expect arrangement.refusal(board.level, board.bends) is none
  }
}

test "a new piece is refused if it's one too many, or has nowhere to go" {
  expect changed(:add(:pocket(:amber))) fails Refusal.too_many(:pocket(:amber))

  var tiny = square()
  for edit knot in tiny.knots { knot.home = knot.home * 0.1 }
  only_a_cue = Arrangement { bounces: 1, pieces: [placed(new_fan(:amber), 20, 20, 7)] }
  board = Board(only_a_cue.put_on(tiny))
  expect Change.add(:post).applied_to(only_a_cue, board) fails Refusal.no_space(:post)
}
