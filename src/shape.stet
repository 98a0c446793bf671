// A drawing's shape is what's left of it once its size and position are taken away.
//
// Everything here is exact integer arithmetic. With floats, a drawing on the edge of a tolerance
// could pass at one size and fail at another.
import json { Json }

// In any unit. A number with more places is refused, since rounding it would change the shape.
pub type Millionths = Decimal(6)
pub type Coordinate = Millionths where -1_000_000 <= it <= 1_000_000

pub data Point { x: Coordinate, y: Coordinate }
pub Point is Json

// A shape is laid on a square grid of this many steps. It touches the two axes, and its longer side
// spans the grid.
pub const grid = 10_000_000

pub type Step = Int where 0 <= it <= grid
pub data Spot { x: Step, y: Step }

// The smallest upright box around some points, in millionths.
data Frame { left: Int, right: Int, top: Int, bottom: Int }

fn frame_of(points: [Point]) -> Frame {
  require not points.is_empty()
  claim every point in points {
    result.left <= point.x.units <= result.right and result.top <= point.y.units <= result.bottom
  }

  claim any point in points { point.x.units == result.left }
  claim any point in points { point.x.units == result.right }
  claim any point in points { point.y.units == result.top }
  claim any point in points { point.y.units == result.bottom }

  (xs, ys) = (points.map(point => point.x.units), points.map(point => point.y.units))
  Frame {
    left: xs.min() else never,
    right: xs.max() else never,
    top: ys.min() else never,
    bottom: ys.max() else never,
  }
}

fn Frame.extent(self) -> Int { max(@right - @left, @bottom - @top) }

fn Frame.spot(self, point: Point) -> Spot {
  Spot { x: on_grid(point.x.units - @left, @extent()), y: on_grid(point.y.units - @top, @extent()) }
}

fn on_grid(distance: Int, extent: Int) -> Step {
  require 0 <= distance <= extent, extent > 0

  Step(Int(i128(distance) * grid / extent))
}

// Returns none if the points are all in one place, and so have no shape.
pub fn shape_of(points: [Point]) -> List<Spot>? {
  if points.is_empty() { return none }
  frame = frame_of(points)
  if frame.extent() == 0 { return none }
  points.map(point => frame.spot(point))
}

// Whether the drawn heights run against the wanted ones: measured from each figure's mean, their
// products add up to less than 0. This isn't read off the grid, whose rounding would break a tie.
pub fn is_inverted(wanted: [Point], drawn: [Point]) -> Bool {
  require drawn.size == wanted.size
  claim result == (agreement(wanted, drawn) < 0)

  // Each wanted height is taken `size` times, so that it's whole. Those add up to 0, so the drawn
  // ones may as well be measured from the first.
  total = wanted.sum(point => point.y.units)
  var products: i128 = 0
  for i, point in wanted {
    invariant products == range_list(0, i).sum(at => product(wanted, drawn, at))

    products += i128(wanted.size * point.y.units - total) * (drawn[i].y.units - drawn[0].y.units)
  }

  products < 0
}

spec fn agreement(wanted: [Point], drawn: [Point]) -> Int {
  range_list(0, wanted.size).sum(at => product(wanted, drawn, at))
}

spec fn product(wanted: [Point], drawn: [Point], at: Int) -> Int {
  if not 0 <= at < min(wanted.size, drawn.size) { return 0 }
  (wanted.size * wanted[at].y.units - wanted.sum(point => point.y.units))
    * (drawn[at].y.units - drawn[0].y.units)
}

// Enlarging by `times / per`, which may also shrink, and then moving by `(dx / per, dy / per)`
// millionths.
pub data Move { times: Int, per: Int, dx: Shift, dy: Shift } where times > 0 and per > 0

// This is more than any move between two coordinates can need.
pub type Shift = i128 where -(1 << 110) <= it <= 1 << 110

pub fn Move.takes(self, from: Point, to: Point) -> Bool {
  i128(to.x.units) * @per == i128(from.x.units) * @times + @dx
    and i128(to.y.units) * @per == i128(from.y.units) * @times + @dy
}

pub spec fn Move.takes_all(self, points: [Point], moved: [Point]) -> Bool {
  moved.size == points.size and every i in 0..points.size { @takes(points[i], moved[i]) }
}

// If any move takes two points to two others, this one does.
pub fn move_between(from: [Point; 2], to: [Point; 2]) -> Move {
  (times, per) = (max(walk(to[0], to[1]), 1), max(walk(from[0], from[1]), 1))
  Move {
    times,
    per,
    dx: i128(to[0].x.units) * per - i128(from[0].x.units) * times,
    dy: i128(to[0].y.units) * per - i128(from[0].y.units) * times,
  }
}

// The distance along the axes, which unlike the straight one is a whole number.
fn walk(from: Point, to: Point) -> Int {
  (to.x.units - from.x.units).abs() + (to.y.units - from.y.units).abs()
}

pub proof fn two_points_settle_a_move(
  from: [Point; 2],
  to: [Point; 2],
  move: Move,
  point: Point,
  moved: Point,
) {
  require move.takes(from[0], to[0]), move.takes(from[1], to[1]), move.takes(point, moved)
  require from[0] != from[1] or point == from[0]
  claim move_between(from, to).takes(point, moved)

  if from[0] != from[1] {
    (was, now) = (walk(from[0], from[1]), walk(to[0], to[1]))
    prove was > 0 and now > 0
    same_ratio(point.x.units - from[0].x.units, was, moved.x.units - to[0].x.units, now, move)
    same_ratio(point.y.units - from[0].y.units, was, moved.y.units - to[0].y.units, now, move)
  }
}

proof fn same_ratio(part: Int, whole: Int, new_part: Int, new_whole: Int, move: Move) {
  require new_part * move.per == part * move.times, new_whole * move.per == whole * move.times
  claim new_part * whole == part * new_whole
}

pub proof fn shape_ignores_size_and_position(points: [Point], moved: [Point], move: Move) {
  require move.takes_all(points, moved)
  claim shape_of(moved) == shape_of(points)

  if not points.is_empty() {
    frame_follows(points, moved, move)
    (was, now) = (frame_of(points), frame_of(moved))
    prove now.extent() * move.per == was.extent() * move.times
    if was.extent() > 0 {
      prove every i in 0..points.size { now.spot(moved[i]) == was.spot(points[i]) } by {
        same_share(
          points[i].x.units - was.left,
          was.extent(),
          moved[i].x.units - now.left,
          now.extent(),
          move,
        )
        same_share(
          points[i].y.units - was.top,
          was.extent(),
          moved[i].y.units - now.top,
          now.extent(),
          move,
        )
      }
    }
  }
}

pub proof fn inversion_ignores_size_and_position(
  wanted: [Point],
  points: [Point],
  moved: [Point],
  move: Move,
) {
  require move.takes_all(points, moved)
  claim (agreement(wanted, moved) < 0) == (agreement(wanted, points) < 0)

  // A move multiplies each product by `times / per`, and so does the same to their sum.
  sum_scaled(
    range_list(0, wanted.size),
    move.times,
    at => product(wanted, points, at),
    at => move.per * product(wanted, moved, at),
  )
}

// The frame moves and grows with the points.
proof fn frame_follows(points: [Point], moved: [Point], move: Move) {
  require not points.is_empty(), move.takes_all(points, moved)
  claim frame_of(moved).left * move.per == frame_of(points).left * move.times + move.dx
  claim frame_of(moved).right * move.per == frame_of(points).right * move.times + move.dx
  claim frame_of(moved).top * move.per == frame_of(points).top * move.times + move.dy
  claim frame_of(moved).bottom * move.per == frame_of(points).bottom * move.times + move.dy
}

// A part and its whole that grow alike round to the same step of the grid.
proof fn same_share(part: Int, whole: Int, new_part: Int, new_whole: Int, move: Move) {
  require part >= 0, whole > 0
  require new_part * move.per == part * move.times, new_whole * move.per == whole * move.times
  claim new_whole > 0 and new_part * grid / new_whole == part * grid / whole

  // The bounds that define the old step still hold once both sides are multiplied by `move.times`.
  step = part * grid / whole
  prove step * new_whole * move.per
    <= new_part * grid * move.per
    < (step + 1) * new_whole * move.per
}
