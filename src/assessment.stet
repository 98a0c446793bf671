// Measures a drawing against a reference. All of it is worked out from the two shapes, so it can't
// depend on a drawing's size or position.
import json { Json }
import ./shape { Move, Point, Spot, grid, shape_of }

const name_bytes = ascii_set("abcdefghijklmnopqrstuvwxyz0123456789_")

// A landmark or a proportion has only one spelling, so that two that look alike are the same.
pub type Name = Text
  where 1 <= it.size <= 40 and it.bytes.all(byte => name_bytes.has(byte)),
    "must be 1 to 40 lower-case letters, digits or underscores"

pub type Landmarks = Map<Name, Point> where 3 <= it.size <= 200, "must have 3 to 200 landmarks"

pub type Percent = Decimal(2)
pub type Tolerance = Percent where 0 <= it < 100

pub data Span { from: Name, to: Name } where from != to
pub Span is Json

// The length of one span in terms of another, such as a head's width against its height.
pub data Proportion { name: Name, span: Span, against: Span, tolerance: Tolerance }
pub Proportion is Json

// What a drawing is measured against.
pub data Standard { landmarks: Landmarks, proportions: List<Proportion> }

pub type Direction = too_large | too_small
pub Direction is Json

// `error` is how much larger the proportion is than the reference's. `off` is none if that's within
// its tolerance.
pub data Measurement { proportion: Name, error: Percent, off: Direction? }
pub Measurement is Json { writes_null = true }

// How far a landmark lies from the reference's after the fit, as a share of the reference's longer
// side.
pub data Offset { x: Percent, y: Percent }
pub Offset is Json

// `offsets` are in the order of the standard's landmarks, and `overall_error` is the root mean
// square of their lengths.
pub data Assessment {
  overall_error: Percent,
  offsets: List<Offset>,
  measurements: List<Measurement>,
}

pub type Unmeasurable =
  | different_landmarks
  | missing_landmark
  | no_shape
  | empty_span
  | no_resemblance

pub fn assess(standard: Standard, marks: Landmarks) -> Assessment {
  claim if succeeds { covers(result, standard) }
  claim if succeeds {
    every i in 0..standard.proportions.size {
      is_true_error(
        result.measurements[i].error,
        standard.proportions[i],
        standard.landmarks,
        marks,
      )
    }
  }

  points = in_order(standard.landmarks.keys(), marks) else fail Unmeasurable.different_landmarks
  drawn = shape_of(points) else fail Unmeasurable.no_shape
  assess_shape(standard, drawn)
}

// There's an offset for each landmark, and a measurement for each proportion, which is judged by
// that proportion's own tolerance.
spec fn covers(assessment: Assessment, standard: Standard) -> Bool {
  assessment.offsets.size == standard.landmarks.size
    and assessment.measurements.size == standard.proportions.size
    and every i in 0..standard.proportions.size {
      is_verdict_on(assessment.measurements[i], standard.proportions[i])
    }
}

spec fn is_verdict_on(measurement: Measurement, proportion: Proportion) -> Bool {
  (error, tolerance) = (measurement.error, proportion.tolerance)
  measurement.proportion == proportion.name and match measurement.off {
    none => -tolerance <= error <= tolerance
    some(:too_large) => error > tolerance
    some(:too_small) => error < -tolerance
  }
}

// The error is within 0.005 of 100 * (times - 1), where `times` is the drawing's ratio over the
// reference's. That's a square root, so both sides are squared.
spec fn is_true_error(error: Percent, of: Proportion, wanted: Landmarks, drawn: Landmarks) -> Bool {
  as_drawn = square(of.span, drawn) * square(of.against, wanted)
  as_wanted = square(of.span, wanted) * square(of.against, drawn)
  (low, high) = (20_000 + 2 * error.units - 1, 20_000 + 2 * error.units + 1)
  as_wanted > 0
    and (low < 0 or low * low * as_wanted <= 20_000 * 20_000 * as_drawn)
    and (high > 0 and 20_000 * 20_000 * as_drawn <= high * high * as_wanted)
}

spec fn square(span: Span, marks: Landmarks) -> Int {
  from = marks.get(span.from) else return 0
  to = marks.get(span.to) else return 0
  (across, down) = (to.x.units - from.x.units, to.y.units - from.y.units)
  across * across + down * down
}

// Every move can be undone by another, so this also shows that a refused drawing stays refused.
pub proof fn assessment_ignores_size_and_position(
  standard: Standard,
  marks: Landmarks,
  moved: Landmarks,
  move: Move,
) {
  require moved.size == marks.size
  require every name, point in marks { moved.get(name) is some(to) and move.takes(point, to) }
  claim if assess(standard, marks) returns assessment { assess(standard, moved) == assessment }

  names = standard.landmarks.keys()
  if in_order(names, marks) is some(points) {
    if in_order(names, moved) is some(moved_points) {
      shape.shape_ignores_size_and_position(points, moved_points, move)
    }
  }
}

// Returns none unless the marks have exactly these names.
fn in_order(names: [Name], marks: Landmarks) -> List<Point>? {
  claim (result is not none)
    == (marks.size == names.size and every name in names { marks.has(name) })
  claim if result is some(points) {
    points.size == names.size and every i in 0..names.size { marks.get(names[i]) == points[i] }
  }

  if marks.size != names.size { return none }
  var points = List<Point>()
  for name in names { points.push(try marks.get(name)) }
  points
}

fn assess_shape(standard: Standard, drawn: [Spot]) -> Assessment {
  claim if succeeds and drawn.size == standard.landmarks.size { covers(result, standard) }

  names = standard.landmarks.keys()
  wanted = shape_of(standard.landmarks.values()) else fail Unmeasurable.no_shape
  measurements = standard.proportions.map(proportion => measure(proportion, names, wanted, drawn))
  misses = fit(wanted, drawn)
  Assessment {
    overall_error: of_grid((misses.sum(miss => miss.dot(miss)) / misses.size).isqrt()),
    offsets: misses.map(miss => Offset { x: of_grid(miss.x), y: of_grid(miss.y) }),
    measurements,
  }
}

// ## Proportions

// A proportion uses only its own landmarks. Read off the fit, it would be skewed by errors
// elsewhere in the drawing.
fn measure(proportion: Proportion, names: [Name], wanted: [Spot], drawn: [Spot]) -> Measurement {
  claim if succeeds { is_verdict_on(result, proportion) }

  // The two ratios, over a common denominator.
  as_drawn = length(proportion.span, names, drawn) * length(proportion.against, names, wanted)
  as_wanted = length(proportion.span, names, wanted) * length(proportion.against, names, drawn)
  error = percent(as_drawn - as_wanted, as_wanted)
  Measurement { proportion: proportion.name, error, off: judge(error, proportion.tolerance) }
}

fn judge(error: Percent, tolerance: Tolerance) -> Direction? {
  claim (result is none) == (-tolerance <= error <= tolerance)
  claim if result is some(direction) { (direction is :too_large) == (error > 0) }

  if error > tolerance { :too_large } else if error < -tolerance { :too_small } else { none }
}

fn length(span: Span, names: [Name], spots: [Spot]) -> Int {
  from = spots[names.find(span.from) else fail Unmeasurable.missing_landmark]
  to = spots[names.find(span.to) else fail Unmeasurable.missing_landmark]
  if from == to { fail Unmeasurable.empty_span }
  line = Vector { x: to.x - from.x, y: to.y - from.y }
  line.dot(line).isqrt()
}

// ## The fit

data Vector { x: Int, y: Int }

fn Vector.dot(self, other: Vector) -> Int { @x * other.x + @y * other.y }

// Moves and scales the drawing to lie as close as it can to the reference, by least squares, and
// returns how far each landmark still misses.
fn fit(wanted: [Spot], drawn: [Spot]) -> List<Vector> {
  claim if succeeds { result.size == drawn.size }

  (targets, marks) = (centered(wanted), centered(drawn))
  var overlap = 0
  for i, mark in marks { overlap += mark.dot(targets[i]) }

  // The best scale is `overlap / spread`. A negative one would turn the drawing upside down.
  if overlap <= 0 { fail Unmeasurable.no_resemblance }
  spread = marks.sum(mark => mark.dot(mark))
  List.filled_by(marks.size, i => Vector {
    x: scaled(marks[i].x, overlap, spread) - targets[i].x,
    y: scaled(marks[i].y, overlap, spread) - targets[i].y,
  })
}

fn centered(spots: [Spot]) -> List<Vector> {
  center = Vector {
    x: spots.sum(spot => spot.x) / spots.size,
    y: spots.sum(spot => spot.y) / spots.size,
  }

  spots.map(spot => Vector { x: spot.x - center.x, y: spot.y - center.y })
}

fn scaled(value: Int, times: Int, per: Int) -> Int {
  value.mul_div(times, per, :half_up) else panic("the grid keeps every result within an Int")
}

fn percent(part: Int, whole: Int) -> Percent { Percent.units(scaled(part, 10_000, whole)) }
fn of_grid(steps: Int) -> Percent { percent(steps, grid) }
