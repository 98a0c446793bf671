// Measures a drawing against a reference. The fit is worked out from the two shapes, and each
// proportion from its own landmarks, so neither depends on a drawing's size or position.
import json { Json }
import ./ratios { Ratio }
import ./shape { Move, Point, Spot, grid, shape_of }

const name_bytes = ascii_set("abcdefghijklmnopqrstuvwxyz0123456789_")

// A landmark or a proportion has only one spelling, so that two that look alike are the same.
pub type Name = Text
  where 1 <= it.size <= 40 and it.bytes.all(byte => name_bytes.has(byte)),
    "must be 1 to 40 lower-case letters, digits or underscores"

pub type Landmarks = Map<Name, Point> where 3 <= it.size <= 200, "must have 3 to 200 landmarks"

pub type Percent = Decimal(2)
pub type Tolerance = Percent where 0 <= it < 100

pub data Span { from: Name, to: Name } where from != to
pub Span is Json

// The length of one span in terms of another, such as a head's width against its height.
pub data Proportion { name: Name, span: Span, against: Span, tolerance: Tolerance }
pub Proportion is Json

// What a drawing is measured against.
pub data Standard { landmarks: Landmarks, proportions: List<Proportion> }

pub type Direction = too_large | too_small
pub Direction is Json

// `error` is how much larger the proportion is than the reference's. `off` is none if that's within
// its tolerance.
pub data Measurement { proportion: Name, error: Percent, off: Direction? }
pub Measurement is Json { writes_null = true }

// How far a landmark lies from the reference's after the fit, as a share of the reference's longer
// side.
pub data Offset { x: Percent, y: Percent }
pub Offset is Json

// `offsets` are in the order of the standard's landmarks, and `overall_error` is the root mean
// square of their lengths.
pub data Assessment {
  overall_error: Percent,
  offsets: List<Offset>,
  measurements: List<Measurement>,
}

pub type Unmeasurable =
  | different_landmarks
  | missing_landmark
  | no_shape
  | empty_span
  | error_too_large
  | no_resemblance

pub fn assess(standard: Standard, marks: Landmarks) -> Assessment {
  claim if succeeds { covers(result, standard) }
  claim if succeeds {
    every i, of in standard.proportions {
      is_true_error(result.measurements[i].error, of, standard.landmarks, marks)
    }
  }

  points = in_order(standard.landmarks.keys(), marks) else fail Unmeasurable.different_landmarks
  drawn = shape_of(points) else fail Unmeasurable.no_shape
  is_inverted = shape.is_inverted(standard.landmarks.values(), points)
  assess_shape(standard, drawn, is_inverted, errors_of(standard, marks))
}

// There's an offset for each landmark, and a measurement for each proportion, which is judged by
// that proportion's own tolerance.
spec fn covers(assessment: Assessment, standard: Standard) -> Bool {
  assessment.offsets.size == standard.landmarks.size
    and assessment.measurements.size == standard.proportions.size
    and every i in 0..standard.proportions.size {
      is_verdict_on(assessment.measurements[i], standard.proportions[i])
    }
}

spec fn is_verdict_on(measurement: Measurement, proportion: Proportion) -> Bool {
  (error, tolerance) = (measurement.error, proportion.tolerance)
  measurement.proportion == proportion.name and match measurement.off {
    none => -tolerance <= error <= tolerance
    some(:too_large) => error > tolerance
    some(:too_small) => error < -tolerance
  }
}

// The error is within 0.005 of the exact one, which only the proportion's own landmarks decide.
spec fn is_true_error(error: Percent, of: Proportion, wanted: Landmarks, drawn: Landmarks) -> Bool {
  ratios.is_near(error.units, crossed(of, drawn, wanted), crossed(of, wanted, drawn))
}

// The square of a span's length, or 0 if one of its ends is missing.
spec fn square(span: Span, marks: Landmarks) -> Int {
  from = marks.get(span.from) else return 0
  to = marks.get(span.to) else return 0
  (across, down) = (to.x.units - from.x.units, to.y.units - from.y.units)
  across * across + down * down
}

// Nothing calls this. It isn't a lemma, which would have to show that big's arithmetic returns.
// Every move can be undone by another, so this also shows that a refused drawing stays refused.
pub fn assessment_ignores_size_and_position(
  standard: Standard,
  marks: Landmarks,
  moved: Landmarks,
  move: Move,
) -> Bool {
  require moved.size == marks.size
  require marks.all((name, point) => moved.get(name) is some(to) and move.takes(point, to))
  claim result

  prove every of in standard.proportions {
    if exact_quotient(of, standard.landmarks, marks) is some(exact) {
      exact_quotient(of, standard.landmarks, moved) == exact
    }
  } by {
    quotient_ignores_size_and_position(of, standard.landmarks, marks, moved, move)
  }

  names = standard.landmarks.keys()
  if in_order(names, marks) is some(points) {
    if in_order(names, moved) is some(moved_points) {
      proof shape.shape_ignores_size_and_position(points, moved_points, move)
      proof shape.inversion_ignores_size_and_position(
        standard.landmarks.values(),
        points,
        moved_points,
        move,
      )
    }
  }

  errors = errors_of(standard, marks) catch _ { return true }
  moved_errors = errors_of(standard, moved) catch _ { return false }
  prove errors == moved_errors
  first = assess(standard, marks) catch _ { return true }
  second = assess(standard, moved) catch _ { return false }
  second == first
}

// Returns none unless the marks have exactly these names.
fn in_order(names: [Name], marks: Landmarks) -> List<Point>? {
  claim (result is not none)
    == (marks.size == names.size and every name in names { marks.has(name) })
  claim if result is some(points) {
    points.size == names.size and every i in 0..names.size { marks.get(names[i]) == points[i] }
  }

  if marks.size != names.size { return none }
  var points = List<Point>()
  for name in names { points.push(try marks.get(name)) }
  points
}

// `errors` has one for each of the standard's proportions.
fn assess_shape(
  standard: Standard,
  drawn: [Spot],
  is_inverted: Bool,
  errors: [Percent],
) -> Assessment {
  require errors.size == standard.proportions.size
  claim if succeeds and drawn.size == standard.landmarks.size { covers(result, standard) }
  claim if succeeds {
    every i, error in errors { result.measurements[i].error == error }
  }

  wanted = shape_of(standard.landmarks.values()) else fail Unmeasurable.no_shape
  misses = fit(wanted, drawn, is_inverted)
  Assessment {
    overall_error: of_grid((misses.sum(miss => miss.dot(miss)) / misses.size).isqrt()),
    offsets: misses.map(miss => Offset { x: of_grid(miss.x), y: of_grid(miss.y) }),
    measurements: List.filled_by(errors.size, i => measurement(standard.proportions[i], errors[i])),
  }
}

// ## Proportions

fn measurement(proportion: Proportion, error: Percent) -> Measurement {
  Measurement { proportion: proportion.name, error, off: judge(error, proportion.tolerance) }
}

fn errors_of(standard: Standard, marks: Landmarks) -> List<Percent> {
  claim succeeds == every of in standard.proportions {
    exact_quotient(of, standard.landmarks, marks) is not none
  }

  claim if succeeds {
    result.size == standard.proportions.size and every i, of in standard.proportions {
      exact_quotient(of, standard.landmarks, marks) is some(exact)
        and result[i].units == ratios.error(exact)
        and is_true_error(result[i], of, standard.landmarks, marks)
    }
  }

  standard.proportions.map(of => error_in(of, standard.landmarks, marks))
}

// A proportion uses only its own landmarks. Read off the fit, it would be skewed by errors
// elsewhere in the drawing.
fn error_in(of: Proportion, wanted: Landmarks, drawn: Landmarks) -> Percent {
  claim succeeds == (exact_quotient(of, wanted, drawn) is not none)
  claim if succeeds {
    exact_quotient(of, wanted, drawn) is some(exact) and result.units == ratios.error(exact)
  }

  claim if succeeds { is_true_error(result, of, wanted, drawn) }

  quotient =
    ratios.divide(ratio_in(of, drawn), ratio_in(of, wanted)) else fail Unmeasurable.error_too_large
  proof ratios.error_is_near(crossed(of, drawn, wanted), crossed(of, wanted, drawn))
  Percent.units(ratios.error(quotient))
}

fn judge(error: Percent, tolerance: Tolerance) -> Direction? {
  claim (result is none) == (-tolerance <= error <= tolerance)
  claim if result is some(direction) { (direction is :too_large) == (error > 0) }

  if error > tolerance { :too_large } else if error < -tolerance { :too_small } else { none }
}

fn ratio_in(of: Proportion, marks: Landmarks) -> Ratio {
  Ratio { span: squared_length(of.span, marks), against: squared_length(of.against, marks) }
}

fn squared_length(span: Span, marks: Landmarks) -> i128 {
  claim succeeds == (square(span, marks) > 0)
  claim if succeeds { result == square(span, marks) }

  from = marks.get(span.from) else fail Unmeasurable.missing_landmark
  to = marks.get(span.to) else fail Unmeasurable.missing_landmark
  if from == to { fail Unmeasurable.empty_span }
  (across, down) = (i128(to.x.units - from.x.units), i128(to.y.units - from.y.units))
  prove square(span, marks) == across * across + down * down
  across * across + down * down
}

// The square of the proportion in one figure, over a denominator that it shares with the other's.
spec fn crossed(of: Proportion, one: Landmarks, other: Landmarks) -> Int {
  square(of.span, one) * square(of.against, other)
}

// An error is worked out from this alone. It's none if the proportion can't be measured.
spec fn exact_quotient(of: Proportion, wanted: Landmarks, drawn: Landmarks) -> Int? {
  is_measurable = square(of.span, drawn) > 0
    and square(of.against, drawn) > 0
    and square(of.span, wanted) > 0
    and square(of.against, wanted) > 0
  exact = ratios.quotient(crossed(of, drawn, wanted), crossed(of, wanted, drawn))
  if is_measurable and 0 <= exact <= i128.max_value() { exact } else { none }
}

proof fn quotient_ignores_size_and_position(
  of: Proportion,
  wanted: Landmarks,
  marks: Landmarks,
  moved: Landmarks,
  move: Move,
) {
  require every name, point in marks { moved.get(name) is some(to) and move.takes(point, to) }
  claim if exact_quotient(of, wanted, marks) is some(exact) {
    exact_quotient(of, wanted, moved) == exact
  }

  if exact_quotient(of, wanted, marks) is not none {
    square_grows(of.span, marks, moved, move)
    square_grows(of.against, marks, moved, move)
    ratios.same_quotient(
      crossed(of, marks, wanted),
      crossed(of, wanted, marks),
      crossed(of, moved, wanted),
      crossed(of, wanted, moved),
      move.times * move.times,
      move.per * move.per,
    )
  }
}

proof fn square_grows(span: Span, marks: Landmarks, moved: Landmarks, move: Move) {
  require every name, point in marks { moved.get(name) is some(to) and move.takes(point, to) }
  require square(span, marks) > 0
  claim square(span, moved) * move.per * move.per == square(span, marks) * move.times * move.times
  claim square(span, moved) > 0
}

// ## The fit

data Vector { x: Int, y: Int }

fn Vector.dot(self, other: Vector) -> Int { @x * other.x + @y * other.y }

// Moves and scales the drawing to lie as close as it can to the reference, by least squares, and
// returns how far each landmark still misses.
fn fit(wanted: [Spot], drawn: [Spot], is_inverted: Bool) -> List<Vector> {
  claim if succeeds { result.size == drawn.size }

  (targets, marks) = (centered(wanted), centered(drawn))
  var overlap = 0
  for i, mark in marks { overlap += mark.dot(targets[i]) }

  // The best scale is `overlap / spread`. A negative one would give the drawing a half turn, so one
  // that isn't upside down is shrunk to a point instead.
  if overlap <= 0 {
    if is_inverted { fail Unmeasurable.no_resemblance }
    overlap = 0
  }

  spread = marks.sum(mark => mark.dot(mark))
  List.filled_by(marks.size, i => Vector {
    x: scaled(marks[i].x, overlap, spread) - targets[i].x,
    y: scaled(marks[i].y, overlap, spread) - targets[i].y,
  })
}

fn centered(spots: [Spot]) -> List<Vector> {
  center = Vector {
    x: spots.sum(spot => spot.x) / spots.size,
    y: spots.sum(spot => spot.y) / spots.size,
  }

  spots.map(spot => Vector { x: spot.x - center.x, y: spot.y - center.y })
}

fn scaled(value: Int, times: Int, per: Int) -> Int {
  value.mul_div(times, per, :half_up) else panic("the grid keeps every result within an Int")
}

fn of_grid(steps: Int) -> Percent { Percent.units(scaled(steps, 10_000, grid)) }
