// Compares `assess` with the textbook formulas, in floats and without the grid, over all that a
// request may hold: up to 200 landmarks and 50 proportions, at any scale, with very short spans.
import random { Rng }
import ./assessment { Landmarks, Name, Percent, Proportion, Span, Standard, Tolerance, assess }
import ./shape { Coordinate, Millionths, Point }

// ## The formulas

data Mark { x: F64, y: F64 }

fn Mark.dot(self, other: Mark) -> F64 { @x * other.x + @y * other.y }

// Each landmark from their mean, as a share of the longer side.
fn normalized(landmarks: Landmarks) -> Map<Name, Mark> {
  points = landmarks.values()
  xs = points.map(point => point.x.units - points[0].x.units).sorted()
  ys = points.map(point => point.y.units - points[0].y.units).sorted()
  count = points.size
  side = F64(max(xs[count - 1] - xs[0], ys[count - 1] - ys[0]))
  mean = Mark { x: F64(xs.sum()) / F64(count), y: F64(ys.sum()) / F64(count) }
  var marks = Map<Name, Mark>()
  for name, point in landmarks {
    marks[name] = Mark {
      x: (F64(point.x.units - points[0].x.units) - mean.x) / side,
      y: (F64(point.y.units - points[0].y.units) - mean.y) / side,
    }
  }

  marks
}

// This is exact. It's the sign of the heights' covariance, worked out from each pair of landmarks.
fn is_inverted(wanted: Landmarks, drawn: Landmarks) -> Bool {
  heights = wanted.map((name, point) => (i128(point.y.units), i128(drawn[name].y.units)))
  heights.sum(one => heights.sum(other => (one.0 - other.0) * (one.1 - other.1))) < 0
}

fn length(marks: Landmarks, span: Span) -> F64 {
  (from, to) = (marks[span.from], marks[span.to])
  F64(to.x.units - from.x.units).hypot(F64(to.y.units - from.y.units))
}

// How many times too large a proportion is.
fn times_of(of: Proportion, wanted: Landmarks, drawn: Landmarks) -> F64 {
  as_drawn = length(drawn, of.span) / length(drawn, of.against)
  as_drawn / (length(wanted, of.span) / length(wanted, of.against))
}

// Rounding to 0.01 is up to 0.005 off, and the grid adds a little.
fn is_near(got: Percent, share: F64) -> Bool { (F64(got) - 100.0 * share).abs() <= 0.006 }

// If two figures' `overlap` is any nearer to 0, the grid's rounding may pick its sign. The defaults
// suit figures of any scale, and a test of simpler ones can allow less.
pub data Leeway { overlap: F64 = 0.0001, max_float_error: F64 = F64.infinity() }

pub fn expect_textbook_assessment(
  standard: Standard,
  marks: Landmarks,
  leeway: Leeway = Leeway {},
) {
  (wanted, drawn) = (normalized(standard.landmarks), normalized(marks))
  overlap = wanted.map((name, target) => target.dot(drawn[name])).sum()
  if overlap < leeway.overlap and is_inverted(standard.landmarks, marks) {
    if overlap <= -leeway.overlap { expect assess(standard, marks) fails :no_resemblance }
    return
  }

  got = assess(standard, marks)
  scale = max(overlap, 0.0) / drawn.values().sum(mark => mark.dot(mark))
  misses = wanted.map((name, target) => Mark {
    x: drawn[name].x * scale - target.x,
    y: drawn[name].y * scale - target.y,
  })

  for i, miss in misses {
    expect is_near(got.offsets[i].x, miss.x) and is_near(got.offsets[i].y, miss.y)
  }

  expect is_near(got.overall_error, (misses.sum(miss => miss.dot(miss)) / F64(misses.size)).sqrt())
  for i, proportion in standard.proportions {
    // The last term is for the rounding of this test's floats.
    times = times_of(proportion, standard.landmarks, marks)
    expect (F64(got.measurements[i].error) - 100.0 * (times - 1.0)).abs()
      <= 0.005 + min(1e-12 * (times + 1.0), leeway.max_float_error)
  }
}

// ## Drawings to try

const reach = 1_000_000_000_000  // the largest coordinate, in millionths

fn in_millionths(points: [(Int, Int)]) -> Landmarks {
  Map.of_pairs(
    List.filled_by(
      points.size,
      i => (
        Name("mark_{i}"),
        Point {
          x: Coordinate(Millionths.units(points[i].0)),
          y: Coordinate(Millionths.units(points[i].1)),
        },
      ),
    )
  )
}

fn near(edit rng: Rng, point: (Int, Int), distance: Int) -> (Int, Int) {
  (
    (point.0 + rng.between(-distance, distance)).clamp(-reach, reach),
    (point.1 + rng.between(-distance, distance)).clamp(-reach, reach),
  )
}

// Some of them are very close to the one before.
fn scatter(edit rng: Rng, count: Int, radius: Int) -> List<(Int, Int)> {
  center = near(edit rng, (0, 0), reach - radius)
  var points: List<(Int, Int)> = [(center.0 - radius, center.1), (center.0 + radius, center.1)]
  while points.size < count {
    point = if rng.chance(0.3) {
      near(edit rng, points[points.size - 1], radius / 10.pow(rng.between(1, 6)))
    } else {
      near(edit rng, center, radius)
    }

    points.push(point)
  }

  points
}

fn any_span(edit rng: Rng, count: Int) -> Span {
  from = rng.below(count)
  apart = if rng.chance(0.5) { 1 } else { 1 + rng.below(count - 1) }
  Span { from: "mark_{from}", to: "mark_{(from + apart) % count}" }
}

test "any assessment is as near to the textbook's as README.md says" (seed: u64, is_copy: Bool) {
  var rng = random.new(seed)
  count = rng.choice([3, 200, rng.between(4, 12), rng.between(13, 199)]) else never
  radius = 10.pow(rng.between(1, 12))
  points = scatter(edit rng, count, radius)
  reference = in_millionths(points)
  wobble = radius / 10.pow(rng.between(1, 6))
  drawing = if is_copy {
    points.map(point => near(edit rng, point, wobble))
  } else {
    scatter(edit rng, count, 10.pow(rng.between(1, 12)))
  }

  var in_any_order = in_millionths(drawing).map((name, point) => (name, point))
  rng.shuffle(edit in_any_order)
  marks: Landmarks = Map.of_pairs(in_any_order)
  var proportions = List.filled_by(50, i => Proportion {
    name: "ratio_{i}",
    span: any_span(edit rng, count),
    against: any_span(edit rng, count),
    tolerance: Tolerance(Percent.units(rng.below(10_000))),
  })

  // A span with no length is refused, as the next test shows.
  for figure in [reference, marks] {
    proportions.retain(it => min(length(figure, it.span), length(figure, it.against)) > 0.0)
  }

  expect_textbook_assessment(Standard { landmarks: reference, proportions }, marks)
}

// The figure is 100 high, and its one span is measured against that.
fn error_in_span(wanted_millionths: Int, drawn_millionths: Int) -> Percent {
  proportion = Proportion {
    name: "detail",
    span: Span { from: "mark_0", to: "mark_2" },
    against: Span { from: "mark_0", to: "mark_1" },
    tolerance: 3,
  }

  reference = in_millionths([(0, 0), (0, 100_000_000), (wanted_millionths, 0)])
  drawing = in_millionths([(0, 0), (0, 100_000_000), (drawn_millionths, 0)])
  standard = Standard { landmarks: reference, proportions: [proportion] }
  assess(standard, drawing).measurements[0].error
}

test "an error is exact, however short its span is" {
  expect error_in_span(1_000_009, 4_726_453) == 372.64
  expect error_in_span(1_009, 1_049) == 3.96
  expect error_in_span(10, 19) == 90
  expect error_in_span(10, 9) == -10
  expect error_in_span(10, 0) fails :empty_span
}
