import ./figures { landmarks }
import ./shape { Coordinate }
import ./textbook { Leeway, expect_textbook_assessment }

// A head with no nose. The reference's is 70 wide and 100 high.
fn oval(half_width: Coordinate) -> Landmarks {
  landmarks([
    ("crown", 0, 0),
    ("chin", 0, 100),
    ("left", -half_width, 50),
    ("right", half_width, 50),
  ])
}

fn standard_of(take landmarks: Landmarks) -> Standard {
  span = Span { from: "left", to: "right" }
  against = Span { from: "crown", to: "chin" }
  Standard {
    landmarks,
    proportions: [Proportion { name: "head_width", span, against, tolerance: 3 }],
  }
}

fn measured(half_width: Coordinate) -> (Percent, Direction?) {
  measurement = assess(standard_of(oval(35)), oval(half_width)).measurements[0]
  (measurement.error, measurement.off)
}

test "a proportion's error is a percentage of the reference's" {
  expect measured(35) == (0, none)
  expect measured(38.5) == (10, :too_large)
  expect measured(28) == (-20, :too_small)
}

test "an error that equals the tolerance is within it" {
  expect measured(36.05) == (3, none) and measured(36.0535) == (3.01, :too_large)
  expect measured(33.95) == (-3, none) and measured(33.9465) == (-3.01, :too_small)
}

// The figure is 1,700 mm high, and the span is a detail of it.
fn detail(width: Coordinate) -> Landmarks {
  landmarks([
    ("crown", 0, 0),
    ("chin", 0, 1_700),
    ("left", 10.3, 200),
    ("right", Coordinate(10.3 + width), 200),
  ])
}

test "a short span is judged as exactly as a long one" {
  on_the_edge = assess(standard_of(detail(1)), detail(1.03)).measurements[0]
  expect (on_the_edge.error, on_the_edge.off) == (3, none)
  expect assess(standard_of(detail(0.00017)), detail(0.000323)).measurements[0].error == 90
}

test "an error that's halfway between two hundredths is rounded away from 0" {
  expect measured(36.05175) == (3.01, :too_large) and measured(33.94825) == (-3.01, :too_small)
}

test "a tilted drawing keeps its proportions, but misses the reference" {
  tilted = landmarks([("crown", 0, 0), ("chin", 60, 80), ("left", 2, 61), ("right", 58, 19)])
  assessment = assess(standard_of(oval(35)), tilted)
  expect assessment.measurements[0].error == 0
  expect assessment.overall_error == 25.89  // sin(tilt) = 0.6, times a radius of 43.16
}

test "the order in which landmarks are given doesn't matter" {
  shuffled = landmarks([("right", 40, 50), ("chin", 0, 100), ("left", -40, 50), ("crown", 0, 0)])
  expect assess(standard_of(oval(35)), shuffled) == assess(standard_of(oval(35)), oval(40))
}

test "a drawing that can't be measured is refused" {
  standard = standard_of(oval(35))
  var extra = oval(35)
  extra["nose"] = Point { x: 0, y: 60 }
  expect assess(standard, extra) fails :different_landmarks
  renamed = landmarks([("top", 0, 0), ("chin", 0, 100), ("left", -35, 50), ("right", 35, 50)])
  expect assess(standard, renamed) fails :different_landmarks
  expect assess(standard_of(renamed), renamed) fails :missing_landmark
  dot = landmarks([("crown", 1, 1), ("chin", 1, 1), ("left", 1, 1), ("right", 1, 1)])
  expect assess(standard, dot) fails :no_shape
  expect assess(standard, oval(0)) fails :empty_span
  inverted = landmarks([("crown", 0, 100), ("chin", 0, 0), ("left", 35, 50), ("right", -35, 50)])
  expect assess(standard, inverted) fails :no_resemblance
}

test "a huge error doesn't overflow" {
  narrow = landmarks([
    ("crown", 0, 0),
    ("chin", 10, 10),
    ("left", 0, 0),
    ("right", 0.000001, 0),
    ("a", 10, 10),
    ("b", 0, 0),
  ])
  wide = landmarks([
    ("crown", 0, 0),
    ("chin", 0.000001, 0),
    ("left", 0, 0),
    ("right", 10, 10),
    ("a", 10, 10),
    ("b", 0, 0),
  ])

  // That's 14,142,135.6 times too wide, against a height that's as many times too small.
  expect assess(standard_of(narrow), wide).measurements[0].error == 19_999_999_999_999_900

  var wider = copy wide
  wider["right"] = Point { x: 40, y: 40 }
  expect assess(standard_of(narrow), wider) fails :error_too_large
}

fn named(points: [Point]) -> Landmarks {
  names: List<Name> = ["crown", "chin", "left", "right", "nose"]
  Map.of_pairs(List.filled_by(5, i => (names[i], points[i])))
}

test "any drawing is measured or refused, without a panic" (wanted: [Point; 5], drawn: [Point; 5]) {
  _ = assess(standard_of(named(wanted)), named(drawn)) catch _ { return }
}

fn on_paper(points: [(u8, u8); 5], times: Int = 1, dx: Int = 0, dy: Int = 0) -> Landmarks {
  named(points.map(((x, y)) => Point {
    x: Coordinate(Int(x) * times + dx),
    y: Coordinate(Int(y) * times + dy),
  }))
}

test "a true copy has no error, at any size and in any place" (
  points: [(u8, u8); 5],
  times: u8,
  dx: i16,
  dy: i16,
) {
  if points[0] == points[1] or points[2] == points[3] { return }  // These aren't references.
  assessment = assess(standard_of(on_paper(points)), on_paper(points, Int(times) + 1, dx, dy))
  expect assessment.overall_error == 0 and assessment.measurements[0].error == 0
  expect assessment.offsets.all(offset => offset == Offset { x: 0, y: 0 })
}

// ## Against the plain model in textbook.tests

fn compare_on_paper(wanted: [(u8, u8); 5], drawn: [(u8, u8); 5]) {
  (standard, marks) = (standard_of(on_paper(wanted)), on_paper(drawn))
  if [wanted, drawn].any(points => points[0] == points[1] or points[2] == points[3]) {
    expect assess(standard, marks) fails _
    return
  }

  // Here an overlap that isn't 0 is at least 0.2 / 255², so only one of exactly 0 is in doubt.
  expect_textbook_assessment(standard, marks, Leeway { overlap: 1e-6, max_float_error: 1e-9 })
}

test "an assessment agrees with the textbook formulas" (
  wanted: [(u8, u8); 5],
  drawn: [(u8, u8); 5],
) {
  compare_on_paper(wanted, drawn)
}

fn on_few_lines(take points: [(u8, u8); 5]) -> [(u8, u8); 5] {
  for edit point in points { point = (point.0 % 8, point.1 % 3) }
  points
}

// On so few lines, the heights often run neither with the reference's nor against them.
test "so does one on squared paper" (wanted: [(u8, u8); 5], drawn: [(u8, u8); 5]) {
  compare_on_paper(on_few_lines(wanted), on_few_lines(drawn))
}

test "a drawing is never refused as upside down for being mirrored" (points: [(u8, u8); 5]) {
  if points[0] == points[1] or points[2] == points[3] { return }  // These aren't references.
  var mirrored = on_paper(points)
  for _, edit point in mirrored { point.x = -point.x }
  expect assess(standard_of(on_paper(points)), mirrored).measurements[0].error == 0
}

test "the least difference in height decides whether a drawing on its side is upside down" {
  lying = landmarks([("crown", 100, 0), ("chin", 0, 0), ("left", 51, 0), ("right", 49, 70)])
  var tipped = copy lying
  tipped["crown"].y = 0.000001
  expect assess(standard_of(oval(35)), lying).overall_error == 43.16
  expect assess(standard_of(oval(35)), tipped) fails :no_resemblance
}
