// The landmarks of the tests' drawings and references.
import ./assessment { Landmarks, Name }
import ./shape { Coordinate, Point }

pub fn landmarks(points: [(Name, Coordinate, Coordinate)]) -> Landmarks {
  Map.of(points, ((name, x, y)) => (name, Point { x, y }))
}

// The points are the crown, the chin, the left and the right.
pub fn figure_at(points: [(Int, Int); 4]) -> Landmarks {
  names: List<Name> = ["crown", "chin", "left", "right"]
  landmarks(List.filled_by(4, i => (names[i], Coordinate(points[i].0), Coordinate(points[i].1))))
}

// It's 100 high, so against a figure of 100, a figure of 120 is 20% too wide. `level` is how far
// down its left and right are.
pub fn figure(width: Int, level: Int = 50) -> Landmarks {
  figure_at([(0, 0), (0, 100), (0, level), (width, level)])
}

// A head is for a test that needs a second proportion, or a fraction. A reference has the defaults.
pub fn head(half_width: Coordinate = 35, nose: Coordinate = 60) -> Landmarks {
  landmarks([
    ("crown", 0, 0),
    ("chin", 0, 100),
    ("left", -half_width, 50),
    ("right", half_width, 50),
    ("nose", 0, nose),
  ])
}

// The same sheet, enlarged and then moved up and to the right.
pub fn moved(marks: Landmarks, times: Int = 1, shift: Coordinate = 0) -> Landmarks {
  landmarks(marks.map((name, point) => {
    (name, Coordinate(point.x * times + shift), Coordinate(point.y * times - shift))
  }))
}
