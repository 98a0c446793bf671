import ./assessment { Name }
import ./figures { landmarks }
import ./shape { Coordinate }

test "a copy may be moved, resized or listed in another order, but not changed in any other way" {
  original = landmarks([("a", 0, 0), ("b", 0, 0), ("c", 3, 0), ("d", 0, 6)])
  expect is_copy(original, landmarks([("d", -9, 7), ("c", -8, 5), ("b", -9, 5), ("a", -9, 5)]))

  others: List<List<(Name, Coordinate, Coordinate)>> = [
    [("a", 0, 0), ("b", 0, 0), ("c", 3, 0), ("d", 0, 6.000001)],
    [("a", 0, 0), ("b", 0, 0), ("c", -3, 0), ("d", 0, -6)],
    [("a", 0, 0), ("b", 0, 0), ("c", 0, 0), ("d", 0, 0)],
    [("a", 0, 0), ("b", 0, 0), ("c", 3, 0), ("e", 0, 6)],
    [("a", 0, 0), ("b", 0, 0), ("c", 3, 0), ("d", 0, 6), ("e", 1, 1)],
  ]
  for other in others { expect not is_copy(original, landmarks(other)) }
}

test "the smallest drawing is a copy of the largest" {
  (near, far): (Coordinate, Coordinate) = (999_999.999999, 1_000_000)
  smallest = landmarks([("a", near, near), ("b", far, far), ("c", near, far)])
  largest = landmarks([("a", -far, -far), ("b", far, far), ("c", -far, far)])
  expect is_copy(smallest, largest) and is_copy(largest, smallest)
}
