// Recognizes a drawing that's handed in again, at any size and in any place.
import ./assessment { Landmarks }
import ./shape { Move, Point }

pub fn is_copy(original: Landmarks, marks: Landmarks) -> Bool {
  claim result == any move: Move { takes_all(move, original, marks) }

  if marks.size != original.size { return false }

  // Two landmarks settle the move, so most drawings are told apart by the next.
  (first, second) = (original.key_at(0), original.key_at(last_elsewhere(original) else 0))
  from = [original[first], original[second]]
  to = [marks.get(first) else return false, marks.get(second) else return false]
  move = shape.move_between(from, to)
  prove every other: Move {
    if takes_all(other, original, marks) { takes_all(move, original, marks) }
  } by {
    prove every name, point in original { move.takes(point, marks[name]) } by {
      shape.two_points_settle_a_move(from, to, other, point, marks[name])
    }
  }

  original.all((name, point) => marks.get(name) is some(moved) and move.takes(point, moved))
}

spec fn takes_all(move: Move, original: Landmarks, marks: Landmarks) -> Bool {
  marks.size == original.size
    and every name, point in original { marks.get(name) is some(to) and move.takes(point, to) }
}

// The position of the last landmark that isn't where the first one is.
fn last_elsewhere(marks: Landmarks) -> Int? {
  claim match result {
    some(at) => 0 <= at < marks.size and marks.value_at(at) != marks.value_at(0)
    none => every _, point in marks { point == marks.value_at(0) }
  }

  for at in reverse 1..marks.size {
    if marks.value_at(at) != marks.value_at(0) { return at }
  }

  none
}
