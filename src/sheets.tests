import ./figures { head }
import ./rules/samples { drawing, withdrawn }

test "a sheet is as old as the lowest number and the earliest time of its withdrawn drawings" {
  (sheet, other) = (drawing(head(40)), drawing(head(41)))
  var state = State {}

  // The clock is set back twice.
  for i, (saved, time) in [
    (withdrawn(other), 1m),
    (withdrawn(sheet), 30m),
    (withdrawn(sheet), 20m),
    (withdrawn(sheet), 40m),
    (sheet, 10m),
  ] {
    state.drawings.put(("anna", i + 1), Drawing { ..saved, submitted_at: Moment.epoch() + time })
  }

  expect first_hand_in(state.drawings, ("anna", 6), sheet)
    == FirstHandIn { number: 2, at: Moment.epoch() + 20m }
  expect first_hand_in(state.drawings, ("anna", 3), sheet)
    == FirstHandIn { number: 2, at: Moment.epoch() + 30m }
  expect first_hand_in(state.drawings, ("anna", 2), sheet) is none
  expect first_hand_in(state.drawings, ("bruno", 6), sheet) is none
}
