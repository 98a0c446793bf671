// The rules on confirming a fault, and on clearing one.
import server/saved_state { Tx }
import ../assessment { Direction, Name }
import ../sheets { first_hand_in }
import ../state { Drawing, Fault, Kind, Numbered, Stage, State }
import ../survey { last_clearings }

pub inline fn enforce(before: State, after: State, edit tx: Tx) {
  State { drawings, faults, .. } = after
  is_instructor = before.is_instructor(tx.user_id)

  only_recurring = faults.all_changes(before.faults, ((student, _), was, now) => match (was, now) {
    (none, some(fault)) =>
      is_instructor and fault.confirmed_by == tx.user_id and has_recurred(before, student, fault)
    else => true
  })

  kept_only_recurring = tx.keeps_rule(
    "only an instructor confirms a fault, and only one that has recurred",
    only_recurring,
  )
  proved require kept_only_recurring

  back_with_new_sheets = faults.all_changes(before.faults, ((student, _), was, now) => {
    (none, some(fault)) = (was, now) else return true
    clearings = last_clearings(before, student)
    last = clearings.get(fault.kind()) else return true
    fault.evidence.all(number => (before.first_numbers.get((student, number)) else number) > last)
  })

  kept_back_with_new_sheets = tx.keeps_rule(
    "a cleared fault is confirmed again only from sheets that were first handed in since",
    back_with_new_sheets,
  )
  proved require kept_back_with_new_sheets

  starts_open = faults.all_changes(before.faults, ((student, _), was, now) => {
    (none, some(fault)) = (was, now) else return true
    fault.cleared_by is none
      and fault.stage_when_cleared is none
      and fault.drawings_seen == before.drawings.count_under(student)
  })

  kept_starts_open = tx.keeps_rule(
    "a fault starts out open, and counts the drawings that came before it",
    starts_open,
  )
  proved require kept_starts_open

  // Clearing is the only edit that a fault may have, so it's never removed either.
  cleared_fairly = faults.all_changes(before.faults, ((student, _), was, now) => {
    open = was else return true
    now is some(cleared) and is_fair_clearing(before, after, student, open, cleared)
  })

  // This goes drawing by drawing, so that a sheet's age is worked out once for all that it clears.
  by_later_sheets = drawings.all_changes(before.drawings, (key, was, now) => {
    (none, some(drawing)) = (was, now) else return true
    first = first_hand_in(before.drawings, key, drawing) else return true
    faults.all_old_rows(before.faults, fault => first.came_after(fault))
  })

  kept_cleared_fairly = tx.keeps_rule(
    "a fault is cleared only by a later, no easier drawing that gets the same proportion right",
    cleared_fairly and by_later_sheets,
  )
  proved require kept_cleared_fairly
}

// ## Showing a fault

fn measures(drawing: Drawing, proportion: Name, off: Direction?) -> Bool {
  drawing.counts()
    and drawing.assessment.measurements.any(
      each => each.proportion == proportion and each.off == off
    )
}

// A drawing shows a fault if it's off in that way, and its sheet was first handed in after each
// time that one was cleared.
pub spec fn shows(state: State, student: Str, number: Int, kind: Kind) -> Bool {
  state.drawings.row((student, number)) is some(drawing)
    and measures(drawing, kind.proportion, kind.direction)
    and is_since_cleared(
      state,
      student,
      state.first_numbers.row((student, number)) else number,
      kind,
    )
}

pub spec fn is_since_cleared(state: State, student: Str, number: Int, kind: Kind) -> Bool {
  every other: Int {
    if state.faults.row((student, other)) is some(fault) and fault.kind() == kind {
      if fault.cleared_by is some(cleared_by) { cleared_by < number }
    }
  }
}

fn has_recurred(state: State, student: Str, fault: Fault) -> Bool {
  Set.of(fault.evidence).size >= 2 and fault.evidence.all(number => {
    state.drawings.get((student, number)) is some(drawing)
      and measures(drawing, fault.proportion, fault.direction)
  })
}

// ## Clearing a fault

// The drawing has to arrive in this change, when the fault has already been saved.
fn is_fair_clearing(before: State, after: State, student: Str, was: Fault, now: Fault) -> Bool {
  number = now.cleared_by else return false
  drawing = after.drawings.get((student, number)) else return false
  stage = drawn_at(after, student, number) else return false
  was.cleared_by is none
    and now == Fault { ..was, cleared_by: number, stage_when_cleared: now.stage_when_cleared }
    and not before.drawings.has((student, number))
    and measures(drawing, was.proportion, none)
    and was.evidence.all(
      shown => drawn_at(after, student, shown) is some(shown_at) and Int(shown_at) <= Int(stage)
    )
    and not is_shown_beyond(before, student, was.kind(), stage)
}

fn drawn_at(state: State, student: Str, number: Int) -> Stage? {
  reference = try state.drawings.read((student, number), it => it.reference)
  state.references.read(reference, it => it.stage)
}

fn is_shown_beyond(state: State, student: Str, kind: Kind, stage: Stage) -> Bool {
  claim result == has_showing_beyond(state, student, kind, stage)

  clearings = last_clearings(state, student)
  cleared_by = clearings.get(kind)
  for row in state.drawings.all().under(student) {
    is_beyond = row.read(drawing => {
      state.references.read(drawing.reference, it => Int(it.stage) > Int(stage)) == true
        and measures(drawing, kind.proportion, kind.direction)
    })

    if not is_beyond { continue }
    last = cleared_by else return true
    if (state.first_numbers.get(row.key()) else row.key().1) > last { return true }
  }

  false
}

pub spec fn has_showing_beyond(state: State, student: Str, kind: Kind, stage: Stage) -> Bool {
  any key: Numbered {
    key.0 == student
      and shows(state, student, key.1, kind)
      and state.drawings.row(key) is some(drawing)
      and state.references.row(drawing.reference) is some(reference)
      and Int(reference.stage) > Int(stage)
  }
}
