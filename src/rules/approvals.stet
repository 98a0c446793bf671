// The rules on an instructor's approval of a dossier.
import server/saved_state { Tx }
import ../progress { progress_of }
import ../state { State }

pub inline fn enforce(before: State, after: State, edit tx: Tx) {
  State { approvals, .. } = after
  is_instructor = before.is_instructor(tx.user_id)

  own_approvals = approvals.all_changes(
    before.approvals,
    ((_, instructor), _, _) => is_instructor and instructor == tx.user_id,
  )
  kept_own_approvals =
    tx.keeps_rule("an instructor gives and withdraws only their own approvals", own_approvals)
  proved require kept_own_approvals

  // One that was given ahead of time would count toward a panel later on.
  timely_approvals = approvals.all_changes(before.approvals, ((id, instructor), _, now) => {
    approval = now else return true
    before.students.get(id)?.stage == approval.stage
      and approval.faults_seen == before.faults.count_under(id)
      and before.instructors.get(instructor)?.term == approval.term
  })

  kept_timely_approvals = tx.keeps_rule(
    "an approval is of the dossier as it stands, in its instructor's present term",
    timely_approvals,
  )
  proved require kept_timely_approvals
  if not tx.skips_proof {
    proved require if has_no_early_approvals(before) { revives_no_approval(before, after, tx) }
  }

  approved_when_complete = approvals.all_changes(before.approvals, ((id, _), _, now) => {
    approval = now else return true
    progress_of(before, id, approval.stage).complete
  })

  kept_approved_when_complete = tx.keeps_rule(
    "an approval is given only while the student's progress is complete",
    approved_when_complete,
  )
  proved require kept_approved_when_complete
}

// No approval is from a term that's still to come. `State.rules` proves that every change keeps it
// so.
pub spec fn has_no_early_approvals(state: State) -> Bool {
  every key: (Text, Text) {
    if state.approvals.row(key) is some(approval) {
      state.instructors.row(key.1) is some(instructor) and approval.term <= instructor.term
    }
  }
}

pub proof fn new_state_has_no_early_approvals() { claim has_no_early_approvals(State {}) }

// An approval that couldn't be on a panel stays so, unless its own instructor gives another.
spec fn revives_no_approval(before: State, after: State, tx: Tx) -> Bool {
  every key: (Text, Text) {
    if is_of_present_term(after, key) and not is_of_present_term(before, key) {
      key.1 == tx.user_id and after.approvals.row(key) != before.approvals.row(key)
    }
  }
}

spec fn is_of_present_term(state: State, key: (Text, Text)) -> Bool {
  state.approvals.row(key) is some(approval)
    and state.instructors.row(key.1) is some(instructor)
    and not instructor.has_left
    and approval.term == instructor.term
}
