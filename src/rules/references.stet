// The rules on proportions and references.
import server/saved_state { Tx }
import ../state { State }

pub inline fn enforce(before: State, after: State, edit tx: Tx) {
  State { proportions, references, .. } = after
  is_instructor = before.is_instructor(tx.user_id)

  standards_are_fixed = proportions.all_changes(
    before.proportions,
    (_, was, _) => was is none and is_instructor,
  ) and references.all_changes(before.references, (_, was, _) => was is none and is_instructor)
  kept_standards_are_fixed = tx.keeps_rule(
    "only instructors add proportions and references, and nobody changes them",
    standards_are_fixed,
  )
  proved require kept_standards_are_fixed

  // A fault is followed by its proportion's name, from one reference to the next.
  one_meaning = references.all_new_values(
    before.references,
    reference => reference.standard.proportions,
    used => {
      used.all(proportion => proportions.get(proportion.name) == proportion)
    },
  )
  tx.guard_rule("a proportion means the same in every reference", one_meaning)
  if not tx.skips_proof {
    proved require if files_proportions_by_name(before) { one_meaning }
  }
}

// A new atelier starts out like this, and `State.rules` proves that every change keeps it so.
pub spec fn files_proportions_by_name(state: State) -> Bool {
  every name: Text {
    if state.proportions.row(name) is some(proportion) { proportion.name == name }
  }
}

pub proof fn new_state_files_proportions_by_name() { claim files_proportions_by_name(State {}) }
