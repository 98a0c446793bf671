// The rules on instructors, students and their teachers.
import server/saved_state { Tx }
import ../state { director_role, State, Student }

pub inline fn enforce(before: State, after: State, edit tx: Tx) {
  State { instructors, students, .. } = after
  is_director = tx.role >= director_role

  director_appoints =
    instructors.all_changes(before.instructors, (_, _, now) => is_director and now is not none)
  kept_director_appoints = tx.keeps_rule(
    "only the director appoints and dismisses instructors, whose rows are kept",
    director_appoints,
  )
  proved require kept_director_appoints

  new_terms = instructors.all_changes(before.instructors, (_, was, now) => match (was, now) {
    (some(earlier), some(later)) => if earlier.has_left and not later.has_left {
      later.term > earlier.term
    } else {
      later.term == earlier.term
    }
    else => true
  })

  kept_new_terms = tx.keeps_rule("an instructor begins a new term just when they return", new_terms)
  proved require kept_new_terms

  director_assigns = students.all_changes(before.students, (_, was, now) => {
    was?.teacher == now?.teacher
      or (is_director and now is some(student) and after.is_instructor(student.teacher))
  })

  kept_director_assigns = tx.keeps_rule(
    "only the director gives a student a teacher, who is an instructor",
    director_assigns,
  )
  proved require kept_director_assigns

  // Otherwise a student could read the others' records, and sit on their own panel.
  one_role = instructors.all_changes(before.instructors, (id, _, _) => has_one_role(after, id))
    and students.all_changes(
      before.students,
      (id, was, _) => was is not none or has_one_role(after, id),
    )
  kept_one_role = tx.keeps_rule("nobody is a student and an instructor at once", one_role)
  proved require kept_one_role

  // A director reads every record. One who's already enrolled stays so.
  no_director_enrolls = students.all_changes(before.students, (id, was, _) => {
    was is not none or not (tx.members.get(id) is some(member) and member.role >= director_role)
  })

  kept_no_director_enrolls =
    tx.keeps_rule("a director isn't enrolled as a student", no_director_enrolls)
  proved require kept_no_director_enrolls

  // The rule on panels goes by this list, so it has to be complete.
  teachers_listed = students.all_changes(
    before.students,
    (_, was, now) => now is some(student) and lists_stage_teachers(was, student),
  )
  kept_teachers_listed = tx.keeps_rule(
    "the stage teachers are just those who have been the usual teacher at this stage",
    teachers_listed,
  )
  proved require kept_teachers_listed
}

fn has_one_role(state: State, id: Str) -> Bool {
  not (state.students.has(id) and state.is_instructor(id))
}

fn lists_stage_teachers(was: Student?, now: Student) -> Bool {
  if was is some(student) and student.stage == now.stage {
    so_far = student.stage_teachers()
    return now.stage_teachers()
      == if so_far.has(now.teacher) { so_far } else { so_far + [now.teacher] }
  }

  now.stage_teachers() == [now.teacher]
}
