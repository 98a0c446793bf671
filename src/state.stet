// The stored data, and the rules that every change to it has to follow.
import json { Json }
import server/saved_state { Tx }
import server/store

pub data Instructor { name: Text }

// The stages, in the order that a student passes through them.
pub type Stage = prints | casts | life
pub Stage is Json

// `teacher` is the id of the student's usual teacher.
pub data Student { name: Text, teacher: Text, stage: Stage = :prints }

// People are keyed by the id of their account.
pub type State {
  pub instructors: store.Table<Text, Instructor> = store.Table(),
  pub students: store.Table<Text, Student> = store.Table(),
}

pub State is store.Tables

pub fn State.is_instructor(self, id: Str) -> Bool { @instructors.has(id) }

pub const database = saved_state.Database<State>.new()

// The role of the director's account. Everyone else has role 0.
pub const director_role = 1

pub State is saved_state.Stored {
  keeps_members = true

  // This runs after every change, whichever route made it. If a rule is broken, nothing is saved.
  fn rules(before: State, after: State, edit tx: Tx) {
    // A new table won't compile until it's listed here.
    State { instructors, students } = after
    is_director = tx.role >= director_role

    director_appoints = instructors.all_changes(before.instructors, (_, _, _) => is_director)
    tx.guard_rule("only the director appoints instructors", director_appoints)

    director_assigns = students.all_changes(before.students, (_, was, now) => {
      was?.teacher == now?.teacher
        or (is_director and now is some(student) and after.is_instructor(student.teacher))
    })

    tx.guard_rule(
      "only the director gives a student a teacher, who is an instructor",
      director_assigns,
    )
  }
}
