// The rules on syllabuses and waivers.
import server/saved_state { Tx }
import ../state { director_role, State, Syllabus }

pub inline fn enforce(before: State, after: State, edit tx: Tx) {
  State { syllabuses, waivers, .. } = after
  is_director = tx.role >= director_role

  sound_syllabuses = syllabuses.all_changes(before.syllabuses, (stage, _, now) => {
    is_director and now is some(syllabus) and suits_stage(before, stage, syllabus)
  })

  kept_sound_syllabuses = tx.keeps_rule(
    "only the director sets a syllabus, which lists references of its stage, each once",
    sound_syllabuses,
  )
  proved require kept_sound_syllabuses

  director_waives = waivers.all_changes(before.waivers, ((stage, name, id), _, now) => {
    waiver = now else return is_director
    is_director and waiver.granted_at == tx.now and is_present_exercise(after, id, stage, name)
  })

  kept_director_waives = tx.keeps_rule(
    "only the director grants and withdraws waivers, of a student's present exercises",
    director_waives,
  )
  proved require kept_director_waives

  // Otherwise a waiver would come back when its name was used again.
  waivers_end = syllabuses.all_changes(before.syllabuses, (stage, was, now) => {
    earlier = was else return true
    earlier.exercises.all(exercise => {
      now?.has_exercise(exercise.name) == true or waivers.count_under((stage, exercise.name)) == 0
    })
  })

  kept_waivers_end = tx.keeps_rule("a name that's dropped takes its waivers with it", waivers_end)
  proved require kept_waivers_end
}

fn suits_stage(state: State, stage: Str, syllabus: Syllabus) -> Bool {
  listed = syllabus.exercises.flat_map(exercise => exercise.references)
  Set.of(listed).size == listed.size
    and listed.all(id => state.references.read(id, it => it.stage.name == stage) == true)
}

fn is_present_exercise(state: State, id: Str, stage: Str, name: Str) -> Bool {
  student = state.students.get(id) else return false
  student.stage.name == stage and state.syllabus(student.stage).has_exercise(name)
}
