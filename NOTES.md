# Notes

## Open questions about the spec
- **Are two different drawings that are both fitted as a point repeats, if their errors are the
  same?** All such drawings of one reference have the same `offsets`, so only their proportions'
  errors tell their assessments apart. The rule on repeats is kept as it was, so the second is a
  repeat, and can't clear a fault. The alternative is to compare only their landmarks, and then a
  mirrored sheet that's resized and rounded would always pass as new.

## Rules that must always hold
1. Moving or uniformly enlarging my drawing never changes its assessment.
2. A fault that's confirmed against me is cleared only by a later drawing of mine that tests the
   same proportion and gets it right, at a stage no earlier than any drawing that then shows it.
3. I'm promoted only by two instructors, at least one of whom has never been my usual teacher during
   that stage, and only by one stage at a time. A teacher who was replaced before stage teachers
   were kept doesn't count as having been one.
4. A fault is confirmed against me only by an instructor, and only if it recurs in my drawings.
5. My drawings, the references that they were measured against, the critiques of them and my
   promotions are never rewritten or lost.
6. No other student, and no dismissed instructor, can read my record, including my progress and my
   waivers, or hand in a drawing as me. README.md gives the one exception, a director who's already
   enrolled.
7. The assessment that's kept with my drawing is the one that its landmarks earn.
8. A dismissed instructor's waiting approval never counts again, even if they return.
9. I'm promoted only if, at that moment, every exercise of my stage's syllabus is passed by my own
   drawings or waived by the director.
10. What a promotion records of my progress is true, and never changes afterwards.
11. Only an instructor withdraws my drawing, in their own name, and it stays in my record as I
    handed it in.
12. Once my drawing is withdrawn, it never helps to promote me or to confirm a fault against me.
13. A director who has been replaced never has a director's rights again.
14. A fault that I've overcome is confirmed again only from sheets that were first handed in since.

## Other rules
People
- Anyone may make an account, but it sees nothing of the atelier until the director admits it.
  Nobody is a student and an instructor at once. Account names ignore case, but two may look alike
  in different alphabets.
- When the service starts with `DIRECTOR_NAME` naming a director's account, new or old, every other
  director stops being one, whatever tokens they hold. They keep their account, and any place as an
  instructor or a student, and what they decided stands. If the name is unset, or its account
  isn't a director's or can't be made, nothing changes.
- The director can read everything, but teaches and votes only if also appointed an instructor.
- No director's account can be enrolled as a student (409 `director_cannot_enroll`). One that's
  already an instructor or a student gets `already_admitted`, as anyone would.
- Any instructor may read, critique, confirm faults of and approve any student, and withdraw their
  drawings.
- An instructor who's dismissed loses those rights at once, and their waiting approvals end for
  good, for every student. If they return, they may approve afresh. Their students keep them as
  teacher until the director assigns another.
- An approval that came back under an older version, when its instructor returned, still counts.
- Accounts and students' records are never deleted, and a forgotten password can't be reset.

References and drawings
- A proportion and its tolerance are defined once for the whole atelier, and can't be edited. That's
  what makes two drawings test "the same thing". To correct one, or a reference, add another.
- A student sees the names of a reference's landmarks, but not their coordinates. They could still
  work those out from their offsets.
- A student may draw from the references of their own stage or an earlier one.
- A drawing has to mark all of its reference's landmarks, and no others. It's refused if it can't be
  measured: if a span's ends are in one place, if a proportion is some 650 trillion times too large,
  or if it's upside down. That's when no scale above 0 would fit it and its heights run against the
  reference's: measured exactly from each figure's mean, the products of matching landmarks' y's
  add up to less than 0.
- The fit never turns or mirrors a drawing, so a tilt is an error. A drawing that's mirrored or far
  off is still judged on each proportion by itself. If no scale above 0 would fit it, its `offsets`
  and `overall_error` are those of a point at the mean of the reference's landmarks.
- Coordinates are taken on trust, so an old drawing with one landmark nudged passes as new.
- A coordinate is within ±1,000,000 and has at most six decimal places. One with more is refused,
  since rounding it could change the assessment.
- An error is rounded to 0.01% before it's judged, with a tie going away from 0. One that equals
  the tolerance is right.
- A drawing is a repeat if its landmarks are those of the student's earlier drawing of any reference,
  even moved or resized, or if it gets exactly the assessment of one of the same reference. It's
  assessed and kept, with that one's number in `repeats`, but doesn't show a fault, clear one or
  pass a reference. So a drawing that was handed in against the wrong reference doesn't count
  against the right one, unless it's withdrawn first.
- A saved drawing keeps the assessment and the `repeats` that it was given, even by an older version.

Withdrawing a drawing
- A withdrawal can't be undone or reworded (409 `already_withdrawn`). It's refused for a drawing in
  a confirmed fault's `evidence` or `cleared_by`, or a promotion's `passed_by` (409
  `drawing_in_use`). A promotion that was saved before syllabuses names no drawing.
- A withdrawn drawing keeps its number, landmarks, assessment and critiques, can still be critiqued,
  and counts toward the limit on drawings. It passes no reference, shows no fault, is in no `trail`
  and gives a panel nothing to judge.
- It makes no new drawing a repeat, so its sheet can be handed in again. A drawing that's already
  marked as a repeat stays so, and makes new ones repeats until it's withdrawn too.
- A withdrawal doesn't alter `revision`.

Syllabus, progress and waivers
- Each stage has one syllabus, which starts empty. Only the director replaces it, and that holds at
  once for everyone at the stage. The faculty and the students may read any stage's.
- A syllabus with an unknown reference gets 422 `no_such_reference`. Failing that, one with a
  reference of another stage, or one that's listed twice anywhere in it, gets 422 `bad_syllabus`.
- A drawing passes its reference if it isn't a repeat or withdrawn, every proportion is right and
  its `overall_error` is at most the exercise's `max_error`. It may be older than the syllabus, and
  a later, worse drawing undoes nothing.
- An exercise is done when `needed` different references are passed, or it's waived. `passed_by` has
  the earliest passing drawing of each passed reference, ascending, even past `needed`. Progress is
  complete when every exercise is done, so an empty syllabus is complete.
- Only the director grants or withdraws a waiver, for an exercise of the student's present syllabus.
  Granting it again replaces its `reason` and `granted_at`. It follows the exercise's name through
  changes of the syllabus, and ends for good when that name is dropped or the student is promoted.
- Changing a syllabus or a waiver never promotes anyone, and doesn't alter `revision`.
- A `life` syllabus is followed like the others, though it leads to no promotion.

Faults and promotion
- A fault recurs when two drawings are off in the same proportion and direction. They needn't be
  consecutive. Once it's been cleared, it takes two more to confirm it again, as a new fault.
- A sheet that was first handed in before the drawing which cleared a fault never shows that fault
  again. It's in no new `evidence` for it, and doesn't raise its stage, but counts in every other
  way. A fault that an older version confirmed from such sheets stays.
- "Later" means first handed in after the fault was confirmed. Such a drawing clears it without an
  instructor's say, even if it's wrong in other ways. Erring in the other direction doesn't.
- A sheet that's handed in again is as old as the withdrawn drawings that it would have repeated, so
  it clears no fault that was confirmed in between. Which came first goes by drawings' numbers, or
  by the clock for a fault that was confirmed before there were withdrawals.
- An open fault's `stage` is the latest among the references of its `evidence` and of the drawings
  that have shown it since. A repeat, a withdrawn drawing and an error in the other direction don't
  show it. So a withdrawal may lower the stage again, but clears nothing. A change of stage doesn't
  alter `evidence` or `revision`, or end an approval.
- Only a drawing of a reference at a fault's stage or a later one clears it. A right drawing from an
  earlier stage is still in its `trail`.
- A cleared fault keeps the stage that it had then. One that an older version cleared stays cleared,
  with the stage of its `evidence`.
- Students start at `prints`, and can be approved once they have a drawing from their current stage
  that isn't a repeat or withdrawn, and their progress is complete. There's no promotion from
  `life`, and no demotion. An approval's 409s come in the order `stale_dossier`, `last_stage`,
  `nothing_to_judge`, `syllabus_incomplete`, and one that's refused isn't kept.
- A promotion records the progress as it stood. One that was saved before syllabuses shows null.
- A student is ready just when an instructor's approval, with the present revision, would be
  accepted. `?ready=true` lists only those, with every page but the last full. `?ready=false` lists
  everyone, as leaving it out does.
- An open fault doesn't stop a promotion, since that's for the panel. The promotion records the
  faults that were open, and they stay open in the next stage.
- A student's stage teachers are everyone who has been their usual teacher at their present stage,
  however briefly. The dossier lists each once, in the order that they first took the student.
  Dismissal removes nobody, and a promotion starts the list afresh with the teacher of that moment.
  For a student saved before the list was kept, it starts with the teacher that they had then.
- A panel is two current instructors who aren't both stage teachers. One who approves and then takes
  the student counts as a stage teacher. Any number of stage teachers' approvals may be waiting. The
  approval that makes a panel possible promotes, and is recorded with one of those that make it so.
- An approval waits for a panel until it's withdrawn, its instructor is dismissed or a new fault is
  confirmed. It doesn't lapse with time, and new or withdrawn drawings, critiques, cleared faults
  and a change of teacher, syllabus or waiver don't end it.

Sizes
- A reference has 3 to 200 landmarks and 1 to 50 proportions. Their names have up to 40 lower-case
  letters, digits and underscores. A title has up to 200 bytes, and a critique up to 4,000.
- A syllabus has up to 20 exercises, with different names that are spelled like a proportion's. Each
  has 1 to 50 references, `needed` from 1 to their number, and a `max_error` that's written like a
  tolerance. The reason for a waiver or a withdrawal is limited like a critique.
- A student has at most 2,000 drawings, 2,000 critiques and 1,000 confirmed faults.
