# Notes

## Rules that must always hold
1. Moving or uniformly enlarging my drawing never changes its assessment.
2. A fault that's confirmed against me is cleared only by a later drawing of mine that tests the
   same proportion and gets it right, at a stage no earlier than any drawing that then shows it.
3. I'm promoted only by two instructors, at least one of whom has never been my usual teacher during
   that stage, and only by one stage at a time. A teacher who was replaced before stage teachers
   were kept doesn't count as having been one.
4. A fault is confirmed against me only by an instructor, and only if it recurs in my drawings.
5. My drawings, the references that they were measured against, the critiques of them and my
   promotions are never rewritten or lost.
6. No other student, and no dismissed instructor, can read my record, including my progress and my
   waivers, or hand in a drawing as me. README.md gives the one exception, a director who's already
   enrolled.
7. The assessment that's kept with my drawing is the one that its landmarks earn.
8. A dismissed instructor's waiting approval never counts again, even if they return.
9. I'm promoted only if, at that moment, every exercise of my stage's syllabus is passed by my own
   drawings or waived by the director.
10. What a promotion records of my progress is true, and never changes afterwards.
11. Only an instructor withdraws my drawing, in their own name, and it stays in my record as I
    handed it in.
12. Once my drawing is withdrawn, it never helps to promote me or to confirm a fault against me.
13. A director who has been replaced never has a director's rights again.
14. A fault that I've overcome is confirmed again only from sheets that were first handed in since.

## Other rules
People
- Anyone may make an account, but it sees nothing of the atelier until the director admits it.
  Account names ignore case. Accounts and students' records are never deleted.
- Someone who's already a student or an instructor can't be admitted again (409 `already_admitted`).
  Failing that, enrolling a director gets 409 `director_cannot_enroll`.
- The director teaches and votes only if also appointed an instructor.
- A replaced director loses those rights whatever tokens they hold. They keep their account, and any
  place as an instructor or a student, and what they decided stands. A start replaces nobody if
  `DIRECTOR_NAME` is unset, or names an account that isn't a director's.
- An instructor's rights are over every student, and not only their own. One who's dismissed loses
  them at once, and may approve afresh if they return. Their students keep them as teacher until the
  director assigns another.

References and drawings
- A proportion and its tolerance are defined once for the whole atelier, and can't be edited. That's
  what makes two drawings test "the same thing". To correct one, or a reference, add another.
- A student sees the names of a reference's landmarks, but not their coordinates.
- A student may draw from the references of their own stage or an earlier one.
- A drawing has to mark all of its reference's landmarks, and no others. It's refused if a span's
  ends are in one place, or if a proportion is some 650 trillion times too large.
- A drawing's heights "run against" the reference's if, measured exactly from each figure's mean,
  the products of matching landmarks' y's add up to less than 0.
- A drawing that's tilted, mirrored or far off is still judged on each proportion by itself.
- A coordinate is within ±1,000,000 and has at most six decimal places. One with more is refused,
  since rounding it could change the assessment.
- An error is rounded to 0.01% before it's judged, with a tie going away from 0. One that equals
  the tolerance is right.

A sheet that's handed in again
- Two drawings are of the same sheet if they have the same landmarks, even moved or resized and
  whatever their references, or if they have the same reference and exactly the same assessment.
- A new drawing is a repeat if the student has one of that sheet that isn't withdrawn, even one
  that's a repeat itself. It's assessed and kept, with that one's number in `repeats` for good.
- Otherwise the sheet is as old as the first withdrawn drawing of it, going by their numbers. It
  clears no fault that was confirmed since then. Nor does it show one that was cleared since then,
  so it's in no new `evidence` for it and doesn't raise its stage. It counts in every other way.
- A repeat or a withdrawn drawing doesn't count: it passes no reference, shows and clears no fault,
  is in no `trail` and gives a panel nothing to judge.

Withdrawing a drawing
- A withdrawal can't be undone or reworded (409 `already_withdrawn`). It's refused for a drawing in
  a confirmed fault's `evidence` or `cleared_by`, or a promotion's `passed_by` (409
  `drawing_in_use`).
- A withdrawn drawing keeps its number and its critiques, and can still be critiqued.

Syllabus, progress and waivers
- Each stage has one syllabus, which starts empty. Replacing it holds at once for everyone at the
  stage. The faculty and the students may read any stage's. One for `life` is followed like the
  others, though it leads to no promotion.
- A syllabus with an unknown reference gets 422 `no_such_reference`. Failing that, one with a
  reference of another stage, or one that's listed twice anywhere in it, gets 422 `bad_syllabus`.
- A drawing that passes may be older than the syllabus, and a later, worse drawing undoes nothing.
- An exercise is done when `needed` different references are passed, or it's waived. `passed_by` is
  ascending, and goes on past `needed`. Progress is complete when every exercise is done, so an
  empty syllabus is complete.
- A waiver is for an exercise of the student's present syllabus. Granting it again replaces its
  `reason` and `granted_at`. It follows the exercise's name through changes of the syllabus, and
  ends for good when that name is dropped or the student is promoted.

Faults
- A fault recurs when two drawings show it, by being off in the same proportion and direction. They
  needn't be consecutive. Once it's been cleared, it takes two more to confirm it, as a new fault.
- A "later" drawing is one that's first handed in after the fault was confirmed. It clears the fault
  without an instructor's say, even if it's wrong in other ways. Erring in the other direction
  doesn't.
- An open fault's `stage` is the latest among the references of its `evidence` and of the drawings
  that have shown it since. So a withdrawal may lower it again, but clears nothing, and `evidence`
  never changes. A cleared fault keeps the stage that it had then.
- A right drawing from before a fault's stage doesn't clear it, but is in its `trail`.

Promotion
- Students start at `prints`, and can be approved once they have a drawing that counts from their
  present stage, and their progress is complete. There's no promotion from `life`, and no demotion.
  An approval's 409s come in the order `stale_dossier`, `last_stage`, `nothing_to_judge`,
  `syllabus_incomplete`, and one that's refused isn't kept.
- `revision` goes up only when a fault is confirmed or the student is promoted. An approval waits
  for a panel until then, or until it's withdrawn or its instructor is dismissed. Nothing else ends
  it, and it doesn't lapse with time.
- A panel is two current instructors who aren't both stage teachers. One who approves and then takes
  the student counts as a stage teacher. Any number of stage teachers' approvals may be waiting.
- Only the approval that makes a panel possible promotes, so a change of syllabus or waiver never
  does. It's recorded with one of the approvals that make it so.
- An open fault doesn't stop a promotion, since that's for the panel. The promotion records the
  faults that were open, and they stay open in the next stage.
- The dossier lists each stage teacher once, in the order that they first took the student, however
  briefly. Dismissal removes nobody, and a promotion starts the list afresh with the teacher of that
  moment.
- With `?ready=true`, every page of readiness but the last is full. `?ready=false` lists everyone,
  as leaving it out does.

Sizes
- A reference has 3 to 200 landmarks and 1 to 50 proportions. Their names have up to 40 lower-case
  letters, digits and underscores. A title has up to 200 bytes. A critique, or the reason for a
  waiver or a withdrawal, has up to 4,000.
- A syllabus has up to 20 exercises, with different names that are spelled like a proportion's. Each
  has 1 to 50 references, `needed` from 1 to their number, and a `max_error` that's written like a
  tolerance.
- A student has at most 2,000 drawings, 2,000 critiques and 1,000 confirmed faults.
