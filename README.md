# Atelier Drawing Progression

An HTTP service where a painting atelier's instructors pass students from `prints` to `casts` to
`life`. Students hand in the coordinates of landmarks on their drawings, and the service measures
them against an instructor's reference. Instructors confirm the faults that recur, later drawings
clear them, and once the student has finished their stage's syllabus, a panel of two promotes them
from their dossier.

SPEC.md is the brief. NOTES.md has the rules that were decided here.

## Running it

    stet build
    DIRECTOR_NAME=director DIRECTOR_PASSWORD='a long password' tmp/main

It listens on `HOST` and `PORT` (127.0.0.1:8080), and keeps its data in the folder `DATA` (./data).
Once it has started there, an older version refuses to open that folder.
The director's account is made on the first start. It can't be enrolled as a student, but a director
who was enrolled under an older version stays so, and until they're replaced can still read every
classmate's record, including their progress and waivers. They can also waive their own exercises.

To replace the director, start with a `DIRECTOR_NAME` that nobody has taken, and its password. Every
other director then stops being one for good, so naming them again doesn't bring them back. Check
that the new one can log in, since nothing changes if their account can't be made. An older version
may have left several directors, and the first start that names one of them keeps only that one.

This takes Anna through a syllabus, a fault, a withdrawal and a promotion. It needs curl and python3.

```sh
api() { curl -s "127.0.0.1:8080$3" -X "$2" -H "Authorization: Bearer $1" ${4:+--json "$4"}; echo; }
field() { python3 -c "import json, sys; print(json.load(sys.stdin)['$1'])"; }
token() { curl -s "127.0.0.1:8080/$1" -d "name=$2" -d "password=a long password" | field token; }

director=$(token login director) tina=$(token join tina) otto=$(token join otto) anna=$(token join anna)
teacher=$(api $director POST /instructors '{"name": "tina"}' | field id)
api $director POST /instructors '{"name": "otto"}'
record=/students/$(api $director POST /students '{"name": "anna", "teacher": "'$teacher'"}' | field id)

head_of() {
  echo '{"crown": {"x": 0, "y": 0}, "chin": {"x": 0, "y": 100},
         "left": {"x": -'$1', "y": 50}, "right": {"x": '$1', "y": 50}}'
}
api $tina POST /proportions '{"name": "head_width", "tolerance": 3,
  "span": {"from": "left", "to": "right"}, "against": {"from": "crown", "to": "chin"}}'
add_plate() {
  api $tina POST /references '{"title": "Bargue, plate '$1'", "stage": "prints",
    "proportions": ["head_width"], "landmarks": '"$(head_of $2)"'}' | field id
}
plate=$(add_plate 34 35) child=$(add_plate 35 40) elder=$(add_plate 36 32)
api $director PUT /syllabus/prints '{"exercises": [
  {"name": "first_plate", "references": ["'$plate'"], "needed": 1, "max_error": 1},
  {"name": "heads", "references": ["'$child'", "'$elder'"], "needed": 1, "max_error": 0.5}]}'
draw() { api $anna POST $record/drawings '{"reference": "'$plate'", "landmarks": '"$(head_of $1)"'}'; }

draw 42    # 20% too wide
draw 38.5  # 10% too wide
api $tina POST $record/faults '{"proportion": "head_width", "direction": "too_large"}'
api $tina POST $record/critiques '{"drawing": 2, "text": "Check the temples against the plumb line."}'
draw 35.7  # 2% too wide, which clears the fault and passes the plate

draw 32    # She meant this for another plate.
api $tina PUT $record/drawings/4/withdrawal '{"reason": "Wrong plate"}'

api $anna GET $record/progress  # first_plate has "passed_by":[3], and heads isn't done.
api $tina PUT $record/approval '{"revision": 1}'  # 409 syllabus_incomplete
api $director PUT $record/waivers/heads '{"reason": "Done in Siena"}'
api $otto GET '/readiness?ready=true'  # Anna is listed, with 2 exercises done of 2.

api $otto GET $record/dossier  # Its "revision" is 1.
api $tina PUT $record/approval '{"revision": 1}'
api $otto PUT $record/approval '{"revision": 1}'  # {"promoted":true,"stage":"casts",…}
```

A panel needs an instructor who isn't among the dossier's `stage_teachers`, who are everyone that has
been the student's usual teacher at their present stage. So an atelier whose instructors have all
taught a student at this stage has to appoint another.

## A drawing that was handed in by mistake

Any instructor can withdraw it, for good, unless a confirmed fault or a promotion names it. It stays
in the record, and counts toward no fault, exercise or promotion. Every drawing shows its
`withdrawal`, which is null, or has `by`, `reason` and `withdrawn_at`.

The student can then hand in that sheet again, and it's no repeat. If they already have, withdraw
that repeat too. The sheet can't clear a fault that was confirmed after it was first handed in, or
show one that was cleared after that.

## A syllabus

Each exercise has a `name`, the `references` to choose from, how many of them are `needed`, and a
`max_error`. A drawing passes its reference if it isn't a repeat or withdrawn, every proportion is
right and its `overall_error` is at most `max_error`.

Progress is `{"complete", "exercises"}`, for the student's present stage. Each exercise shows its
four fields, `done`, its `waiver` (`reason` and `granted_at`, or null) and `passed_by`, which has the
number of the earliest passing drawing of each passed reference. The dossier has it as `progress`,
and so does each promotion, as it stood then. A promotion from before syllabuses has null.

`GET /readiness` lists each `student` with counts of exercises (`done` and `total`) and of
`open_faults`, their `approvals`, and whether they're `ready`, which is whether an approval would be
accepted. `?ready=true` lists only those who are.

## An assessment

Coordinates may be in any unit, with the axes pointing as the reference's do. Every error is a
percentage, to two places.

- `measurements` has one entry for each proportion that the reference tests. A proportion is the
  length of one `span` `against` another, and its `error` is how much larger that ratio is than the
  reference's. Beyond its `tolerance`, `off` is `too_large` or `too_small`.
- `offsets` says where each landmark lies from the reference's, as a share of the reference's longer
  side, once the drawing has been moved and scaled to fit by least squares.
- `overall_error` is the root mean square of those offsets.

An `error` is worked out exactly, from that proportion's own landmarks, and rounded once. For the fit,
both figures are first laid on a grid of 10,000,000 steps along their longer side, which can add about
0.001 to the rounding of an offset.

The fit never turns or mirrors a drawing. If no scale above 0 would fit it, as when a wide figure is
mirrored, it's taken as shrunk to a point at the mean of the reference's landmarks. It's refused with
422 `no_resemblance` only if its heights also run against the reference's. So a wide figure may be
accepted upside down, and one on its side may be refused.

## Routes

The faculty are the director and the instructors. `…` stands for `/students/:id`.

| Route | Who | Body |
|-|-|-|
| `POST /join`, `/login` | anyone | `name`, `password`. The reply has a bearer `token` |
| `POST /logout` | anyone signed in | |
| `POST /password` | anyone signed in | `password`, `new_password` |
| `POST /instructors` | director | `name`, of someone who has joined |
| `DELETE /instructors/:id` | director | |
| `POST /students` | director | `name`, `teacher` (an instructor's id) |
| `PUT …/teacher` | director | `teacher` |
| `GET /instructors`, `/students`, `/readiness` | faculty | |
| `POST /proportions` | instructors | `name`, `span`, `against`, `tolerance` |
| `POST /references` | instructors | `title`, `stage`, `landmarks`, `proportions` |
| `GET /proportions`, `/references`, `/references/:id` | faculty, students | |
| `PUT /syllabus/:stage` | director | `exercises` |
| `GET /syllabus/:stage` | faculty, students | |
| `PUT …/waivers/:name` | director | `reason` |
| `DELETE …/waivers/:name` | director | |
| `POST …/drawings` | that student | `reference`, `landmarks` |
| `PUT …/drawings/:number/withdrawal` | instructors | `reason` |
| `POST …/faults` | instructors | `proportion`, `direction` |
| `POST …/critiques` | instructors | `drawing` (its number), `text` |
| `PUT …/approval` | instructors | `revision`, from the dossier |
| `DELETE …/approval` | instructors | |
| `GET …`, `…/dossier`, `…/progress`, `…/drawings`, `…/drawings/:number`, `…/faults`, `…/critiques` | faculty, that student | |
| `GET /healthz` | anyone | |

A list is `{"items", "next"}`, and takes `?limit=` and `?from=` with the last `next`. The dossier and
the faults come whole. A refusal is `{"error", "message"}`.

## When a reply is lost

Every `POST`, `PUT` and `DELETE` above but `/join`, `/login`, `/logout` and `/password` takes an
`idempotency-key` header. If the same person sends the same request under the same key within a day,
it isn't done again, and gets the first reply.
- A request that was refused saved nothing, so it's tried afresh.
- A different request under a used key gets 409 `key_reused`.
- A repeat gets 409 `already_done` if its sender has since been dismissed, or if memory was too short
  to keep a long reply. A director who has since been replaced gets 403 from a director's route.

The other four never repeat their first reply, with or without a key:

| Route | If the first try worked, a second gets | What to do |
|-|-|-|
| `/join` | 409 `taken` | Log in with the password that you sent. If that's refused, someone else has the name |
| `/login` | 200, with another token | Use that token |
| `/password` | 401, since the first ended your sessions | Log in with the new password. If that's refused, the old one still holds, so log in with it and try again |
| `/logout` | 401 | Nothing, since the token has ended |

## Limits

Drawings
- Nothing ties landmarks to the paper. An old drawing with one of them nudged passes as new, and a
  student can pass a plate without drawing it, by subtracting the `offsets` of a made-up guess.
- A sheet whose coordinates were rounded as it was resized may pass as new, even by accident and
  against the same reference. It can then show a fault, or clear one, that the original couldn't.
- A wide figure may be accepted upside down, and a sheet on its side may be accepted when it's turned
  one way and refused the other. One that's accepted is judged on each proportion, and can clear a
  fault.
- Two different drawings of one reference that are both fitted as a point, with the same errors,
  have the same assessment. So the second is a repeat, and can't clear a fault.
- A proportion of a span against that same span is accepted, and can never be off.
- A student with 2,000 drawings can never hand in another, even if most are repeats or withdrawn.

Faults and promotion
- A mistyped reference can't be corrected or retired, and a fault that was confirmed from it can't
  be taken back.
- A drawing that's handed in against the wrong plate can clear a fault, or be confirmed as showing
  one. It then can't be withdrawn, and its sheet is a repeat for ever.
- An approval still counts after the drawings that it was given for are withdrawn.
- A promotion names only the drawings in its `passed_by`. So if the syllabus was empty or waived, the
  drawings that the panel judged may be withdrawn afterwards, and earn the next promotion too.

Accounts and the server
- Nobody can reset a forgotten password. The student's record stays in the lists, and a new account
  starts again at `prints`.
- Whoever joins first under a name gets the place that the director gives to that name, and two names
  can look alike in different alphabets. So have someone confirm that they've joined before you
  admit them.
- `/healthz` says only that the server is up. It says `ok` even while no write can be saved.

## What's proved, and what's tested

**Proved of an assessment** (src/assessment.stet):
- If one drawing is another, moved and uniformly enlarged or reduced, `assess` gives them exactly
  the same assessment.
- It has one measurement for each of the reference's proportions. Each counts as right just when its
  error is within that proportion's own tolerance, and otherwise has the error's direction.
- Each `error` is within 0.005 of the exact one, however short its spans are and wherever the other
  landmarks lie.

The fit, which gives `offsets` and `overall_error`, is only tested, against the textbook formulas,
with up to 200 landmarks at every scale. So is which drawings are refused as unmeasurable or
upside down. Wherever a drawing "passes" below, its `overall_error` is taken on trust from that fit.

**Proved of progress, as it's worked out** (src/progress.stet):
- It has each exercise of the stage's syllabus, in order, with that student's waiver of it, if any.
- `passed_by` has just the earliest passing drawing of each of the exercise's references, among the
  student's own, in ascending order. None is a repeat or withdrawn.
- An exercise is `done` just when it's waived or has `needed` of those, and progress is `complete`
  just when all are done.

**Proved of every route, and checked again on every write** (src/state.stet):
- A drawing is saved only with the assessment that its landmarks earn, against a reference of a stage
  that the student has reached.
- A new drawing is marked as a repeat just when it matches an earlier one of the student's that isn't
  withdrawn. Two drawings match if one is exactly the other, even moved or resized, whatever their
  references. They also match if they have the same reference and assessment.
- Only a current instructor withdraws a drawing, in their own name, and never one that's in a fault's
  `evidence` or `cleared_by`, or a promotion's `passed_by`. A withdrawal is never changed or removed.
- A fault is confirmed only by an instructor, in their own name, and with two or more of the
  student's drawings that are off in that proportion and direction, none of them a repeat or withdrawn.
- A confirmed fault is never removed. It's cleared only by a drawing of the same student's that
  arrives after it was confirmed, isn't a repeat, and is assessed as right in the same proportion.
  That drawing is of a stage no earlier than any drawing that's in the fault's `evidence`, or that
  then shows it.
- A drawing doesn't clear a fault if it matches a withdrawn one that was handed in before the fault
  was confirmed. If an older version confirmed the fault, the clock is trusted to say which came first.
- A fault that has been cleared is confirmed again only from drawings that came after the one that
  cleared it, and that match no withdrawn drawing from before that. For those that an older version
  saved, the first start looks for such matches, and that it misses none is only tested.
- A student's stage changes only to the next one, with the approvals of two different current
  instructors, one of whom isn't a stage teacher. Each approved in their own name, at that stage and
  after the last fault was confirmed, and hasn't been dismissed since. But an older version restored
  a dismissed instructor's approvals when they returned, and those that it restored still count.
- The stage teachers are just those who have been the student's usual teacher since they enrolled or
  were last promoted, each listed once and in order. A teacher who was replaced under a version that
  didn't keep the list isn't on it.
- Each promotion, and nothing else, adds a record of the stage, the usual teacher, the panel and the
  time, which lists every confirmed fault as open or overcome, as it then was.
- A student is promoted only if each exercise of their stage's syllabus is then waived for them, or
  has `needed` different references passed by their own drawings. The promotion records their
  progress as it then was. No approval is saved while progress isn't complete.
- A student is promoted only if they then have a drawing from their stage that's neither a repeat nor
  withdrawn.
- Only the director sets a syllabus. Its references exist, are of its stage and are each listed once.
- Only the director grants or withdraws a waiver. It's granted for an exercise of the student's
  present syllabus, counts only at that stage, and is removed when that name is dropped.
- A drawing, a critique, a reference, a proportion or a past promotion is never changed or removed,
  except that a drawing may gain its withdrawal.
- Only the student adds their drawings. A critique is signed by the instructor who wrote it, and is
  of a drawing that exists. A reference's proportions are the atelier's of the same names.
- Only the director appoints instructors and assigns teachers, and nobody is a student and an
  instructor at once. No director is newly enrolled as a student.

These trust the library's store and sign-in, and don't look again at rows that are already saved.
They say what can't be saved. That a valid request is accepted, and saves what was sent, is only
tested: for instance, that a right drawing does clear a fault, and a fair panel does promote. So are
the other rules in NOTES.md, such as which `stage` a fault shows, and that a waiver outlasts a change
of syllabus that keeps its name.

"Limits", above, has what these rules still allow.

**Proved of directors** (src/main.stet): the service never gives the director's role to an account
that already exists, so one who has been replaced can't get it back. This trusts the library, which
makes the account that `DIRECTOR_NAME` names only if the name is free. That a start does replace the
others is only tested, with drawn runs of starts, and with crashes and disk faults during one.

**Proved of who may read a record** (src/privacy.stet), for anyone but the director and the current
instructors:
- A GET of someone else's record, including their progress and so their waivers, gets the same reply
  whatever is in it, and whether or not it exists.
- Nor does anything in another student's record affect the reply to a GET of the instructors, the
  students, readiness, the proportions, the references, a syllabus, the caller's own entry or one of
  their own drawings.

This trusts sign-in, and each one-line handler to pass its caller on. It says nothing of timing. That
a student's own dossier, progress and lists, and the replies to writes, give nothing away is only
tested. One test hides a student's drawings, withdrawal, faults, critique, waiver, approvals,
promotion and change of teacher from two classmates and a dismissed instructor, who try every route.

**Only tested:**
- What a reply shows, including who's ready and each `trail`. src/history.tests follows drawn
  histories of 300 steps, with withdrawals, dismissals, changes of syllabus, waivers and restarts,
  and compares two students' dossiers and readiness with a plain model after each step. Some of the
  histories are all about faults.
- That each write which is sent twice gets the reply that "When a reply is lost" gives.
- Simultaneous requests, and that acknowledged drawings and approvals survive crashes and power cuts.
- That older data opens. test/upgrade.py starts on a small store that was saved before stage teachers
  and syllabuses, and tries its students, faults, approvals and promotion under today's rules.
  test/upgrade_faults.py does so for one with three directors, faults that casts have shown, and
  sheets that came back. The first start on such data looks for those sheets, which by hand took 8 s
  for a record of 2,000 nearly identical ones, half of them withdrawn.
- Size. test/largest.py fills one student's record to every limit in the built server, which then
  used under 200 MB and sent the dossier in about 0.15 s. Measured by hand, critiques full of control
  characters make that dossier 55 MB, and 20 reads of it at once took about 900 MB. Handing in a
  drawing took 45 ms when 2,000 earlier ones differed from it in just one of 200 landmarks, and
  about 0.1 s when it cleared 100 faults with nearly 1,000 drawings of evidence each.
  test/stages.py fills a record with casts that show 100 faults, and then with the same sheets again.
- The most withdrawals. test/withdrawals.py hands in and withdraws one sheet up to the limit, with 100
  faults open. Handing it in took up to 55 ms, withdrawing it 11 ms and the dossier 0.2 s. With
  control characters in every reason and critique, that dossier is 97 MB, and 20 reads of it at once
  took about 1.4 GB.
- The speed of readiness. test/readiness.py follows the largest syllabus for 100 students with 300
  drawings each, and fails if a page takes a second. A page of them all took about 50 ms, and 65 ms
  when each drawing had 200 landmarks and 50 proportions.
