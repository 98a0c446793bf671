# Atelier Drawing Progression

This is an HTTP service for a painting atelier, whose students copy `prints`, then `casts`, and then
draw from `life`. A student hands in the coordinates of landmarks on a drawing, and the service
measures them against an instructor's reference. Instructors confirm the faults that recur, and later
drawings clear them. Once the student has finished their stage's syllabus, a panel of two instructors
reads their dossier and promotes them.

## An example

Build the service, and start it with no saved data:

    stet build
    DIRECTOR_NAME=director DIRECTOR_PASSWORD='a long password' tmp/main

Then run this in bash, in another terminal. It takes Anna from her first drawing to her promotion,
and needs curl and python3.

```sh
api() { curl -s "127.0.0.1:8080$3" -X "$2" -H "Authorization: Bearer $1" ${4:+--json "$4"}; echo; }
field() { python3 -c "import json, sys; print(json.load(sys.stdin)['$1'])"; }
token() { curl -s "127.0.0.1:8080/$1" -d "name=$2" -d "password=a long password" | field token; }

# The director appoints Tina and Otto, and enrolls Anna as Tina's student.
director=$(token login director) tina=$(token join tina) otto=$(token join otto) anna=$(token join anna)
teacher=$(api $director POST /instructors '{"name": "tina"}' | field id)
api $director POST /instructors '{"name": "otto"}'
record=/students/$(api $director POST /students '{"name": "anna", "teacher": "'$teacher'"}' | field id)

# Tina adds a print of a head that's 70 wide, and the director puts it on the syllabus.
head_of() {
  echo '{"crown": {"x": 0, "y": 0}, "chin": {"x": 0, "y": 100},
         "left": {"x": -'$1', "y": 50}, "right": {"x": '$1', "y": 50}}'
}
api $tina POST /proportions '{"name": "head_width", "tolerance": 3,
  "span": {"from": "left", "to": "right"}, "against": {"from": "crown", "to": "chin"}}'
plate=$(api $tina POST /references '{"title": "Bargue, plate 34", "stage": "prints",
  "proportions": ["head_width"], "landmarks": '"$(head_of 35)"'}' | field id)
api $director PUT /syllabus/prints '{"exercises": [
  {"name": "heads", "references": ["'$plate'"], "needed": 1, "max_error": 1}]}'

# Anna draws it too wide twice, so Tina confirms the fault.
draw() { api $anna POST $record/drawings '{"reference": "'$plate'", "landmarks": '"$(head_of $1)"'}'; }
draw 42    # "error":20.00,"off":"too_large"
draw 38.5  # "error":10.00,"off":"too_large"
api $tina POST $record/faults '{"proportion": "head_width", "direction": "too_large"}'
api $tina POST $record/critiques '{"drawing": 2, "text": "Check the temples against the plumb line."}'

# Her third drawing is within the tolerance, so it clears the fault and passes the plate.
draw 35.7                      # "error":2.00,"off":null
api $otto GET $record/dossier  # It has "revision":1, "passed_by":[3] and "cleared_by":3.

# Tina and Otto approve that revision of her dossier.
api $tina PUT $record/approval '{"revision": 1}'
api $otto PUT $record/approval '{"revision": 1}'  # {"promoted":true,"stage":"casts","approvals":[]}
```

## An assessment

Coordinates may be in any unit, with the axes pointing as the reference's do. Every error is a
percentage, to two places.

- `measurements` has one entry for each proportion that the reference tests. A proportion is the
  length of one `span` `against` another, and its `error` is how much larger that ratio is than the
  reference's. Beyond its `tolerance`, `off` is `too_large` or `too_small`.
- `offsets` says where each landmark lies from the reference's, as a share of the reference's longer
  side, once the drawing has been moved and scaled to fit by least squares.
- `overall_error` is the root mean square of those offsets.

An `error` is worked out exactly, from that proportion's own landmarks, and rounded once. For the fit,
both figures are first laid on a grid of 10,000,000 steps along their longer side, which can add about
0.001 to the rounding of an offset.

The fit never turns or mirrors a drawing. If no scale above 0 would fit it, as when a wide figure is
mirrored, it's taken as shrunk to a point at the mean of the reference's landmarks. It's refused with
422 `no_resemblance` only if its heights also run against the reference's. So a wide figure may be
accepted upside down, and one on its side may be refused.

## Faults and promotion

An instructor can confirm a fault once two drawings are off in the same proportion and direction. A
later drawing that gets that proportion right clears it, unless it's from an earlier stage than one
that shows the fault. A sheet that's handed in again, even moved or resized, is a repeat, and counts
for nothing.

A panel needs an instructor who isn't among the dossier's `stage_teachers`, who are everyone that has
been the student's usual teacher at their present stage. So an atelier whose instructors have all
taught a student at this stage has to appoint another.

## A syllabus

The director sets the exercises of each stage, and can waive one for a student. Each exercise has a
`name`, the `references` to choose from, how many of them are `needed`, and a `max_error`. A drawing
passes its reference if it isn't a repeat or withdrawn, every proportion is right and its
`overall_error` is at most `max_error`.

Progress is `{"complete", "exercises"}`, for the student's present stage. Each exercise shows its
four fields, `done`, its `waiver` (`reason` and `granted_at`, or null) and `passed_by`, which has the
number of the earliest passing drawing of each passed reference. The dossier has it as `progress`,
and so does each promotion, as it stood then.

`GET /readiness` lists each `student` with counts of exercises (`done` and `total`) and of
`open_faults`, their `approvals`, and whether they're `ready`, which is whether an approval would be
accepted. `?ready=true` lists only those who are.

## A drawing that was handed in by mistake

Any instructor can withdraw it, for good, unless a confirmed fault or a promotion names it. It stays
in the record, and counts toward no fault, exercise or promotion. Every drawing shows its
`withdrawal`, which is null, or has `by`, `reason` and `withdrawn_at`.

The student can then hand in that sheet again, and it's no repeat. If they already have, withdraw
that repeat too. The sheet can't clear a fault that was confirmed after it was first handed in, or
show one that was cleared after that.

## Routes

The faculty are the director and the instructors. `…` stands for `/students/:id`.

| Route | Who | Body |
|-|-|-|
| `POST /join`, `/login` | anyone | `name`, `password`. The reply has a bearer `token` |
| `POST /logout` | anyone signed in | |
| `POST /password` | anyone signed in | `password`, `new_password` |
| `POST /instructors` | director | `name`, of someone who has joined |
| `DELETE /instructors/:id` | director | |
| `POST /students` | director | `name`, `teacher` (an instructor's id) |
| `PUT …/teacher` | director | `teacher` |
| `GET /instructors`, `/students`, `/readiness` | faculty | |
| `POST /proportions` | instructors | `name`, `span`, `against`, `tolerance` |
| `POST /references` | instructors | `title`, `stage`, `landmarks`, `proportions` |
| `GET /proportions`, `/references`, `/references/:id` | faculty, students | |
| `PUT /syllabus/:stage` | director | `exercises` |
| `GET /syllabus/:stage` | faculty, students | |
| `PUT …/waivers/:name` | director | `reason` |
| `DELETE …/waivers/:name` | director | |
| `POST …/drawings` | that student | `reference`, `landmarks` |
| `PUT …/drawings/:number/withdrawal` | instructors | `reason` |
| `POST …/faults` | instructors | `proportion`, `direction` |
| `POST …/critiques` | instructors | `drawing` (its number), `text` |
| `PUT …/approval` | instructors | `revision`, from the dossier |
| `DELETE …/approval` | instructors | |
| `GET …`, `…/dossier`, `…/progress`, `…/drawings`, `…/drawings/:number`, `…/faults`, `…/critiques` | faculty, that student | |
| `GET /healthz` | anyone | |

A list is `{"items", "next"}`, and takes `?limit=` and `?from=` with the last `next`. The dossier and
the faults come whole. A refusal is `{"error", "message"}`.

## When a reply is lost

Every `POST`, `PUT` and `DELETE` above but `/join`, `/login`, `/logout` and `/password` takes an
`idempotency-key` header. If the same person sends the same request under the same key within a day,
it isn't done again, and gets the first reply.
- A request that was refused saved nothing, so it's tried afresh.
- A different request under a used key gets 409 `key_reused`.
- A repeat gets 409 `already_done` if its sender has since been dismissed, or if memory was too short
  to keep a long reply. A director who has since been replaced gets 403 from a director's route.

The other four never repeat their first reply, with or without a key:

| Route | If the first try worked, a second gets | What to do |
|-|-|-|
| `/join` | 409 `taken` | Log in with the password that you sent. If that's refused, someone else has the name |
| `/login` | 200, with another token | Use that token |
| `/password` | 401, since the first ended your sessions | Log in with the new password. If that's refused, the old one still holds, so log in with it and try again |
| `/logout` | 401 | Nothing, since the token has ended |

## Running the service

It listens on `HOST` and `PORT` (127.0.0.1:8080), and keeps its data in the folder `DATA` (./data).
The director's account is made on the first start, and can't be enrolled as a student.

To replace the director, start with a `DIRECTOR_NAME` that nobody has taken, and its password. Every
other director then stops being one for good, so naming them again doesn't bring them back. Check
that the new one can log in, since nothing changes if their account can't be made.

## Limits

Drawings
- Nothing ties landmarks to the paper. An old drawing with one of them nudged passes as new, and a
  student can pass a plate without drawing it, by subtracting the `offsets` of a made-up guess.
- A sheet whose coordinates were rounded as it was resized may pass as new, even by accident and
  against the same reference. It can then show a fault, or clear one, that the original couldn't.
- A wide figure may be accepted upside down, and a sheet on its side may be accepted when it's turned
  one way and refused the other. One that's accepted is judged on each proportion, and can clear a
  fault.
- Two different drawings of one reference that are both fitted as a point, with the same errors,
  have the same assessment. So the second is a repeat, and can't clear a fault.
- A proportion of a span against that same span is accepted, and can never be off.
- A student with 2,000 drawings can never hand in another, even if most are repeats or withdrawn.

Faults and promotion
- A mistyped reference can't be corrected or retired, and a fault that was confirmed from it can't
  be taken back.
- A drawing that's handed in against the wrong plate can clear a fault, or be confirmed as showing
  one. It then can't be withdrawn, and its sheet is a repeat for ever.
- An approval still counts after the drawings that it was given for are withdrawn.
- A promotion names only the drawings in its `passed_by`. So if the syllabus was empty or waived, the
  drawings that the panel judged may be withdrawn afterwards, and earn the next promotion too.

Accounts and the server
- Nobody can reset a forgotten password. The student's record stays in the lists, and a new account
  starts again at `prints`.
- Whoever joins first under a name gets the place that the director gives to that name, and two names
  can look alike in different alphabets. So have someone confirm that they've joined before you
  admit them.
- `/healthz` says only that the server is up. It says `ok` even while no write can be saved.

## What's proved, and what's tested

`stet prove` checks the proofs, and `stet test --scripts` runs the tests. The proofs trust the
library's store and sign-in. They don't look again at what's already saved, so "Data from older
versions" has some exceptions.

**Proved of an assessment** (src/assessment.stet):
- Moving a drawing, or uniformly resizing it, never changes its assessment.
- Each proportion's `error` is within 0.005 of the exact one, and is judged by its own tolerance.

**Proved of progress** (src/progress.stet): `passed_by`, `done` and `complete` follow from the
student's own drawings and waivers, taking each drawing's `overall_error` on trust.

**Proved of every route, and checked again on every write** (src/rules):
- A drawing is saved only by its student, with the assessment that it earns. It's marked as a repeat
  just when it matches one of theirs that isn't withdrawn.
- Only an instructor confirms a fault, from two or more drawings that show it and are neither repeats
  nor withdrawn. Once it's cleared, it comes back only from sheets that were first handed in since.
- A fault is cleared only by a sheet of that student's which was first handed in after it was
  confirmed, is right in that proportion, and is of no earlier stage than any drawing that shows it.
- A student moves up only one stage at a time, with the standing approvals of two current
  instructors, one of whom isn't a stage teacher. Every exercise has to be passed or waived, and they
  need a drawing from their stage that's neither a repeat nor withdrawn. The promotion truly records
  the panel, the faults and the progress.
- Only an instructor withdraws a drawing, and never one that a fault or a promotion names.
  Instructors withdraw, confirm, critique and approve only in their own names.
- Only the director appoints instructors, assigns teachers, sets a syllabus or grants a waiver.
  Nobody is a student and an instructor at once.
- No drawing, fault, critique, reference, proportion or promotion is removed or rewritten, except
  that a drawing may be withdrawn and a fault cleared, each for good.

**Proved of access** (src/privacy.stet and src/main.stet):
- Outside the faculty, a GET of someone else's record gets the same reply whatever is in it, and
  whether or not it exists. This trusts each one-line handler to pass its caller on, and says nothing
  of timing.
- No existing account is ever given the director's role.

**Only tested:**
- The fit, which gives `offsets` and `overall_error`, is compared with the textbook formulas. Which
  drawings are refused is only tested too.
- The proofs say what can't be saved. That a valid request is accepted and saves what was sent, and
  what its reply shows, are tested with examples, and with long random histories against a plain
  model. So are the other rules in NOTES.md.
- Tests look for leaks in a student's own dossier, progress and lists, and in the replies to writes.
- Tests send each write twice, race requests, replace the director, crash the server, cut its power
  and open older data.
- The scripts in test/ fill a record to every limit. Handing in a drawing then takes up to about
  0.1 s, and the dossier about 0.2 s. Readiness for 100 students takes about 50 ms. Measured by hand,
  one full record takes under 200 MB. But with control characters in every reason and critique, its
  dossier is 97 MB, and 20 reads of that at once took about 1.4 GB.

## Data from older versions

The service opens any older version's data. Take a backup first, since an older version may refuse
the folder afterwards. What an older version decided stands:

- **Directors.** It may have left several, and the first start that names one of them keeps only that
  one. A director whom it enrolled as a student stays so. Until they're replaced, they can read every
  classmate's record, including their progress and waivers, and can waive their own exercises.
- **Drawings.** Each keeps the assessment and the `repeats` that it was given. The first start looks
  for sheets that were handed in again after a withdrawal, and that it misses none is only tested.
  That took 8 s for a record of 2,000 nearly identical sheets, half of them withdrawn.
- **Faults.** One that it confirmed from sheets that are now too old stays. One that it cleared stays
  cleared, and has the stage of its `evidence` if no other was saved. For one that was confirmed
  before there were withdrawals, the clock is trusted to say whether a sheet came before it.
- **Approvals.** If it restored a dismissed instructor's approval when they returned, that still
  counts.
- **Stage teachers.** If it didn't keep the list, that starts with the teacher whom the student had
  then, and leaves out any who had been replaced.
- **Promotions.** One from before syllabuses has a `progress` of null, and so names no drawing.

## Finding your way in the code

SPEC.md is the brief, and NOTES.md has the rules that were decided here. src/state.stet has the saved
types, and src/rules has the rules on changing them, with a file for each subject. src/main.stet
lists the modules that have routes. To write a test, start from src/scenes.tests, or from
test/harness for a script that runs the built server.
