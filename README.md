# Atelier Drawing Progression

An HTTP service where a painting atelier's instructors pass students from `prints` to `casts` to
`life`. Students hand in the coordinates of landmarks on their drawings, and the service measures
them against an instructor's reference. Instructors confirm the faults that recur, later drawings
clear them, and a panel of two promotes the student from their dossier.

SPEC.md is the brief. NOTES.md has the open questions, and the rules that were decided here.

## Running it

    stet build
    DIRECTOR_NAME=director DIRECTOR_PASSWORD='a long password' tmp/main

It listens on `HOST` and `PORT` (127.0.0.1:8080), and keeps its data in the folder `DATA` (./data).
The director's account is made on the first start.

This takes Anna through a fault and a promotion. It needs curl and python3.

```sh
api() { curl -s "127.0.0.1:8080$3" -X "$2" -H "Authorization: Bearer $1" ${4:+--json "$4"}; echo; }
field() { python3 -c "import json, sys; print(json.load(sys.stdin)['$1'])"; }
token() { curl -s "127.0.0.1:8080/$1" -d "name=$2" -d "password=a long password" | field token; }

director=$(token login director) tina=$(token join tina) otto=$(token join otto) anna=$(token join anna)
teacher=$(api $director POST /instructors '{"name": "tina"}' | field id)
api $director POST /instructors '{"name": "otto"}'
record=/students/$(api $director POST /students '{"name": "anna", "teacher": "'$teacher'"}' | field id)

head_of() {
  echo '{"crown": {"x": 0, "y": 0}, "chin": {"x": 0, "y": 100},
         "left": {"x": -'$1', "y": 50}, "right": {"x": '$1', "y": 50}}'
}
api $tina POST /proportions '{"name": "head_width", "tolerance": 3,
  "span": {"from": "left", "to": "right"}, "against": {"from": "crown", "to": "chin"}}'
plate=$(api $tina POST /references '{"title": "Bargue, plate 34", "stage": "prints",
  "proportions": ["head_width"], "landmarks": '"$(head_of 35)"'}' | field id)
draw() { api $anna POST $record/drawings '{"reference": "'$plate'", "landmarks": '"$(head_of $1)"'}'; }

draw 42    # 20% too wide
draw 38.5  # 10% too wide
api $tina POST $record/faults '{"proportion": "head_width", "direction": "too_large"}'
api $tina POST $record/critiques '{"drawing": 2, "text": "Check the temples against the plumb line."}'
draw 35.7  # 2% too wide, which clears the fault

api $otto GET $record/dossier  # Its "revision" is 1.
api $tina PUT $record/approval '{"revision": 1}'
api $otto PUT $record/approval '{"revision": 1}'  # {"promoted":true,"stage":"casts",…}
```

## An assessment

Coordinates may be in any unit, with the axes pointing as the reference's do. Every error is a
percentage, to two places.

- `measurements` has one entry for each proportion that the reference tests. A proportion is the
  length of one `span` `against` another, and its `error` is how much larger that ratio is than the
  reference's. Beyond its `tolerance`, `off` is `too_large` or `too_small`.
- `offsets` says where each landmark lies from the reference's, as a share of the reference's longer
  side, once the drawing has been moved and scaled to fit by least squares.
- `overall_error` is the root mean square of those offsets.

Both figures are first laid on a grid of 10,000,000 steps along their longer side, so a span's length
can be out by up to 2.5 steps. For a drawing that's about right, that adds up to 0.001 to an `error`
if every span is at least a tenth of that side, 0.01 at a hundredth, 0.1 at a thousandth, and so on.
It grows with the ratio too: an exact 372.641 can come out as 372.65. A span of a few steps can't be
measured usefully, and one of about a step or less may be refused as empty.

## Routes

The faculty are the director and the instructors. `…` stands for `/students/:id`.

| Route | Who | Body |
|-|-|-|
| `POST /join`, `/login` | anyone | `name`, `password`. The reply has a bearer `token` |
| `POST /logout` | anyone signed in | |
| `POST /password` | anyone signed in | `password`, `new_password` |
| `POST /instructors` | director | `name`, of someone who has joined |
| `DELETE /instructors/:id` | director | |
| `POST /students` | director | `name`, `teacher` (an instructor's id) |
| `PUT …/teacher` | director | `teacher` |
| `GET /instructors`, `/students` | faculty | |
| `POST /proportions` | instructors | `name`, `span`, `against`, `tolerance` |
| `POST /references` | instructors | `title`, `stage`, `landmarks`, `proportions` |
| `GET /proportions`, `/references`, `/references/:id` | faculty, students | |
| `POST …/drawings` | that student | `reference`, `landmarks` |
| `POST …/faults` | instructors | `proportion`, `direction` |
| `POST …/critiques` | instructors | `drawing` (its number), `text` |
| `PUT …/approval` | instructors | `revision`, from the dossier |
| `DELETE …/approval` | instructors | |
| `GET …`, `…/dossier`, `…/drawings`, `…/drawings/:number`, `…/faults`, `…/critiques` | faculty, that student | |
| `GET /healthz` | anyone | |

A list is `{"items", "next"}`, and takes `?limit=` and `?from=` with the last `next`. The dossier and
the faults come whole. A refusal is `{"error", "message"}`. A write that repeats an
`idempotency-key` header gets the first reply.

## What's proved, and what's tested

Proved:
- If one drawing is another, moved and uniformly enlarged or reduced, `assess` gives them exactly
  the same assessment.
- An assessment has one measurement for each of the reference's proportions. Each counts as right
  just when its error is within that proportion's own tolerance, and otherwise has the error's
  direction. Working out the error and the fit is only tested, against the textbook formulas.
- No route saves a drawing unless its assessment is what `assess` gives for its saved landmarks and
  its reference, which exists and is of a stage that the student has reached. It's marked as a repeat
  just when the student has an earlier drawing with the same reference and assessment. That the
  landmarks are the ones that were sent, and that a reply shows the saved assessment, is only tested.
- No route confirms a fault except in the name of the instructor who asks, with two or more of the
  student's drawings that are off in that proportion and direction, none of them a repeat.
- No route removes a confirmed fault, or clears one except with a drawing by the same student that
  arrives after it was confirmed, isn't marked as a repeat, and is assessed as right in the same
  proportion.
- No route changes a student's stage except to the next one, with the approvals of two different
  current instructors, one of whom isn't the usual teacher. Each gave their own, while the student was
  at that stage and had the present number of confirmed faults. That a fair panel does promote is
  only tested.
- No route changes or removes a past promotion, or records one that didn't happen. Each has the
  stage, the usual teacher, the panel and the time of that moment, and lists every confirmed fault
  as open or overcome, as it then was.
- No route changes or removes a drawing, a critique, a reference or a proportion. Only the student
  adds their drawings, and only the director appoints instructors and assigns teachers. A critique is
  signed by its instructor, and is of a drawing that exists.
- No route saves a reference whose proportions differ from the atelier's of the same names.
- No route makes anyone a student and an instructor at once.
- Anyone who isn't the director or a current instructor gets the same reply to a GET of someone
  else's record, whatever is in it and whether or not it exists. No other GET that they make depends
  on another student's record either, except that their own dossier and lists are only tested.

Those that begin "No route" are also checked on every write. They trust the library's store and sign-in.

Only tested: what the reply to a write gives away, what a dossier shows, simultaneous requests, and that acknowledged
drawings and approvals survive crashes and power cuts. test/largest.py fills one student's record to
every limit in the built server, which then used under 200 MB and sent the dossier in about 0.15 s.
