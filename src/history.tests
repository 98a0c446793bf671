// Follows long, drawn histories on the real server, and compares the dossiers and the readiness
// after each step with a plain model of NOTES.md. The server works a dossier out from its rows. The
// model shares none of that code, and edits the dossier as things happen.
import json { Json }
import random { Rng }
import server/scenarios { Reply, TestClient, kill, start }
import ./figures { head, moved }
import ./scenes { Person }
import ./shape { Coordinate, Millionths }

with scenarios

// ## What a dossier shows, less its ids, times and overall errors

type Percent = Decimal(2)

data Named { name: Text }
data Teacher { name: Text, has_left: Bool }
data Student { stage: Text, teacher: Teacher }
data Reading { drawing: Int, error: Percent }
data Withdrawal { by: Named, reason: Text }
data Drawing { number: Int, repeats: Int?, withdrawal: Withdrawal? = none }
data Critique { drawing: Int, author: Named, text: Text }
data Sightings { proportion: Text, direction: Text, evidence: List<Int> }

data Fault {
  number: Int,
  proportion: Text,
  direction: Text,
  evidence: List<Int>,
  stage: Text,
  confirmed_by: Named,
  cleared_by: Int?,
  trail: List<Reading>,
}

data Exercise { name: Text, references: List<Text>, needed: Int, max_error: Percent }
Exercise is Json

data Waiver { reason: Text }

data ExerciseProgress {
  name: Text,
  references: List<Text>,
  needed: Int,
  max_error: Percent,
  done: Bool,
  waiver: Waiver?,
  passed_by: List<Int>,
}

data Progress { complete: Bool = true, exercises: List<ExerciseProgress> = [] }

data Promotion {
  from: Text,
  panel: List<Named>,
  teacher: Named,
  overcome_faults: List<Int>,
  open_faults: List<Int>,
  progress: Progress,
}

data Dossier {
  student: Student,
  stage_teachers: List<Teacher>,
  revision: Int = 0,
  approvals: List<Named> = [],
  progress: Progress = Progress {},
  promotions: List<Promotion> = [],
  overcome_faults: List<Fault> = [],
  open_faults: List<Fault> = [],
  unconfirmed_faults: List<Sightings> = [],
  drawings: List<Drawing> = [],
  critiques: List<Critique> = [],
}

Dossier is Json

data Readiness { student: Student, done: Int, total: Int, open_faults: Int, ready: Bool }
data ReadinessPage is Json { items: List<Readiness> }

// Nothing promises an order for these two lists.
fn Dossier.sorted(self) -> Dossier {
  Dossier {
    ..self,
    approvals: @approvals.sorted_by(it => it.name[..]),
    unconfirmed_faults: @unconfirmed_faults.sorted_by(it => (it.proportion[..], it.direction[..])),
  }
}

// ## The model. Each action returns the code of its refusal, or a word for what happened.

const stages: List<Text> = ["prints", "casts", "life"]
const instructors: List<Text> = ["tina", "otto", "ugo", "vera"]
const proportions: List<Text> = ["head_width", "nose_length"]

table Reference | stage: Int | tests_width: Bool | tests_nose: Bool {
  plate         | 0          | true              | false
  nose_study    | 0          | false             | true
  cast          | 1          | true              | true
  pose          | 2          | true              | true
}

fn Reference.proportions(self) -> List<Text> {
  proportions.filter(name => if name == "head_width" { @tests_width } else { @tests_nose })
}

// A head whose width and nose are out by these percentages. The tolerance is 3.
data Sketch { reference: Reference, width: Int, nose: Int }

fn Sketch.is_same_sheet(self, other: Sketch) -> Bool {
  @width == other.width and @nose == other.nose
}

// A drawing that's new, and right in every proportion. The model takes its overall error from the
// server, since assessment.tests covers that.
data RightDrawing { number: Int, overall_error: Percent }

data Record {
  // Its `unconfirmed_faults` has those that don't count yet, too.
  dossier: Dossier,
  dismissed_approvers: List<Named> = [],  // at this revision, only to name what happens
  stage: Int = 0,
  sketches: List<Sketch> = [],
  sheets_before_fault: Map<Int, List<Sketch>> = Map(),  // by the number of the fault
  shown_since: Map<Int, List<Int>> = Map(),             // likewise
  readings: Map<Text, List<Reading>> = Map(),
  syllabuses: List<List<Exercise>> = [[], [], []],
  right_drawings: Map<Text, List<RightDrawing>> = Map(),  // by the id of their reference
  waivers: Map<Text, Waiver> = Map(),
}

fn Record.draw(edit self, sketch: Sketch, reference_id: Str, reply: Reply) -> Text {
  if sketch.reference.stage > @stage { return "stage_not_reached" }
  same_sheet = @dossier.drawings.filter(it => @sketches[it.number - 1].is_same_sheet(sketch))
  repeats = same_sheet.first_where(it => it.withdrawal is none)?.number
  @sketches.push(sketch)
  number = @sketches.size
  @dossier.drawings.push(Drawing { number, repeats })
  if repeats is some(original) {
    is_elsewhere = @sketches[original - 1].reference != sketch.reference
    return if is_elsewhere { "repeated against another reference" } else { "repeated" }
  }

  overcome = @dossier.overcome_faults.size
  var is_right = true, is_too_old = false
  for proportion in sketch.reference.proportions() {
    error = if proportion == "head_width" { sketch.width } else { sketch.nose }
    reading = Reading { drawing: number, error: Percent.units(100 * error) }
    @note(proportion, reading)
    is_right = is_right and reading.is_right()
    is_too_old = is_too_old or @is_of_overcome_fault(proportion, reading)
  }

  if is_right {
    overall_error = json.decode<Percent>(reply.json_at("assessment.overall_error"))
    @right_drawings.get_or_insert(reference_id, []).push(RightDrawing { number, overall_error })
  }

  is_back = not same_sheet.is_empty()
  if @dossier.overcome_faults.size > overcome {
    return if is_back { "cleared by a sheet that's back" } else { "cleared" }
  }

  if is_too_old { return "wrong, on a sheet from before that was overcome" }
  still_open = @dossier.open_faults.first_where(
    fault => fault.trail.any(it => it.drawing == number and it.is_right())
  ) else return if is_back { "handed in again" } else { "drawn" }
  if is_hard_enough(sketch, still_open) {
    "right, on too old a sheet"
  } else if still_open.stage != latest_stage(@sketches, still_open.evidence) {
    "right, at an earlier stage than it's since been shown"
  } else {
    "right, at too early a stage"
  }
}

fn is_hard_enough(sketch: Sketch, fault: Fault) -> Bool {
  stages[..sketch.reference.stage + 1].has(fault.stage)
}

fn latest_stage(sketches: [Sketch], drawings: [Int]) -> Text {
  stages[drawings.map(it => sketches[it - 1].reference.stage).sorted()[drawings.size - 1]]
}

fn Record.restage_open_faults(edit self) {
  for edit fault in @dossier.open_faults {
    fault.stage = latest_stage(@sketches, fault.evidence + @shown_since[fault.number])
  }
}

fn Record.withdraw_drawing(edit self, number: Int, withdrawal: Withdrawal) -> Text {
  if not 1 <= number <= @sketches.size { return "not_found" }
  if @dossier.drawings[number - 1].withdrawal is not none { return "already_withdrawn" }
  faults = @dossier.open_faults + @dossier.overcome_faults
  exercises = @dossier.promotions.flat_map(it => it.progress.exercises)
  if faults.any(it => it.evidence.has(number) or it.cleared_by == number)
      or exercises.any(it => it.passed_by.has(number)) {
    return "drawing_in_use"
  }

  progress = @progress()
  @dossier.drawings[number - 1].withdrawal = withdrawal
  for _, edit readings in @readings { readings.retain(it => it.drawing != number) }
  for _, edit right in @right_drawings { right.retain(it => it.number != number) }
  for edit fault in @dossier.open_faults { fault.trail.retain(it => it.drawing != number) }
  for edit fault in @dossier.overcome_faults { fault.trail.retain(it => it.drawing != number) }
  for edit seen in @dossier.unconfirmed_faults { seen.evidence.retain(it => it != number) }
  for _, edit shown in @shown_since { shown.retain(it => it != number) }
  open_faults = copy @dossier.open_faults
  @restage_open_faults()
  if @dossier.open_faults != open_faults { return "stage lowered" }
  if @progress() == progress { "drawing withdrawn" } else { "pass withdrawn" }
}

fn Reading.is_right(self) -> Bool { -3 <= @error <= 3 }

fn Record.stage_of(self, drawing: Int) -> Int { @sketches[drawing - 1].reference.stage }

fn Reading.direction(self) -> Text {
  if @error > 0 { "too_large" } else { "too_small" }
}

// Whether this error's sheet had been handed in before a drawing that cleared such a fault.
fn Record.is_of_overcome_fault(self, proportion: Str, reading: Reading) -> Bool {
  sketch = @sketches[reading.drawing - 1]
  not reading.is_right() and @dossier.overcome_faults.any(fault => {
    cleared_by = fault.cleared_by else panic("it was overcome")
    fault.proportion == proportion
      and fault.direction == reading.direction()
      and @sketches[..cleared_by].any(it => it.is_same_sheet(sketch))
  })
}

fn Record.note(edit self, proportion: Str, reading: Reading) {
  @readings.get_or_insert(proportion, []).push(reading)
  (is_right, sketch) = (reading.is_right(), @sketches[reading.drawing - 1])
  direction = reading.direction()
  shows_fault = not is_right and not @is_of_overcome_fault(proportion, reading)
  for edit fault in @dossier.open_faults {
    if fault.proportion != proportion { continue }
    fault.trail.push(reading)
    if shows_fault and fault.direction == direction {
      @shown_since[fault.number].push(reading.drawing)
    }

    is_later = not @sheets_before_fault[fault.number].any(it => it.is_same_sheet(sketch))
    if is_right and is_later and is_hard_enough(sketch, fault) {
      fault.cleared_by = reading.drawing
    }
  }

  @dossier.overcome_faults.append(@dossier.open_faults.filter(it => it.cleared_by is not none))
  @dossier.overcome_faults.sort_by(it => it.number)
  @dossier.open_faults.retain(it => it.cleared_by is none)
  @restage_open_faults()

  is_open =
    @dossier.open_faults.any(it => it.proportion == proportion and it.direction == direction)
  if shows_fault and not is_open { @evidence(proportion, direction).push(reading.drawing) }
}

fn Record.evidence(self, proportion: Str, direction: Str) -> edit List<Int> {
  at = @dossier.unconfirmed_faults.find_where(
    it => it.proportion == proportion and it.direction == direction
  )
  @dossier.unconfirmed_faults[at else panic("each kind is listed from the start")].evidence
}

fn Record.confirm(edit self, by: Str, proportion: Str, direction: Str) -> Text {
  evidence = copy @evidence(proportion, direction)
  if evidence.size < 2 { return "not_recurring" }
  @evidence(proportion, direction).clear()
  number = @dossier.open_faults.size + @dossier.overcome_faults.size + 1
  @sheets_before_fault[number] = @sketches
  @shown_since[number] = []
  @dossier.open_faults.push(Fault {
    number,
    proportion,
    direction,
    evidence,
    stage: latest_stage(@sketches, evidence),
    confirmed_by: Named { name: by },
    cleared_by: none,
    trail: @readings[proportion].filter(it => it.drawing >= evidence[0]),
  })

  @next_revision()
  is_back =
    @dossier.overcome_faults.any(it => it.proportion == proportion and it.direction == direction)
  if is_back { "confirmed again" } else { "confirmed" }
}

fn Record.next_revision(edit self) {
  @dossier.revision += 1
  @dossier.approvals.clear()
  @dismissed_approvers.clear()
}

fn Record.has_taught(self, instructor: Named) -> Bool {
  @dossier.stage_teachers.any(it => it.name == instructor.name)
}

fn Record.assign(edit self, teacher: Named) -> Text {
  @dossier.student.teacher.name = teacher.name
  if @has_taught(teacher) { return "assigned again" }
  @dossier.stage_teachers.push(@dossier.student.teacher)
  "assigned"
}

fn Record.progress(self) -> Progress {
  exercises = @syllabuses[@stage].map(exercise => {
    Exercise { name, references, needed, max_error } = exercise
    passed_by = references
      .filter_map(id => {
        (try @right_drawings.get(id)).first_where(it => it.overall_error <= max_error)?.number
      })
      .sorted()
    done = @waivers.has(name) or passed_by.size >= needed
    ExerciseProgress {
      name,
      references,
      needed,
      max_error,
      done,
      waiver: @waivers.get(name),
      passed_by,
    }
  })

  Progress { complete: not exercises.any(it => not it.done), exercises }
}

// Returns whether that ended a waiver.
fn Record.set_syllabus(edit self, stage: Int, exercises: [Exercise]) -> Bool {
  @syllabuses[stage] = copy exercises
  waived = @waivers.size
  if stage == @stage {
    @waivers.retain((name, _) => exercises.any(it => it.name == name))
  }

  @waivers.size < waived
}

fn Record.waive(edit self, name: Str, reason: Str) -> Text {
  if not @syllabuses[@stage].any(it => it.name == name) { return "not_found" }
  @waivers[name] = Waiver { reason }
  "waived"
}

fn Record.withdraw_waiver(edit self, name: Str) -> Text {
  if @waivers.swap_remove(name) is none { "not_found" } else { "waiver withdrawn" }
}

// Where several waiting approvals would make a panel, any may be on it. `shown` says which the
// server chose.
fn Record.approve(edit self, by: Named, revision: Int, shown: Dossier) -> Text {
  if revision != @dossier.revision { return "stale_dossier" }
  if @stage == 2 { return "last_stage" }
  to_judge = @dossier.drawings.filter(it => it.repeats is none and it.withdrawal is none)
  if not to_judge.any(it => @stage_of(it.number) == @stage) { return "nothing_to_judge" }
  progress = @progress()
  if not progress.complete { return "syllabus_incomplete" }
  waiting = @dossier.approvals.filter(it => it != by)
  others = waiting.filter(it => not @has_taught(it) or not @has_taught(by))
  if others.is_empty() {
    @dossier.approvals.push_unique(by)
    if not waiting.is_empty() { return "approved beside another stage teacher" }
    return if @dismissed_approvers.is_empty() { "approved" } else { "approved beside one who left" }
  }

  chosen = shown.promotions.last()?.panel.first()
  @dossier.promotions.push(Promotion {
    from: stages[@stage],
    panel: [others.first_where(it => it == chosen) else others[0], by],
    teacher: Named { name: @dossier.student.teacher.name },
    overcome_faults: @dossier.overcome_faults.map(it => it.number),
    open_faults: @dossier.open_faults.map(it => it.number),
    progress,
  })

  @stage += 1
  @waivers.clear()
  @dossier.stage_teachers = [@dossier.student.teacher]
  @next_revision()
  has_both = not @dossier.overcome_faults.is_empty() and not @dossier.open_faults.is_empty()
  if has_both { "promoted with faults open and overcome" } else { "promoted" }
}

fn Record.withdraw_approval(edit self, by: Named) -> Text {
  @dossier.approvals.remove(@dossier.approvals.find(by) else return "not_found")
  "approval withdrawn"
}

fn Record.dismiss(edit self, instructor: Named) {
  if @withdraw_approval(instructor) == "approval withdrawn" {
    @dismissed_approvers.push(instructor)
  }
}

fn Record.critique(edit self, critique: Critique) -> Text {
  if not 1 <= critique.drawing <= @sketches.size { return "no_such_drawing" }
  @dossier.critiques.push(critique)
  "critiqued"
}

fn Record.expected(self, gone: Set<Text>) -> Dossier {
  name = @dossier.student.teacher.name
  Dossier {
    ..@dossier,
    student: Student { stage: stages[@stage], teacher: Teacher { name, has_left: gone.has(name) } },
    stage_teachers: @dossier.stage_teachers.map(it => Teacher {
      ..it,
      has_left: gone.has(it.name),
    }),
    unconfirmed_faults: @dossier.unconfirmed_faults.filter(it => it.evidence.size >= 2),
    progress: @progress(),
  }
}

// A student is ready if an approval would be accepted, so this tries one on a copy.
fn Record.readiness(self, gone: Set<Text>) -> Readiness {
  dossier = @expected(gone)
  var trial = copy self
  Readiness {
    student: dossier.student,
    done: dossier.progress.exercises.count(it => it.done),
    total: dossier.progress.exercises.size,
    open_faults: dossier.open_faults.size,
    ready: not refusals.has(trial.approve(Named { name: "otto" }, dossier.revision, dossier)),
  }
}

fn new_record() -> Record {
  unconfirmed_faults = proportions.flat_map(proportion => {
    ["too_large", "too_small"].map(direction => Sightings { proportion, direction, evidence: [] })
  })

  student = Student { stage: "prints", teacher: Teacher { name: "tina", has_left: false } }
  Record { dossier: Dossier { student, stage_teachers: [student.teacher], unconfirmed_faults } }
}

// ## The server and the model, side by side

data World {
  director: TestClient,
  faculty: List<Person>,
  students: List<Person>,
  references: List<Text>,
  records: List<Record>,
  mix: Mix,
  gone: Set<Text> = Set(),
}

fn new_world(mix: Mix) -> World {
  faculty = instructors.map(name => scenes.appoint(name))
  tina = faculty[0]
  scenes.define_proportions(tina)
  World {
    director: scenes.director(),
    faculty,
    students: ["anna", "bruno"].map(name => scenes.enroll(name, tina)),
    references: Reference.all.map(
      it => tina.add_reference(stages[it.stage], head(), it.proportions())
    ),
    records: [new_record(), new_record()],
    mix,
  }
}

fn dossier_of(student: Person) -> Dossier {
  json.decode<Dossier>(student.read_dossier(student).body).sorted()
}

// A history that's all about faults reaches turns in them that a mixed one seldom does.
type Mix = mixed | about_faults

table Action        | weight: F64 | weight_about_faults: F64 {
  draw              | 14.0        | 14.0
  confirm           | 8.0         | 6.0
  critique          | 1.0         | 0.0
  approve           | 2.5         | 1.0
  withdraw_approval | 2.0         | 0.0
  assign            | 1.0         | 0.0
  dismiss           | 1.5         | 0.0
  appoint           | 4.0         | 0.0
  crash             | 0.3         | 0.2
  syllabus          | 1.5         | 0.0
  waive             | 2.5         | 0.0
  withdraw_waiver   | 0.7         | 0.0
  withdraw_drawing  | 5.0         | 9.0
}

fn pick<T: Copy>(edit rng: Rng, items: [T]) -> T { items[rng.below(items.size)] }

fn out_by(length: Int, percent: Int) -> Coordinate {
  Coordinate(Millionths.units(length * (100 + percent) * 10_000))
}

const exercise_names: List<Text> = ["heads", "hands"]

// Puts each of the stage's references in one exercise or none, and now and then adds any other.
fn World.set_syllabus(edit self, edit rng: Rng) -> (Reply, Text) {
  stage = pick(edit rng, [0, 0, 0, 1, 1, 2])
  var listed = Reference.all.filter(it => it.stage == stage and rng.chance(0.8))
  is_bad = rng.chance(0.1)
  if is_bad {
    listed.push(pick(edit rng, Reference.all.filter(it => it.stage != stage or listed.has(it))))
  }

  var choices = Map<Text, List<Text>>()
  for reference in listed {
    choices.get_or_insert(pick(edit rng, exercise_names), []).push(@references[Int(reference)])
  }

  exercises = choices.map((name, references) => Exercise {
    name,
    references,
    needed: rng.between(1, references.size),
    max_error: Percent.units(pick(edit rng, [50, 100, 300, 9_900])),
  })

  body = json.object().put("exercises", exercises).finish()
  reply = @director.put("/syllabus/{stages[stage]}", body)
  if is_bad { return (reply, "bad_syllabus") }
  var outcome = "syllabus set"
  for edit record in @records {
    if record.set_syllabus(stage, exercises) { outcome = "waiver dropped" }
  }

  (reply, outcome)
}

// Does one thing on the server and in the model, and returns the reply and the model's word for it.
fn World.act(edit self, action: Action, edit rng: Rng) -> (Reply, Text) {
  (s, i) = (rng.below(@students.size), rng.below(@faculty.size))
  (student, instructor, by) = (@students[s], @faculty[i], Named { name: instructors[i] })
  has_left = @gone.has(by.name)
  edit record = @records[s]
  match action {
    :draw => {
      var errors: List<Int> = [-20, -10, -4, -3, -1, 0, 1, 2, 3, 4, 10, 20]

      // So faults stay open longer.
      if @mix is :about_faults { errors.extend([5, 6, 7, 8, 12, 15]) }
      var sketch = Sketch {
        reference: pick(edit rng, Reference.all),
        width: pick(edit rng, errors),
        nose: pick(edit rng, errors),
      }

      if rng.chance(0.1) { sketch = rng.choice(record.sketches) else sketch }
      withdrawn = record.dossier.drawings.filter(it => it.withdrawal is not none)
      if rng.chance(0.25) and rng.choice(withdrawn) is some(mistake) {
        sketch = Sketch { ..record.sketches[mistake.number - 1], reference: sketch.reference }
      }

      sheet = head(out_by(35, sketch.width), out_by(60, sketch.nose))
      landmarks = moved(sheet, rng.between(1, 9), Coordinate(rng.between(-500, 500)))
      reference = @references[Int(sketch.reference)]
      reply = student.draw(reference, landmarks)
      (reply, record.draw(sketch, reference, reply))
    }
    :withdraw_drawing => {
      drawn = record.sketches.size
      number = if @mix is :mixed { rng.below(drawn + 2) } else { drawn - rng.below(4) }
      withdrawal = Withdrawal { by, reason: "Meant for plate {rng.below(99)}." }
      reply = instructor.withdraw(student, number, withdrawal.reason)
      (reply, if has_left { "not_instructor" } else { record.withdraw_drawing(number, withdrawal) })
    }
    :confirm => {
      Sightings { proportion, direction, .. } = pick(edit rng, record.dossier.unconfirmed_faults)
      body = json.object().put("proportion", proportion).put("direction", direction).finish()
      reply = instructor.client.post("{student.path()}/faults", body)
      (
        reply,
        if has_left { "not_instructor" } else { record.confirm(by.name, proportion, direction) },
      )
    }
    :critique => {
      drawing = rng.below(record.sketches.size + 2)
      critique = Critique { drawing, author: by, text: "See page {rng.below(99)}." }
      reply = instructor.critique(student, drawing, critique.text)
      (reply, if has_left { "not_instructor" } else { record.critique(critique) })
    }
    :approve => {
      revision = record.dossier.revision + pick(edit rng, [0, 0, 0, 0, 0, 0, -1, 1])
      reply = instructor.approve(student, revision)
      if has_left { return (reply, "not_instructor") }
      (reply, record.approve(by, revision, dossier_of(student)))
    }
    :withdraw_approval => {
      reply = instructor.client.delete("{student.path()}/approval")
      (reply, if has_left { "not_instructor" } else { record.withdraw_approval(by) })
    }
    :assign => {
      body = json.object().put("teacher", instructor.id).finish()
      (
        @director.put("{student.path()}/teacher", body),
        if has_left { "no_such_instructor" } else { record.assign(by) },
      )
    }
    :dismiss => {
      @gone.add(by.name)
      for edit each in @records { each.dismiss(by) }
      (@director.delete("/instructors/{instructor.id}"), "dismissed")
    }
    :appoint => {
      _ = @gone.swap_remove(by.name)
      reply = @director.post("/instructors", json.object().put("name", by.name).finish())
      if not has_left { return (reply, "already_admitted") }
      had_approved = record.dismissed_approvers.has(by)
      (reply, if had_approved { "appointed after an approval" } else { "appointed" })
    }
    :crash => {
      kill()
      start([])
      (@director.get("/healthz"), "restarted")
    }
    :syllabus => @set_syllabus(edit rng)
    :waive => {
      (name, reason) = (pick(edit rng, exercise_names), "Done in room {rng.below(99)}.")
      body = json.object().put("reason", reason).finish()
      (@director.put("{student.path()}/waivers/{name}", body), record.waive(name, reason))
    }
    :withdraw_waiver => {
      name = pick(edit rng, exercise_names)
      (@director.delete("{student.path()}/waivers/{name}"), record.withdraw_waiver(name))
    }
  }
}

const refusals: List<Text> = [
  "already_admitted", "already_withdrawn", "bad_syllabus", "drawing_in_use", "last_stage",
  "no_such_drawing", "no_such_instructor", "not_found", "not_instructor", "not_recurring",
  "nothing_to_judge", "stage_not_reached", "stale_dossier", "syllabus_incomplete",
]

// Returns the model's words for all that happened.
fn follow_history(seed: u64, steps: Int, mix: Mix) -> Set<Text> {
  var rng = random.new(seed), world = new_world(mix), outcomes = Set<Text>()

  // Each history has its own mix, so that some promote at once, and others only after many faults.
  weights = Action.all.map(it => {
    (if mix is :mixed { it.weight } else { it.weight_about_faults }) * (0.2 + rng.float())
  })

  for _ in 0..steps {
    action = Action.all[rng.weighted(weights) else panic("no weights")]
    (reply, outcome) = world.act(action, edit rng)
    if refusals.has(outcome) {
      expect reply.text_at("error") == outcome
    } else {
      expect reply.status() < 300
    }

    for i, student in world.students {
      expect dossier_of(student) == world.records[i].expected(world.gone).sorted()
    }

    expect json.decode<ReadinessPage>(world.director.get("/readiness").body).items
      == world.records.map(record => record.readiness(world.gone))
    outcomes.add(outcome)
  }

  for promotion in world.records.flat_map(record => record.dossier.promotions) {
    for exercise in promotion.progress.exercises {
      outcomes.add(
        if exercise.waiver is none { "promoted on passes" } else { "promoted on a waiver" }
      )
    }
  }

  outcomes
}

test "after each step of a long history, the dossiers are the model's" (seed: u64) {
  set_time_limit(5m)
  scenes.with_server(() => _ = follow_history(seed, 300, :mixed))
}

test "after each step of a history that's all about faults, they're the model's too" (seed: u64) {
  set_time_limit(5m)
  scenes.with_server(() => _ = follow_history(seed, 300, :about_faults))
}

// This shows that such histories do reach the rare cases. After a change to the mix, try other
// seeds.
test "four histories reach every refusal, and every turn in a student's record" {
  set_time_limit(120s)
  var outcomes = Set<Text>()
  for seed in [2, 19, 31] {
    scenes.with_server(() => outcomes.add_all(follow_history(u64(seed), 400, :mixed)))
  }

  scenes.with_server(() => outcomes.add_all(follow_history(18, 400, :about_faults)))

  turns: List<Text> = [
    "repeated",
    "repeated against another reference",
    "cleared",
    "right, at too early a stage",
    "right, at an earlier stage than it's since been shown",
    "stage lowered",
    "drawing withdrawn",
    "pass withdrawn",
    "handed in again",
    "cleared by a sheet that's back",
    "right, on too old a sheet",
    "wrong, on a sheet from before that was overcome",
    "confirmed again",
    "critiqued",
    "approved beside one who left",
    "approved beside another stage teacher",
    "approval withdrawn",
    "promoted",
    "promoted with faults open and overcome",
    "assigned",
    "assigned again",
    "appointed",
    "appointed after an approval",
    "restarted",
    "waiver withdrawn",
    "waiver dropped",
    "promoted on passes",
    "promoted on a waiver",
  ]
  expect (refusals + turns).filter(outcome => not outcomes.has(outcome)) == []
}
