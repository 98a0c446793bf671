// What a panel reads before it promotes a student.
import format
import json { Json }
import server/http { Request, SignedIn }
import server/verbs { Verbs }
import ./access
import ./assessment { Name, Percent }
import ./critiques { CritiqueView }
import ./drawings { DrawingSummary }
import ./faults { Faults, FaultView, faults_of }
import ./panel { PromotionView }
import ./people { InstructorView, StudentView }
import ./progress { progress_of }
import ./state { database, Progress, State }
import ./survey { Recurring }

pub fn add_routes(edit router: http.Router<Text>) {
  // The largest dossier is about 20 MB, and writing its JSON could pass the usual limit.
  router.with(http.Options { cpu: 2s }, group => group.read("GET /students/:id/dossier", show))
}

data Reading { drawing: Int, error: Percent }

// `trail` has every drawing that counts and tested the fault's proportion, from the first that
// showed the fault to the one that cleared it.
data FollowedFault { fault: format.Flat<FaultView>, trail: List<Reading> }

pub data Dossier {
  student: StudentView,
  stage_teachers: List<InstructorView>,
  revision: Int,
  approvals: List<InstructorView>,
  progress: Progress,
  promotions: List<PromotionView>,
  overcome_faults: List<FollowedFault>,
  open_faults: List<FollowedFault>,
  unconfirmed_faults: List<Recurring>,
  drawings: List<DrawingSummary>,
  critiques: List<CritiqueView>,
}

Dossier is Json

fn show(caller: SignedIn<Text>, request: Request, id: Str) -> Dossier {
  database.read(request, state => show_for(state, caller, id))
}

pub fn show_for(state: State, caller: SignedIn<Text>, id: Str) -> Dossier {
  student = access.readable_student(state, caller, id)
  Faults { confirmed, recurring } = faults_of(state, id)
  readings = readings_by_proportion(state, id)
  var overcome_faults = List<FollowedFault>(), open_faults = List<FollowedFault>()
  for fault in confirmed {
    followed = FollowedFault { fault: format.Flat(fault), trail: trail(fault, readings) }
    if fault.cleared_by is none {
      open_faults.push(followed)
    } else {
      overcome_faults.push(followed)
    }
  }

  var summaries = List<DrawingSummary>()
  for row in state.drawings.all().under(id) {
    summaries.push(drawings.summary(state, row.key().1, row.value()))
  }

  Dossier {
    student: people.student_view(state, id, student),
    stage_teachers: student.stage_teachers().map(teacher => people.instructor_view(state, teacher)),
    revision: panel.revision(state, id, student),
    approvals: panel.approver_views(state, id, student),
    progress: progress_of(state, id, student.stage),
    promotions: student.promotions.map(promotion => panel.promotion_view(state, promotion)),
    overcome_faults,
    open_faults,
    unconfirmed_faults: recurring,
    drawings: summaries,
    critiques: state.critiques.all()
      .under(id)
      .values()
      .map(critique => critiques.view(state, critique)),
  }
}

fn readings_by_proportion(state: State, student: Str) -> Map<Name, List<Reading>> {
  var readings = Map<Name, List<Reading>>()
  for row in state.drawings.all().under(student) {
    ((_, number), drawing) = (row.key(), row.value())
    if not drawing.counts() { continue }
    for measurement in drawing.assessment.measurements {
      readings.get_or_insert(measurement.proportion, [])
        .push(Reading { drawing: number, error: measurement.error })
    }
  }

  readings
}

fn trail(fault: FaultView, readings: Map<Name, List<Reading>>) -> List<Reading> {
  all = readings.get(fault.proportion) else panic("a fault's evidence measures its proportion")
  all.filter(reading => {
    reading.drawing >= fault.evidence[0]
      and not (fault.cleared_by is some(last) and last < reading.drawing)
  })
}
