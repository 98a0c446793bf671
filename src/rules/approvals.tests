import ../state { Approval }
import ./samples { broken_rule, excused, finished, halfway, of_prints, with_people }

test "an instructor gives and withdraws only their own approvals" {
  rule = "an instructor gives and withdraws only their own approvals"
  for (user_id, signed, broken) in [
    ("otto", "otto", false),
    ("tina", "otto", true),
    ("anna", "anna", true),
  ] {
    refusal =
      broken_rule(with_people(), user_id, state => state.approvals.put(("anna", signed), of_prints))
    expect refusal == if broken { rule } else { none }
  }
}

test "an approval is of the dossier as it stands, in its instructor's present term" {
  for (student, approval) in [
    ("anna", Approval { ..of_prints, stage: :casts }),
    ("anna", Approval { ..of_prints, faults_seen: 1 }),
    ("anna", Approval { ..of_prints, term: 1 }),
    ("bruno", of_prints),
  ] {
    expect broken_rule(
      with_people(),
      "otto",
      state => state.approvals.put((student, "otto"), approval),
    ) == "an approval is of the dossier as it stands, in its instructor's present term"
  }
}

fn approving(before: State) -> Text? {
  broken_rule(before, "otto", state => state.approvals.put(("anna", "otto"), of_prints))
}

test "an approval is given only while the student's progress is complete" {
  expect approving(finished()) is none and approving(excused()) is none
  expect approving(halfway())
    == "an approval is given only while the student's progress is complete"
}
