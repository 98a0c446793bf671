import tasks
import server/scenarios { kill, start }
import ./figures { figure, figure_at, head, landmarks, moved }
import ./scenes { Atelier, Person, with_atelier }

with scenarios

test "a fault can be confirmed once two different drawings show it" {
  with_atelier(atelier => {
    Atelier { tina, anna, plate, .. } = atelier

    // Too wide, the same drawing again, too narrow, and right.
    for sheet in [head(40), head(40), head(30), head()] {
      _ = anna.draw(plate, sheet)
      expect anna.faults().int_at("recurring.size") == 0
      expect tina.confirm_wide_heads(anna).text_at("error") == "not_recurring"
    }

    _ = anna.draw(plate, head(39))
    expect anna.faults().json_at("recurring")
      == `[{"proportion":"head_width","direction":"too_large","evidence":[1,5]}]`
    expect anna.confirm_wide_heads(anna).status() == 403
    expect tina.confirm_wide_heads(anna).json_at("evidence") == "[1,5]"
    expect anna.faults().text_at("confirmed.0.confirmed_by.name") == "tina"
    expect anna.faults().int_at("recurring.size") == 0
  })
}

test "when two instructors confirm the same fault at once, it's recorded once" {
  with_atelier(atelier => {
    Atelier { tina, otto, anna, plate, .. } = atelier
    anna.draw_wide_heads(plate)
    instructors = [tina, otto]
    statuses = simulate(
      only: [],
      () => tasks.map_index(2, i => instructors[i].confirm_wide_heads(anna).status()),
    )
    expect statuses.sorted() == [201, 409]
    expect anna.faults().int_at("confirmed.size") == 1
  })
}

test "only a later drawing that gets the same proportion right clears a fault" {
  with_atelier(atelier => {
    Atelier { tina, anna, plate, .. } = atelier
    bruno = scenes.enroll("bruno", tina)
    nose_study = tina.add_reference("prints", head(), ["nose_length"])
    anna.draw_wide_heads(plate)
    _ = anna.draw(plate, head())  // It's right, but comes before the fault is confirmed.
    expect tina.confirm_wide_heads(anna).json_at("cleared_by") == "null"

    for (student, reference, sheet) in [
      (anna, nose_study, head(nose: 61)),  // This doesn't test the head's width.
      (anna, plate, head(36.06)),          // still a little too wide
      (anna, plate, head(30)),             // too narrow now
      (anna, plate, head()),               // the old drawing again
      (bruno, plate, head(nose: 61)),
    ] {
      expect student.draw(reference, sheet).status() == 201
      expect anna.faults().json_at("confirmed.0.cleared_by") == "null"
    }

    // Another reference will do, and so will a drawing that has something else wrong with it.
    portrait = tina.add_reference("prints", head(), ["nose_length", "head_width"])
    number = anna.draw(portrait, head(36, nose: 70)).int_at("number")
    _ = anna.draw(plate, head(35.5))
    expect anna.faults().int_at("confirmed.0.cleared_by") == number
  })
}

test "an old drawing doesn't clear a fault by being handed in against another reference" {
  with_atelier(atelier => {
    Atelier { tina, anna, plate, .. } = atelier
    right = head(35.5)
    _ = anna.draw(plate, right)
    anna.draw_wide_heads(plate)
    _ = tina.confirm_wide_heads(anna)

    portrait = tina.add_reference("prints", head(), ["nose_length", "head_width"])
    expect anna.draw(portrait, moved(right, 3, 12.5)).status() == 201
    expect anna.faults().json_at("confirmed.0.cleared_by") == "null"
  })
}

test "one drawing doesn't make a fault recur by being handed in against two references" {
  with_atelier(atelier => {
    Atelier { tina, anna, plate, .. } = atelier
    for reference in [plate, tina.add_reference("prints", head())] {
      expect anna.draw(reference, head(42)).status() == 201
    }

    expect tina.confirm_wide_heads(anna).status() == 409
  })
}

test "a stray landmark elsewhere doesn't let a wide head clear the fault" {
  with_atelier(atelier => {
    Atelier { tina, anna, plate, .. } = atelier
    anna.draw_wide_heads(plate)
    _ = tina.confirm_wide_heads(anna)

    // This head is in meters, and 7.9 cm wide where 7 would be right. Its nose is far off the
    // paper.
    stray = landmarks([
      ("crown", 0, 0),
      ("chin", 0, 0.1),
      ("left", -0.0395, 0.05),
      ("right", 0.0395, 0.05),
      ("nose", 0, 100_000),
    ])
    reply = anna.draw(plate, stray)
    expect anna.faults().json_at("confirmed.0.cleared_by") == "null"
    expect reply.json_at("assessment.measurements.0.error") == "12.86"
  })
}

test "a cleared fault comes back only if it recurs afterward" {
  with_atelier(atelier => {
    Atelier { tina, anna, plate, .. } = atelier
    anna.draw_wide_heads(plate)
    _ = tina.confirm_wide_heads(anna)
    for sheet in [head(38), head(), head(41)] { _ = anna.draw(plate, sheet) }

    expect tina.confirm_wide_heads(anna).status() == 409

    _ = anna.draw(plate, head(43))
    expect tina.confirm_wide_heads(anna).json_at("evidence") == "[5,6]"
    expect anna.faults().int_at("confirmed.0.cleared_by") == 4
    expect anna.faults().json_at("confirmed.1.cleared_by") == "null"
  })
}

test "a print doesn't clear a fault that was shown on casts, but is in its trail" {
  with_atelier(atelier => {
    Atelier { tina, anna, a, k, .. } = atelier
    expect anna.draw(a, figure(100)).status() == 201
    atelier.promote_anna()
    for width in [120, 110] { expect anna.draw(k, figure(width)).status() == 201 }
    confirmed = tina.confirm_wide_heads(anna)

    expect anna.draw(a, figure(101)).status() == 201
    expect anna.read_dossier(anna).int_at("open_faults.size") == 1
    expect confirmed.json_at("evidence") == "[2,3]" and confirmed.text_at("stage") == "casts"
    listed = anna.faults()
    expect listed.json_at("confirmed.0") == confirmed.body

    expect anna.draw(k, figure(102)).status() == 201
    dossier = anna.read_dossier(anna)
    expect dossier.int_at("overcome_faults.0.cleared_by") == 5
    expect dossier.text_at("overcome_faults.0.stage") == "casts"
    expect dossier.json_at("overcome_faults.0.trail")
      == `[{"drawing":2,"error":20.00},{"drawing":3,"error":10.00},{"drawing":4,"error":1.00},{"drawing":5,"error":2.00}]`
  })
}

test "a fault's stage is that of its evidence, and not of its student" {
  with_atelier(atelier => {
    Atelier { tina, anna, a, k, .. } = atelier
    for width in [120, 110] { expect anna.draw(a, figure(width)).status() == 201 }
    atelier.promote_anna()
    expect tina.confirm_wide_heads(anna).text_at("stage") == "prints"

    expect anna.draw(each(a, k), figure(101)).status() == 201
    expect anna.read_dossier(anna).int_at("overcome_faults.0.cleared_by") == 3
  })
}

test "a fault takes the latest stage in its evidence, and a drawing from a later one clears it" {
  with_atelier(atelier => {
    Atelier { tina, anna, a, k, .. } = atelier
    p = tina.add_reference("life", figure(100))
    expect anna.draw(a, figure(120)).status() == 201
    atelier.promote_anna()
    expect anna.draw(k, figure(110)).status() == 201
    expect anna.draw(a, figure(115)).status() == 201
    confirmed = tina.confirm_wide_heads(anna)

    expect anna.draw(a, figure(101)).status() == 201
    expect anna.read_dossier(anna).int_at("open_faults.size") == 1
    expect confirmed.json_at("evidence") == "[1,2,3]" and confirmed.text_at("stage") == "casts"

    atelier.promote_anna()
    expect anna.draw(p, figure(102)).status() == 201
    expect anna.read_dossier(anna).int_at("overcome_faults.0.cleared_by") == 5
  })
}

test "a mirrored drawing is judged on each proportion by itself, so it can clear a fault" {
  with_atelier(atelier => {
    Atelier { tina, anna, plate, .. } = atelier
    anna.draw_wide_heads(plate)
    _ = tina.confirm_wide_heads(anna)
    expect anna.draw(plate, head(-35)).json_at("assessment.overall_error") != "0.00"
    expect anna.faults().int_at("confirmed.0.cleared_by") == 3
  })
}

// Anna hands in A 120 and A 110, and Tina confirms that her heads are too wide.
fn with_fault(scene: fn(Atelier)) {
  with_atelier(atelier => {
    Atelier { tina, anna, a, .. } = atelier
    for width in [120, 110] { expect anna.draw(a, figure(width)).status() == 201 }
    expect tina.confirm_wide_heads(anna).status() == 201
    scene(atelier)
  })
}

// These are of the student's latest fault.
fn stage_and_cleared_by(student: Person) -> (Text, Text) {
  listed = student.faults()
  fault = "confirmed.{listed.int_at("confirmed.size") - 1}"
  (listed.text_at("{fault}.stage"), listed.json_at("{fault}.cleared_by"))
}

test "a print doesn't clear a fault that casts have shown since it was confirmed" {
  with_fault(atelier => {
    Atelier { tina, anna, a, k, .. } = atelier
    atelier.promote_anna()
    for width in [130, 124, 121] { expect anna.draw(k, figure(width)).status() == 201 }
    expect anna.draw(a, figure(101)).status() == 201
    expect stage_and_cleared_by(anna) == ("casts", "null")
    dossier = anna.read_dossier(anna)
    expect dossier.text_at("open_faults.0.stage") == "casts"
    expect dossier.json_at("open_faults.0.evidence") == "[1,2]" and dossier.int_at("revision") == 2
    expect dossier.int_at("open_faults.0.trail.5.drawing") == 6

    expect anna.draw(k, figure(102)).status() == 201
    expect stage_and_cleared_by(anna) == ("casts", "7")
    for number in 3..=5 { expect tina.withdraw(anna, number).status() == 200 }
    kill()
    start([])
    expect stage_and_cleared_by(anna) == ("casts", "7")
  })
}

test "only a drawing that shows an open fault raises its stage, and only until it's withdrawn" {
  with_fault(atelier => {
    Atelier { tina, anna, a, k, .. } = atelier
    atelier.promote_anna()

    // too small, and a repeat
    for width in [90, 120] { expect anna.draw(k, figure(width)).status() == 201 }
    expect stage_and_cleared_by(anna) == ("prints", "null")

    expect anna.draw(k, figure(130)).status() == 201
    expect anna.draw(a, figure(101)).status() == 201
    expect stage_and_cleared_by(anna) == ("casts", "null")
    expect tina.withdraw(anna, 5).status() == 200
    expect stage_and_cleared_by(anna) == ("prints", "null")

    expect anna.draw(a, figure(102)).status() == 201
    expect anna.draw(k, figure(124)).status() == 201
    expect stage_and_cleared_by(anna) == ("prints", "7")
  })
}

fn recurring_of(student: Person) -> Text {
  listed = student.faults().json_at("recurring")
  expect student.read_dossier(student).json_at("unconfirmed_faults") == listed
  listed
}

test "sheets from before a fault was cleared don't bring it back by being handed in again" {
  with_fault(atelier => {
    Atelier { tina, anna, a, .. } = atelier
    for width in [115, 112, 101] { expect anna.draw(a, figure(width)).status() == 201 }
    for number in [3, 4] { expect tina.withdraw(anna, number).status() == 200 }
    for width in [115, 112] { expect anna.draw(a, figure(width)).status() == 201 }
    dossier = anna.read_dossier(anna)
    for i in [5, 6] { expect dossier.json_at("drawings.{i}.repeats") == "null" }
    expect recurring_of(anna) == "[]"
    refusal = tina.confirm_wide_heads(anna)
    expect refusal.status() == 409 and refusal.text_at("error") == "not_recurring"

    kill()
    start([])
    expect anna.draw(a, figure(116)).status() == 201
    expect recurring_of(anna) == "[]"
    expect tina.confirm_wide_heads(anna).text_at("error") == "not_recurring"

    expect anna.draw(a, figure(117)).status() == 201
    expect tina.withdraw(anna, 9).status() == 200
    expect anna.draw(a, figure(117)).status() == 201
    expect tina.confirm_wide_heads(anna).json_at("evidence") == "[8,10]"
  })
}

test "nor does such a sheet raise the stage of a fault that's back, but it counts in other ways" {
  with_fault(atelier => {
    Atelier { tina, anna, a, k, .. } = atelier
    for width in [115, 101, 116, 117] { expect anna.draw(a, figure(width)).status() == 201 }
    expect tina.confirm_wide_heads(anna).json_at("evidence") == "[5,6]"
    atelier.promote_anna()
    expect tina.withdraw(anna, 3).status() == 200
    expect anna.draw(k, figure(115)).status() == 201
    expect stage_and_cleared_by(anna) == ("prints", "null")
    expect anna.read_dossier(anna).int_at("open_faults.0.trail.2.drawing") == 7
    expect tina.approve(anna, 3).status() == 200  // It gives a panel something to judge.

    // Against a wider plate it's too narrow, which is a fault that she has never overcome.
    wider = tina.add_reference("prints", figure(130))
    expect tina.withdraw(anna, 7).status() == 200
    for width in [115, 118] { expect anna.draw(wider, figure(width)).status() == 201 }
    expect recurring_of(anna)
      == `[{"proportion":"head_width","direction":"too_small","evidence":[8,9]}]`

    expect anna.draw(a, figure(102)).status() == 201
    expect stage_and_cleared_by(anna) == ("prints", "10")
  })
}

test "a wide figure that's mirrored is judged on each proportion too, and fitted as a point" {
  with_fault(atelier => {
    Atelier { anna, a, b, .. } = atelier
    mirrored = anna.draw(a, figure_at([(100, 0), (100, 100), (100, 50), (0, 50)]))
    expect mirrored.status() == 201 and stage_and_cleared_by(anna) == ("prints", "3")
    expect mirrored.json_at("assessment.measurements.0.error") == "0.00"
    expect mirrored.json_at("assessment.overall_error") == "55.90"
    expect mirrored.json_at("assessment.offsets")
      == `{"crown":{"x":25.00,"y":50.00},"chin":{"x":25.00,"y":-50.00},"left":{"x":25.00,"y":0.00},"right":{"x":-75.00,"y":0.00}}`

    narrower = anna.draw(b, figure_at([(100, 0), (100, 100), (100, 50), (20, 50)]))
    expect narrower.json_at("assessment.overall_error") == "49.49"
  })
}

test "a withdrawal lowers a fault's stage only to that of the latest drawing which still shows it" {
  with_fault(atelier => {
    Atelier { tina, anna, k, .. } = atelier
    p = tina.add_reference("life", figure(100))
    atelier.promote_anna()
    expect anna.draw(k, figure(130)).status() == 201
    atelier.promote_anna()
    expect anna.draw(p, figure(124)).status() == 201
    expect anna.draw(k, figure(102)).status() == 201
    expect stage_and_cleared_by(anna) == ("life", "null")

    expect tina.withdraw(anna, 4).status() == 200
    expect stage_and_cleared_by(anna) == ("casts", "null")

    expect anna.draw(p, figure(103)).status() == 201
    kill()
    start([])
    expect stage_and_cleared_by(anna) == ("casts", "6")
  })
}

fn confirm_narrow_heads(instructor: Person, student: Person) -> scenarios.Reply {
  body = `{"proportion":"head_width","direction":"too_small"}`
  instructor.client.post("{student.path()}/faults", body)
}

test "two faults in one proportion each have a stage and a trail of their own" {
  with_fault(atelier => {
    Atelier { tina, anna, a, k, .. } = atelier
    atelier.promote_anna()
    for width in [90, 85] { expect anna.draw(k, figure(width)).status() == 201 }
    expect confirm_narrow_heads(tina, anna).status() == 201
    expect anna.draw(a, figure(101)).status() == 201
    expect stage_and_cleared_by(anna) == ("casts", "null")
    expect anna.draw(k, figure(102)).status() == 201

    dossier = anna.read_dossier(anna)
    for i, (stage, first_shown, cleared_by) in [("prints", 1, 5), ("casts", 3, 6)] {
      fault = "overcome_faults.{i}"
      expect dossier.text_at("{fault}.stage") == stage
      expect dossier.int_at("{fault}.cleared_by") == cleared_by
      size = dossier.int_at("{fault}.trail.size")
      expect List.filled_by(size, at => dossier.int_at("{fault}.trail.{at}.drawing"))
        == List.filled_by(cleared_by - first_shown + 1, at => first_shown + at)
    }
  })
}

test "a sheet that's back clears a fault from before it was first handed in, but not one since" {
  with_fault(atelier => {
    Atelier { tina, anna, a, b, .. } = atelier
    expect anna.draw(b, figure(101)).status() == 201
    expect tina.withdraw(anna, 3).status() == 200
    for width in [90, 85] { expect anna.draw(a, figure(width)).status() == 201 }
    expect confirm_narrow_heads(tina, anna).status() == 201

    kill()
    start([])
    again = anna.draw(a, figure_at([(10, 10), (10, 210), (10, 110), (212, 110)]))
    expect again.json_at("repeats") == "null"
    expect anna.faults().json_at("confirmed.0.cleared_by") == "6"
    expect anna.faults().json_at("confirmed.1.cleared_by") == "null"

    expect anna.draw(a, figure(102)).status() == 201
    expect anna.faults().json_at("confirmed.1.cleared_by") == "7"
  })
}
