import server/scenarios
import ./figures { figure, head }
import ./scenes { Atelier, exercise, set_syllabus, with_atelier }

with scenarios

test "progress shows each exercise, and the earliest drawing that passed each reference" {
  with_atelier(atelier => {
    Atelier { tina, anna, a, b, c, .. } = atelier
    bruno = scenes.enroll("bruno", tina)
    expect anna.progress().body == `{"complete":true,"exercises":[]}`
    atelier.set_usual_syllabus()

    // Its proportion is right, but its overall error is 0.81.
    expect anna.draw(a, figure(103)).status() == 201
    expect anna.progress().json_at("exercises.0.passed_by") == "[]"

    for width in [102, 101, 104] { expect anna.draw(a, figure(width)).status() == 201 }
    expect anna.progress().json_at("exercises.0.done") == "true"
    expect anna.progress().json_at("complete") == "false"

    expect anna.draw(c, figure(61)).status() == 201
    expect anna.draw(b, figure(81)).status() == 201
    expected = `{"complete":true,"exercises":[`
      + `{"name":"first_plate","references":["A"],"needed":1,"max_error":0.54,`
      + `"done":true,"waiver":null,"passed_by":[2]},`
      + `{"name":"heads","references":["B","C"],"needed":1,"max_error":1.00,`
      + `"done":true,"waiver":null,"passed_by":[5,6]}]}`
    expect anna.progress().body.replace(a, "A").replace(b, "B").replace(c, "C") == expected
    expect anna.read_dossier(anna).json_at("progress") == anna.progress().body
    expect bruno.progress().json_at("exercises.1.passed_by") == "[]"
  })
}

test "a drawing from before the syllabus passes if it's right in proportion, and overall" {
  with_atelier(atelier => {
    Atelier { anna, a, .. } = atelier

    // It's too wide, with an overall error of 1.07.
    expect anna.draw(a, figure(104)).status() == 201

    // Its width is right, with an overall error of 4.98.
    expect anna.draw(a, figure(100, level: 60)).status() == 201
    for (max_error, passed_by) in [("2", "[]"), ("5", "[2]"), ("4.98", "[2]"), ("4.97", "[]")] {
      set_syllabus("prints", [exercise("first_plate", [a], 1, max_error)])
      expect anna.progress().json_at("exercises.0.passed_by") == passed_by
    }
  })
}

test "a drawing has to be right in every proportion" {
  with_atelier(atelier => {
    Atelier { tina, anna, .. } = atelier
    portrait = tina.add_reference("prints", head(), ["head_width", "nose_length"])
    set_syllabus("prints", [exercise("heads", [portrait], 1, "99")])
    for sheet in [head(nose: 50), head(40), head()] {
      expect anna.draw(portrait, sheet).status() == 201
    }

    expect anna.progress().json_at("exercises.0.passed_by") == "[3]"
  })
}

test "an exercise needs different references, and a repeat passes none" {
  with_atelier(atelier => {
    Atelier { anna, a, b, c, .. } = atelier
    set_syllabus("prints", [exercise("heads", [a, b, c], 2)])
    for (reference, width) in [(b, 80), (b, 81), (a, 60), (c, 60)] {
      expect anna.draw(reference, figure(width)).status() == 201
      expect anna.progress().json_at("exercises.0.passed_by") == "[1]"
      expect anna.progress().json_at("exercises.0.done") == "false"
    }

    expect anna.draw(c, figure(61)).status() == 201
    expect anna.progress().json_at("exercises.0.passed_by") == "[1,5]"
    expect anna.progress().json_at("exercises.0.done") == "true"
  })
}
