import tasks
import server/scenarios { kill, start }
import ./figures { figure, figure_at, head, landmarks, moved }
import ./scenes { Atelier, drawing_body, with_atelier }

with scenarios

test "a drawing is assessed, numbered and kept" {
  with_atelier(atelier => {
    Atelier { otto, anna, plate, .. } = atelier
    handed_in = anna.draw(plate, head(38.5))
    expect handed_in.status() == 201 and handed_in.int_at("number") == 1
    expect handed_in.json_at("landmarks.left") == `{"x":-38.500000,"y":50.000000}`
    expect handed_in.json_at("assessment.measurements.0")
      == `{"proportion":"head_width","error":10.00,"off":"too_large"}`

    // The best scale is 7,775 / 8,044.5, which puts this landmark at 37.21 in place of 35.
    expect handed_in.json_at("assessment.offsets.right") == `{"x":2.21,"y":0.07}`

    kill()
    start([])
    expect otto.client.get("{anna.path()}/drawings/1").body == handed_in.body
    expect anna.client.get("{anna.path()}/drawings").int_at("items.size") == 1
  })
}

test "moving or enlarging a drawing doesn't change its assessment, even on a tolerance's edge" {
  with_atelier(atelier => {
    Atelier { anna, plate, .. } = atelier
    sheet = head(36.05)
    first = anna.draw(plate, sheet).json_at("assessment")
    for again in [moved(sheet, shift: -0.000007), moved(sheet, 7), moved(sheet, 9_001, 1_234.5)] {
      reply = anna.draw(plate, again)
      expect reply.json_at("assessment") == first
      expect reply.int_at("repeats") == 1
    }
  })
}

test "a drawing that can't be assessed isn't kept" {
  with_atelier(atelier => {
    Atelier { tina, anna, plate, .. } = atelier
    good = drawing_body(plate, head())
    cast = tina.add_reference("casts", head())
    for (body, status) in [
      (drawing_body("nothing", head()), 422),
      (drawing_body(cast, head()), 409),
      (good.replace("nose", "ear"), 422),
      (drawing_body(plate, moved(head(), -1)), 422),
      (good.replace("nose", "chin"), 400),
      (good.replace("60.000000", "60.0000001"), 400),
      (good.replace("60.000000", "1000001"), 400),
      (json.object().put("reference", plate).raw("landmarks", "\{}").finish(), 400),
    ] {
      expect anna.client.post("{anna.path()}/drawings", body).status() == status
    }

    expect anna.client.get("{anna.path()}/drawings").int_at("items.size") == 0
  })
}

test "nobody hands in a drawing for someone else" {
  with_atelier(atelier => {
    Atelier { tina, anna, plate, .. } = atelier
    bruno = scenes.enroll("bruno", tina)
    body = drawing_body(plate, head())
    for other in [tina, bruno] {
      expect other.client.post("{anna.path()}/drawings", body).status() == 403
    }
  })
}

test "drawings that arrive together each get a number of their own" {
  with_atelier(atelier => {
    Atelier { anna, plate, .. } = atelier
    numbers =
      simulate(only: [], () => tasks.map_index(3, _ => anna.draw(plate, head()).int_at("number")))
    expect numbers.sorted() == [1, 2, 3]
  })
}

test "a drawing repeats only the same student's drawing, against whichever reference" {
  with_atelier(atelier => {
    Atelier { tina, anna, plate, .. } = atelier
    bruno = scenes.enroll("bruno", tina)
    (sheet, other_plate) = (head(40), tina.add_reference("prints", head()))
    expect anna.draw(plate, sheet).json_at("repeats") == "null"
    expect anna.draw(plate, head(40, nose: 61)).json_at("repeats") == "null"
    expect anna.draw(other_plate, sheet).int_at("repeats") == 1
    expect bruno.draw(plate, sheet).json_at("repeats") == "null"
    expect anna.draw(plate, sheet).int_at("repeats") == 1
    expect anna.draw(plate, head(40.000001)).int_at("repeats") == 1
  })
}

test "a drawing that can't be fitted is refused only if its heights run against the reference's" {
  with_atelier(atelier => {
    Atelier { anna, a, b, .. } = atelier
    on_its_side = anna.draw(a, figure_at([(100, 0), (0, 0), (50, 0), (49, 100)]))
    expect on_its_side.status() == 201
    expect on_its_side.json_at("assessment.measurements.0.error") == "0.00"
    expect on_its_side.json_at("assessment.overall_error") == "55.90"

    for refusal in [
      anna.draw(a, figure_at([(100, 100), (100, 0), (100, 50), (0, 50)])),
      anna.draw(b, figure_at([(0, 100), (0, 0), (0, 50), (80, 50)])),
    ] {
      expect refusal.status() == 422 and refusal.text_at("error") == "no_resemblance"
    }

    // This one is upside down too, but is wide enough to be fitted.
    inverted = anna.draw(a, figure_at([(0, 100), (0, 0), (0, 50), (100, 50)]))
    expect inverted.status() == 201 and inverted.json_at("assessment.overall_error") == "54.77"
  })
}

// README.md gives this as a limit.
test "drawings that are fitted as a point repeat each other just when their errors are the same" {
  with_atelier(atelier => {
    Atelier { anna, a, .. } = atelier
    for (right, repeats) in [((0, 50), "null"), ((-1, 50), "null"), ((0, 51), "1")] {
      reply = anna.draw(a, figure_at([(100, 0), (100, 100), (100, right.1), right]))
      expect reply.json_at("repeats") == repeats
    }
  })
}

test "a drawing's stage is checked before its landmarks, and one that's refused takes no number" {
  with_atelier(atelier => {
    Atelier { anna, a, k, .. } = atelier
    without_right = landmarks([("crown", 0, 0), ("chin", 0, 100), ("left", 0, 50)])
    for (reference, sheet, status, code) in [
      (k, without_right, 409, "stage_not_reached"),
      (a, without_right, 422, "different_landmarks"),
      (a, figure_at([(5, 5), (5, 5), (5, 5), (5, 5)]), 422, "no_shape"),
      (a, figure_at([(0, 100), (0, 0), (0, 50), (0, 50)]), 422, "empty_span"),
    ] {
      refusal = anna.draw(reference, sheet)
      expect refusal.status() == status and refusal.text_at("error") == code
    }

    expect anna.draw(a, figure(101)).int_at("number") == 1
  })
}
