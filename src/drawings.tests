import tasks
import server/scenarios { kill, start }
import ./scenes { Atelier, Head, add_reference, drawing_of, with_atelier }

with scenarios

test "a drawing is assessed, numbered and kept" {
  with_atelier(atelier => {
    Atelier { otto, anna, plate, .. } = atelier
    handed_in = anna.draw(plate, Head { half_width: 38.5 })
    expect handed_in.status() == 201 and handed_in.int_at("number") == 1
    expect handed_in.json_at("landmarks.left") == `{"x":-38.500000,"y":50.000000}`
    expect handed_in.json_at("assessment.measurements.0")
      == `{"proportion":"head_width","error":10.00,"off":"too_large"}`

    // The best scale is 7,775 / 8,044.5, which puts this landmark at 37.21 in place of 35.
    expect handed_in.json_at("assessment.offsets.right") == `{"x":2.21,"y":0.07}`

    kill()
    start([])
    expect otto.client.get("{anna.path()}/drawings/1").body == handed_in.body
    expect anna.client.get("{anna.path()}/drawings").int_at("items.size") == 1
  })
}

test "moving or enlarging a drawing doesn't change its assessment, even on a tolerance's edge" {
  with_atelier(atelier => {
    Atelier { anna, plate, .. } = atelier
    head = Head { half_width: 36.05 }
    first = anna.draw(plate, head).json_at("assessment")
    for landmarks in [
      head.landmarks(shift: -0.000007),
      head.landmarks(7),
      head.landmarks(9_001, 1_234.5),
    ] {
      moved = anna.client.post("{anna.path()}/drawings", drawing_of(plate, landmarks))
      expect moved.json_at("assessment") == first
      expect moved.int_at("repeats") == 1
    }
  })
}

test "a drawing that can't be assessed isn't kept" {
  with_atelier(atelier => {
    Atelier { tina, anna, plate, .. } = atelier
    good = Head {}.landmarks()
    cast = add_reference(tina, "casts", ["head_width"])
    for (body, status) in [
      (drawing_of("nothing", good), 422),
      (drawing_of(cast, good), 409),
      (drawing_of(plate, good.replace("nose", "ear")), 422),
      (drawing_of(plate, Head {}.landmarks(-1)), 422),
      (drawing_of(plate, good.replace("nose", "chin")), 400),
      (drawing_of(plate, good.replace("60.000000", "60.0000001")), 400),
      (drawing_of(plate, good.replace("60.000000", "1000001")), 400),
      (drawing_of(plate, "\{}"), 400),
    ] {
      expect anna.client.post("{anna.path()}/drawings", body).status() == status
    }

    expect anna.client.get("{anna.path()}/drawings").int_at("items.size") == 0
  })
}

test "nobody hands in a drawing for someone else" {
  with_atelier(atelier => {
    Atelier { tina, anna, bruno, plate, .. } = atelier
    body = drawing_of(plate, Head {}.landmarks())
    for other in [tina, bruno] {
      expect other.client.post("{anna.path()}/drawings", body).status() == 403
    }
  })
}

test "drawings that arrive together each get a number of their own" {
  with_atelier(atelier => {
    Atelier { anna, plate, .. } = atelier
    numbers =
      simulate(only: [], () => tasks.map_index(3, _ => anna.draw(plate, Head {}).int_at("number")))
    expect numbers.sorted() == [1, 2, 3]
  })
}

test "a drawing repeats only the same student's drawing, against whichever reference" {
  with_atelier(atelier => {
    Atelier { tina, anna, bruno, plate, .. } = atelier
    (head, other_plate) = (Head { half_width: 40 }, add_reference(tina, "prints", ["head_width"]))
    expect anna.draw(plate, head).json_at("repeats") == "null"
    expect anna.draw(plate, Head { ..head, nose: 61 }).json_at("repeats") == "null"
    expect anna.draw(other_plate, head).int_at("repeats") == 1
    expect bruno.draw(plate, head).json_at("repeats") == "null"
    expect anna.draw(plate, head).int_at("repeats") == 1
    expect anna.draw(plate, Head { half_width: 40.000001 }).int_at("repeats") == 1
  })
}

test "a drawing that can't be fitted is refused only if its heights run against the reference's" {
  with_atelier(atelier => {
    Atelier { anna, a, b, .. } = atelier
    on_its_side = anna.draw_figure(a, [(100, 0), (0, 0), (50, 0), (49, 100)])
    expect on_its_side.status() == 201
    expect on_its_side.json_at("assessment.measurements.0.error") == "0.00"
    expect on_its_side.json_at("assessment.overall_error") == "55.90"

    for refusal in [
      anna.draw_figure(a, [(100, 100), (100, 0), (100, 50), (0, 50)]),
      anna.draw_figure(b, [(0, 100), (0, 0), (0, 50), (80, 50)]),
    ] {
      expect refusal.status() == 422 and refusal.text_at("error") == "no_resemblance"
    }

    // This one is upside down too, but is wide enough to be fitted.
    inverted = anna.draw_figure(a, [(0, 100), (0, 0), (0, 50), (100, 50)])
    expect inverted.status() == 201 and inverted.json_at("assessment.overall_error") == "54.77"
  })
}

// README.md gives this as a limit.
test "drawings that are fitted as a point repeat each other just when their errors are the same" {
  with_atelier(atelier => {
    for (right, repeats) in [((0, 50), "null"), ((-1, 50), "null"), ((0, 51), "1")] {
      reply = atelier.anna.draw_figure(atelier.a, [(100, 0), (100, 100), (100, right.1), right])
      expect reply.json_at("repeats") == repeats
    }
  })
}
