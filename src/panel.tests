import tasks
import server/scenarios
import ./scenes { Head, add_reference, appoint, with_atelier }
import ./shape { Coordinate }

with scenarios

test "it takes two different instructors to promote a student" {
  with_atelier(atelier => {
    (tina, otto, anna) = (atelier.tina, atelier.otto, atelier.anna)
    atelier.draw_wide_heads()
    _ = tina.confirm_wide_heads(anna)
    (first, second) = each((0, 1), (1, 0), (1, 2))
    instructors = [tina, otto, appoint("ugo")]

    for _ in 0..2 {
      expect instructors[first].approve(anna, 1).json_at("promoted") == "false"
    }

    expect anna.approve(anna, 1).status() == 403
    expect scenes.director().put("{anna.path()}/approval", `{"revision":1}`).status() == 403
    expect anna.read_dossier(anna).text_at("approvals.0.id") == instructors[first].id
    expect instructors[second].approve(anna, 1).text_at("stage") == "casts"

    dossier = anna.read_dossier(anna)
    expect dossier.text_at("student.stage") == "casts" and dossier.json_at("approvals") == "[]"
    expect dossier.text_at("promotions.0.panel.0.id") == instructors[first].id
    expect dossier.text_at("promotions.0.panel.1.id") == instructors[second].id
    expect dossier.json_at("promotions.0.open_faults") == "[1]"
  })
}

test "each stage needs a drawing and a panel of its own, and life is the last" {
  with_atelier(atelier => {
    (tina, otto, anna) = (atelier.tina, atelier.otto, atelier.anna)
    for revision, stage in ["prints", "casts"] {
      expect tina.approve(anna, revision).text_at("error") == "nothing_to_judge"
      head = Head { nose: Coordinate(58 + revision) }
      expect anna.draw(add_reference(tina, stage, ["head_width"]), head).status() == 201
      expect tina.approve(anna, revision).json_at("promoted") == "false"
      expect otto.approve(anna, revision).json_at("promoted") == "true"
    }

    expect tina.approve(anna, 2).text_at("error") == "last_stage"
    expect atelier.draw(Head { nose: 61 }).status() == 201  // She may still copy a print.
  })
}

test "a drawing of a print, handed in again, isn't a drawing of a cast" {
  with_atelier(atelier => {
    (tina, otto, anna) = (atelier.tina, atelier.otto, atelier.anna)
    _ = atelier.draw(Head {})
    for instructor in [tina, otto] { expect instructor.approve(anna, 0).status() == 200 }

    expect anna.draw(add_reference(tina, "casts", ["head_width"]), Head {}).status() == 201
    expect tina.approve(anna, 1).text_at("error") == "nothing_to_judge"
  })
}

test "an approval ends when a new fault is confirmed, or when it's withdrawn" {
  with_atelier(atelier => {
    (tina, otto, anna) = (atelier.tina, atelier.otto, atelier.anna)
    atelier.draw_wide_heads()
    _ = tina.approve(anna, 0)
    _ = otto.confirm_wide_heads(anna)
    expect otto.approve(anna, 0).text_at("error") == "stale_dossier"
    expect otto.read_dossier(anna).int_at("revision") == 1
    expect otto.approve(anna, 1).json_at("promoted") == "false"

    expect tina.client.delete("{anna.path()}/approval").status() == 404
    expect otto.client.delete("{anna.path()}/approval").status() == 204
    expect tina.approve(anna, 1).json_at("promoted") == "false"

    _ = atelier.draw(Head {})  // Good news doesn't end one.
    expect otto.approve(anna, 1).json_at("promoted") == "true"
    expect otto.read_dossier(anna).json_at("promotions.0.overcome_faults") == "[1]"
  })
}

test "four instructors who approve at once promote a student by one stage" {
  with_atelier(atelier => {
    (anna, instructors) =
      (atelier.anna, [atelier.tina, atelier.otto, appoint("ugo"), appoint("vera")])
    _ = atelier.draw(Head {})
    statuses =
      simulate(only: [], () => tasks.map_index(4, i => instructors[i].approve(anna, 0).status()))
    expect statuses.sorted() == [200, 200, 409, 409]

    dossier = anna.read_dossier(anna)
    expect dossier.text_at("student.stage") == "casts" and dossier.json_at("approvals") == "[]"
  })
}

test "when a fault is confirmed as the second approval arrives, nobody is promoted past it" {
  with_atelier(atelier => {
    (tina, otto, anna) = (atelier.tina, atelier.otto, atelier.anna)
    atelier.draw_wide_heads()
    _ = tina.approve(anna, 0)
    replies = simulate(only: [], () => tasks.map_index(2, i => {
      if i == 0 { otto.approve(anna, 0) } else { tina.confirm_wide_heads(anna) }
    }))

    expect replies[1].status() == 201
    dossier = anna.read_dossier(anna)
    if replies[0].status() == 200 {
      expect dossier.json_at("promotions.0.open_faults") == "[]"
    } else {
      expect replies[0].text_at("error") == "stale_dossier"
      expect dossier.text_at("student.stage") == "prints" and dossier.json_at("approvals") == "[]"
    }
  })
}
