import server/scenarios
import ./scenes { Atelier, Head, add_reference, with_atelier }

with scenarios

test "a new student's dossier is empty" {
  with_atelier(atelier => {
    Atelier { otto, anna, .. } = atelier
    dossier = otto.read_dossier(anna)
    for part in ["overcome_faults", "open_faults", "unconfirmed_faults", "drawings", "critiques"] {
      expect dossier.json_at(part) == "[]"
    }
  })
}

test "a dossier follows each fault from drawing to drawing" {
  with_atelier(atelier => {
    Atelier { tina, otto, anna, plate, .. } = atelier
    nose_study = add_reference(tina, "prints", ["nose_length"])
    _ = anna.draw(plate, Head { half_width: 35.35 })
    anna.draw_wide_heads(plate)
    _ = tina.confirm_wide_heads(anna)
    for head in [Head { nose: 66 }, Head { nose: 63 }] { _ = anna.draw(nose_study, head) }
    _ = tina.critique(anna, 5, "Closer.")

    earlier = otto.read_dossier(anna)
    expect earlier.int_at("overcome_faults.size") == 0
    expect earlier.text_at("open_faults.0.proportion") == "head_width"
    expect earlier.json_at("unconfirmed_faults.0.evidence") == "[4,5]"

    _ = tina.client.post(
      "{anna.path()}/faults",
      `{"proportion":"nose_length","direction":"too_large"}`,
    )
    anna.draw_wide_heads(plate)  // These are repeats, so they're left out of the trail.
    for head in [Head { half_width: 33.25 }, Head { half_width: 35.7 }, Head {}] {
      _ = anna.draw(plate, head)
    }

    dossier = otto.read_dossier(anna)
    expect dossier.int_at("overcome_faults.0.cleared_by") == 9
    expect dossier.json_at("overcome_faults.0.trail")
      == `[{"drawing":2,"error":20.00},{"drawing":3,"error":10.00},{"drawing":8,"error":-5.00},{"drawing":9,"error":2.00}]`
    expect dossier.int_at("open_faults.size") == 1
    expect dossier.json_at("open_faults.0.trail")
      == `[{"drawing":4,"error":10.00},{"drawing":5,"error":5.00}]`
    expect dossier.int_at("drawings.size") == 10
      and dossier.text_at("critiques.0.text") == "Closer."
    expect anna.read_dossier(anna).body == dossier.body
  })
}
