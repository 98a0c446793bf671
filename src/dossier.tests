import server/scenarios
import ./figures { head }
import ./scenes { Atelier, with_atelier }

with scenarios

test "a new student's dossier is empty" {
  with_atelier(atelier => {
    Atelier { otto, anna, .. } = atelier
    dossier = otto.read_dossier(anna)
    for part in ["overcome_faults", "open_faults", "unconfirmed_faults", "drawings", "critiques"] {
      expect dossier.json_at(part) == "[]"
    }
  })
}

test "a dossier follows each fault from drawing to drawing" {
  with_atelier(atelier => {
    Atelier { tina, otto, anna, plate, .. } = atelier
    nose_study = tina.add_reference("prints", head(), ["nose_length"])
    _ = anna.draw(plate, head(35.35))
    anna.draw_wide_heads(plate)
    _ = tina.confirm_wide_heads(anna)
    for sheet in [head(nose: 66), head(nose: 63)] { _ = anna.draw(nose_study, sheet) }
    _ = tina.critique(anna, 5, "Closer.")

    earlier = otto.read_dossier(anna)
    expect earlier.int_at("overcome_faults.size") == 0
    expect earlier.text_at("open_faults.0.proportion") == "head_width"
    expect earlier.json_at("unconfirmed_faults.0.evidence") == "[4,5]"

    _ = tina.client.post(
      "{anna.path()}/faults",
      `{"proportion":"nose_length","direction":"too_large"}`,
    )
    anna.draw_wide_heads(plate)  // These are repeats, so they're left out of the trail.
    for sheet in [head(33.25), head(35.7), head()] { _ = anna.draw(plate, sheet) }

    dossier = otto.read_dossier(anna)
    expect dossier.int_at("overcome_faults.0.cleared_by") == 9
    expect dossier.json_at("overcome_faults.0.trail")
      == `[{"drawing":2,"error":20.00},{"drawing":3,"error":10.00},{"drawing":8,"error":-5.00},{"drawing":9,"error":2.00}]`
    expect dossier.int_at("open_faults.size") == 1
    expect dossier.json_at("open_faults.0.trail")
      == `[{"drawing":4,"error":10.00},{"drawing":5,"error":5.00}]`
    expect dossier.int_at("drawings.size") == 10
      and dossier.text_at("critiques.0.text") == "Closer."
    expect anna.read_dossier(anna).body == dossier.body
  })
}
