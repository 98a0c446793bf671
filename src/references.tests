import server/scenarios
import ./figures { figure, head }
import ./scenes {
  Atelier, appoint, director, enroll, head_width, join, reference_body, with_atelier, with_server,
}

with scenarios

test "only an instructor defines a proportion, and its name keeps its meaning" {
  with_server(() => {
    tina = appoint("tina")
    anna = enroll("anna", tina)
    expect anna.client.post("/proportions", head_width).status() == 403
    expect director().post("/proportions", head_width).status() == 403
    expect tina.client.post("/proportions", head_width).status() == 201
    expect tina.client.post("/proportions", head_width.replace(":3", ":50")).text_at("error")
      == "name_taken"
    expect anna.client.get("/proportions").json_at("items.0.tolerance") == "3.00"

    for (good, bad) in [("head_width", "Head width"), ("left", "right"), (":3", ":-1")] {
      expect tina.client.post("/proportions", head_width.replace(good, bad)).status() == 400
    }
  })
}

test "a student sees a reference's landmarks, but not their coordinates" {
  with_server(() => {
    tina = appoint("tina")
    anna = enroll("anna", tina)
    scenes.define_proportions(tina)
    path = "/references/{tina.add_reference("prints", head())}"
    expect tina.client.get(path).json_at("landmarks.chin") == `{"x":0.000000,"y":100.000000}`

    shown = anna.client.get(path)
    expect shown.text_at("landmark_names.1") == "chin" and not shown.body.contains(`"x"`)
    expect anna.client.get("/references").int_at("items.size") == 1
    expect join("stranger").client.get(path).status() == 403
  })
}

test "a reference that couldn't be measured against is refused" {
  with_server(() => {
    tina = appoint("tina")
    scenes.define_proportions(tina)
    good = reference_body("prints", head())
    for (bad, code) in [
      (reference_body("prints", head(), ["ear_size"]), "no_such_proportion"),
      (good.replace("chin", "jaw"), "missing_landmark"),
      (good.replace("-35", "35"), "empty_span"),
    ] {
      expect tina.client.post("/references", bad).text_at("error") == code
    }

    bad_lists: List<List<Text>> = [[], ["head_width", "head_width"]]
    for names in bad_lists {
      expect tina.client.post("/references", reference_body("prints", head(), names)).status()
        == 400
    }
  })
}

// README.md gives this as a limit.
test "a proportion of a span against itself is accepted, and is never off" {
  with_atelier(atelier => {
    Atelier { tina, anna, .. } = atelier
    same = `{"name":"same","span":{"from":"left","to":"right"},"against":{"from":"right","to":"left"},"tolerance":3}`
    expect tina.client.post("/proportions", same).status() == 201

    reply = anna.draw(tina.add_reference("prints", figure(100), ["same"]), figure(120))
    expect reply.json_at("assessment.measurements")
      == `[{"proportion":"same","error":0.00,"off":null}]`
    expect reply.json_at("assessment.overall_error") == "4.87"
  })
}
