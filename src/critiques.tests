import server/scenarios
import ./figures { figure, head }
import ./scenes { Atelier, with_atelier }

with scenarios

test "any instructor can critique a drawing, and the student reads it" {
  with_atelier(atelier => {
    Atelier { otto, anna, plate, .. } = atelier
    expect otto.critique(anna, 1, "Too soon.").text_at("error") == "no_such_drawing"

    _ = anna.draw(plate, head())
    expect anna.critique(anna, 1, "A masterpiece.").status() == 403
    expect otto.critique(anna, 1, " ").status() == 400
    expect otto.critique(anna, 1, "L'ombra è troppo dura.").status() == 201

    shown = anna.client.get("{anna.path()}/critiques")
    expect shown.int_at("items.size") == 1 and shown.text_at("items.0.author.name") == "otto"
    expect shown.text_at("items.0.text") == "L'ombra è troppo dura."
  })
}

test "critiques are listed as they were written, and their limit is in bytes, as a reason's is" {
  with_atelier(atelier => {
    Atelier { tina, anna, a, .. } = atelier
    for width in [120, 110] { expect anna.draw(a, figure(width)).status() == 201 }
    (longest, too_long) = ("è".repeat(2_000), "è".repeat(2_001))
    expect tina.critique(anna, 2, longest).status() == 201
    expect tina.critique(anna, 2, too_long).status() == 400
    for number in [1, 2] {
      expect tina.critique(anna, number, "Squint.").status() == 201
    }

    first = anna.client.get("{anna.path()}/critiques?limit=2")
    expect first.int_at("items.size") == 2 and first.text_at("items.0.text") == longest
    expect first.int_at("items.0.drawing") == 2 and first.int_at("items.1.drawing") == 1
    second = anna.client.get("{anna.path()}/critiques?limit=2&from={first.text_at("next")}")
    expect second.int_at("items.size") == 1 and second.json_at("next") == "null"
    expect second.int_at("items.0.drawing") == 2 and second.text_at("items.0.text") == "Squint."

    expect tina.withdraw(anna, 1, too_long).status() == 400
    expect tina.withdraw(anna, 1, longest).status() == 200
  })
}
