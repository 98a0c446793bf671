import server/scenarios
import ./figures { head }
import ./scenes { Atelier, with_atelier }

with scenarios

test "any instructor can critique a drawing, and the student reads it" {
  with_atelier(atelier => {
    Atelier { otto, anna, plate, .. } = atelier
    expect otto.critique(anna, 1, "Too soon.").text_at("error") == "no_such_drawing"

    _ = anna.draw(plate, head())
    expect anna.critique(anna, 1, "A masterpiece.").status() == 403
    expect otto.critique(anna, 1, " ").status() == 400
    expect otto.critique(anna, 1, "L'ombra è troppo dura.").status() == 201

    shown = anna.client.get("{anna.path()}/critiques")
    expect shown.int_at("items.size") == 1 and shown.text_at("items.0.author.name") == "otto"
    expect shown.text_at("items.0.text") == "L'ombra è troppo dura."
  })
}
