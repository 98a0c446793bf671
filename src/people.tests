import server/scenarios
import ./scenes { director, join, with_server }

with scenarios

test "the director appoints someone who has joined, once" {
  with_server(() => {
    (boss, tina) = (director(), join("tina"))
    expect tina.client.post("/instructors", `{"name":"tina"}`).status() == 403
    expect boss.post("/instructors", `{"name":"nobody"}`).text_at("error") == "no_such_account"
    expect boss.post("/instructors", `{"name":"tina"}`).text_at("id") == tina.id
    expect boss.post("/instructors", `{"name":"tina"}`).text_at("error") == "already_admitted"
  })
}
