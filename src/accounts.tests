import server/scenarios { anonymous }
import ./scenes { director, with_server }

with scenarios

test "a new password takes the old one, and ends the old sessions" {
  with_server(() => {
    boss = director()
    expect boss.post("/password", `{"password":"a guess","new_password":"burnt umber"}`).status()
      == 403
    expect boss.post("/password", `{"password":"director password","new_password":"burnt umber"}`)
        .status()
      == 200
    expect boss.get("/students").status() == 401
    expect anonymous().post("/login", `{"name":"director","password":"burnt umber"}`).status()
      == 200
  })
}
