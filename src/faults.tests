import tasks
import server/scenarios
import ./scenes { Atelier, Head, with_atelier }

with scenarios

fn faults_of(atelier: Atelier) -> scenarios.Reply {
  atelier.anna.client.get("{atelier.anna.path()}/faults")
}

test "a fault can be confirmed once two different drawings show it" {
  with_atelier(atelier => {
    (tina, anna) = (atelier.tina, atelier.anna)

    // Too wide, the same drawing again, too narrow, and right.
    for head in [
      Head { half_width: 40 },
      Head { half_width: 40 },
      Head { half_width: 30 },
      Head {},
    ] {
      _ = atelier.draw(head)
      expect faults_of(atelier).int_at("recurring.size") == 0
      expect tina.confirm_wide_heads(anna).text_at("error") == "not_recurring"
    }

    _ = atelier.draw(Head { half_width: 39 })
    expect faults_of(atelier).json_at("recurring")
      == `[{"proportion":"head_width","direction":"too_large","evidence":[1,5]}]`
    expect anna.confirm_wide_heads(anna).status() == 403
    expect tina.confirm_wide_heads(anna).json_at("evidence") == "[1,5]"
    expect faults_of(atelier).text_at("confirmed.0.confirmed_by.name") == "tina"
    expect faults_of(atelier).int_at("recurring.size") == 0
  })
}

test "when two instructors confirm the same fault at once, it's recorded once" {
  with_atelier(atelier => {
    atelier.draw_wide_heads()
    instructors = [atelier.tina, atelier.otto]
    statuses = simulate(
      only: [],
      () => tasks.map_index(2, i => instructors[i].confirm_wide_heads(atelier.anna).status()),
    )
    expect statuses.sorted() == [201, 409]
    expect faults_of(atelier).int_at("confirmed.size") == 1
  })
}
