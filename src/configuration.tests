import server/scenarios
import ./calls { put_oak, run_for, save_oak, technician, unit }
import ./campus { fine_camera, oak, with_campus }

with scenarios

test "repeated swaps through a coarse model lose nothing of the room's settings" {
  with_campus(() => {
    for round in 0..3 {
      for (model, settings) in [
        ("fine", `{"zoom":137,"white_balance":"5600K"}`),
        ("coarse", `{"zoom":1}`),
      ] {
        camera = unit("{model}-{round}", model, "oak/1")
        expect camera.check_in().json_at("configuration.settings") == settings
        camera.fail_now()
      }
    }
  })
}

test "a swap updates the newcomer's companions, and nobody else" {
  with_campus(() => {
    (panel, other_panel) = (unit("p1", "panel", "oak/2"), unit("p2", "panel", "elm/2"))
    expect panel.check_in().json_at("configuration.pair_with") == "[]"
    old_camera = unit("c1", "fine", "oak/1")
    _ = old_camera.check_in()
    (before, other_before) = (panel.check_in(), other_panel.check_in())
    expect before.json_at("configuration.pair_with") == `[{"position":"front","serial":"c1"}]`

    old_camera.fail_now()
    expect unit("c2", "coarse", "oak/1").check_in().json_at("configuration.pair_with")
      == `[{"position":"door","serial":"p1"}]`
    after = panel.check_in()
    expect after.json_at("configuration.pair_with") == `[{"position":"front","serial":"c2"}]`
    expect after.text_at("revision") != before.text_at("revision")
    expect other_panel.check_in().body == other_before.body
    expect not old_camera.check_in().contains("configuration")
  })
}

test "a change to the plan or the model reaches the occupant" {
  with_campus(() => {
    camera = unit("c1", "fine", "oak/1")
    _ = camera.check_in()
    _ = put_oak(oak.replace("2.37", "3"))
    expect camera.check_in().int_at("configuration.settings.zoom") == 200
    _ = technician().put("/models/fine", fine_camera.replace("1100", "11"))
    expect camera.check_in().int_at("configuration.settings.zoom") == 2
  })
}

test "the order of a plan's settings and positions doesn't change a revision" {
  with_campus(() => {
    (camera, settings) = (unit("c1", "fine", "oak/1"), `"zoom": 2, "white_balance": "auto"`)
    front = `"front": {"kind": "camera", "wall_port": "oak/1", "settings": {SETTINGS}}`
    door = `"door": {"kind": "panel", "wall_port": "oak/2", "pairs_with": ["front"]}`
    near = `"near": {"kind": "microphone", "wall_port": "oak/3", "pairs_with": ["front"]}`
    save_oak(plan_of([front.replace("SETTINGS", settings), door, near]))
    run_for(20, [unit("p1", "panel", "oak/2"), unit("m1", "mic", "oak/3")])
    revision = camera.check_in().text_at("revision")

    save_oak(plan_of([front.replace("SETTINGS", `"white_balance": "auto", "zoom": 2`), door, near]))
    expect camera.check_in().text_at("revision") == revision
    save_oak(plan_of([near, door, front.replace("SETTINGS", settings)]))
    expect camera.check_in().text_at("revision") == revision
    save_oak(plan_of([front.replace("SETTINGS", settings.replace("2", "3")), door, near]))
    expect camera.check_in().text_at("revision") != revision
  })
}

fn plan_of(positions: [Text]) -> Text {
  `{"positions": {POSITIONS}}`.replace("POSITIONS", positions.join(", "))
}
