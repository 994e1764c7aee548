import tasks
import server/scenarios { kill, start }
import ./calls { in_review, put_stand_ins, save_stand_ins, shown_setting, technician }
import ./campus { basic, for_low_cut, for_pattern, with_loss_on_the_left, with_microphone }

with scenarios

fn saved(model: Str = "basic") -> Text {
  technician().get("/models/{model}/stand-ins").json_at("items")
}

test "a model starts with no stand-ins, and each list replaces the last" {
  with_microphone(() => {
    expect technician().get("/models/basic/stand-ins").body == `{"items":[]}`
    items = [for_pattern, `{"setting":"pattern"}`, for_low_cut, `{"setting":"gain","use":20.000}`]
    expect put_stand_ins(items).body == "\{\"items\":[{items.join(",")}]}"
    kill()
    start([])
    expect saved() == "[{items.join(",")}]" and saved("studio") == "[]"

    save_stand_ins([`{"setting": "echo"}`])
    expect saved() == `[{"setting":"echo"}]`
    expect technician().get("/models/nope/stand-ins").status() == 404
    expect put_stand_ins([], "nope").status() == 404
  })
}

test "an item's null counts as left out" {
  with_loss_on_the_left(() => {
    reply = put_stand_ins([`{"setting": "pattern", "intended": null, "use": null}`])
    expect reply.status() == 200 and reply.body == `{"items":[{"setting":"pattern"}]}`
    expect shown_setting(1) == `{"setting":"pattern","intended":"cardioid","outcome":"waived"}`
    expect in_review().is_empty()
  })
}

test "a list with a wrong item is refused, and the message says which" {
  with_microphone(() => {
    save_stand_ins([for_pattern])
    for wrong in [
      `{"setting": "pattern", "use": "cardioid"}`,
      `{"setting": "gain", "use": 21}`,
      `{"setting": "gain", "use": -20.001}`,
      `{"setting": "gain", "use": "0"}`,
      `{"setting": "low_cut", "use": 80}`,
      `{"setting": "echo", "use": 1}`,
      `{"setting": "low_cut", "intended": 80, "use": "on"}`,
      `{"setting": "low_cut", "intended": 80.0, "use": "off"}`,
      `{"setting": "mute"}`,
      `{"use": "on"}`,
    ] {
      reply = put_stand_ins([for_low_cut, `{"setting": "mute"}`, wrong, for_pattern])
      expect reply.status() == 400 and reply.text_at("message").contains("items[2]")
      expect saved() == "[{for_pattern}]"
    }

    expect technician().put("/models/basic/stand-ins", "\{}").status() == 400
  })
}

test "a list has at most 256 items" {
  with_microphone(() => {
    items =
      List.filled_by(257, n => json.object().put("setting", "gain").put("intended", n).finish())
    expect put_stand_ins([items.join(",")]).status() == 400 and saved() == "[]"
    expect put_stand_ins([items[..256].join(",")]).int_at("items.size") == 256
  })
}

test "a model keeps its stand-ins, so it has to go on offering what they use" {
  with_microphone(() => {
    save_stand_ins([for_pattern, `{"setting": "gain", "use": 20}`])
    (model, list) = (technician().get("/models/basic").body, saved())
    for (was, now) in [("super", "hyper"), ("pattern", "shape"), (`"max": 20`, `"max": 19.999`)] {
      reply = technician().put("/models/basic", basic.replace(was, now))
      expect reply.status() == 409 and reply.text_at("error") == "stand_in_conflict"
      expect technician().get("/models/basic").body == model and saved() == list
    }

    expect technician().put("/models/basic", basic.replace("omni", "cardioid")).status() == 200
    expect saved() == list
  })
}

test "deleting a model deletes its stand-ins" {
  with_microphone(() => {
    save_stand_ins([for_pattern])
    expect technician().delete("/models/basic").status() == 409 and saved() == "[{for_pattern}]"
    expect technician().delete("/devices/A").status() == 204
    expect technician().delete("/models/basic").status() == 204
    expect technician().put("/models/basic", basic).status() == 201
    expect saved() == "[]"
  })
}

test "a stand-in that races with a model that drops its option never outlasts the option" {
  with_microphone(() => {
    statuses = simulate(only: [], () => tasks.map_index(2, i => {
      if i == 0 {
        put_stand_ins([for_pattern]).status()
      } else {
        technician().put("/models/basic", basic.replace("super", "hyper")).status()
      }
    }))

    expect statuses == if saved() == "[]" { [400, 200] } else { [200, 409] }
  })
}
