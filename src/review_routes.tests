import tasks
import server/scenarios { Reply }
import ./calls {
  accept_review, error_of, in_review, open_reviews, put_oak, review_id, save_oak, technician, unit,
}
import ./campus {
  basic, coarse_camera, intend, mic, oak, usual, usual_losses, with_campus, with_loss_on_the_left,
  with_microphone,
}

with scenarios

test "a setting that couldn't carry over is up for review until it's accepted" {
  with_campus(() => {
    _ = unit("c1", "fine", "elm/1").check_in()
    _ = unit("c2", "coarse", "oak/1").check_in()

    // The zoom was only rounded, which the room's positions show.
    expect open_reviews().int_at("items.size") == 1
    expect open_reviews().json_at("items.0.lost")
      == `[{"setting":"white_balance","intended":"daylight","outcome":"missing_option"}]`
    expect technician().get("/rooms/oak/positions").json_at("items.0.occupant.settings.0")
      == `{"setting":"zoom","intended":2.370,"outcome":"rounded","value":1}`

    plan = technician().get("/rooms/oak").body
    expect accept_review("front", review_id()).status() == 204
    _ = unit("c2", "coarse", "oak/1").check_in()
    expect open_reviews().int_at("items.size") == 0
    expect technician().get("/rooms/oak").body == plan
  })
}

test "an acceptance doesn't cover the next device of another model, or a new loss" {
  with_campus(() => {
    expect technician().put("/models/twin", coarse_camera).status() == 201
    camera = unit("c1", "coarse", "oak/1")
    _ = camera.check_in()
    id = review_id()
    expect accept_review("front", id).status() == 204

    if each(true, false) {
      camera.fail_now()
      _ = unit("c2", "twin", "oak/1").check_in()
    } else {
      _ = put_oak(oak.replace("2.37", "8"))
      expect open_reviews().json_at("items.0.lost.0")
        == `{"setting":"zoom","intended":8.000,"outcome":"out_of_range","value":3}`
    }

    expect accept_review("front", id).text_at("error") == "stale_review"
    expect open_reviews().int_at("items.size") == 1
  })
}

test "a review's id accepts nothing at another position" {
  with_loss_on_the_left(() => {
    id = review_id()
    expect accept_review("right", id).status() == 404
    expect mic("B", "r").outcome() == "right"
    expect error_of(accept_review("right", id)) == "409 stale_review"
    expect review_id() == id
  })
}

test "a review closes when the plan asks only for what the model offers" {
  with_campus(() => {
    _ = unit("c1", "coarse", "oak/1").check_in()
    _ = put_oak(oak.replace("daylight", "auto"))
    expect open_reviews().int_at("items.size") == 0
  })
}

test "an acceptance that races with a swap only covers the same model, and only if it came first" {
  with_campus(() => {
    expect technician().put("/models/twin", coarse_camera).status() == 201
    model = each("coarse", "twin")
    broken = unit("c1", "coarse", "oak/1")
    _ = broken.check_in()
    broken.fail_now()
    id = review_id()
    statuses = simulate(only: [], () => tasks.map_index(2, i => {
      if i == 0 {
        accept_review("front", id).status()
      } else {
        unit("c2", model, "oak/1").check_in().status()
      }
    }))

    expect statuses[0] is 204 | 409 and statuses[1] == 200
    if model == "coarse" and statuses[0] == 204 {
      expect open_reviews().int_at("items.size") == 0
    } else {
      expect open_reviews().text_at("items.0.serial") == "c2"
    }
  })
}

// Saves a room whose one position has these settings, none of which the campus's models take.
fn save_front(settings: Str) {
  plan = `{"positions": {"front": {"kind": "camera", "wall_port": "oak/1", "settings": SETTINGS}}}`
  save_oak(plan.replace("SETTINGS", settings))
}

test "a review stays accepted when the plan lists the same settings in another order" {
  with_campus(() => {
    (first, second) =
      each((`{"a": 1, "b": 2}`, `{"b": 2, "a": 1}`), (`{"b": 2, "a": 1}`, `{"a": 1.0, "b": 2}`))

    save_front(first)
    _ = unit("c1", "coarse", "oak/1").check_in()
    id = review_id()
    expect accept_review("front", id).status() == 204
    save_front(second)
    expect open_reviews().int_at("items.size") == 0
    expect accept_review("front", id).status() == 204

    save_front(`{"b": 1, "a": 2}`)
    expect open_reviews().int_at("items.size") == 1
  })
}

test "a review stays accepted when a loss goes or comes back, and lists them all when it opens" {
  with_microphone(() => {
    expect accept_review("mic", review_id()).status() == 204
    intend(`{"gain": 3, "pattern": "cardioid"}`)
    expect in_review().is_empty()
    intend(usual)
    expect in_review().is_empty()
    intend(usual.replace("80", "90"))
    expect in_review() == usual_losses
  })
}

test "an accepted loss opens its review again with another outcome or value" {
  with_microphone(() => {
    intend(`{"gain": 19}`, `{"gain": 0}`)
    expect accept_review("mic", review_id()).status() == 204
    (was, now, loss) = each(
      (`"max": 20`, `"max": 18`, `"outcome":"out_of_range","value":4`),
      (`"device_max": 4`, `"device_max": 5`, `"outcome":"too_coarse","value":5`),
    )

    expect technician().put("/models/basic", basic.replace(was, now)).status() == 200
    expect open_reviews().json_at("items.0.lost").contains(loss)
  })
}
