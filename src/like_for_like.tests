// An acceptance passes on to a spare of the same model.
import server/scenarios { Reply, kill, start }
import ./calls {
  Unit, accept_review, assign, in_review, open_reviews, review_id, save_oak, sent_to, technician,
  with_server,
}
import ./campus { add_microphone_room, basic, mic, oak, usual, usual_losses }

with scenarios

fn oak_with(left: Str, tolerances: Str = "\{}") -> Text {
  plan = `
    {"positions": {
      "left": {"kind": "microphone", "wall_port": "oak/1", "settings": LEFT, "tolerances": LIMITS},
      "right": {"kind": "microphone", "wall_port": "oak/2", "settings": RIGHT}}}
    `

  plan.replace("LEFT", left).replace("LIMITS", tolerances).replace("RIGHT", usual)
}

// A holds left, and its review of the usual losses is accepted. Right is empty.
fn with_acceptance(scene: fn()) {
  with_server(() => {
    add_microphone_room(oak_with(usual))
    expect technician().put("/models/twin", basic).status() == 201
    expect mic("A").outcome() == "left" and in_review() == usual_losses
    expect accept_review("left", review_id()).status() == 204 and in_review().is_empty()
    scene()
  })
}

fn swap_left(broken: Unit, spare: Unit) {
  broken.fail_now()
  expect spare.outcome() == "left"
}

test "an acceptance passes on at each swap for the same model, and the losses are still shown" {
  with_acceptance(() => {
    swap_left(mic("A"), mic("B"))
    expect sent_to(mic("B")) == `{"gain":2}` and in_review().is_empty()
    kill()
    start([])
    expect in_review().is_empty()
    positions = technician().get("/rooms/oak/positions")
    expect positions.text_at("items.0.occupant.settings.1.outcome") == "missing_option"
    expect positions.text_at("items.0.occupant.settings.2.outcome") == "wrong_type"

    swap_left(mic("B"), mic("C"))
    expect in_review().is_empty()
  })
}

test "a device that a technician places inherits an acceptance if it's the same model" {
  with_acceptance(() => {
    model = each("basic", "twin")
    expect mic("B", model: model).outcome() == "occupied: left"
    expect assign("left", "B", "A").status() == 200
    expect in_review() == if model == "basic" { [] } else { usual_losses }
  })
}

test "another model inherits nothing, and ends the acceptance" {
  with_acceptance(() => {
    swap_left(mic("A"), mic("T", model: "twin"))
    expect in_review() == usual_losses
    swap_left(mic("T", model: "twin"), mic("B"))
    expect in_review() == usual_losses
  })
}

test "a new loss opens an inherited review until it goes" {
  with_acceptance(() => {
    swap_left(mic("A"), mic("B"))
    save_oak(oak_with(usual.replace("80", "90")))
    expect in_review() == usual_losses
    save_oak(oak_with(usual))
    expect in_review().is_empty()
  })
}

test "an open review stays open through a swap, and its predecessor's id is stale" {
  with_acceptance(() => {
    save_oak(oak_with(usual.replace("80", "90")))
    id = review_id()
    swap_left(mic("A"), mic("B"))
    expect in_review() == usual_losses
    stale = accept_review("left", id)
    expect stale.status() == 409 and stale.text_at("error") == "stale_review"
    expect accept_review("left", review_id()).status() == 204
    swap_left(mic("B"), mic("C"))
    expect in_review().is_empty()
  })
}

test "an acceptance ends when its occupant is deleted or moves away, or the plan drops it" {
  with_acceptance(() => {
    match each(0..3) {
      0 => expect technician().delete("/devices/A").status() == 204
      1 => expect mic("A", "bench").outcome() == "unknown_port"
      else => {
        save_oak(`{"positions": {}}`)
        save_oak(oak_with(usual))
      }
    }

    expect mic("B").outcome() == "left" and in_review() == usual_losses
  })
}

test "a device doesn't take an acceptance to another position, or leave it behind" {
  with_acceptance(() => {
    expect mic("D", "oak/2").outcome() == "right" and in_review() == usual_losses
    expect assign("right", "A", "D").status() == 200

    // A is now confirmed on left's wall port, so B waits until A is plugged in at right's.
    expect mic("B").outcome() == "ambiguous: left right"
    expect mic("A", "oak/2").outcome() == "right"
    expect mic("B").outcome() == "left"
    reviews = open_reviews()
    expect reviews.text_at("items.0.serial") == "B" and reviews.text_at("items.1.serial") == "A"
    expect in_review() == usual_losses + usual_losses
  })
}

test "a device that moves inherits the acceptance of the position that it takes over" {
  with_acceptance(() => {
    save_oak(oak_with(usual.replace("80", "90")))
    expect accept_review("left", review_id()).status() == 204
    right = mic("D", "oak/2")
    expect right.outcome() == "right" and accept_review("right", review_id()).status() == 204
    right.fail_now()
    if each(true, false) {
      expect mic("A", "oak/2").outcome() == "right"
    } else {
      expect assign("right", "A").status() == 200
    }

    expect in_review().is_empty()
  })
}

test "an acceptance passes on through a device whose review was open" {
  with_acceptance(() => {
    save_oak(oak_with(usual.replace("80", "90")))
    swap_left(mic("A"), mic("B"))
    swap_left(mic("B"), mic("C"))
    save_oak(oak_with(usual))
    expect in_review().is_empty()
  })
}

const too_loud: Str = `{"gain": 25}`

test "correcting a range doesn't reopen an inherited loss that stays the same" {
  with_acceptance(() => {
    save_oak(oak_with(too_loud))
    expect accept_review("left", review_id()).status() == 204
    swap_left(mic("A"), mic("B"))
    expect technician().put("/models/basic", basic.replace(`"max": 20`, `"max": 10`)).status()
      == 200
    expect in_review().is_empty()
    expect technician().put("/models/basic", basic.replace("4", "5")).status() == 200
    expect in_review() == ["gain out_of_range"]
  })
}

test "a number beyond its tolerance has to be accepted for each device" {
  with_acceptance(() => {
    (settings, loss) = each((usual, "gain too_coarse"), (too_loud, "gain out_of_range"))
    save_oak(oak_with(settings, `{"gain": 1}`))
    losses = in_review()
    expect losses.has(loss) and accept_review("left", review_id()).status() == 204
    swap_left(mic("A"), mic("B"))
    expect in_review() == losses

    // The last acceptance is still A's.
    swap_left(mic("B"), mic("A"))
    expect in_review().is_empty()

    swap_left(mic("A"), mic("C"))
    expect in_review() == losses
    expect accept_review("left", review_id()).status() == 204 and in_review().is_empty()
  })
}

test "a tolerance reopens an inherited loss only while a number is sent beyond it" {
  with_acceptance(() => {
    settings = usual.replace("3", "25")
    save_oak(oak_with(settings))
    expect accept_review("left", review_id()).status() == 204
    swap_left(mic("A"), mic("B"))
    expect in_review().is_empty()
    save_oak(oak_with(settings, `{"gain": 4.999}`))
    expect in_review().size == 3

    // The gain is within its tolerance, and the low cut isn't sent at all.
    save_oak(oak_with(settings, `{"gain": 5, "low_cut": 1}`))
    expect in_review().is_empty()
    save_oak(oak_with(settings))
    expect in_review().is_empty()
  })
}

test "whatever fails during a swap, the review doesn't come back" {
  with_acceptance(() => {
    mic("A").fail_now()
    _ = simulate(() => mic("B").check_in())
    expect in_review().is_empty()
    expect mic("B").outcome() == "left" and in_review().is_empty()
  })
}
