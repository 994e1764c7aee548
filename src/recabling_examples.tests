// Examples of spares that are given the cables of another device, whose position may not be the
// vacant one.
import server/scenarios { kill, start, wait }
import ./calls { assign, round, save_oak, sent_to, technician, unit, with_server }
import ./campus { add_microphone_room, chain, mic, pair_plan, with_chain, with_loss_on_the_left }

with scenarios

const settling: Str = "settling: near far"
const ambiguous: Str = "ambiguous: near far"
const ambiguous_json: Str = `{"reason":"ambiguous","positions":["near","far"]}`

// The serial and `waiting` of each device in the review list.
fn waiting_list() -> List<Text> {
  reviews = technician().get("/reviews/swaps")
  List.filled_by(reviews.int_at("items.size"), at => {
    "{reviews.text_at("items.{at}.serial")} {reviews.json_at("items.{at}.waiting")}"
  })
}

// N reports a fault, and S stands by at the chain's end for 40 s.
fn with_spare_at_the_end(scene: fn()) {
  with_chain(() => {
    for _ in 0..2 {
      expect round(chain("NMFS", faulty: "N")) == ["near", "mid", "far", "occupied: mid"]
    }

    scene()
  })
}

test "a waiting spare that's given a healthy occupant's cable doesn't take the faulty one's position" {
  with_spare_at_the_end(() => {
    expect round(chain("NMS", faulty: "N")) == ["near", "mid", settling]
    if each(false, true) {
      kill()
      start([])
    }

    expect round(chain("NMS", faulty: "N")) == ["near", "mid", settling]
    for _ in 0..3 { expect round(chain("TMS")) == [settling, "mid", settling] }
    _ = round(chain("TMS"))
    expect round(chain("TMS")) == [ambiguous, "mid", ambiguous]
    expect waiting_list() == ["S {ambiguous_json}", "T {ambiguous_json}"]
  })
}

test "a waiting spare that's given the faulty one's cable is placed once the other end is heard" {
  with_spare_at_the_end(() => {
    expect round(chain("SMF")) == [settling, "mid", "far"]
    expect mic("S", "b", ["M"]).outcome() == "near"
    expect sent_to(mic("S", "b", ["M"])) == `{"gain":0}`
  })
}

test "the order of a spare's neighbors, and repeats, are no change" {
  with_chain(() => {
    mic("N", "b", ["M"]).fail_now()
    expect mic("S", "b", ["M", "Z"]).outcome() == settling
    expect mic("F", "b", ["M"]).outcome() == "far"
    expect mic("S", "b", if each(true, false) { ["Z", "M"] } else { ["M", "Z", "M"] }).outcome()
      == "near"
  })
}

test "a spare that has the cable of an occupant on the spare port waits for a technician" {
  with_chain(() => {
    expect round(chain("NMS", faulty: "N")) == ["near", "mid", settling]
    expect mic("F", "s").outcome() == "far"
    expect waiting_list() == ["S {ambiguous_json}"]
    expect mic("S", "b", ["M"]).outcome() == ambiguous
    expect waiting_list() == ["S {ambiguous_json}"]

    expect assign("far", "S", "F").status() == 200
    expect sent_to(mic("S", "b", ["M"])) == `{"gain":4}`
  })
}

test "a spare is placed once the occupant that was on the spare port is back" {
  with_chain(() => {
    expect mic("S", "b", ["M"]).outcome() == "occupied: near far"
    expect mic("F", "s").outcome() == "far"
    expect mic("S", "b", ["M"]).outcome() == "occupied: near far"
    mic("N", "b", ["M"]).fail_now()
    expect mic("S", "b", ["M"]).outcome() == ambiguous
    expect mic("F", "b", ["M"]).outcome() == "far"
    expect mic("S", "b", ["M"]).outcome() == "near"
  })
}

test "an occupant on the spare port doesn't hold back a spare that can't have its cable" {
  with_chain(() => {
    // One spare fits mid worse than near, and the other isn't on mid's wall port.
    spare = each(mic("S", "b", ["M"]), mic("S", "s"))
    expect spare.outcome().starts_with("occupied")
    mic("N", "b").fail_now()
    expect mic("M", "s").outcome() == "mid" and mic("F", "b").outcome() == "far"
    expect spare.outcome() == "near"
  })
}

// A is confirmed in left while it's on r, and right is empty.
fn with_confirmed(scene: fn()) {
  with_server(() => {
    add_microphone_room(pair_plan)
    expect mic("A", "r").outcome() == "right" and assign("left", "A").status() == 200
    scene()
  })
}

test "spares for confirmed occupants don't get each other's positions" {
  with_confirmed(() => {
    expect mic("B", "l").outcome() == "occupied: left" and assign("right", "B").status() == 200
    expect mic("S", "r").outcome() == "occupied: right"
    mic("A", "r").fail_now()
    mic("B", "l").fail_now()
    expect waiting_list() == [`S {"reason":"ambiguous","positions":["left","right"]}`]
    expect round([mic("S", "r"), mic("T", "l")])
      == ["ambiguous: left right", "ambiguous: left right"]

    expect assign("left", "S").status() == 200
    expect sent_to(mic("S", "r")) == `{"gain":0}`
    expect mic("T", "l").outcome() == "occupied: left"
  })
}

test "a spare on a confirmed occupant's wall port waits whatever that one's health" {
  with_confirmed(() => {
    wait(each(0s, 1m, 2m))
    expect mic("S", "r").outcome() == "ambiguous: left right"
    expect technician().delete("/devices/A").status() == 204
    expect mic("S", "r").outcome() == "right"
  })
}

test "a spare goes by the plan once a confirmed occupant has moved to the spare port" {
  with_loss_on_the_left(() => {
    expect assign("right", "A").status() == 200
    expect mic("S", "l").outcome() == "ambiguous: left right"
    expect mic("A", "s").outcome() == "right" and sent_to(mic("A", "s")) == `{"gain":4}`
    expect mic("S", "l").outcome() == "left" and sent_to(mic("S", "l")) == `{"gain":0}`
  })
}

test "a confirmed occupant holds back no spare of another kind, or on another wall port" {
  with_confirmed(() => {
    save_oak(pair_plan.replace(`"left"`, `"door": {"kind": "panel", "wall_port": "r"}, "left"`))
    expect technician().put("/models/tap", `{"kind": "panel", "controls": {}}`).status() == 201
    expect unit("P", "tap", "r").outcome() == "door"
    mic("A", "r").fail_now()
    expect mic("T", "l").outcome() == "left"
  })
}

test "a misplaced occupant that nobody has confirmed doesn't hold back a spare" {
  with_server(() => {
    add_microphone_room(pair_plan.replace(`"l"`, `"x"`).replace(`"r"`, `"l"`).replace(`"x"`, `"r"`))
    expect mic("A", "r").outcome() == "left"
    save_oak(pair_plan)
    expect mic("S", "r").outcome() == "right" and sent_to(mic("S", "r")) == `{"gain":4}`
  })
}
