// Spares that are given the cables of another device, whose position may not be the vacant one.
import server/scenarios { kill, start }
import ./campus { assign, unit }
import ./chain { chain, on_b, round, told, waiting_list, with_chain }
import ./microphones { sent_to }

with scenarios

const settling: Str = "settling: near far"
const ambiguous: Str = "ambiguous: near far"
const ambiguous_json: Str = `{"reason":"ambiguous","positions":["near","far"]}`

// N reports a fault, and S stands by at the chain's end for 40 s.
fn with_spare_at_the_end(scene: fn()) {
  with_chain(() => {
    for _ in 0..2 {
      expect round(chain("NMFS", faulty: "N")) == ["near", "mid", "far", "occupied: mid"]
    }

    scene()
  })
}

test "a waiting spare that's given a healthy occupant's cable doesn't take the faulty one's position" {
  with_spare_at_the_end(() => {
    expect round(chain("NMS", faulty: "N")) == ["near", "mid", settling]
    if each(false, true) {
      kill()
      start([])
    }

    expect round(chain("NMS", faulty: "N")) == ["near", "mid", settling]
    for _ in 0..3 { expect round(chain("TMS")) == [settling, "mid", settling] }
    _ = round(chain("TMS"))
    expect round(chain("TMS")) == [ambiguous, "mid", ambiguous]
    expect waiting_list() == ["S {ambiguous_json}", "T {ambiguous_json}"]
  })
}

test "a waiting spare that's given the faulty one's cable is placed once the other end is heard" {
  with_spare_at_the_end(() => {
    expect round(chain("SMF")) == [settling, "mid", "far"]
    expect told(on_b("S", ["M"])) == "near"
    expect sent_to(on_b("S", ["M"])) == `{"gain":0}`
  })
}

test "the order of a spare's neighbors, and repeats, are no change" {
  with_chain(() => {
    on_b("N", ["M"]).fail_now()
    expect told(on_b("S", ["M", "Z"])) == settling
    expect told(on_b("F", ["M"])) == "far"
    expect told(on_b("S", if each(true, false) { ["Z", "M"] } else { ["M", "Z", "M"] })) == "near"
  })
}

test "a spare that has the cable of an occupant on the spare port waits for a technician" {
  with_chain(() => {
    expect round(chain("NMS", faulty: "N")) == ["near", "mid", settling]
    expect told(unit("F", "basic", "s")) == "far"
    expect waiting_list() == ["S {ambiguous_json}"]
    expect told(on_b("S", ["M"])) == ambiguous
    expect waiting_list() == ["S {ambiguous_json}"]

    expect assign("far", "S", "F").status() == 200
    expect sent_to(on_b("S", ["M"])) == `{"gain":4}`
  })
}

test "a spare is placed once the occupant that was on the spare port is back" {
  with_chain(() => {
    expect told(on_b("S", ["M"])) == "occupied: near far"
    expect told(unit("F", "basic", "s")) == "far"
    expect told(on_b("S", ["M"])) == "occupied: near far"
    on_b("N", ["M"]).fail_now()
    expect told(on_b("S", ["M"])) == ambiguous
    expect told(on_b("F", ["M"])) == "far"
    expect told(on_b("S", ["M"])) == "near"
  })
}

test "an occupant on the spare port doesn't hold back a spare that can't have its cable" {
  with_chain(() => {
    // One spare fits mid worse than near, and the other isn't on mid's wall port.
    spare = each(on_b("S", ["M"]), unit("S", "basic", "s"))
    expect told(spare).starts_with("occupied")
    on_b("N", []).fail_now()
    expect told(unit("M", "basic", "s")) == "mid" and told(on_b("F", [])) == "far"
    expect told(spare) == "near"
  })
}
