// Spares that are given the cables of another device, whose position may not be the vacant one.
import server/scenarios { kill, start }
import ./chain { chain, on_b, round, told, waiting_list, with_chain }
import ./microphones { sent_to }

with scenarios

const settling: Str = "settling: near far"
const ambiguous: Str = "ambiguous: near far"
const ambiguous_json: Str = `{"reason":"ambiguous","positions":["near","far"]}`

// N reports a fault, and S stands by at the chain's end for 40 s.
fn with_spare_at_the_end(scene: fn()) {
  with_chain(() => {
    for _ in 0..2 {
      expect round(chain("NMFS", faulty: "N")) == ["near", "mid", "far", "occupied: mid"]
    }

    scene()
  })
}

test "a waiting spare that's given a healthy occupant's cable doesn't take the faulty one's position" {
  with_spare_at_the_end(() => {
    expect round(chain("NMS", faulty: "N")) == ["near", "mid", settling]
    if each(false, true) {
      kill()
      start([])
    }

    expect round(chain("NMS", faulty: "N")) == ["near", "mid", settling]
    for _ in 0..3 { expect round(chain("TMS")) == [settling, "mid", settling] }
    _ = round(chain("TMS"))
    expect round(chain("TMS")) == [ambiguous, "mid", ambiguous]
    expect waiting_list() == ["S {ambiguous_json}", "T {ambiguous_json}"]
  })
}

test "a waiting spare that's given the faulty one's cable is placed once the other end is heard" {
  with_spare_at_the_end(() => {
    expect round(chain("SMF")) == [settling, "mid", "far"]
    expect told(on_b("S", ["M"])) == "near"
    expect sent_to(on_b("S", ["M"])) == `{"gain":0}`
  })
}

test "the order of a spare's neighbors, and repeats, are no change" {
  with_chain(() => {
    on_b("N", ["M"]).fail_now()
    expect told(on_b("S", ["M", "Z"])) == settling
    expect told(on_b("F", ["M"])) == "far"
    expect told(on_b("S", if each(true, false) { ["Z", "M"] } else { ["M", "Z", "M"] })) == "near"
  })
}
