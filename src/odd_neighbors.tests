// Check-ins whose neighbors have names that couldn't be serials.
import json
import server/scenarios { Reply }
import ./calls { fleet, is_reachable, round, technician }
import ./campus { mic, with_chain }

with scenarios

// M checks in with this JSON as its neighbors.
fn report(neighbors: Str) -> Reply {
  body = `{"model": "basic", "wall_port": "b", "neighbors": NEIGHBORS}`
  fleet().post("/devices/M/check-in", body.replace("NEIGHBORS", neighbors))
}

fn shown() -> Text { technician().get("/devices/M").json_at("report.neighbors") }

test "an occupant whose neighbor has an odd serial keeps its position" {
  with_chain(() => {
    devices = [
      mic("N", "b", ["M"]),
      mic("M", "b", ["N", "AB/123", "", "F"]),
      mic("F", "b", ["M"]),
      mic("X", "s"),
    ]

    for _ in 0..=9 {
      expect round(devices) == ["near", "mid", "far", "occupied: near mid far"]
    }

    expect shown() == `["N","F"]`
  })
}

test "a neighbor that's left out is no change of neighbors" {
  with_chain(() => {
    mic("N", "b", ["M"]).fail_now()
    expect mic("S", "b", ["M", "Z"]).outcome() == "settling: near far"
    expect mic("F", "b", ["M"]).outcome() == "far"
    expect mic("S", "b", ["Z", "AB/123", "M"]).outcome() == "near"
  })
}

test "neighbors are refused if one isn't text, or more than 64 are sent" {
  with_chain(() => {
    for neighbors in [`[7]`, `["N", null]`, `[["N"]]`, `[{}]`, `[true]`, `"N"`, "null"] {
      expect report(neighbors).status() == 400
    }

    name = each("a", "a/b")
    expect report(json.encode(List.filled(65, "{name}"))).status() == 400
    expect shown() == `["N","F"]`
    expect report(json.encode(List.filled(64, "{name}"))).status() == 200
  })
}

// M is answered as it was, and is shown with just those of these that a device could be called.
fn expect_harmless(neighbors: [Text]) {
  with_chain(() => {
    before = report(`["N", "F"]`).body
    expect report(json.encode(neighbors)).body == before
    kept = json.decode<List<Text>>(shown())
    expect kept == neighbors.filter(it => is_reachable(it))
  })
}

type Texts = List<Text> where it.size <= 64

test "whatever its neighbors are called, an occupant is answered as before" (neighbors: Texts) {
  expect_harmless(neighbors)
}

const pieces: List<Text> = [
  "",
  "a",
  ".",
  "..",
  "/",
  ";",
  `\`,
  " ",
  "\n",
  "\0",
  "é",
  "\u{fffd}",
  "x".repeat(63),
]

test "a neighbor named by any two pieces is kept exactly if it could be a serial" {
  first = pieces[each(0..pieces.size)]
  expect_harmless(pieces.map(second => first + second))
}

// JavaScript writes one of these if it cuts a name inside an emoji.
test "a neighbor with half of a surrogate pair is left out" {
  with_chain(() => {
    expect report(`["N", "a\ud83d", "\ude00", "\ud83d\ude00"]`).status() == 200
    expect shown() == `["N","😀"]`
  })
}

test "a serial is kept however its JSON is spaced or escaped" {
  with_chain(() => {
    expect report(`[ "\u004e" , "\\ud83d" , "a\/b" ]`).status() == 200
    expect shown() == `["N","\\ud83d"]`
  })
}
