import json
import server/scenarios { Reply }
import ./calls { assign, error_of, is_reachable, put_oak, save_oak, technician, unit, with_server }
import ./campus { oak, two_cameras, with_campus, with_loss_on_the_left, with_two_cameras }

with scenarios

test "a plan reads back as it was saved, and rooms are listed a page at a time" {
  with_server(() => {
    expect put_oak(oak).status() == 201
    expect technician().put("/rooms/elm", oak.replace("oak", "elm")).status() == 201
    saved = technician().get("/rooms/oak")
    expect saved.json_at("positions.front.settings") == `{"zoom":2.370,"white_balance":"daylight"}`
    save_oak(saved.body)

    first = technician().get("/rooms?limit=1")
    expect first.json_at("items") == `["elm"]`
    expect technician().get("/rooms?from={first.text_at("next")}").body == `{"items":["oak"]}`
  })
}

test "a wall port is in only one room" {
  with_server(() => {
    _ = put_oak(oak)
    elm = oak.replace("oak", "elm").replace(each("elm/1", "elm/4"), "oak/4")
    expect technician().put("/rooms/elm", elm).text_at("error") == "port_taken"
  })
}

test "a position is only linked to the plan's other positions" {
  with_server(() => {
    reply = put_oak(oak.replace(`["front"]`, each(`["door"]`, `["back"]`)))
    expect reply.status() == 400 and reply.text_at("field") == "positions.door"
  })
}

test "a plan is refused for its names, then its links, then its tolerances, then its ports" {
  with_loss_on_the_left(() => {
    (link, tolerance) = (`, "neighbors": ["nobody"]`, `, "tolerances": {"gain": 1}`)
    plan = `{"positions": {"NAME": {"kind": "microphone", "wall_port": "l" REST}}}`
    for (name, rest, refusal) in [
      ("..;", "{link}{tolerance}", "400 bad_name"),
      ("x", "{link}{tolerance}", "400 bad_link"),
      ("x", "{tolerance}", "400 bad_tolerance"),
      ("x", "", "409 port_taken"),
    ] {
      reply = technician().put("/rooms/elm", plan.replace("NAME", name).replace("REST", rest))
      expect error_of(reply) == refusal
    }

    expect technician().get("/rooms/elm").status() == 404
  })
}

fn rename_rear(name: Str) -> Reply { put_oak(two_cameras().replace(`"rear"`, json.quote(name))) }

test "a position's name is refused if it can't be used in a path" {
  with_two_cameras(() => {
    name = each("..;", ".;", "..;x", `a\..\b`, "\u{fffd}")
    plan = technician().get("/rooms/oak").body
    reply = rename_rear(name)
    expect reply.status() == 400 and reply.text_at("field") == "positions.{name}"
    expect reply.text_at("error") == "bad_name"
    expect reply.text_at("message").contains("can't be used in a path")
    expect technician().get("/rooms/oak").body == plan
    expect technician().get("/devices/B").text_at("position") == "rear"
  })
}

test "a position with another odd name is saved, and reached by its path" {
  with_two_cameras(() => {
    name = each("a;b", `a\b`, "...", "%2e%2e", "..?", "a\u{fffd}")
    expect rename_rear(name).status() == 200
    expect assign(name.percent_encode(), "B").text_at("position") == name
  })
}

const pieces = [".", "..", ";", `\`, "a", "/", "?", "#", "%", "%2e", "%5C", ". .", "é"]

type Piece = Int where 0 <= it <= 12
type Spelling = List<Piece> where 1 <= it.size <= 6
type Spellings = List<Spelling> where it.size <= 16

fn expect_saved_if_usable(name: Str) {
  if is_reachable(name) {
    expect rename_rear(name).status() == 200

    // If the name is B, that check-in has taken it to the bench.
    _ = unit("B", "fine", "o/2").check_in()
    expect assign(name.percent_encode(), "B").text_at("position") == name
  } else {
    expect rename_rear(name).status() == 400
  }
}

test "a position is saved exactly if it can be reached by its path" (spellings: Spellings) {
  with_two_cameras(() => {
    for spelling in spellings {
      expect_saved_if_usable(spelling.map(at => pieces[at]).join(""))
    }
  })
}

test "a position named by any two pieces is saved exactly if it can be reached" {
  with_two_cameras(() => {
    for first in pieces {
      for second in pieces { expect_saved_if_usable("{first}{second}") }
    }
  })
}

type Texts = List<Text> where it.size <= 16

test "a position named by any text is saved exactly if it can be reached" (texts: Texts) {
  with_two_cameras(() => {
    for text in texts {
      if text != "front" { expect_saved_if_usable(text) }  // The plan has one of those already.
    }
  })
}

// These are where decoders and routers have their special cases: ASCII and Latin-1, the spaces and
// marks, the edges of the surrogates, and the ends of the first and last planes.
test "a position named by any one awkward character is saved exactly if it can be reached" {
  (first, last) = each(
    (0, 0xff),
    (0x2000, 0x202f),
    (0xd7ff, 0xe000),
    (0xfeff, 0xfeff),
    (0xfff0, 0x10000),
    (0x10fffd, 0x10ffff),
  )
  with_two_cameras(() => {
    for code in first..=last {
      if Char.of(u32(code)) is some(character) { expect_saved_if_usable("{character}") }
    }
  })
}

test "a new plan releases just the occupants that no longer suit their positions" {
  with_campus(() => {
    (camera, panel) = (unit("c1", "fine", "oak/1"), unit("p1", "panel", "oak/2"))
    expect camera.outcome() == "front" and panel.outcome() == "door"

    (was, now, outcome) = each(
      ("front", "back", "back"),
      ("camera", "microphone", "no_position"),
      ("oak/1", "oak/9", "unknown_port"),
    )

    save_oak(oak.replace(was, now))
    expect unit("p2", "panel", "oak/2").outcome() == "occupied: door"
    expect panel.check_in().json_at("configuration.pair_with") == "[]"
    expect camera.outcome() == outcome
  })
}

test "a removed room's devices wait" {
  with_campus(() => {
    expect unit("c1", "fine", "oak/1").outcome() == "front"
    expect technician().delete("/rooms/oak").status() == 204
    expect technician().delete("/rooms/oak").status() == 404
    expect unit("c1", "fine", "oak/1").outcome() == "unknown_port"
  })
}
