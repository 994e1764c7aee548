import server/scenarios
import ./campus { oak, technician, with_server }

with scenarios

test "a plan reads back as it was saved, and rooms are listed a page at a time" {
  with_server(() => {
    expect technician().put("/rooms/oak", oak).status() == 201
    expect technician().put("/rooms/elm", oak.replace("oak", "elm")).status() == 201
    saved = technician().get("/rooms/oak")
    expect saved.json_at("positions.front.settings") == `{"zoom":2.370,"white_balance":"daylight"}`
    expect technician().put("/rooms/oak", saved.body).status() == 200

    first = technician().get("/rooms?limit=1")
    expect first.json_at("items") == `["elm"]`
    expect technician().get("/rooms?from={first.text_at("next")}").body == `{"items":["oak"]}`
  })
}

test "a wall port is in only one room" {
  with_server(() => {
    _ = technician().put("/rooms/oak", oak)
    elm = oak.replace("oak", "elm").replace(each("elm/1", "elm/4"), "oak/4")
    expect technician().put("/rooms/elm", elm).text_at("error") == "port_taken"
  })
}

test "a position is only linked to the plan's other positions" {
  with_server(() => {
    reply = technician().put("/rooms/oak", oak.replace(`["front"]`, each(`["door"]`, `["back"]`)))
    expect reply.status() == 400 and reply.text_at("field") == "positions.door"
  })
}
