import server/scenarios { kill, start }
import ./calls {
  accept_review, in_review, review_id, save_stand_ins, sent_to, shown_setting, technician,
}
import ./campus {
  basic, for_low_cut, for_pattern, intend, mic, usual, usual_losses, with_microphone,
}

with scenarios

test "stand-ins reach every occupant of their model, present or future, and no other" {
  with_microphone(() => {
    (revision, plan) =
      (mic("A").check_in().text_at("revision"), technician().get("/rooms/oak").body)
    save_stand_ins([for_pattern, for_low_cut])
    (told, settings) = (mic("A").check_in(), `{"gain":2,"pattern":"SC","low_cut":"ON"}`)
    expect told.json_at("configuration.settings") == settings
      and told.text_at("revision") != revision
    kill()
    start([])
    expect mic("A").check_in().body == told.body and in_review().is_empty()
    expect shown_setting(1)
      == `{"setting":"pattern","intended":"cardioid","outcome":"stand_in","use":"supercardioid","value":"SC"}`

    mic("A").fail_now()
    expect sent_to(mic("B")) == settings and in_review().is_empty()
    mic("B").fail_now()
    expect sent_to(mic("C", model: "studio")) == `{"gain":33,"pattern":"C","low_cut":80}`
    expect technician().get("/rooms/oak").body == plan
  })
}

test "a stand-in only applies to a loss with no tolerance, and a value's own item comes first" {
  with_microphone(() => {
    var items = [
      `{"setting": "low_cut", "use": "off"}`,
      for_low_cut,
      `{"setting": "pattern"}`,
      `{"setting": "gain", "use": -5}`,
    ]

    if each(false, true) { items.reverse() }
    save_stand_ins(items)
    expect sent_to(mic("A")) == `{"gain":2,"low_cut":"ON"}` and in_review().is_empty()
    expect shown_setting(1) == `{"setting":"pattern","intended":"cardioid","outcome":"waived"}`

    settings = `{"gain": 25, "pattern": "cardioid", "low_cut": 100}`
    intend(settings)
    expect sent_to(mic("A")) == `{"gain":1,"low_cut":"OFF"}` and in_review().is_empty()

    intend(settings, `{"gain": 2, "low_cut": 10}`)
    expect sent_to(mic("A")) == `{"gain":4}`
    expect in_review() == ["gain out_of_range", "low_cut wrong_type"]
  })
}

test "a waived number still gets the nearer end of the range" {
  with_microphone(() => {
    intend(`{"gain": 25}`)
    told = mic("A").check_in().body
    save_stand_ins([`{"setting": "gain", "use": 0}`, `{"setting": "gain", "intended": 25}`])
    expect shown_setting(0) == `{"setting":"gain","intended":25.000,"outcome":"waived","value":4}`
    expect mic("A").check_in().body == told and in_review().is_empty()
  })
}

test "a stand-in is kept but not used once its model offers what's intended" {
  with_microphone(() => {
    save_stand_ins([for_pattern])
    better = basic.replace(`"omni"`, `"cardioid": "CA", "omni"`)
    expect technician().put("/models/basic", better).status() == 200
    expect technician().get("/models/basic/stand-ins").json_at("items") == "[{for_pattern}]"
    expect sent_to(mic("A")) == `{"gain":2,"pattern":"CA"}`
    expect shown_setting(1)
      == `{"setting":"pattern","intended":"cardioid","outcome":"exact","value":"CA"}`
  })
}

test "saving or removing a stand-in for an accepted loss doesn't reopen its review" {
  with_microphone(() => {
    expect accept_review("mic", review_id()).status() == 204
    save_stand_ins([for_pattern])
    expect in_review().is_empty()
    save_stand_ins([])
    expect in_review().is_empty()
    intend(`{"gain": 3, "pattern": "cardioid"}`)
    expect in_review().is_empty()
    intend(usual.replace("80", "90"))
    expect in_review() == usual_losses
  })
}

test "a stand-in changes a review's id, and its loss is unaccepted when it comes back" {
  with_microphone(() => {
    id = review_id()
    save_stand_ins([for_pattern])
    reply = accept_review("mic", id)
    expect reply.status() == 409 and reply.text_at("error") == "stale_review"
    expect in_review() == ["low_cut wrong_type"]
    expect accept_review("mic", review_id()).status() == 204 and in_review().is_empty()
    save_stand_ins([])
    expect in_review() == usual_losses and review_id() == id
  })
}
