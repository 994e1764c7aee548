import server/scenarios { kill, start }
import ./calls { accept_review, in_review, put_oak, review_id, sent_to, shown_setting, technician }
import ./campus { basic, intend, mic, oak, one_microphone, usual, usual_losses, with_microphone }

with scenarios

test "a step that's further off than the tolerance is a loss, and is sent all the same" {
  with_microphone(() => {
    told = mic("A").check_in().body
    expect sent_to(mic("A")) == `{"gain":2}` and in_review() == usual_losses

    intend(usual, `{"gain": 3}`)
    expect shown_setting(0) == `{"setting":"gain","intended":3.000,"outcome":"rounded","value":2}`
    expect mic("A").check_in().body == told and in_review() == usual_losses

    intend(usual, `{"gain": 2.999}`)
    expect shown_setting(0)
      == `{"setting":"gain","intended":3.000,"outcome":"too_coarse","value":2}`
    expect in_review() == ["gain too_coarse", "pattern missing_option", "low_cut wrong_type"]
    expect mic("A").check_in().body == told
  })
}

test "a number outside the range carries over if the nearer end is within its tolerance" {
  with_microphone(() => {
    intend(`{"gain": 21}`, `{"gain": 1}`)
    expect shown_setting(0) == `{"setting":"gain","intended":21.000,"outcome":"rounded","value":4}`
    expect in_review().is_empty()

    intend(`{"gain": 21}`, `{"gain": 0.999}`)
    expect shown_setting(0)
      == `{"setting":"gain","intended":21.000,"outcome":"out_of_range","value":4}`
    expect in_review() == ["gain out_of_range"]
  })
}

test "a step isn't rounded to three places before it's compared" {
  with_microphone(() => {
    thirds = basic.replace(`"min": -20, "max": 20`, `"min": 0, "max": 1`).replace("4", "3")
    expect technician().put("/models/basic", thirds).status() == 200
    intend(`{"gain": 0.333}`, `{"gain": 0.001}`)
    expect shown_setting(0) == `{"setting":"gain","intended":0.333,"outcome":"rounded","value":1}`
    intend(`{"gain": 0.333}`, `{"gain": 0}`)
    expect shown_setting(0)
      == `{"setting":"gain","intended":0.333,"outcome":"too_coarse","value":1}`
  })
}

test "a step that's too coarse is up for review until it's accepted for that device" {
  with_microphone(() => {
    expect accept_review("mic", review_id()).status() == 204
    intend(usual, `{"gain": 1}`)
    expect in_review().has("gain too_coarse")
    expect accept_review("mic", review_id()).status() == 204 and in_review().is_empty()

    mic("A").fail_now()
    expect mic("B").outcome() == "mic" and in_review().has("gain too_coarse")
  })
}

test "tolerances are saved and shown with their plan" {
  with_microphone(() => {
    intend(usual, `{"low_cut": 1000000, "gain": 1.5}`)
    kill()
    start([])
    saved = technician().get("/rooms/oak")
    expect saved.json_at("positions.mic.tolerances") == `{"low_cut":1000000.000,"gain":1.500}`
    expect put_oak(saved.body).body == saved.body
    expect not put_oak(oak).contains("tolerances")
  })
}

test "a tolerance is a number from 0 to a million, for a setting that's intended as a number" {
  with_microphone(() => {
    plan = technician().get("/rooms/oak").body
    for tolerances in [
      `{"gain": -1}`,
      `{"gain": 0.0001}`,
      `{"gain": 1000000.001}`,
      `{"gain": "1"}`,
      `{"gain": null}`,
      `{"pattern": 1}`,
      `{"echo": 1}`,
      `{"gain": 1, "echo": 1}`,
      "null",
    ] {
      expect put_oak(one_microphone(usual.replace("80", "90"), tolerances)).status() == 400
      expect technician().get("/rooms/oak").body == plan
    }

    expect put_oak(one_microphone(usual, `{"echo": 1}`)).text_at("field")
      == "positions.mic.tolerances.echo"
  })
}
