// Acceptances and plans that older builds saved. Before there were stand-ins, an acceptance had
// only a review's id.
import json
import server/saved_state
import server/scenarios { kill, start }
import server/verbs { Verbs }
import ./calls {
  error_of, in_review, put_stand_ins, save_stand_ins, sent_to, technician, token_settings,
}
import ./campus {
  basic, for_low_cut, for_pattern, install_microphone, intend, mic, oak, usual, usual_losses,
}
import ./catalog
import ./main
import ./plan { Plan }

with scenarios

// The older build gave these for A and its usual losses. Before that, ids followed the plan's
// order.
const older_revision: Str = "d39bf63f0ad974cc2eba0bb8"
const older_ids = ["96ecfa0ca589ead9997618cc", "a210d4e454902ee82447014b"]

fn older_seat() -> SeatV1 {
  SeatV1 { serial: "A", replaced: none, placed_at: Moment.epoch() }
}

fn save_seat(caller: Technician, seat: SeatV1) {
  database.change(caller, (saved, _) => saved.seats.put(("oak", "mic"), seat.upgraded()))
}

fn accept_by_id(caller: Technician, id: Str) {
  save_seat(caller, SeatV1 { ..older_seat(), accepted: id })
}

// The build that brought stand-ins also saved the losses, and nothing about whose they were.
fn accept_with_losses(caller: Technician, id: Str) {
  lost: List<Translation> = [
    Translation {
      setting: "pattern",
      intended: :option("cardioid"),
      outcome: :missing_option,
      value: none,
    },
    Translation { setting: "low_cut", intended: :amount(80), outcome: :wrong_type, value: none },
  ]

  save_seat(caller, SeatV1 { ..older_seat(), accepted: id, accepted_losses: Frozen.of(lost) })
}

fn save_any_plan(caller: Technician, plan: Plan) {
  database.change(caller, (saved, _) => saved.rooms.put("elm", plan))
}

// All that it does is save an acceptance or a plan as the older builds did.
fn older_build() {
  tokens = access.tokens_from_env()
  with saved_state.Store = database.open() {
    http.serve(
      "127.0.0.1",
      scenarios.port,
      http.Config { staff_role: access.technician_role },
      request => access.sign_in(tokens, request),
      http.coded_errors,
      router => {
        router.write("POST /accept/:id", accept_by_id)
        router.write("POST /losses/:id", accept_with_losses)
        router.write("PUT /elm", save_any_plan)
      },
      store: database.upkeep(),
    )
  }
}

fn either_build() -> u8 {
  if Env.get("BUILD") != "older" { return main.main() }
  older_build() catch _ { return 1 }
  0
}

fn with_older_acceptance(has_losses: Bool = false, scene: fn()) {
  scenarios.run(either_build, settings: token_settings, () => {
    install_microphone()
    kill()
    start(["BUILD=older"])
    route = if has_losses { "losses" } else { "accept" }
    expect technician().post("/{route}/{older_ids[each(0, 1)]}", "").status() == 204
    kill()
    start(["BUILD=this"])
    expect in_review().is_empty() and mic("A").check_in().text_at("revision") == older_revision
    scene()
  })
}

test "an older seat keeps all that it had, and an inherited acceptance stays its predecessor's" {
  (placed_at, losses) = (Moment.from_seconds(7), Frozen.of(List<Translation>()))
  saved = SeatV1 {
    serial: "C",
    replaced: "B",
    placed_at,
    placed_by: "tess",
    accepted_losses: losses,
    accepted_for: "A",
    is_confirmed: true,
  }

  expect saved.upgraded() == Seat {
    serial: "C",
    replaced: "B",
    placed_at,
    placed_by: "tess",
    accepted: :in_full(Acceptance { serial: "A", losses }),
    is_confirmed: true,
  }

  expect SeatV1 { ..saved, accepted: "an id", accepted_for: none }.upgraded().accepted
    == :in_full(Acceptance { serial: "C", losses })
  expect older_seat().upgraded().accepted is none
}

test "an acceptance that was saved when ids followed the plan's order still counts" {
  settings = json.decode<translation.Intents>(`{"b": 2, "a": 1}`)
  planned = Position { kind: :camera, wall_port: "oak/1", settings }
  lost = translation.losses(planned, catalog.Model { kind: :camera, controls: Map() }, [])

  review = Review { id: id_of("c1", lost), room: "oak", position: "front", serial: "c1", lost }
  var seat = Seat { serial: "c1", replaced: none, placed_at: Moment.epoch() }
  expect not review.is_accepted(State {}, seat)
  seat.accepted = :by_id("700016c80563290645923e7a")
  expect review.is_accepted(State {}, seat)
}

test "saving stand-ins doesn't reopen an older acceptance" {
  with_older_acceptance(() => {
    save_stand_ins([for_pattern])
    expect in_review().is_empty()
    save_stand_ins([for_low_cut])
    expect in_review().is_empty()
    save_stand_ins([])
    expect in_review().is_empty()
    intend(`{"gain": 3, "pattern": "cardioid"}`)
    expect in_review().is_empty()
    intend(usual.replace("80", "90"))
    expect in_review() == usual_losses
  })
}

test "an older acceptance counts again when its losses come back, whatever was saved meanwhile" {
  with_older_acceptance(() => {
    intend(usual.replace("80", "90"))
    save_stand_ins([for_pattern])
    expect in_review() == ["low_cut wrong_type"]
    intend(usual)
    expect in_review().is_empty()
  })
}

test "a second stand-in doesn't reopen an older acceptance, once the first has covered a new loss" {
  with_older_acceptance(() => {
    // While the plan differs, nothing can tell which losses the id stands for.
    if each(false, true) { intend(usual.replace("80", "90")) }
    save_stand_ins([`{"setting": "gain"}`])
    intend(usual)
    expect technician().put("/models/basic", basic.replace("gain", "level")).status() == 200
    expect in_review().is_empty()
    save_stand_ins([`{"setting": "gain"}`, for_pattern])
    expect in_review().is_empty()
    save_stand_ins([for_pattern])
    expect in_review() == ["gain missing_control", "low_cut wrong_type"]
  })
}

test "an older acceptance doesn't cover a step that a new tolerance makes too coarse" {
  with_older_acceptance(() => {
    intend(usual, `{"gain": 1}`)
    expect in_review().size == 3
    save_stand_ins([for_pattern])
    expect in_review() == ["gain too_coarse", "low_cut wrong_type"]
    intend(usual, `{"gain": 3}`)
    expect in_review().is_empty()
  })
}

test "whatever fails while stand-ins are saved, an older acceptance is kept" {
  with_older_acceptance(() => {
    reply = simulate(() => put_stand_ins([for_pattern]))
    if reply.end is :status(200) { expect sent_to(mic("A")).contains("SC") }
    expect in_review().is_empty()
  })
}

test "an older acceptance passes on to the same model once its losses are saved" {
  (has_losses, is_completed) = (each(true, false), each(true, false))
  with_older_acceptance(has_losses, () => {
    if is_completed { save_stand_ins([]) }
    mic("A").fail_now()
    expect mic("B").outcome() == "mic"
    expect in_review() == if has_losses or is_completed { [] } else { usual_losses }
  })
}

test "even a list of stand-ins that's refused lets an older acceptance pass on" {
  is_sent = each(true, false)
  with_older_acceptance(() => {
    if is_sent {
      expect error_of(put_stand_ins([`{"setting": "gain", "use": 99}`])) == "400 bad_stand_in"
    }

    mic("A").fail_now()
    expect mic("B").outcome() == "mic"
    expect in_review() == if is_sent { [] } else { usual_losses }
  })
}

test "a saved position that can't be reached works for devices, until its plan is saved again" {
  name = each("..;", "\u{fffd}")
  plan = `{"positions": {"NAME": {"kind": "microphone", "wall_port": "elm/1"}}}`
  scenarios.run(either_build, settings: token_settings, () => {
    install_microphone()
    kill()
    start(["BUILD=older"])
    expect technician().put("/elm", plan.replace("NAME", name)).status() == 204
    kill()
    start(["BUILD=this"])

    device = mic("B", "elm/1")
    expect device.outcome() == name
    expect technician().put("/rooms/elm", plan.replace("NAME", name)).text_at("error") == "bad_name"
    expect technician().put("/rooms/elm", plan).status() == 200 and device.outcome() == "NAME"
  })
}
