// These break each rule in `State.rules` on purpose. The routes never do, so nothing else would
// notice if a rule were weakened.

fn is_allowed(role: Int, now: Moment, before: State, make_edit: fn(edit State)) -> Bool {
  var after = copy before, tx = saved_state.fake_tx("someone", now, role)
  make_edit(edit after)
  saved_state.run_rules(before, after, edit tx)
  tx.broken_rule is none
}

test "only a technician changes a plan or a model" {
  (role, now) = (each(0, 1), Moment.epoch())
  (plan, model) = (Plan { positions: Map() }, Model { kind: :panel, controls: Map() })
  expect is_allowed(role, now, State {}, state => state.rooms.put("oak", plan)) == (role == 1)
  expect is_allowed(role, now, State {}, state => state.models.put("tap", model)) == (role == 1)
}

test "a healthy occupant is never displaced automatically" {
  (start, report) = (Moment.epoch(), device.Report { model: "fine", wall_port: "oak/1" })
  var before = State {}
  before.devices.put("old", device.after_check_in(none, report, start))
  before.seats.put(("oak", "front"), Seat { serial: "old", replaced: none, placed_at: start })

  (role, elapsed, is_replaced) = (each(0, 1), each(119s, 120s), each(true, false))
  allowed = is_allowed(role, start + elapsed, before, state => {
    state.seats.remove(("oak", "front"))
    if is_replaced {
      state.seats.put(("oak", "front"), Seat { serial: "new", replaced: "old", placed_at: start })
    }
  })

  expect allowed == (role == 1 or elapsed == 120s)
}
