// Runs generated swaps, edits and acceptances on the whole server, and after each compares what
// devices and technicians are told with a plain model, which shares no code with the server.
import json
import server/scenarios { power_loss, start }
import ./calls {
  Unit, accept_review, assign, open_reviews, review_id, technician, unit, with_server,
}

with scenarios

// Each room has two paired cameras, each on its own wall port, so a spare's position is plain.
const places = [("elm", "left"), ("elm", "right"), ("oak", "left"), ("oak", "right")]

type At = Int where 0 <= it <= 3
type Zoom = Int where 0 <= it <= 9
type Steps = Int where 1 <= it <= 12
type Tenths = Int where 0 <= it <= 20
type Make = wide | narrow
type Light = day | night

// A wide camera zooms from 0 to 8 and has both lights. A narrow one stops at 4, and lacks the
// night.
fn Make.top(self) -> Int {
  if self is :wide { 8 } else { 4 }
}

// A stand-in has what's intended, and what to use. Both makes offer each of those uses.
type ShortZoom = Int where 0 <= it <= 4
type StandIn = for_zoom(Zoom?, ShortZoom?) | for_light(intended: Light?, uses_day: Bool)

fn StandIn.covers_the_same(self, other: StandIn) -> Bool {
  match (self, other) {
    (:for_zoom(one, _), :for_zoom(another, _)) => one == another
    (:for_light(one, _), :for_light(another, _)) => one == another
    else => false
  }
}

fn StandIn.item(self) -> Text {
  match self {
    :for_zoom(intended, use) =>
      json.object().put("setting", "zoom").put("intended", intended).put("use", use).finish()
    :for_light(intended, uses_day) => {
      var members: List<Text> = [`"setting":"light"`]
      if intended is some(light) { members.push("\"intended\":\"{light}\"") }
      if uses_day { members.push(`"use":"day"`) }
      braced(members)
    }
  }
}

type Action =
  | swap(At, Make)
  | place(At, Make)
  | move_across(At)
  | unplug(At)
  | intend(At, Zoom, Light)
  | tolerate(At, Tenths?)
  | add_stand_in(Make, StandIn)
  | clear_stand_ins(Make)
  | reorder
  | recalibrate(Make, Steps)
  | accept(At)
  | power_cut

type Actions = List<Action> where it.size <= 12

data Camera { serial: Text, make: Make, told: Text = "", revision: Text = "" }

data Accepted { serial: Text, lost: List<Text> }

data Spot {
  zoom: Int,
  light: Light,
  tolerance: Tenths? = none,
  camera: Camera? = none,
  accepted: Accepted? = none,
}

fn Spot.take_over(edit self, camera: Camera) {
  if @camera?.make != camera.make { @accepted = none }
  @camera = camera
}

fn Spot.empty(edit self) -> Camera? {
  @accepted = none
  @camera.take()
}

type PlainCampus {
  spots: List<Spot> = [
    Spot { zoom: 1, light: :day },
    Spot { zoom: 3, light: :night },
    Spot { zoom: 5, light: :night },
    Spot { zoom: 9, light: :day },
  ],
  steps: List<Int> = [12, 2],                 // by make
  stand_ins: List<List<StandIn>> = [[], []],  // by make
  is_reversed: Bool = false,
  cameras_made: Int = 0,
}

fn braced(members: [Text]) -> Text { "\{{members.join(",")}}" }

fn PlainCampus.in_order(self, members: [Text]) -> Text {
  braced(if @is_reversed { members.reversed() } else { copy members })
}

fn PlainCampus.save_models(self) {
  for make in Make.all {
    range = "\"min\":0,\"max\":{make.top()},\"device_min\":0,\"device_max\":{@steps[Int(make)]}"
    lights = if make is :wide {
      `{"day":"wide-day","night":"wide-night"}`
    } else {
      `{"day":"narrow-day"}`
    }

    model = `{"kind":"camera","controls":{"zoom":{"range":{RANGE}},"light":{"options":LIGHTS}}}`
      .replace("RANGE", range)
      .replace("LIGHTS", lights)
    expect technician().put("/models/{make}", model).status() < 300
  }
}

fn PlainCampus.save_plans(self) {
  for left in [0, 2] {
    positions = [left, left + 1].map(at => {
      spot = @spots[at]
      var settings = @in_order(["\"zoom\":{spot.zoom}", "\"light\":\"{spot.light}\""])
      if spot.tolerance is some(tenths) {
        settings.add(`,"tolerances":{"zoom":LIMIT}`.replace("LIMIT", "{tenths / 10}.{tenths % 10}"))
      }

      position = `{"kind":"camera","wall_port":"PORT","pairs_with":LINKS,"settings":SETTINGS}`
        .replace("PORT", "{at}")
        .replace("LINKS", if at == left { `["right"]` } else { "[]" })
        .replace("SETTINGS", settings)
      "\"{places[at].1}\":{position}"
    })

    plan = braced(["\"positions\":{@in_order(positions)}"])
    expect technician().put("/rooms/{places[left].0}", plan).status() < 300
  }
}

fn PlainCampus.save_stand_ins(self, make: Make) {
  items = @stand_ins[Int(make)].map(it => it.item()).join(",")
  expect technician().put("/models/{make}/stand-ins", braced(["\"items\":[{items}]"])).status()
    == 200
}

fn Camera.unit(self, at: Int) -> Unit { unit(@serial, @make.name, "{at}") }

fn PlainCampus.apply(edit self, action: Action) {
  match action {
    :swap(at, make) => {
      if @spots[at].camera is some(broken) { broken.unit(at).fail_now() }
      @cameras_made += 1
      spare = Camera { serial: "c{@cameras_made}", make }
      expect spare.unit(at).outcome() == places[at].1
      @spots[at].take_over(spare)
    }
    :place(at, make) => {
      @cameras_made += 1
      spare = Camera { serial: "c{@cameras_made}", make }
      expect spare.unit(at).check_in().status() == 200
      replaces = @spots[at].camera?.serial
      expect assign(places[at].1, spare.serial, replaces, room: places[at].0).status() == 200
      @spots[at].take_over(spare)
    }
    :move_across(from) => if @spots[from].empty() is some(moved) {
      at = from ^ 1
      if @spots[at].camera is some(broken) { broken.unit(at).fail_now() }
      expect moved.unit(at).outcome() == places[at].1
      @spots[at].take_over(moved)
    }
    :unplug(at) => if @spots[at].empty() is some(gone) {
      expect technician().delete("/devices/{gone.serial}").status() == 204
    }
    :intend(at, zoom, light) => {
      @spots[at].zoom = zoom
      @spots[at].light = light
      @save_plans()
    }
    :tolerate(at, tenths) => {
      @spots[at].tolerance = tenths
      @save_plans()
    }
    :add_stand_in(make, added) => {
      @stand_ins[Int(make)].retain(it => not it.covers_the_same(added))
      @stand_ins[Int(make)].push(added)
      @save_stand_ins(make)
    }
    :clear_stand_ins(make) => {
      @stand_ins[Int(make)].clear()
      @save_stand_ins(make)
    }
    :reorder => {
      @is_reversed = not @is_reversed
      @save_plans()
    }
    :recalibrate(make, steps) => {
      @steps[Int(make)] = steps
      @save_models()
    }
    :accept(at) => if @in_review().find(at) is some(item) {
      expect accept_review(places[at].1, review_id(item), room: places[at].0).status() == 204
      camera = @spots[at].camera else panic("a review has a device")
      @spots[at].accepted = Accepted { serial: camera.serial, lost: @losses(at) }
    }
    :power_cut => {
      power_loss()
      start([])
    }
  }
}

// Tries every step, and takes the lowest of the nearest.
fn PlainCampus.zoom_code(self, zoom: Int, make: Make) -> Int {
  steps = @steps[Int(make)]
  var best = 0
  for code in 0..=steps {
    if (code * make.top() - zoom * steps).abs() < (best * make.top() - zoom * steps).abs() {
      best = code
    }
  }

  best
}

fn PlainCampus.zoom_carries_over(self, spot: Spot, make: Make) -> Bool {
  tenths = spot.tolerance else return spot.zoom <= make.top()
  steps = @steps[Int(make)]
  10 * (@zoom_code(spot.zoom, make) * make.top() - spot.zoom * steps).abs() <= tenths * steps
}

fn PlainCampus.zoom_stand_in(self, spot: Spot, make: Make) -> StandIn? {
  if @zoom_carries_over(spot, make) or spot.tolerance is not none { return none }
  var for_any: StandIn? = none
  for item in @stand_ins[Int(make)] {
    if item is :for_zoom(some(intended), _) and intended == spot.zoom { return item }
    if item is :for_zoom(none, _) { for_any = item }
  }

  for_any
}

// The only light that can be lost is the night, on a narrow camera.
fn PlainCampus.night_stand_in(self) -> StandIn? {
  var for_any: StandIn? = none
  for item in @stand_ins[Int(Make.narrow)] {
    if item is :for_light(some(:night), _) { return item }
    if item is :for_light(none, _) { for_any = item }
  }

  for_any
}

// Each is its JSON in a review, and they're sorted.
fn PlainCampus.losses(self, at: Int) -> List<Text> {
  spot = @spots[at]
  camera = spot.camera else return []
  var lost = List<Text>()
  if spot.light is :night and camera.make is :narrow and @night_stand_in() is none {
    lost.push(`{"setting":"light","intended":"night","outcome":"missing_option"}`)
  }

  if not @zoom_carries_over(spot, camera.make) and @zoom_stand_in(spot, camera.make) is none {
    lost.push(
      `{"setting":"zoom","intended":ZOOM.000,"outcome":"WHY","value":CODE}`
        .replace("ZOOM", "{spot.zoom}")
        .replace("WHY", if spot.zoom > camera.make.top() { "out_of_range" } else { "too_coarse" })
        .replace("CODE", "{@zoom_code(spot.zoom, camera.make)}")
    )
  }

  lost
}

fn PlainCampus.in_review(self) -> List<Int> {
  [0, 1, 2, 3].filter(at => {
    spot = @spots[at]
    camera = spot.camera else return false
    accepted = spot.accepted else return not @losses(at).is_empty()
    is_beyond_tolerance = spot.tolerance is not none and not @zoom_carries_over(spot, camera.make)
    @losses(at).any(loss => not accepted.lost.has(loss))
      or is_beyond_tolerance and accepted.serial != camera.serial
  })
}

fn PlainCampus.check_configuration(edit self, at: Int) {
  spot = @spots[at]
  camera = spot.camera else return
  zoom = if @zoom_stand_in(spot, camera.make) is some(:for_zoom(_, some(use))) {
    Int(use)
  } else {
    spot.zoom
  }

  var settings: List<Text> = ["\"zoom\":{@zoom_code(zoom, camera.make)}"]
  if spot.light is :day or camera.make is :wide {
    settings.push("\"light\":\"{camera.make}-{spot.light}\"")
  } else if @night_stand_in() is some(:for_light(_, true)) {
    settings.push(`"light":"narrow-day"`)
  }

  var companion = ""
  if @spots[at ^ 1].camera is some(other) {
    companion = json.object().put("position", places[at ^ 1].1).put("serial", other.serial).finish()
  }

  reply = camera.unit(at).check_in()
  expect reply.text_at("configuration.room") == places[at].0
  expect reply.text_at("configuration.position") == places[at].1
  expect reply.json_at("configuration.settings") == @in_order(settings)
  expect reply.json_at("configuration.pair_with") == "[{companion}]"

  // The revision changes exactly when there's something new to apply.
  (told, revision) = ("{at} {settings} {companion}", reply.text_at("revision"))
  expect (revision == camera.revision) == (told == camera.told)
  @spots[at].camera = Camera { ..camera, told, revision }
}

fn PlainCampus.check_reviews(self) {
  reviews = open_reviews()
  expect reviews.int_at("items.size") == @in_review().size
  for item, at in @in_review() {
    expect reviews.text_at("items.{item}.room") == places[at].0
    expect reviews.text_at("items.{item}.position") == places[at].1
    expect @spots[at].camera?.serial == reviews.text_at("items.{item}.serial")
    lost = List.filled_by(reviews.int_at("items.{item}.lost.size"), n => {
      reviews.json_at("items.{item}.lost.{n}")
    })

    expect lost.sorted() == @losses(at)
  }
}

fn PlainCampus.check(edit self) {
  for at in 0..4 { @check_configuration(at) }
  @check_reviews()
}

fn compare_with_model(actions: [Action]) {
  with_server(() => {
    var model = PlainCampus {}
    model.save_models()
    model.save_plans()
    for at in 0..4 {
      model.apply(:swap(at, if at is 1 | 2 { :narrow } else { :wide }))
    }

    model.check()
    for action in actions {
      model.apply(action)
      model.check()
    }
  })
}

test "configurations, revisions and reviews are as in a plain model" (actions: Actions) {
  set_time_limit(120s)
  compare_with_model(actions)
}

test "an acceptance lasts through everything but another model or a new loss of its own" {
  compare_with_model([
    :accept(2),
    :reorder,
    :power_cut,
    :swap(3, :narrow),
    :unplug(3),
    :recalibrate(:wide, 5),
    :intend(0, 9, :night),
    :intend(2, 6, :night),
    :accept(2),
    :swap(2, :narrow),
    :swap(2, :wide),
    :swap(2, :narrow),
  ])
}

test "tolerances, stand-ins and acceptances work together across rooms" {
  compare_with_model([
    :accept(2),
    :add_stand_in(:narrow, :for_zoom(none, 1)),
    :add_stand_in(:narrow, :for_light(:night, true)),
    :add_stand_in(:narrow, :for_light(none, false)),
    :add_stand_in(:wide, :for_zoom(9, none)),
    :tolerate(1, 9),
    :tolerate(2, 9),
    :tolerate(2, 10),
    :swap(3, :narrow),
    :power_cut,
    :clear_stand_ins(:narrow),
  ])
}

// Steps that are drawn at random seldom swap an accepted camera, so these begin with some.
test "inherited acceptances are as in a plain model" (actions: Actions) {
  set_time_limit(120s)
  first: List<Action> = [
    :swap(0, :narrow),
    :intend(0, 9, :night),
    :accept(0),
    :accept(1),
    :accept(2),
    :swap(0, :narrow),
    :place(2, :narrow),
  ]
  compare_with_model(first + actions)
}
