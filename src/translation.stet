// Translates a room's intended settings into what one model of device takes.
//
// Nothing here takes a device's value as input, so one translation can't build on another.
import json { Json }
import ./catalog { Amount, Code, Control, Model, Range }
import ./names { Name }
import ./plan { Position }
import ./stand_in { StandIns }

// What a room wants of one setting, in terms that no model owns.
pub type Intent = amount(Amount) | option(Name)
pub Intent is Json { tag = :untagged }

pub type Intents = Map<Name, Intent> where it.size <= 64, "must have at most 64 settings"

// How far from an intended amount a device's step may be, in the same unit.
pub type Tolerance = Decimal(3) where 0 <= it <= 1_000_000

// A value in a device's own terms.
pub type Value = code(Code) | word(Text)
pub Value is Json { tag = :untagged }

pub table Outcome | is_loss: Bool {
  exact           | false
  rounded         | false  // The value is the model's nearest step.
  too_coarse      | true   // So is this, but it's further off than the tolerance.
  out_of_range    | true   // The value is the nearer end of the model's range.
  missing_option  | true
  missing_control | true
  wrong_type      | true   // An amount is intended and the model has options, or the reverse.
  stand_in        | false  // It would be a loss, and the value is the translation of `use`.
  waived          | false  // It would be a loss, and has the value that it would have had.
}

pub data Translation is Json {
  setting: Name,
  intended: Intent,
  outcome: Outcome,
  use: Intent? = none,
  value: Value?,
}

// Returns a translation of each intended setting, in the same order.
pub fn translate_all(planned: Position, model: Model, stand_ins: StandIns) -> List<Translation> {
  // No setting is dropped, and none depends on another.
  claim result.size == planned.settings.size
  claim every at, entry in planned.settings.entry_list() {
    result[at]
      == translate_setting(entry.key, entry.value, planned.tolerance(entry.key), model, stand_ins)
  }

  planned.settings.entry_list().map(entry => {
    translate_setting(entry.key, entry.value, planned.tolerance(entry.key), model, stand_ins)
  })
}

// The settings that couldn't carry over, and that no stand-in applies to.
pub fn losses(planned: Position, model: Model, stand_ins: StandIns) -> List<Translation> {
  claim are_losses(result, planned, model, stand_ins)

  translate_all(planned, model, stand_ins).filter(it => it.outcome.is_loss)
}

// Whether these are all the intended settings that are lost on the model, and no others.
pub spec fn are_losses(
  listed: [Translation],
  planned: Position,
  model: Model,
  stand_ins: StandIns,
) -> Bool {
  (every entry in planned.settings.entry_list() {
    if is_lost(entry.key, entry.value, planned.tolerance(entry.key), model, stand_ins) {
      any lost in listed { lost.setting == entry.key and lost.intended == entry.value }
    }
  })
    and every lost in listed {
      planned.settings.get(lost.setting) == lost.intended
        and is_lost(lost.setting, lost.intended, planned.tolerance(lost.setting), model, stand_ins)
    }
}

// The settings to send to a device, which are those that have a value on its model.
pub fn values_to_send(planned: Position, model: Model, stand_ins: StandIns) -> Map<Name, Value> {
  claim is_translated(result, planned, model, stand_ins)

  var values = Map<Name, Value>()
  for setting, intent in planned.settings {
    invariant every name: Name {
      values.get(name)
        == if _rest.has(name) { none } else { value_of(name, planned, model, stand_ins) }
    }

    translated = translate_setting(setting, intent, planned.tolerance(setting), model, stand_ins)
    if translated.value is some(value) { values[setting] = value }
  }

  values
}

// Whether `values` has the translation of each intended setting that has one, and nothing else.
pub spec fn is_translated(
  values: Map<Name, Value>,
  planned: Position,
  model: Model,
  stand_ins: StandIns,
) -> Bool {
  every setting: Name {
    values.get(setting) == value_of(setting, planned, model, stand_ins)
  }
}

spec fn value_of(setting: Name, planned: Position, model: Model, stand_ins: StandIns) -> Value? {
  intent = try planned.settings.get(setting)
  translate_setting(setting, intent, planned.tolerance(setting), model, stand_ins).value
}

// Whether this setting is a number that's sent further from the intended one than its tolerance.
pub spec fn is_stray(planned: Position, model: Model, stand_ins: StandIns, setting: Name) -> Bool {
  values_to_send(planned, model, stand_ins).get(setting) is some(:code(code))
    and planned.settings.get(setting) is some(:amount(amount))
    and planned.tolerances?.get(setting) is some(:number(limit))
    and model.controls.get(setting) is some(:range(range))
    and distance(range, amount, code) > limit.units * (range.device_max - range.device_min)
}

// Such a number is always a loss.
pub proof fn no_stray_number_is_hidden(
  planned: Position,
  model: Model,
  stand_ins: StandIns,
  setting: Name,
) {
  claim if is_stray(planned, model, stand_ins, setting) {
    any lost in losses(planned, model, stand_ins) {
      lost.setting == setting and lost.value is not none
    }
  }

  if planned.settings.get(setting) is some(intent) {
    prove values_to_send(planned, model, stand_ins).get(setting)
      == value_of(setting, planned, model, stand_ins)
  }
}

// Whether the model has this as an option of the setting, or within its range.
pub fn is_offered(model: Model, setting: Name, intent: Intent) -> Bool {
  claim result == (model.controls.get(setting) is some(control) and offers(control, intent))

  not translate(intent, model.controls.get(setting), none).0.is_loss
}

fn translate_setting(
  setting: Name,
  intended: Intent,
  tolerance: Tolerance?,
  model: Model,
  stand_ins: StandIns,
) -> Translation {
  claim result.setting == setting and result.intended == intended
  claim result.outcome.is_loss == is_lost(setting, intended, tolerance, model, stand_ins)

  // Whatever the stand-ins say, a device is never sent a value that its model doesn't take.
  claim if result.value is some(sent) {
    model.controls.get(setting) is some(found) and takes(found, sent)
  }

  // A stand-in only changes a setting that would be a loss, and has no tolerance.
  spec plain = translate(intended, model.controls.get(setting), tolerance)
  claim if plain.0.is_loss
      and tolerance is none
      and stand_in.covering(stand_ins, setting, intended) is some(chosen) {
    result.use == chosen.use and match chosen.use {
      none => result.outcome is :waived and result.value == plain.1
      some(used) => result.outcome is :stand_in
        and result.value == translate(used, model.controls.get(setting), none).1
    }
  } else {
    (result.outcome, result.value) == plain and result.use is none
  }

  control = model.controls.get(setting)
  (outcome, value) = translate(intended, control, tolerance)
  own = Translation { setting, intended, outcome, value }
  if not outcome.is_loss or tolerance is not none { return own }
  item = stand_in.covering(stand_ins, setting, intended) else return own
  use = item.use else return Translation { ..own, outcome: :waived }
  Translation { ..own, outcome: :stand_in, use, value: translate(use, control, none).1 }
}

fn translate(intent: Intent, control: read Control?, tolerance: Tolerance?) -> (Outcome, Value?) {
  // A device is never sent a value that its model doesn't take.
  claim if result.1 is some(value) { control is some(found) and takes(found, value) }

  // A setting counts as carried over exactly when the model meets it, and then it's sent.
  claim result.0.is_loss != is_met(intent, control, tolerance)
  claim if not result.0.is_loss { result.1 is not none and result.0 is :exact | :rounded }

  // By itself, a lost setting gets no value but the end of a range.
  claim if result.0.is_loss and result.1 is not none {
    intent is :amount(_) and control is some(:range(_))
  }

  // What's sent is the model's word for the option, or its nearest code to the amount.
  claim if intent is :option(name) and control is some(:options(options)) and options.has(name) {
    result.1 is some(:word(word)) and word == options[name]
  }

  claim if intent is :amount(amount) and control is some(:range(range)) {
    result.1 is some(:code(code))
      and is_nearest(range, amount, code)
      and is_lower_of_a_tie(range, amount, code)
      and (result.0 is :exact) == (distance(range, amount, code) == 0)
      and if result.0.is_loss {
        if range.min <= amount <= range.max {
          result.0 is :too_coarse
        } else {
          result.0 is :out_of_range
        }
      }
  }

  match (intent, control else return (:missing_control, none)) {
    (:amount(amount), :range(range)) => {
      (outcome, code) = nearest_code(range, amount)
      limit = tolerance else return (outcome, :code(code))
      (with_tolerance(outcome, is_within(range, amount, code, limit)), :code(code))
    }
    (:option(name), :options(options)) => {
      word = options.get(name) else return (:missing_option, none)
      (:exact, :word(word))
    }
    (:amount(_), :options(_)) | (:option(_), :range(_)) => (:wrong_type, none)
  }
}

// An amount that's halfway between two codes gets the lower, which is the quieter for a volume.
fn nearest_code(range: Range, amount: Amount) -> (Outcome, Code) {
  claim range.device_min <= result.1 <= range.device_max
  claim is_nearest(range, amount, result.1) and is_lower_of_a_tie(range, amount, result.1)
  claim result.0.is_loss != (range.min <= amount <= range.max)
  claim (result.0 is :exact) == (distance(range, amount, result.1) == 0)

  if amount < range.min { return (:out_of_range, range.device_min) }
  if amount > range.max { return (:out_of_range, range.device_max) }

  span = range.max.units - range.min.units
  scaled = (amount.units - range.min.units) * (range.device_max - range.device_min)
  (below, rest) = (range.device_min + scaled / span, scaled % span)
  if rest == 0 { return (:exact, below) }
  (:rounded, if 2 * rest <= span { below } else { below + 1 })
}

table with_tolerance(outcome: Outcome, is_close_enough: Bool) -> Outcome {
  :out_of_range | true  => :rounded
  :rounded      | false => :too_coarse
  _             | _     => outcome
}

// A code may stand for an amount such as a third, so both sides are multiplied by the range's
// steps.
fn is_within(range: Range, amount: Amount, code: Code, tolerance: Tolerance) -> Bool {
  steps = range.device_max - range.device_min
  sent = (code - range.device_min) * (range.max.units - range.min.units)
  intended = (amount.units - range.min.units) * steps
  (sent - intended).abs() <= tolerance.units * steps
}

spec fn takes(control: Control, value: Value) -> Bool {
  match (control, value) {
    (:range(range), :code(code)) => range.device_min <= code <= range.device_max
    (:options(options), :word(word)) => any _, known in options { known == word }
    else => false
  }
}

spec fn is_lost(
  setting: Name,
  intent: Intent,
  tolerance: Tolerance?,
  model: Model,
  stand_ins: StandIns,
) -> Bool {
  not is_met(intent, model.controls.get(setting), tolerance)
    and (tolerance is not none or not stand_in.is_covered(stand_ins, setting, intent))
}

// A number with a tolerance needs a step that's so close. Anything else only has to be offered.
spec fn is_met(intent: Intent, control: read Control?, tolerance: Tolerance?) -> Bool {
  found = control else return false
  if intent is :amount(amount) and found is :range(range) and tolerance is some(limit) {
    steps = range.device_max - range.device_min
    return distance(range, amount, nearest_code(range, amount).1) <= limit.units * steps
  }

  offers(found, intent)
}

spec fn offers(control: Control, intent: Intent) -> Bool {
  match (control, intent) {
    (:range(range), :amount(amount)) => range.min <= amount <= range.max
    (:options(options), :option(name)) => options.has(name)
    else => false
  }
}

spec fn is_nearest(range: Range, amount: Amount, code: Int) -> Bool {
  every other in range.device_min..=range.device_max {
    distance(range, amount, code) <= distance(range, amount, other)
  }
}

spec fn is_lower_of_a_tie(range: Range, amount: Amount, code: Int) -> Bool {
  code == range.device_min or distance(range, amount, code) < distance(range, amount, code - 1)
}

// How far `amount` is from what `code` stands for, times the range's steps so that it's whole.
spec fn distance(range: Range, amount: Amount, code: Int) -> Int {
  steps = range.device_max - range.device_min
  meant = range.min.units * steps + (code - range.device_min) * (range.max.units - range.min.units)
  (meant - amount.units * steps).abs()
}
