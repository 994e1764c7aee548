// Translates a room's intended settings into what one model of device takes.
//
// Nothing here takes a device's value as input, so one translation can't build on another.
import json { Json }
import ./catalog { Amount, Code, Control, Model, Range }
import ./names { Name }

// What a room wants of one setting, in terms that no model owns.
pub type Intent = amount(Amount) | option(Name)
pub Intent is Json { tag = :untagged }

pub type Intents = Map<Name, Intent> where it.size <= 64, "must have at most 64 settings"

// A value in a device's own terms.
pub type Value = code(Code) | word(Text)
pub Value is Json { tag = :untagged }

pub table Outcome | carries_over: Bool {
  exact           | true
  rounded         | true   // The value is the model's nearest step.
  out_of_range    | false  // The value is the nearer end of the model's range.
  missing_option  | false
  missing_control | false
  wrong_type      | false  // An amount is intended and the model has options, or the reverse.
}

pub data Translation is Json { setting: Name, intended: Intent, outcome: Outcome, value: Value? }

// Returns a translation of each intended setting, in the same order.
pub fn translate_all(intents: Intents, model: Model) -> List<Translation> {
  // No setting is dropped, and each depends only on its own intent and the model's control for it.
  claim result.size == intents.size
  claim every at, entry in intents.entry_list() {
    result[at].setting == entry.key
      and result[at].intended == entry.value
      and (result[at].outcome, result[at].value)
        == translate(entry.value, model.controls.get(entry.key))
  }

  intents.entry_list().map(entry => {
    (outcome, value) = translate(entry.value, model.controls.get(entry.key))
    Translation { setting: entry.key, intended: entry.value, outcome, value }
  })
}

// The settings that couldn't carry over.
pub fn losses(intents: Intents, model: Model) -> List<Translation> {
  claim are_losses(result, intents, model)

  translate_all(intents, model).filter(it => not it.outcome.carries_over)
}

// Whether these are all the intended settings that the model doesn't offer, and no others.
pub spec fn are_losses(listed: [Translation], intents: Intents, model: Model) -> Bool {
  (every entry in intents.entry_list() {
    is_offered(model, entry.key, entry.value)
      or any lost in listed { lost.setting == entry.key and lost.intended == entry.value }
  })
    and every lost in listed {
      intents.get(lost.setting) == lost.intended
        and not is_offered(model, lost.setting, lost.intended)
    }
}

// The settings to send to a device, which are those that have a value on its model.
pub fn values_to_send(intents: Intents, model: Model) -> Map<Name, Value> {
  claim is_translated(result, intents, model)

  var values = Map<Name, Value>()
  for setting, intent in intents {
    invariant every name: Name {
      values.get(name)
        == if not _rest.has(name) and intents.get(name) is some(done) {
          translate(done, model.controls.get(name)).1
        } else {
          none
        }
    }

    if translate(intent, model.controls.get(setting)).1 is some(value) { values[setting] = value }
  }

  values
}

// Whether `values` has the translation of each intended setting that has one, and nothing else.
pub spec fn is_translated(values: Map<Name, Value>, intents: Intents, model: Model) -> Bool {
  every setting: Name {
    values.get(setting)
      == if intents.get(setting) is some(intent) {
        translate(intent, model.controls.get(setting)).1
      } else {
        none
      }
  }
}

fn translate(intent: Intent, control: read Control?) -> (Outcome, Value?) {
  // A device is never sent a value that its model doesn't take.
  claim if result.1 is some(value) { control is some(found) and takes(found, value) }

  // A setting counts as carried over exactly when the model offers it, and then it's sent.
  claim result.0.carries_over == (control is some(found) and offers(found, intent))
  claim if result.0.carries_over { result.1 is not none }

  // Nothing stands in for a lost setting, apart from the end of a range.
  claim if not result.0.carries_over and result.1 is not none {
    intent is :amount(_) and control is some(:range(_))
  }

  // What's sent is the model's word for the option, or its nearest code to the amount.
  claim if intent is :option(name) and control is some(:options(options)) and options.has(name) {
    result.1 is some(:word(word)) and word == options[name]
  }

  claim if intent is :amount(amount) and control is some(:range(range)) {
    result.1 is some(:code(code))
      and is_nearest(range, amount, code)
      and is_lower_of_a_tie(range, amount, code)
      and (result.0 is :exact) == (distance(range, amount, code) == 0)
  }

  match (intent, control else return (:missing_control, none)) {
    (:amount(amount), :range(range)) => {
      (outcome, code) = nearest_code(range, amount)
      (outcome, :code(code))
    }
    (:option(name), :options(options)) => {
      word = options.get(name) else return (:missing_option, none)
      (:exact, :word(word))
    }
    (:amount(_), :options(_)) | (:option(_), :range(_)) => (:wrong_type, none)
  }
}

// An amount that's halfway between two codes gets the lower, which is the quieter for a volume.
fn nearest_code(range: Range, amount: Amount) -> (Outcome, Code) {
  claim range.device_min <= result.1 <= range.device_max
  claim is_nearest(range, amount, result.1) and is_lower_of_a_tie(range, amount, result.1)
  claim result.0.carries_over == (range.min <= amount <= range.max)
  claim (result.0 is :exact) == (distance(range, amount, result.1) == 0)

  if amount < range.min { return (:out_of_range, range.device_min) }
  if amount > range.max { return (:out_of_range, range.device_max) }

  span = range.max.units - range.min.units
  scaled = (amount.units - range.min.units) * (range.device_max - range.device_min)
  (below, rest) = (range.device_min + scaled / span, scaled % span)
  if rest == 0 { return (:exact, below) }
  (:rounded, if 2 * rest <= span { below } else { below + 1 })
}

spec fn takes(control: Control, value: Value) -> Bool {
  match (control, value) {
    (:range(range), :code(code)) => range.device_min <= code <= range.device_max
    (:options(options), :word(word)) => any _, known in options { known == word }
    else => false
  }
}

spec fn is_offered(model: Model, setting: Name, intent: Intent) -> Bool {
  model.controls.get(setting) is some(control) and offers(control, intent)
}

spec fn offers(control: Control, intent: Intent) -> Bool {
  match (control, intent) {
    (:range(range), :amount(amount)) => range.min <= amount <= range.max
    (:options(options), :option(name)) => options.has(name)
    else => false
  }
}

spec fn is_nearest(range: Range, amount: Amount, code: Int) -> Bool {
  every other in range.device_min..=range.device_max {
    distance(range, amount, code) <= distance(range, amount, other)
  }
}

spec fn is_lower_of_a_tie(range: Range, amount: Amount, code: Int) -> Bool {
  code == range.device_min or distance(range, amount, code) < distance(range, amount, code - 1)
}

// How far `amount` is from what `code` stands for, times the range's steps so that it's whole.
spec fn distance(range: Range, amount: Amount, code: Int) -> Int {
  steps = range.device_max - range.device_min
  meant = range.min.units * steps + (code - range.device_min) * (range.max.units - range.min.units)
  (meant - amount.units * steps).abs()
}
