// What a model of device is, and which settings it can take.
import json { Json }
import ./names { Label, Name }

pub type Kind = camera | panel | microphone
pub Kind is Json

// A number in the unit that the campus uses for a setting, such as decibels or percent.
pub type Amount = Decimal(3) where -1_000_000 <= it <= 1_000_000

// A number on a device's own scale.
pub type Code = Int where -1_000_000_000 <= it <= 1_000_000_000

// The device takes each whole number from `device_min` to `device_max`, and those stand for evenly
// spaced amounts from `min` to `max`.
pub data Range { min: Amount, max: Amount, device_min: Code, device_max: Code }
  where min < max and device_min < device_max, "must have each minimum below its maximum"

// The device's own word for each of the campus's options that it has.
pub type Options = Map<Name, Label> where 1 <= it.size <= 64, "must have 1 to 64 options"

pub type Control = range(Range) | options(Options)
pub type Controls = Map<Name, Control> where it.size <= 128, "must have at most 128 controls"

// `controls` has one for each setting that the model takes, under the setting's name.
pub data Model { kind: Kind, controls: Controls }
pub Model is Json
