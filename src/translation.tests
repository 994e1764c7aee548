const gain = Range { min: -12, max: 12, device_min: 0, device_max: 48 }

expect nearest_code(gain, -12) == (:exact, 0)
expect nearest_code(gain, 3.5) == (:exact, 31)
expect nearest_code(gain, 12) == (:exact, 48)
expect nearest_code(gain, 0.25) == (:rounded, 24)
expect nearest_code(gain, 0.251) == (:rounded, 25)
expect nearest_code(gain, -0.25) == (:rounded, 23)
expect nearest_code(gain, -12.001) == (:out_of_range, 0)
expect nearest_code(gain, 20) == (:out_of_range, 48)

test "the widest range doesn't overflow" {
  widest = Range {
    min: -1_000_000,
    max: 1_000_000,
    device_min: -1_000_000_000,
    device_max: 1_000_000_000,
  }

  expect nearest_code(widest, 1_000_000) == (:exact, 1_000_000_000)
  expect nearest_code(widest, -0.001) == (:exact, -1)
}

test "each setting is translated, or says why it couldn't be" {
  model = json.decode<Model>(`
    {"kind": "microphone", "controls": {
      "gain": {"range": {"min": -12, "max": 12, "device_min": 0, "device_max": 48}},
      "mute": {"options": {"on": "1", "off": "0"}},
      "pattern": {"options": {"cardioid": "C"}},
      "led": {"options": {"dim": "LOW"}},
      "unused": {"options": {"on": "1"}}}}
    `)

  intents = json.decode<Intents>(
    `{"gain": 3.4, "mute": "off", "pattern": "omni", "led": 40, "low_cut": 80}`
  )

  planned = Position { kind: :microphone, wall_port: "oak/1", settings: intents }
  expect translate_all(planned, model, [])
      .map(it => "{it.setting} {it.outcome.name} {json.encode(it.value)}")
    == [
      "gain rounded 31",
      `mute exact "0"`,
      "pattern missing_option null",
      "led wrong_type null",
      "low_cut missing_control null",
    ]
}

test "the widest tolerance doesn't overflow" {
  top = Range { min: 0, max: 1_000_000, device_min: -1_000_000_000, device_max: 1_000_000_000 }
  expect translate(:amount(-1_000_000), Control.range(top), 1_000_000).0 is :rounded
  expect translate(:amount(-1_000_000), Control.range(top), 999_999.999).0 is :out_of_range
}
