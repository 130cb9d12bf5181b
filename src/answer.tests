import ./figures { LimitKg }
import ./fixtures { hopper, section, valley }

// The answer for a hopper on a section whose axle limit leaves it this much.
fn answer_of(payload_kg: LimitKg) -> Answer {
  wagon = Wagon { ..hopper, axles: 1 }
  over([section("Spur", 8_000, [(wagon.tare_kg + payload_kg, 100)])], wagon, 100)
}

test "a stepped payload is the multiple at or below the payload" {
  for (step_kg, stepped_kg) in [(1, 58_300), (100, 58_300), (200, 58_200), (1_000, 58_000)] {
    expect answer_of(58_300).stepped_payload_kg(step_kg) == stepped_kg
  }

  expect answer_of(0).stepped_payload_kg(500) == 0
}

test "a payload isn't rounded up, however near the next multiple is" {
  for (step_kg, stepped_kg) in [(500, 58_000), (58_301, 0), (100_000, 0)] {
    expect answer_of(58_300).stepped_payload_kg(step_kg) == stepped_kg
  }
}

test "an unusable answer has no stepped payload" {
  expect over(valley, hopper, 100).stepped_payload_kg(500) is none
}
