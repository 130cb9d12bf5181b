import ./figures { Band, LimitKg }

const hopper = Wagon { tare_kg: 22_000, axles: 4, length_mm: 14_040 }

// A section that allows 2 t more on each axle at 80 km/h than at 120.
fn track(axle_kg_at_120: Int, max_kg_per_metre: LimitKg) -> Section {
  bands: List<Band> = [
    Band { up_to_kmh: 80, max_axle_kg: axle_kg_at_120 + 2_000 },
    Band { up_to_kmh: 120, max_axle_kg: axle_kg_at_120 },
  ]

  Section { name: "Track", bands, max_kg_per_metre }
}

test "the tighter of a section's two limits decides" {
  expect allowance(track(20_000, 8_000), hopper, 100) == :payload(58_000, :axle_load)
  expect allowance(track(20_000, 8_000), hopper, 80) == :payload(66_000, :axle_load)
  expect allowance(track(20_000, 5_000), hopper, 100) == :payload(48_200, :metre_load)
}

test "a part of a kilogram is rounded down" {
  // 5,024 kg/m over 14.04 m is 70,536.96 kg.
  expect allowance(track(20_000, 5_024), hopper, 100) == :payload(48_536, :metre_load)
}

test "a tare that's exactly at the limit may run empty, and one kilogram more may not" {
  expect allowance(track(5_500, 8_000), hopper, 100) == :payload(0, :axle_load)
  heavier = Wagon { ..hopper, tare_kg: 22_001 }
  expect allowance(track(5_500, 8_000), heavier, 100) == :overweight(1, :axle_load)
}

test "above the fastest band, the wagon is too fast unless it's also too heavy" {
  expect allowance(track(20_000, 8_000), hopper, 121) == :too_fast
  expect allowance(track(20_000, 1_000), hopper, 121) == :overweight(7_960, :metre_load)
}

test "the weakest section can change with the speed" {
  route = [track(22_000, 8_000), track(20_000, 8_000), track(22_000, 6_000)]
  expect weakest(route, hopper, 120)
    == Weakest { index: 1, allowance: :payload(58_000, :axle_load) }
  expect weakest(route, hopper, 80)
    == Weakest { index: 2, allowance: :payload(62_240, :metre_load) }
}

test "of equally weak sections, the first is named" {
  route = [track(22_000, 8_000), track(20_000, 8_000), track(20_000, 8_000)]
  expect weakest(route, hopper, 100).index == 1
}

test "the section that the tare exceeds most is named, ahead of one that's too fast" {
  route = [track(20_000, 8_000), track(20_000, 1_500), track(20_000, 1_000)]
  expect weakest(route, hopper, 121)
    == Weakest { index: 2, allowance: :overweight(7_960, :metre_load) }
}

test "the largest figures don't overflow" {
  band = Band { up_to_kmh: 1_000, max_axle_kg: 1_000_000_000 }
  section = Section { name: "Track", bands: [band], max_kg_per_metre: 1_000_000_000 }
  wagon = Wagon { tare_kg: 1, axles: 1_000, length_mm: 1_000_000 }
  expect allowance(section, wagon, 1_000) == :payload(999_999_999_999, :axle_load)
}

test "if both limits leave the same payload, the axle limit is named" {
  ten_metres = Wagon { ..hopper, length_mm: 10_000 }
  expect allowance(track(20_000, 8_000), ten_metres, 100) == :payload(58_000, :axle_load)
}
