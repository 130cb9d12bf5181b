import ./fixtures { hopper, section, two_bands }

test "the tighter of a section's two limits decides" {
  expect allowance(two_bands("Track", 20_000), hopper, 100) == :payload(58_000, :axle_load)
  expect allowance(two_bands("Track", 20_000), hopper, 80) == :payload(66_000, :axle_load)
  expect allowance(two_bands("Track", 20_000, 5_000), hopper, 100) == :payload(48_200, :metre_load)
}

test "a part of a kilogram is rounded down" {
  // 5,024 kg/m over 14.04 m is 70,536.96 kg.
  expect allowance(two_bands("Track", 20_000, 5_024), hopper, 100) == :payload(48_536, :metre_load)
}

test "a tare that's exactly at the limit may run empty, and one kilogram more may not" {
  expect allowance(two_bands("Track", 5_500), hopper, 100) == :payload(0, :axle_load)
  heavier = Wagon { ..hopper, tare_kg: 22_001 }
  expect allowance(two_bands("Track", 5_500), heavier, 100) == :overweight(1, :axle_load)
}

test "above the fastest band, the wagon is too fast unless it's also too heavy" {
  expect allowance(two_bands("Track", 20_000), hopper, 121) == :too_fast
  expect allowance(two_bands("Track", 20_000, 1_000), hopper, 121)
    == :overweight(7_960, :metre_load)
}

test "the weakest section can change with the speed" {
  route = [
    two_bands("Track", 22_000),
    two_bands("Track", 20_000),
    two_bands("Track", 22_000, 6_000),
  ]
  expect weakest(route, hopper, 120)
    == Weakest { index: 1, allowance: :payload(58_000, :axle_load) }
  expect weakest(route, hopper, 80)
    == Weakest { index: 2, allowance: :payload(62_240, :metre_load) }
}

test "of equally weak sections, the first is named" {
  route = [two_bands("Track", 22_000), two_bands("Track", 20_000), two_bands("Track", 20_000)]
  expect weakest(route, hopper, 100).index == 1
}

test "the section that the tare exceeds most is named, ahead of one that's too fast" {
  route = [
    two_bands("Track", 20_000),
    two_bands("Track", 20_000, 1_500),
    two_bands("Track", 20_000, 1_000),
  ]
  expect weakest(route, hopper, 121)
    == Weakest { index: 2, allowance: :overweight(7_960, :metre_load) }
}

test "the largest figures don't overflow" {
  strongest = section("Track", 1_000_000_000, [(1_000_000_000, 1_000)])
  wagon = Wagon { tare_kg: 1, axles: 1_000, length_mm: 1_000_000 }
  expect allowance(strongest, wagon, 1_000) == :payload(999_999_999_999, :axle_load)
}

test "if both limits leave the same payload, the axle limit is named" {
  ten_metres = Wagon { ..hopper, length_mm: 10_000 }
  expect allowance(two_bands("Track", 20_000), ten_metres, 100) == :payload(58_000, :axle_load)
}
