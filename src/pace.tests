import ./figures { LoadKg, TareKg, Wagon }
import ./fixtures { one_band, bank, bridge, hopper, plain, yard }

fn train(load_kg: LoadKg, top_kmh: SpeedKmh = 100, tare_kg: TareKg = 22_000) -> Train {
  Train { wagon: Wagon { ..hopper, tare_kg }, load_kg, top_kmh }
}

fn slowed(section: Str, speed_kmh: SpeedKmh, limited_by: Cause, shed_kg: Int? = none) -> Pace {
  :slowed(Slowing { section, speed_kmh, limited_by, shed_kg })
}

fn overloaded(section: Str, limited_by: Cause, excess_kg: Int) -> Pace {
  :overloaded(Overload { section, limited_by, excess_kg })
}

test "a train only slows for a section's fastest band if it could go faster" {
  expect over(plain, train(50_000)) == :full_speed
  expect over(yard, train(50_000, top_kmh: 40)) == :full_speed
  expect over(yard, train(50_000, top_kmh: 41)) == slowed("Yard", 40, :speed)
}

test "a heavier load slows to the fastest band that takes it, whatever order the bands are in" {
  section = each(bridge, Section { ..bridge, bands: bridge.bands.reversed() })
  expect over(section, train(50_000)) == :full_speed
  expect over(section, train(50_001)) == slowed("Bridge", 80, :axle_load, 1)
  expect over(section, train(62_000)) == slowed("Bridge", 80, :axle_load, 12_000)
  expect over(section, train(66_000)) == slowed("Bridge", 40, :axle_load, 4_000)
}

test "level bands and repeated ones count as one" {
  section = fixtures.section("Bank", 8_000, [
    (22_500, 40),
    (22_500, 60),
    (22_500, 60),
    (20_000, 61),
    (20_000, 90),
  ])
  expect over(section, train(60_000)) == slowed("Bank", 60, :axle_load, 2_000)
  expect over(section, train(58_000)) == slowed("Bank", 90, :speed)
}

test "there's only something to shed if the empty wagon could go faster" {
  expect over(bridge, train(500, tare_kg: 72_000)) == slowed("Bridge", 80, :axle_load, 500)
  expect over(bridge, train(500, tare_kg: 72_001)) == slowed("Bridge", 80, :axle_load)
}

test "an overload is measured at the slowest band, against the limit that's exceeded most" {
  expect over(bank, train(68_000)) == slowed("Bank", 60, :axle_load, 10_000)
  expect over(bank, train(68_001)) == overloaded("Bank", :axle_load, 1)
  expect over(bridge, train(70_000)) == overloaded("Bridge", :metre_load, 2_144)
  expect over(bridge, train(500, tare_kg: 91_000)) == overloaded("Bridge", :metre_load, 1_644)
}

test "if both limits are exceeded by as much, the axle limit is named" {
  ten_metres = Train { ..train(60_000), wagon: Wagon { ..hopper, length_mm: 10_000 } }
  section = one_band("Span", 20_000)
  expect over(section, ten_metres) == overloaded("Span", :axle_load, 2_000)
}
