fn read_section(bands: Str) -> Section? {
  json.try_decode<Section>(`{"name":"Bridge","max_kg_per_metre":8000,"bands":[` + bands + "]}")
}

fn band(up_to_kmh: SpeedKmh, max_axle_kg: LimitKg) -> Text {
  json.encode(Band { up_to_kmh, max_axle_kg })
}

test "a band includes its top speed, whatever order the bands are in" {
  (slow, fast) = (band(80, 22_500), band(120, 20_000))
  section = read_section(each("{slow},{fast}", "{fast},{slow}")) else panic("the bands are valid")
  expect section.axle_limit(1) == 22_500
  expect section.axle_limit(80) == 22_500
  expect section.axle_limit(81) == 20_000
  expect section.axle_limit(120) == 20_000
  expect section.axle_limit(121) is none
}

test "bands have to loosen at lower speeds, or stay level" {
  expect read_section("{band(80, 20_000)},{band(120, 20_000)}") is not none
  expect read_section("{band(80, 20_000)},{band(120, 20_001)}") is none
  expect read_section("{band(120, 20_001)},{band(80, 20_000)}") is none
  expect read_section("{band(80, 22_500)},{band(80, 20_000)}") is none
  expect read_section("") is none
}
