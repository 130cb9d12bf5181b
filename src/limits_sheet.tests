import ./figures { Band, Name, Sections }

const hopper = Wagon { tare_kg: 22_000, axles: 4, length_mm: 14_040 }

fn section(name: Name, band: Band) -> Section {
  Section { name, bands: [band], max_kg_per_metre: 8_000 }
}

fn text_of(sections: Sections, wagon: Wagon, speed: SpeedKmh) -> Text {
  var sheet = write(sections, wagon, speed)
  sheet.take_text()
}

test "each section has a row, with its limits and what they leave for the load" {
  sections = [
    section("Plain", Band { up_to_kmh: 120, max_axle_kg: 30_000 }),
    section("Trestle", Band { up_to_kmh: 120, max_axle_kg: 5_000 }),
    section("Curve", Band { up_to_kmh: 60, max_axle_kg: 20_000 }),
  ]

  expect text_of(copy sections[..], hopper, 100).lines()[1..] == [
    "Plain,100,30000,8000,120000,112320,22000,usable,90320,metre_load,false",
    "Trestle,100,5000,8000,20000,112320,22000,unusable,,axle_load,true",
    "Curve,100,,8000,,112320,22000,unusable,,speed,false",
  ]
}

test "a section's name can't run as a formula, or break its row" {
  band = Band { up_to_kmh: 120, max_axle_kg: 20_000 }
  text = text_of([section("=1+1", band), section("Up, \"fast\"\nline", band)], hopper, 100)
  expect csv.decode<Row>(text, ',').map(row => row.section) == ["'=1+1", "Up, \"fast\"\nline"]
}

test "the row that's marked weakest agrees with the answer" (
  sections: Sections,
  wagon: Wagon,
  speed: SpeedKmh,
) {
  written = csv.decode<Row>(text_of(sections, wagon, speed), ',')
  verdict = answer.over(sections, wagon, speed).verdict.value
  expect written.size == sections.size
  expect written.filter(row => row.is_weakest).map(row => (row.status, row.payload_kg))
    == [(verdict.status, verdict.payload_kg)]
}

// The claims stop at `rows`, so this covers the way from there to the text.
test "the text reads back as the rows" (sections: Sections, wagon: Wagon, speed: SpeedKmh) {
  options = csv.RecordOptions { unescape_formulas: true }
  expect csv.decode<Row>(text_of(sections, wagon, speed), ',', options)
    == rows(sections, wagon, speed)
}
