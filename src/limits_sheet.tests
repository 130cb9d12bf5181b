import ./figures { Sections }
import ./fixtures { hopper, one_band, section }

fn text_of(sections: Sections, wagon: Wagon, speed: SpeedKmh) -> Text {
  var written = write(sections, wagon, speed)
  written.take_text()
}

test "each section has a row, with its limits and what they leave for the load" {
  sections = [
    one_band("Plain", 30_000),
    one_band("Trestle", 5_000),
    section("Curve", 8_000, [(20_000, 60)]),
  ]

  expect text_of(copy sections[..], hopper, 100).lines()[1..] == [
    "Plain,100,30000,8000,120000,112320,22000,usable,90320,metre_load,false",
    "Trestle,100,5000,8000,20000,112320,22000,unusable,,axle_load,true",
    "Curve,100,,8000,,112320,22000,unusable,,speed,false",
  ]
}

test "a section's name can't run as a formula, or break its row" {
  text = text_of([one_band("=1+1", 20_000), one_band("Up, \"fast\"\nline", 20_000)], hopper, 100)
  expect csv.decode<Row>(text, ',').map(row => row.section) == ["'=1+1", "Up, \"fast\"\nline"]
}

test "the row that's marked weakest agrees with the answer" (
  sections: Sections,
  wagon: Wagon,
  speed: SpeedKmh,
) {
  written = csv.decode<Row>(text_of(sections, wagon, speed), ',')
  verdict = answer.over(sections, wagon, speed).verdict.value
  expect written.size == sections.size
  expect written.filter(row => row.is_weakest).map(row => (row.status, row.payload_kg))
    == [(verdict.status, verdict.payload_kg)]
}

// The claims stop at `rows`, so this covers the way from there to the text.
test "the text reads back as the rows" (sections: Sections, wagon: Wagon, speed: SpeedKmh) {
  options = csv.RecordOptions { unescape_formulas: true }
  expect csv.decode<Row>(text_of(sections, wagon, speed), ',', options)
    == rows(sections, wagon, speed)
}
