import ./figures { Sections }
import ./fixtures { hopper, plain }

fn text_of(sections: [Section], train: Train) -> Text {
  var written = write(sections, train)
  written.take_text()
}

test "a section's name can't run as a formula, or break its row" {
  sections = [Section { ..plain, name: "=1+1" }, Section { ..plain, name: "Up, \"fast\"\nline" }]
  text = text_of(sections, Train { wagon: hopper, load_kg: 0, top_kmh: 100 })
  expect csv.decode<Row>(text, ',').map(row => row.section) == ["'=1+1", "Up, \"fast\"\nline"]
}

test "the text reads back as the rows" (sections: Sections, train: Train) {
  options = csv.RecordOptions { unescape_formulas: true }
  expect csv.decode<Row>(text_of(sections, train), ',', options) == rows(sections, train)
}
