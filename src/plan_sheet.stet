// A sheet of how fast one loaded train may run over each section of a route.
import csv
import ./answer { Cause, Status }
import ./figures { Section, Train }
import ./pace

data Row is csv.Csv {
  section: Text,
  status: Status,
  speed_kmh: Int? = none,
  limited_by: Cause? = none,
  shed_kg: Int? = none,
  excess_kg: Int? = none,
}

fn row_for(section: Section, train: Train) -> Row {
  match pace.over(section, train) {
    :full_speed => Row { section: section.name, status: :usable, speed_kmh: train.top_kmh }
    :slowed(slowing) => Row {
      section: section.name,
      status: :usable,
      speed_kmh: slowing.speed_kmh,
      limited_by: slowing.limited_by,
      shed_kg: slowing.shed_kg,
    }
    :overloaded(overload) => Row {
      section: section.name,
      status: :unusable,
      limited_by: overload.limited_by,
      excess_kg: overload.excess_kg,
    }
  }
}

fn rows(sections: [Section], train: Train) -> List<Row> {
  sections.map(section => row_for(section, train))
}

pub fn write(sections: [Section], train: Train) -> csv.Writer {
  var sheet = csv.Writer.for_people(',')
  sheet.write_header<Row>()
  for row in rows(sections, train) {
    sheet.write_record(row) catch e { panic("a row fits its own header: {e}") }
  }

  sheet
}
