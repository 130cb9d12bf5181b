// A sheet of how fast one loaded train may run over each section of a route.
import csv
import ./answer { Cause, Status }
import ./figures { Section, Train }
import ./pace
import ./sheet

data Row is csv.Csv {
  section: Text,
  status: Status,
  speed_kmh: Int? = none,
  limited_by: Cause? = none,
  shed_kg: Int? = none,
  excess_kg: Int? = none,
}

// The row has this section's own pace, and its other cells are empty.
spec fn Row.describes(self, section: Section, train: Train) -> Bool {
  @section == section.name and match (@status, @speed_kmh, @limited_by, @shed_kg, @excess_kg) {
    (:usable, some(speed), none, none, none) =>
      speed == train.top_kmh and pace.over(section, train) is :full_speed
    (:usable, some(speed), some(cause), _, none) => pace.over(section, train) is :slowed(it)
      and (speed, cause, @shed_kg) == (it.speed_kmh, it.limited_by, it.shed_kg)
    (:unusable, none, some(cause), none, some(excess_kg)) => pace.over(section, train)
        is :overloaded(it)
      and (cause, excess_kg) == (it.limited_by, it.excess_kg)
    else => false
  }
}

fn row_for(section: Section, train: Train) -> Row {
  claim result.describes(section, train)

  match pace.over(section, train) {
    :full_speed => Row { section: section.name, status: :usable, speed_kmh: train.top_kmh }
    :slowed(slowing) => Row {
      section: section.name,
      status: :usable,
      speed_kmh: slowing.speed_kmh,
      limited_by: slowing.limited_by,
      shed_kg: slowing.shed_kg,
    }
    :overloaded(overload) => Row {
      section: section.name,
      status: :unusable,
      limited_by: overload.limited_by,
      excess_kg: overload.excess_kg,
    }
  }
}

fn rows(sections: [Section], train: Train) -> List<Row> {
  // Each section has a row, in the route's order.
  claim result.size == sections.size
  claim every i, row in result { row.describes(sections[i], train) }

  sections.map(section => row_for(section, train))
}

pub fn write(sections: [Section], train: Train) -> csv.Writer {
  // The rows are made for this route and train.
  claim rows called
  claim before rows(of_sections, for_train) { of_sections == sections and for_train == train }

  sheet.of(rows(sections, train))
}
