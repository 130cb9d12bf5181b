// A sheet of what each section of a route allows one wagon at one speed.
import csv
import ./answer { Cause, Status, Verdict }
import ./figures { Section, SpeedKmh, Wagon }
import ./payload
import ./sheet

// The axle columns are empty if no band covers the speed.
data Row is csv.Csv {
  section: Text,
  speed_kmh: Int,
  max_axle_kg: Int?,
  max_kg_per_metre: Int,
  gross_by_axles_kg: Int?,
  gross_by_length_kg: Int,
  tare_kg: Int,
  status: Status,
  payload_kg: Int?,
  limited_by: Cause,
  is_weakest: Bool,
}

// Every figure in the row is this section's, for this wagon and speed.
spec fn Row.describes(self, section: Section, wagon: Wagon, speed: SpeedKmh) -> Bool {
  @section == section.name
    and @speed_kmh == speed
    and @tare_kg == wagon.tare_kg
    and @shows_axle_limit(section, wagon, speed)
    and @shows_metre_limit(section, wagon)
    and @shows_verdict(answer.verdict(payload.allowance(section, wagon, speed)))
}

// Bands loosen at lower speeds, so the speed's own band has the highest limit of all that cover it.
spec fn Row.shows_axle_limit(self, section: Section, wagon: Wagon, speed: Int) -> Bool {
  match @max_axle_kg {
    some(kg) => @gross_by_axles_kg == kg * wagon.axles
      and section.bands.any(band => speed <= band.up_to_kmh and band.max_axle_kg == kg)
      and section.bands.all(band => speed > band.up_to_kmh or band.max_axle_kg <= kg)
    none => @gross_by_axles_kg is none and not payload.covers(section, speed)
  }
}

spec fn Row.shows_metre_limit(self, section: Section, wagon: Wagon) -> Bool {
  @max_kg_per_metre == section.max_kg_per_metre
    and 0 <= @max_kg_per_metre * wagon.length_mm - @gross_by_length_kg * 1_000 < 1_000
}

spec fn Row.shows_verdict(self, verdict: Verdict) -> Bool {
  @status == verdict.status
    and @payload_kg == verdict.payload_kg
    and @limited_by == verdict.limited_by
}

fn row_for(section: Section, wagon: Wagon, speed: SpeedKmh, is_weakest: Bool) -> Row {
  claim result.describes(section, wagon, speed) and result.is_weakest == is_weakest

  verdict = answer.verdict(payload.allowance(section, wagon, speed))
  Row {
    section: section.name,
    speed_kmh: speed,
    max_axle_kg: section.axle_limit(speed),
    max_kg_per_metre: section.max_kg_per_metre,
    gross_by_axles_kg: payload.gross_by_axles(section, wagon, speed),
    gross_by_length_kg: payload.gross_by_length(section, wagon),
    tare_kg: wagon.tare_kg,
    status: verdict.status,
    payload_kg: verdict.payload_kg,
    limited_by: verdict.limited_by,
    is_weakest,
  }
}

fn rows(sections: [Section], wagon: Wagon, speed: SpeedKmh) -> List<Row> {
  require not sections.is_empty()

  // Each section has a row, in the route's order.
  claim result.size == sections.size
  claim every i, row in result { row.describes(sections[i], wagon, speed) }

  // Just one row is marked weakest, and it has the answer's section and verdict.
  claim every i, row in result {
    row.is_weakest == (i == payload.weakest(sections, wagon, speed).index)
  }

  claim every row in result {
    if row.is_weakest {
      row.section == answer.over(sections, wagon, speed).weakest_section
        and row.shows_verdict(answer.over(sections, wagon, speed).verdict.value)
    }
  }

  // No row allows less than the answer's payload.
  claim if answer.over(sections, wagon, speed).verdict.value.payload_kg is some(kg) {
    every row in result { row.payload_kg is some(row_kg) and row_kg >= kg }
  }

  weakest = payload.weakest(sections, wagon, speed)
  List.filled_by(sections.size, i => row_for(sections[i], wagon, speed, i == weakest.index))
}

pub fn write(sections: [Section], wagon: Wagon, speed: SpeedKmh) -> csv.Writer {
  require not sections.is_empty()

  // The rows are made for this route, wagon and speed.
  claim rows called
  claim before rows(of_sections, for_wagon, at_speed) {
    of_sections == sections and for_wagon == wagon and at_speed == speed
  }

  sheet.of(rows(sections, wagon, speed))
}
