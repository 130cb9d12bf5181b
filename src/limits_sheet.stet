// A sheet of what each section of a route allows one wagon at one speed.
import csv
import ./answer { Cause, Status }
import ./figures { Section, SpeedKmh, Wagon }
import ./payload

// The axle columns are empty if no band covers the speed.
data Row is csv.Csv {
  section: Text,
  speed_kmh: Int,
  max_axle_kg: Int?,
  max_kg_per_metre: Int,
  gross_by_axles_kg: Int?,
  gross_by_length_kg: Int,
  tare_kg: Int,
  status: Status,
  payload_kg: Int?,
  limited_by: Cause,
  is_weakest: Bool,
}

pub fn write(sections: [Section], wagon: Wagon, speed: SpeedKmh) -> csv.Writer {
  require not sections.is_empty()

  weakest = payload.weakest(sections, wagon, speed)
  var sheet = csv.Writer.for_people(',')
  sheet.write_header<Row>()
  for index, section in sections {
    verdict = answer.verdict(payload.allowance(section, wagon, speed))
    sheet.write_record(Row {
      section: section.name,
      speed_kmh: speed,
      max_axle_kg: section.axle_limit(speed),
      max_kg_per_metre: section.max_kg_per_metre,
      gross_by_axles_kg: payload.gross_by_axles(section, wagon, speed),
      gross_by_length_kg: payload.gross_by_length(section, wagon),
      tare_kg: wagon.tare_kg,
      status: verdict.status,
      payload_kg: verdict.payload_kg,
      limited_by: verdict.limited_by,
      is_weakest: index == weakest.index,
    }) catch e {
      panic("a row fits its own header: {e}")
    }
  }

  sheet
}
