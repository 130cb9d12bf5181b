// How every CSV sheet is written.
import csv

pub fn of<Row: csv.Csv>(rows: [Row]) -> csv.Writer {
  var sheet = csv.Writer.for_people(',')
  sheet.write_header<Row>()
  for row in rows {
    sheet.write_record(row) catch e { panic("a row fits its own header: {e}") }
  }

  sheet
}
