// Every crosswalk as one spreadsheet, for writing the migration.
import csv
import server/backend { Request }
import server/http
import server/sheets
import ./standing
import ./state { database }

pub fn send(_caller: http.SignedIn<Text>, request: Request) -> http.Response {
  database.read(request, db => {
    var sheet = csv.Writer.for_people(',')
    sheet.write_row([
      "Old field", "New field", "Old term", "New term", "Outcome", "Old field's status",
    ])
    for id in db.mappings.all().keys() {
      crosswalk = standing.crosswalk_of(db, id) else continue
      mapping = db.mapping(id)
      old_name = db.field_name(mapping.old_id)
      new_name = db.field_name(mapping.new_id else panic("a crosswalk has two fields"))
      status = standing.field_status(db, mapping.old_id)
      for move in crosswalk.moves() {
        sheet.write_row([
          old_name,
          new_name,
          move.from,
          move.to else "",
          move.outcome.label,
          status.label,
        ])
      }
    }

    sheets.download("crosswalks.csv", sheet)
  })
}
