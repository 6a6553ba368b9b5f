// The whole worksheet as a spreadsheet, for the museum's files and for writing the migration.
import csv
import time
import server/backend { Request }
import server/http
import server/sheets
import ../share/loss_words
import ./shown
import ./shown { Field, Finding, Mapping }
import ./standing
import ./state { database, State }

data Line {
  old_field: Text = "",
  old_shape: Text = "",
  status: Text = "",
  new_field: Text = "",
  new_shape: Text = "",
  supply: Text = "",
  default_value: Text = "",
  note: Text = "",
  objection: Text = "",
  loss: Text = "",
  accepted_by: Text = "",
  accepted_on: time.Date? = none,
  reason: Text = "",
}

Line is csv.Csv {
  old_field as "Old field"
  old_shape as "Old field holds"
  status as "Old field's status"
  new_field as "New field"
  new_shape as "New field holds"
  supply as "New field's status"
  default_value as "Default value"
  note as "Developer's note"
  objection as "Sent back because"
  loss as "Loss"
  accepted_by as "Accepted by"
  accepted_on as "Accepted on (UTC)"
  reason as "Curator's reason"
}

pub fn send(_caller: http.SignedIn<Text>, request: Request) -> http.Response {
  database.read(request, db => {
    var sheet = csv.Writer.for_people(',')
    sheet.write_header<Line>()
    for line in lines(db) {
      sheet.write_record(line) catch _ { panic("a line fits its own header") }
    }

    sheets.download("worksheet.csv", sheet)
  })
}

// There's a line for each loss. A mapping with no loss gets one too, as does a field with no
// mapping.
fn lines(db: State) -> List<Line> {
  unfed = db.field_ids(:new).filter(id => db.source_ids(id).is_empty())
  db.field_ids(:old).flat_map(id => old_field_lines(db, id))
    + unfed.map(id => Line {}.with_target(db, shown.field(db, id)))
}

fn old_field_lines(db: State, id: Str) -> List<Line> {
  definition = db.field(id).definition
  line = Line {
    old_field: definition.name,
    old_shape: definition.shape(),
    status: standing.field_status(db, id).label,
  }

  mapping_ids = db.mappings_from(id)
  if mapping_ids.is_empty() { return [Line { ..line, loss: loss_words.in_full(:dropped) }] }
  mapping_ids.flat_map(mapping_id => mapping_lines(db, line, shown.mapping(db, mapping_id)))
}

fn mapping_lines(db: State, start: Line, mapping: Mapping) -> List<Line> {
  var line = Line { ..start, note: mapping.note }
  if mapping.target is some(target) { line = line.with_target(db, target) }
  if mapping.status is :sent_back and mapping.objection is some(remark) {
    line.objection = remark.words
  }

  if mapping.findings.is_empty() { return [line] }
  mapping.findings.map(finding => line.with_finding(finding))
}

fn Line.with_target(self, db: State, target: Field) -> Line {
  Line {
    ..self,
    new_field: target.definition.name,
    new_shape: target.definition.shape(),
    supply: standing.field_supply(db, target.id).label,
    default_value: target.definition.default_value,
  }
}

fn Line.with_finding(self, finding: Finding) -> Line {
  line = Line { ..self, loss: loss_words.in_full(finding.loss) }
  remark = finding.acceptance else return line
  Line {
    ..line,
    accepted_by: remark.author,
    accepted_on: time.date(remark.at),
    reason: remark.words,
  }
}
