// The whole worksheet as a spreadsheet, for the museum's files and for writing the migration.
import csv
import time
import server/backend { Request }
import server/http
import server/sheets
import ../share/loss { Loss }
import ../share/loss_words
import ./meaning
import ./shown
import ./shown { Field, Finding, Mapping, Remark }
import ./standing
import ./state { database, State }

data Line {
  old_field: Text = "",
  old_shape: Text = "",
  status: Text = "",
  new_field: Text = "",
  new_shape: Text = "",
  supply: Text = "",
  default_value: Text = "",
  note: Text = "",
  objection: Text = "",
  loss: Text = "",
  accepted_by: Text = "",
  accepted_on: time.Date? = none,
  reason: Text = "",
}

Line is csv.Csv {
  old_field as "Old field"
  old_shape as "Old field holds"
  status as "Old field's status"
  new_field as "New field"
  new_shape as "New field holds"
  supply as "New field's status"
  default_value as "Default value"
  note as "Developer's note"
  objection as "Sent back because"
  loss as "Loss"
  accepted_by as "Accepted by"
  accepted_on as "Accepted on (UTC)"
  reason as "Curator's reason"
}

pub fn send(_caller: http.SignedIn<Text>, request: Request) -> http.Response {
  database.read(request, db => {
    var sheet = csv.Writer.for_people(',')
    sheet.write_header<Line>()
    for line in lines(db) {
      sheet.write_record(line) catch _ { panic("a line fits its own header") }
    }

    sheets.download("worksheet.csv", sheet)
  })
}

// There's a line for each loss. A mapping with no loss gets one too, as does a field with no
// mapping.
fn lines(db: State) -> List<Line> {
  claim every id in meaning.field_ids(db, :old) { covers_old_field(result, db, id) }
  claim every id in meaning.field_ids(db, :new) {
    meaning.mappings_into(db, id).size > 0 or any line in result { line.is_of_new(db, id) }
  }

  claim every line in result { line.has_a_true_status(db) }

  old_ids = db.field_ids(:old)
  var found = List<Line>()
  for at, id in old_ids {
    invariant every done in old_ids[..at] { covers_old_field(found, db, done) }
    invariant every line in found { line.has_a_true_status(db) }

    found.append(old_field_lines(db, id))
  }

  found + unfed_lines(db)
}

fn unfed_lines(db: State) -> List<Line> {
  claim every line in result { line.old_field == "" }
  claim every id in meaning.field_ids(db, :new) {
    meaning.mappings_into(db, id).size > 0 or any line in result { line.is_of_new(db, id) }
  }

  db.field_ids(:new).filter(id => db.source_ids(id).is_empty()).map(id => unfed_line(db, id))
}

fn unfed_line(db: State, id: Str) -> Line {
  claim result.old_field == "" and result.is_of_new(db, id)

  Line {}.with_target(db, shown.field(db, id))
}

fn old_field_lines(db: State, id: Str) -> List<Line> {
  claim covers_old_field(result, db, id) and every line in result { line.is_of_old(db, id) }

  definition = db.field(id).definition
  line = Line {
    old_field: definition.name,
    old_shape: definition.shape(),
    status: standing.field_status(db, id).label,
  }

  mapping_ids = db.mappings_from(id)
  if mapping_ids.is_empty() { return [Line { ..line, loss: loss_words.in_full(:dropped) }] }
  var found = List<Line>()
  for at, mapping_id in mapping_ids {
    invariant found.size >= at and every it in found { it.is_of_old(db, id) }
    invariant every done in mapping_ids[..at] { covers_mapping(found, db, done) }

    found.append(mapping_lines(db, line, shown.mapping(db, mapping_id)))
  }

  found
}

fn mapping_lines(db: State, start: Line, mapping: Mapping) -> List<Line> {
  proved require mapping.shows(db, mapping.id) and start.is_of_old(db, mapping.source.id)
  proved require start.accepted_on is none and start.new_field == ""
  claim result.size > 0 and every line in result { line.is_of_mapping(db, mapping.id) }
  claim covers_mapping(result, db, mapping.id)

  var line = Line { ..start, note: mapping.note }
  if mapping.target is some(target) { line = line.with_target(db, target) }
  if mapping.status is :sent_back and mapping.objection is some(remark) {
    line.objection = remark.words
  }

  if mapping.findings.is_empty() { return [line.signed(mapping.approval)] }
  mapping.findings.map(finding => line.with_finding(finding))
}

fn Line.with_target(self, db: State, target: Field) -> Line {
  Line {
    ..self,
    new_field: target.definition.name,
    new_shape: target.definition.shape(),
    supply: standing.field_supply(db, target.id).label,
    default_value: target.definition.default_value,
  }
}

fn Line.with_finding(self, finding: Finding) -> Line {
  Line { ..self, loss: loss_words.in_full(finding.loss) }.signed(finding.acceptance)
}

// An approval goes in the same columns as an acceptance.
fn Line.signed(self, decision: Remark?) -> Line {
  remark = decision else return copy self
  Line {
    ..self,
    accepted_by: remark.author,
    accepted_on: time.date(remark.at),
    reason: remark.words,
  }
}

// ## What the claims mean

spec fn Line.is_of_old(self, db: State, id: Str) -> Bool {
  opaque
  @old_field == meaning.definition_of(db, id).name
    and @status == meaning.status_of_field(db, id).label
}

spec fn Line.is_of_new(self, db: State, id: Str) -> Bool {
  opaque
  @new_field == meaning.definition_of(db, id).name
    and @supply == meaning.supply_of_field(db, id).label
}

spec fn Line.is_of_mapping(self, db: State, id: Str) -> Bool {
  opaque
  db.mappings.row(id) is some(mapping)
    and @is_of_old(db, mapping.old_id)
    and if mapping.new_id is some(new_id) { @is_of_new(db, new_id) } else { @new_field == "" }
}

// It spells out the loss, and has a date just if that's been accepted.
spec fn Line.is_of_loss(self, db: State, mapping_id: Str, loss: Loss) -> Bool {
  opaque
  @is_of_mapping(db, mapping_id)
    and @loss == loss_words.in_full(loss)
    and (@accepted_on is not none) == meaning.is_accepted(db, mapping_id, loss)
}

// A mapping with no loss has a line that's dated just if it's been approved.
spec fn Line.tells_approval(self, db: State, id: Str) -> Bool {
  opaque
  if meaning.flagged(db, id).size == 0 { (@accepted_on is not none) == meaning.is_approved(db, id) }
}

spec fn covers_mapping(lines: [Line], db: State, id: Str) -> Bool {
  (any line in lines { line.is_of_mapping(db, id) and line.tells_approval(db, id) })
    and every loss in meaning.flagged(db, id) {
      any line in lines { line.is_of_loss(db, id, loss) }
    }
}

spec fn covers_old_field(lines: [Line], db: State, old_id: Str) -> Bool {
  (any line in lines { line.is_of_old(db, old_id) })
    and every id in meaning.mappings_from(db, old_id) { covers_mapping(lines, db, id) }
}

spec fn Line.has_a_true_status(self, db: State) -> Bool {
  @old_field == "" or any id in meaning.field_ids(db, :old) { @is_of_old(db, id) }
}
