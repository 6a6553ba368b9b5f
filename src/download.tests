import calls { Seen }
import server/scenarios { anonymous }
import ../share/definition { Definition, FieldName, Note }
import ./catalog
import ./helpers { accept_loss, add_text, curator, developer, map_to, send_back, squeeze_makers }
import ./main { play }

fn gist(row: Line) -> Text {
  loss = row.loss.cut('.').0
  "{row.old_field}|{row.status}|{row.new_field}|{row.supply}|{loss}|{row.accepted_by}|{row.objection}"
}

test "the spreadsheet has every loss, decision and gap, and a visitor can't get it" with scenarios {
  play(() => {
    (dev, cora) = (developer(), curator())
    makers = squeeze_makers(dev).old_id
    accept_loss(cora, makers, :squeezed, "It's rare.")
    title = add_text(dev, :old, "Title", none)
    _ = map_to(dev, title, add_text(dev, :new, "Name", none))
    send_back(cora, title)
    _ = add_text(dev, :old, "=1+1", 10)
    _ = dev.send(Server.catalog.add(:new, Definition { name: "Rights", is_required: true }))

    rows = csv.decode<Line>(cora.get("/worksheet.csv").body, ',')
    expect rows.map(row => gist(row)) == [
      "Makers|Needs a curator|Artist|Filled|Squeezed|Cora|",
      "Makers|Needs a curator|Artist|Filled|Shortened||",
      "Title|Sent back|Name|Filled|||Keep every maker.",
      "'=1+1|No home yet|||Dropped||",
      "||Rights|Nothing fills it|||",
    ]
    expect rows[0].accepted_on == time.Date.parse("2027-03-01") and rows[0].reason == "It's rare."
    expect anonymous().get("/worksheet.csv").status() == 401
  })
}

test "a default that a spreadsheet would change gets an apostrophe, as README.md says"
    with scenarios {
  play(() => {
    dev = developer()
    defaults: List<Note> = ["-12", "1.5", "007", "true", "2024-01-01"]
    for default_value in defaults {
      name = FieldName.of("F{default_value}") else never
      _ = dev.send(Server.catalog.add(:new, Definition { name, default_value }))
    }

    written = csv.decode<Line>(dev.get("/worksheet.csv").body, ',').map(it => copy it.default_value)
    expect written == defaults.map(it => "'{it}")
    expect written.map(it => csv.unescape_formula(it)) == defaults.map(it => Text(it))
  })
}
