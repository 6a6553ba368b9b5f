import csv
import tasks
import test_tabs { BrowserTab, becomes_true, css, wait }
import server/scenarios { TestClient, kill, start }
import ../share/definition { Definition, FieldName }
import ./account { signed_in }
import ./catalog
import ./helpers {
  accept_all, add_text, curator, developer, edit_field, map_to, mapping_of, move_to, remove_field,
  resubmit, send_back, status_of, unmap,
}
import ./history
import ./main { play }
import ./people { invited }
import ./roles { Role }
import ./sample
import ./worksheet

with scenarios

// A new field, and the old ones that feed it.
data Lump { new_id: Text, old_ids: List<Text> }

// Each of these is shortened and mixed in Place.
fn feed_place(dev: TestClient, names: [Str] = ["Town", "Province"]) -> Lump {
  new_id = add_text(dev, :new, "Place", 100)
  old_ids = names.map(name => add_text(dev, :old, name, 60))
  for old_id in old_ids { _ = map_to(dev, old_id, new_id) }
  Lump { new_id, old_ids }
}

fn Lump.seen_by(self, someone: TestClient) -> Seen<Batch> {
  Seen.of(someone.send(Server.worksheet.new_detail(@new_id)).batch)
}

// Who has accepted each loss, in the order of the field's screen.
fn Lump.acceptors(self, someone: TestClient) -> List<Text> {
  findings = someone.send(Server.worksheet.new_detail(@new_id)).mappings.flat_map(it => it.findings)
  findings.filter_map(finding => finding.acceptance?.author)
}

fn count_accepted_entries(someone: TestClient) -> Int {
  var count = 0, before: Text? = none
  loop {
    page = someone.send(Server.history.page(none, before))
    count += page.entries.count(entry => entry.deed is :accepted)
    before = page.next else return count
  }
}

test "a batch leaves alone a mapping that's sent back, and approves none that goes elsewhere" {
  play(() => {
    (dev, cora) = (developer(), curator())
    place = feed_place(dev)
    [town, province] = place.old_ids else never
    _ = map_to(dev, town, add_text(dev, :new, "Locality", 60))
    for old_id in place.old_ids { send_back(cora, old_id) }
    resubmit(dev, town)

    expect cora.send(Server.batches.accept(place.seen_by(cora), "")) == 2
    expect cora.send(Server.worksheet.old_detail(town)).mappings.map(it => it.status)
      == [:accepted, :awaiting]
    expect status_of(dev, province) is :sent_back and count_accepted_entries(cora) == 2
    expect cora.send(Server.batches.accept(place.seen_by(cora), "")) fails e
      and e.message == "None of this field's losses is open any more."
  })
}

test "a batch is refused whole if anything that it rests on has changed" {
  play(() => {
    (dev, cora, cal) = (developer(), curator(), curator("Cal"))
    place = feed_place(dev, ["Town", "Province", "Country", "Site"])
    [town, province, country, site] = place.old_ids else never
    accept_all(cal, province)
    for old_id in [country, site] { send_back(cal, old_id) }
    resubmit(dev, site)
    seen = place.seen_by(cora)

    match each(0..10) {
      0 => edit_field(dev, :new, place.new_id, field => { field.description = "Where" })
      1 => edit_field(dev, :old, town, field => { field.description = "Where" })
      2 => edit_field(dev, :old, country, field => { field.length = 600 })
      3 => move_to(dev, town, place.new_id, note: "Why")
      4 => _ = map_to(dev, add_text(dev, :old, "Street", 60), place.new_id)
      5 => unmap(dev, country)
      6 => accept_all(cal, town)
      7 => {
        shown = mapping_of(cal, province)
        cal.send(Server.reviews.withdraw(Seen.of(shown), shown.findings[0].loss))
      }
      8 => resubmit(dev, country)
      else => {
        send_back(cal, site)
        resubmit(dev, site)
      }
    }

    expect cora.post_call(Server.batches.accept(seen, "")).contains("changed_elsewhere")
    expect not place.acceptors(cora).has("Cora")
  })
}

test "a batch for a field that has gone is refused" {
  play(() => {
    (dev, cora) = (developer(), curator())
    place = feed_place(dev)
    seen = place.seen_by(cora)
    remove_field(dev, :new, place.new_id)
    expect cora.send(Server.batches.accept(seen, "")) fails e
      and e.message == "That new field has been removed."
  })
}

test "if a batch races with another or with a sending back, just one of the two is saved" {
  play(() => {
    (cora, cal) = (curator(), curator("Cal"))
    place = feed_place(developer())
    (seen, town) = (place.seen_by(cora), Seen.of(mapping_of(cal, place.old_ids[0])))
    is_batch = each(true, false)
    simulate(only: [], () => {
      replies = tasks.map_index(2, i => if i == 0 {
        cora.post_call(Server.batches.accept(seen, ""))
      } else if is_batch {
        cal.post_call(Server.batches.accept(seen, ""))
      } else {
        cal.post_call(Server.reviews.send_back(town, "Keep it apart."))
      })

      winner = replies.find_where(reply => reply.status() == 200) else never
      expect replies[1 - winner].contains("changed_elsewhere")
      count = if winner == 0 or is_batch { 4 } else { 0 }
      expect place.acceptors(cora) == List.filled(count, Text(["Cora", "Cal"][winner]))
    })
  })
}

test "a batch is saved whole or not at all, and once, even if the server crashes or its disk fails" {
  play(() => {
    (place, cora) = (feed_place(developer()), curator())
    same_call = cora.with_header("idempotency-key", "first-batch")
    accepting = Server.batches.accept(place.seen_by(cora), "")
    _ = simulate(() => same_call.post_call(accepting))
    saved = place.acceptors(cora).size
    expect saved is 0 | 4 and count_accepted_entries(cora) == saved

    expect same_call.send(accepting) == 4
    expect place.acceptors(cora).size == 4 and count_accepted_entries(cora) == 4
  })
}

// ## On the page

fn feed_notes(dev: TestClient, count: Int, example: Note = "") -> Lump {
  new_id = add_text(dev, :new, "Notes", 4_000)
  old_ids = List.filled_by(count, i => {
    name = FieldName.of("Note {i + 1}") else never
    dev.send(Server.catalog.add(:old, Definition { name, length: 500, example }))
  })

  for old_id in old_ids { _ = map_to(dev, old_id, new_id) }
  Lump { new_id, old_ids }
}

fn Lump.opened_by(self, someone: TestClient) -> BrowserTab { someone.open_tab("/new/{@new_id}") }

fn offers(tab: BrowserTab) -> List<Text> { tab.texts(css(".section-heading > button")) }
fn summary(tab: BrowserTab) -> List<Text> { tab.texts(css(".batch :is(p, li)")) }

fn statuses(someone: TestClient) -> List<Text> {
  someone.send(Server.worksheet.old_fields()).map(row => Text(row.status.label))
}

const reason = "Why they're acceptable (optional)"

test "thirty fields' losses are accepted at once, and each can be withdrawn or canceled"
    with test_tabs {
  play(() => {
    (dev, cora) = (developer(), curator())
    notes = feed_notes(dev, 30)
    tab = notes.opened_by(cora)
    tab.click("Accept all 60 losses")
    expect summary(tab) == ["60 losses on 30 mappings", "Shortened: 30", "Mixed: 30"]
    tab.click("Cancel")
    expect notes.acceptors(cora).is_empty() and count_accepted_entries(cora) == 0

    tab.click("Accept all 60 losses")
    tab.type(reason, "Kept in the archive")
    tab.click("Accept them all")
    expect tab.is_visible("You accepted 60 losses.") and tab.count(css("dialog")) == 0
    expect statuses(cora) == List.filled(30, Text("Loss accepted")) and offers(tab).is_empty()
    expect count_accepted_entries(cora) == 60
    entry = helpers.latest_entry(cora)
    expect entry.subject == "Note 30 → Notes" and entry.detail.starts_with("Mixed. ")
    expect entry.remark.author == "Cora" and entry.remark.words == "Kept in the archive"
    lines = csv.rows(cora.get("/worksheet.csv").body, ',')
    expect lines.count(line => line[10] == "Cora" and line[12] == "Kept in the archive") == 60

    desk = notes.opened_by(curator("Cal"))
    desk.click("Withdraw Mixed: Note 1 → Notes")
    expect statuses(cora) == ["Needs a curator"] + List.filled(29, Text("Loss accepted"))
    expect offers(desk).is_empty()

    edit_field(dev, :new, notes.new_id, field => { field.description = "Anything else" })
    expect offers(notes.opened_by(cora)) == ["Accept all 60 losses"]
  })
}

test "an earlier acceptance keeps its name, date and reason" with test_tabs {
  play(() => {
    (place, cora, cal) = (feed_place(developer()), curator(), curator("Cal"))
    town = mapping_of(cora, place.old_ids[0])
    cora.send(Server.reviews.accept(Seen.of(town), :mixed(["Province"]), "Fine"))
    earlier = copy mapping_of(cora, town.source.id).findings[1]
    expect earlier.acceptance?.words == "Fine"
    wait(24h)

    tab = place.opened_by(cal)
    tab.click("Accept all 3 losses")
    expect summary(tab) == ["3 losses on 2 mappings", "Shortened: 2", "Mixed: 1"]
    tab.click("Accept them all")
    expect statuses(cal) == ["Loss accepted", "Loss accepted"]
    expect place.acceptors(cal) == ["Cal", "Cora", "Cal", "Cal"]
    expect mapping_of(cal, town.source.id).findings[1] == earlier
  })
}

test "a mapping that's sent back is left out until it's resubmitted, and is then named as disputed"
    with test_tabs {
  play(() => {
    (dev, cora) = (developer(), curator())
    place = feed_place(dev, ["Town", "Province", "Country"])
    send_back(cora, place.old_ids[2])
    tab = place.opened_by(cora)
    tab.click("Accept all 4 losses")
    expect summary(tab) == ["4 losses on 2 mappings", "Shortened: 2", "Mixed: 2"]
    tab.click("Accept them all")
    expect statuses(cora) == ["Loss accepted", "Loss accepted", "Sent back"]

    resubmit(dev, place.old_ids[2])
    wait(15s)
    tab.click("Accept all 2 losses")
    expect summary(tab)
      == ["2 losses on 1 mapping", "Shortened: 1", "Mixed: 1", "Disputed: “Country”"]
    tab.click("Accept them all")
    expect statuses(cora) == List.filled(3, Text("Loss accepted"))
  })
}

test "an old field's loss in another home stays open" with test_tabs {
  play(() => {
    (dev, cora) = (developer(), curator())
    (place, label) = (feed_place(dev), add_text(dev, :new, "Label", 20))
    _ = map_to(dev, place.old_ids[0], label)
    tab = place.opened_by(cora)
    tab.click("Accept all 4 losses")
    tab.click("Accept them all")
    expect statuses(cora) == ["Needs a curator", "Loss accepted"]
    tab.visit("/new/{label}")
    expect tab.is_visible("Accept Shortened: Town → Label") and offers(tab).is_empty()
  })
}

test "in the sample, only a curator can accept the three losses of Cultures" with test_tabs {
  play(() => {
    (admin, cora) = (signed_in("admin"), curator())
    admin.send(Server.sample.load())
    listed = admin.send(Server.catalog.list(:new))
    new_id = (listed.first_where(it => it.definition.name == "Cultures") else never).id
    cultures = Lump { new_id, old_ids: [] }
    for role in [Role.reader, :developer, :admin] {
      (other, _) = invited("other-{role.name}", role)
      expect offers(cultures.opened_by(other)).is_empty()
      expect other.send(Server.batches.accept(cultures.seen_by(other), "")) fails e
        and e.kind is :forbidden
    }

    expect cora.open_tab("/").texts(css("h1")) == ["11 of 23 old fields settled"]
    tab = cultures.opened_by(cora)
    tab.click("Accept all 3 losses")
    expect summary(tab)
      == ["3 losses on 1 mapping", "Terms lost: 1", "Terms merged: 1", "Terms renamed: 1"]
    tab.click("Accept them all")
    tab.visit("/")
    expect tab.texts(css("h1")) == ["12 of 23 old fields settled"]
  })
}

// The examples of 300 characters are in test/large_catalog.py. With those, a scene's server runs
// out of steps as it refreshes this screen after any save, where a real one leaves that to the
// page.
test "a hundred fields take one confirmation, which outlasts a restart" with test_tabs {
  set_time_limit(3m)
  play(() => {
    cora = curator()
    notes = feed_notes(developer(), 100, "A note from the old catalog")
    tab = notes.opened_by(cora)
    tab.click("Accept all 200 losses")
    tab.click("Accept them all")
    expect tab.is_visible("You accepted 200 losses.")
    tab.close()
    kill()
    start([])
    expect statuses(cora) == List.filled(100, Text("Loss accepted"))
  })
}

test "a curator is stopped once if a field joins while they're deciding" with test_tabs {
  play(() => {
    (dev, cora) = (developer(), curator())
    place = feed_place(dev)
    tab = place.opened_by(cora)
    tab.click("Accept all 4 losses")
    tab.type(reason, "Fine")
    _ = map_to(dev, add_text(dev, :old, "Country", 60), place.new_id)
    wait(each(0s, 20s))
    tab.click("Accept them all")
    expect tab.has_text(css("dialog"), "changed since") and place.acceptors(cora).is_empty()
    expect summary(tab)[0] == "6 losses on 3 mappings" and tab.value(reason) == "Fine"
    tab.click("Accept them all")
    expect tab.is_visible("You accepted 6 losses.")
  })
}

test "a curator is stopped if the screen changed before they opened the batch's dialog"
    with test_tabs {
  play(() => {
    (dev, cora) = (developer(), curator())
    place = feed_place(dev)
    tab = place.opened_by(cora)
    edit_field(dev, :new, place.new_id, field => { field.length = 10 })
    wait(20s)
    tab.click("Accept all 4 losses")
    tab.click("Accept them all")
    expect tab.has_text(css("dialog"), "changed since") and place.acceptors(cora).is_empty()
  })
}

test "a curator is told why if another has accepted them all meanwhile" with test_tabs {
  play(() => {
    (place, cal) = (feed_place(developer()), curator("Cal"))
    tab = place.opened_by(curator())
    tab.click("Accept all 4 losses")
    _ = cal.send(Server.batches.accept(place.seen_by(cal), ""))
    wait(each(0s, 20s))
    tab.click("Accept them all")
    expect tab.has_text(css("dialog"), "changed since")
    tab.click("Accept them all")
    expect tab.has_text(css("dialog"), "None of this field's losses is open any more.")
    expect place.acceptors(cal) == List.filled(4, Text("Cal"))
  })
}

test "a curator's own decisions, singly or all at once, never stop their next" with test_tabs {
  play(() => {
    cora = curator()
    tab = feed_place(developer()).opened_by(cora)
    tab.click("Accept Mixed: Town → Place")
    tab.click("Accept the loss")
    tab.click("Accept all 3 losses")
    tab.click("Accept them all")
    expect tab.is_visible("You accepted 3 losses.")

    tab.click("Withdraw Mixed: Town → Place")
    tab.click("Send back Province → Place")
    tab.type("What should change", "Keep it apart.")
    tab.click("Send it back")
    expect statuses(cora) == ["Needs a curator", "Sent back"]
    tab.click("Reconsider Province → Place")
    tab.click("Accept all 3 losses")
    tab.click("Accept them all")
    expect statuses(cora) == ["Loss accepted", "Loss accepted"]
  })
}

test "a batch whose reply is lost is saved once, and gives its count" with test_tabs {
  play(() => {
    cora = curator()
    tab = feed_place(developer()).opened_by(cora)
    tab.click("Accept all 4 losses")
    tab.set_network(each(:lost_request(1), :lost_reply(1), :repeat(5s)))
    tab.click("Accept them all")
    expect becomes_true(45s, () => tab.is_visible("You accepted 4 losses."))
    wait(45s)
    expect tab.count(css("dialog")) == 0 and count_accepted_entries(cora) == 4
  })
}
