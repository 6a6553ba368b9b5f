import tasks
import server/scenarios { TestClient }
import ./catalog
import ./helpers {
  accept_all, add_text, curator, developer, edit_field, map_to, mapping_of, send_back, status_of,
}
import ./history
import ./main { play }
import ./mappings { Proposal }
import ./worksheet

with scenarios

// A new field, and the old ones that feed it.
data Lump { new_id: Text, old_ids: List<Text> }

// Each of these is shortened and mixed in Place.
fn feed_place(dev: TestClient, names: [Str] = ["Town", "Province"]) -> Lump {
  new_id = add_text(dev, :new, "Place", 100)
  old_ids = names.map(name => add_text(dev, :old, name, 60))
  for old_id in old_ids { _ = map_to(dev, old_id, new_id) }
  Lump { new_id, old_ids }
}

fn Lump.seen_by(self, someone: TestClient) -> Seen<Batch> {
  Seen.of(someone.send(Server.worksheet.new_detail(@new_id)).batch)
}

// Who has accepted each loss, in the order of the field's screen.
fn Lump.acceptors(self, someone: TestClient) -> List<Text> {
  findings = someone.send(Server.worksheet.new_detail(@new_id)).mappings.flat_map(it => it.findings)
  findings.filter_map(finding => finding.acceptance?.author)
}

fn count_accepted_entries(someone: TestClient) -> Int {
  var count = 0, before: Text? = none
  loop {
    page = someone.send(Server.history.page(none, before))
    count += page.entries.count(entry => entry.deed is :accepted)
    before = page.next else return count
  }
}

fn resubmit(dev: TestClient, old_id: Str) {
  dev.send(Server.reviews.resubmit(Seen.of(mapping_of(dev, old_id)), "It can't be helped."))
}

test "a batch leaves alone a mapping that's sent back, and approves none that goes elsewhere" {
  play(() => {
    (dev, cora) = (developer(), curator())
    place = feed_place(dev)
    [town, province] = place.old_ids else never
    _ = map_to(dev, town, add_text(dev, :new, "Locality", 60))
    for old_id in place.old_ids { send_back(cora, old_id) }
    resubmit(dev, town)

    expect cora.send(Server.batches.accept(place.seen_by(cora), "")) == 2
    expect cora.send(Server.worksheet.old_detail(town)).mappings.map(it => it.status)
      == [:accepted, :awaiting]
    expect status_of(dev, province) is :sent_back and count_accepted_entries(cora) == 2
    expect cora.send(Server.batches.accept(place.seen_by(cora), "")) fails e
      and e.message == "None of this field's losses is open any more."
  })
}

test "a batch is refused whole if anything that it rests on has changed" {
  play(() => {
    (dev, cora, cal) = (developer(), curator(), curator("Cal"))
    place = feed_place(dev, ["Town", "Province", "Country", "Site"])
    [town, province, country, site] = place.old_ids else never
    accept_all(cal, province)
    for old_id in [country, site] { send_back(cal, old_id) }
    resubmit(dev, site)
    seen = place.seen_by(cora)

    match each(0..10) {
      0 => edit_field(dev, :new, place.new_id, field => { field.description = "Where" })
      1 => edit_field(dev, :old, town, field => { field.description = "Where" })
      2 => edit_field(dev, :old, country, field => { field.length = 600 })
      3 => {
        was = Proposal { new_id: place.new_id }
        change = calls.Edit.of(was, Proposal { ..was, note: "Why" })
        _ = dev.send(Server.mappings.revise(mapping_of(dev, town).id, change))
      }
      4 => _ = map_to(dev, add_text(dev, :old, "Street", 60), place.new_id)
      5 => dev.send(Server.mappings.remove(Seen.of(mapping_of(dev, country))))
      6 => accept_all(cal, town)
      7 => {
        shown = mapping_of(cal, province)
        cal.send(Server.reviews.withdraw(Seen.of(shown), shown.findings[0].loss))
      }
      8 => resubmit(dev, country)
      else => {
        send_back(cal, site)
        resubmit(dev, site)
      }
    }

    expect cora.post_call(Server.batches.accept(seen, "")).contains("changed_elsewhere")
    expect not place.acceptors(cora).has("Cora")
  })
}

test "a batch for a field that has gone is refused" {
  play(() => {
    (dev, cora) = (developer(), curator())
    place = feed_place(dev)
    seen = place.seen_by(cora)
    removal = dev.send(Server.worksheet.new_detail(place.new_id)).removal
    dev.send(Server.catalog.remove(Seen.of(removal)))
    expect cora.send(Server.batches.accept(seen, "")) fails e
      and e.message == "That new field has been removed."
  })
}

test "if a batch races with another or with a sending back, just one of the two is saved" {
  play(() => {
    (cora, cal) = (curator(), curator("Cal"))
    place = feed_place(developer())
    (seen, town) = (place.seen_by(cora), Seen.of(mapping_of(cal, place.old_ids[0])))
    is_batch = each(true, false)
    simulate(only: [], () => {
      replies = tasks.map_index(2, i => if i == 0 {
        cora.post_call(Server.batches.accept(seen, ""))
      } else if is_batch {
        cal.post_call(Server.batches.accept(seen, ""))
      } else {
        cal.post_call(Server.reviews.send_back(town, "Keep it apart."))
      })

      winner = replies.find_where(reply => reply.status() == 200) else never
      expect replies[1 - winner].contains("changed_elsewhere")
      count = if winner == 0 or is_batch { 4 } else { 0 }
      expect place.acceptors(cora) == List.filled(count, Text(["Cora", "Cal"][winner]))
    })
  })
}

test "a batch is saved whole or not at all, and once, even if the server crashes or its disk fails" {
  play(() => {
    (place, cora) = (feed_place(developer()), curator())
    same_call = cora.with_header("idempotency-key", "first-batch")
    accepting = Server.batches.accept(place.seen_by(cora), "")
    _ = simulate(() => same_call.post_call(accepting))
    saved = place.acceptors(cora).size
    expect saved is 0 | 4 and count_accepted_entries(cora) == saved

    expect same_call.send(accepting) == 4
    expect place.acceptors(cora).size == 4 and count_accepted_entries(cora) == 4
  })
}
