import calls { Edit, Seen }
import test_tabs { BrowserTab, css }
import server/scenarios { TestClient }
import ../share/definition { Definition, Note }
import ./account { signed_in }
import ./catalog
import ./helpers {
  accept_all, add_text, curator, developer, edit_field, leave_behind, map_to, mapping_of, status_of,
}
import ./main { play }
import ./mappings { Proposal }
import ./reviews
import ./worksheet
import ./sample

with scenarios

data Donor { old_id: Text, new_id: Text, mapping_id: Text }

// Donor → Public credit loses nothing, and is sent back with "Private".
fn dispute_donor(dev: TestClient, cora: TestClient) -> Donor {
  (old_id, new_id) = (add_text(dev, :old, "Donor", 40), add_text(dev, :new, "Public credit", 40))
  mapping_id = map_to(dev, old_id, new_id)
  object(cora, old_id, "Private")
  Donor { old_id, new_id, mapping_id }
}

// These three are about an old field's first mapping.
fn object(cora: TestClient, old_id: Str, words: Note) {
  cora.send(Server.reviews.send_back(Seen.of(mapping_of(cora, old_id)), words))
}

fn reply(dev: TestClient, old_id: Str, words: Note) {
  dev.send(Server.reviews.resubmit(Seen.of(mapping_of(dev, old_id)), words))
}

fn unmap(dev: TestClient, old_id: Str) {
  dev.send(Server.mappings.remove(Seen.of(mapping_of(dev, old_id))))
}

fn remove_old(dev: TestClient, id: Str) {
  dev.send(Server.catalog.remove(Seen.of(dev.send(Server.worksheet.old_detail(id)).removal)))
}

fn remarks(tab: BrowserTab) -> List<Text> { tab.texts(css(".exchange q")) }

test "a reply doesn't settle a field that was sent back" {
  play(() => {
    dev = developer()
    donor = dispute_donor(dev, curator()).old_id
    reply(dev, donor, "No")
    expect status_of(dev, donor) == :awaiting
  })
}

test "nor does proposing its mapping again" {
  play(() => {
    dev = developer()
    donor = dispute_donor(dev, curator())
    unmap(dev, donor.old_id)
    _ = map_to(dev, donor.old_id, donor.new_id)
    expect status_of(dev, donor.old_id) == :awaiting
  })
}

test "a field that was sent back can't just be removed" with test_tabs {
  play(() => {
    dev = developer()
    donor = dispute_donor(dev, curator()).old_id
    expect remove_old(dev, donor) fails e and e.kind is :invalid

    unmap(dev, donor)
    tab = dev.open_tab("/old/{donor}")
    expect tab.texts(css("hgroup .badge")) == ["No home yet"] and remarks(tab) == ["Private"]
    tab.click("Remove field")
    tab.click("Remove")
    expect tab.has_text(css("body"), "once a curator has accepted leaving it behind")
    expect status_of(dev, donor) is :unmapped
  })
}

test "a disputed field can be removed only while its drop is accepted" {
  play(() => {
    (dev, admin, cora) = (developer(), signed_in("admin"), curator())
    notes = add_text(dev, :old, "Care notes", none)
    _ = leave_behind(dev, notes)
    object(cora, notes, "We promised to keep these.")
    for someone in [copy dev, copy admin] {
      expect remove_old(someone, notes) fails e and e.kind is :invalid
    }

    reply(dev, notes, "They're on paper too.")
    for someone in [copy dev, copy admin] {
      expect remove_old(someone, notes) fails e and e.kind is :invalid
    }

    accept_all(cora, notes)
    if each(true, false) {
      edit_field(dev, :old, notes, field => { field.length = 90 })
      expect remove_old(dev, notes) fails e and e.kind is :invalid
      accept_all(cora, notes)
    }

    remove_old(dev, notes)
    expect dev.send(Server.catalog.list(:old)).is_empty()
  })
}

test "a disputed field of the sample goes with the sample, and one of the team's stays disputed" {
  play(() => {
    (admin, cora) = (signed_in("admin"), curator())
    admin.send(Server.sample.load())
    theirs = admin.send(Server.catalog.list(:old))[0].id
    ours = add_text(admin, :old, "Ours", 5)
    _ = map_to(admin, ours, admin.send(Server.catalog.list(:new))[0].id)
    for id in [copy theirs, copy ours] { object(cora, id, "Private") }
    expect remove_old(admin, theirs) fails e and e.kind is :invalid

    admin.send(Server.sample.remove())
    expect admin.send(Server.catalog.list(:old)).map(field => field.id) == [ours]
    expect remove_old(admin, ours) fails e and e.kind is :invalid
  })
}

test "a curator sees a field's latest objection, whichever mapping it was to" with test_tabs {
  play(() => {
    (dev, cora) = (developer(), curator())
    donor = dispute_donor(dev, cora).old_id
    for name in ["Staff notes", "Label"] { _ = map_to(dev, donor, add_text(dev, :new, name, 20)) }
    second = Seen.of(cora.send(Server.worksheet.old_detail(donor)).mappings[1])
    cora.send(Server.reviews.send_back(second, "Staff can't see it either."))
    answering = Seen.of(dev.send(Server.worksheet.old_detail(donor)).mappings[1])
    dev.send(Server.reviews.resubmit(answering, "Why not?"))

    // The earlier objection doesn't take the later one's place by being removed after it.
    for at in [each(0, 1), 0] {
      dev.send(
        Server.mappings.remove(Seen.of(dev.send(Server.worksheet.old_detail(donor)).mappings[at]))
      )
      shown = cora.send(Server.worksheet.old_detail(donor)).mappings.last()?.dispute
      expect shown?.reason.words == "Staff can't see it either."
        and shown?.reply?.words == "Why not?"
    }

    tab = cora.open_tab("/review")
    expect remarks(tab) == ["Staff can't see it either.", "Why not?"]
    tab.click("Accept Shortened: Donor → Label")
    expect tab.texts(css("dialog q")) == ["Staff can't see it either.", "Why not?"]
  })
}

// All that can be done to Donor without a curator. A Bool picks one of two homes.
type Move =
  | reply
  | unmap
  | map(Bool)
  | leave_behind
  | move(Bool)
  | edit_source
  | edit_home(Bool)
  | relist_home(Bool)
  | remove_source

// The server is free to refuse any of these.
fn attempt(dev: TestClient, old_id: Str, edit homes: [Text; 2], move: Move) {
  detail = dev.send(Server.worksheet.old_detail(old_id))
  first = detail.mappings.first()
  match move {
    :reply => if first is some(mapping) {
      _ = dev.post_call(Server.reviews.resubmit(Seen.of(mapping), "No"))
    }
    :unmap => if first is some(mapping) {
      _ = dev.post_call(Server.mappings.remove(Seen.of(mapping)))
    }
    :map(which) =>
      _ = dev.post_call(Server.mappings.propose(old_id, Proposal { new_id: homes[Int(which)] }))
    :leave_behind =>
      _ = dev.post_call(Server.mappings.propose(old_id, Proposal { new_id: none, note: "Unused" }))
    :move(which) => if first is some(mapping) {
      was = Proposal { new_id: mapping.target?.id, note: mapping.note }
      moving = Edit.of(was, Proposal { new_id: homes[Int(which)] })
      _ = dev.post_call(Server.mappings.revise(mapping.id, moving))
    }
    :edit_source => edit_field(dev, :old, old_id, field => { field.name = "Giver" })
    :edit_home(which) => edit_field(dev, :new, homes[Int(which)], field => { field.length = none })
    :relist_home(which) => {
      removal = dev.send(Server.worksheet.new_detail(homes[Int(which)])).removal
      dev.send(Server.catalog.remove(Seen.of(removal)))
      homes[Int(which)] = dev.send(Server.catalog.add(:new, removal.field.definition))
    }
    :remove_source => _ = dev.post_call(Server.catalog.remove(Seen.of(detail.removal)))
  }
}

test "a field that was sent back stays listed and unsettled, whatever is done without a curator" (
  moves: [Move; 6],
  is_admin: Bool,
) {
  play(() => {
    dev = if is_admin { signed_in("admin") } else { developer() }
    donor = dispute_donor(dev, curator())
    var homes = [copy donor.new_id, add_text(dev, :new, "Staff notes", 20)]
    for move in moves {
      attempt(dev, donor.old_id, edit homes, move)
      expect dev.send(Server.worksheet.old_fields()).map(it => it.status.is_settled) == [false]
    }
  })
}
