import calls { Edit, Seen }
import tasks
import test_tabs { BrowserTab, css, wait }
import server/scenarios { TestClient, kill, start }
import ../share/definition { Definition, Note }
import ./account { signed_in }
import ./catalog
import ./helpers {
  Mapped, accept_all, add_text, approve, curator, developer, edit_field, leave_behind, map_to,
  mapping_of, move_to, reconsider, removal_of, remove_field, resubmit, send_back, status_of, unmap,
}
import ./main { play }
import ./mappings { Proposal }
import ./people { invited }
import ./reviews
import ./sample
import ./worksheet

with scenarios

// Donor → Public credit loses nothing, and is sent back with "Private".
fn dispute_donor(dev: TestClient, cora: TestClient) -> Mapped {
  (old_id, new_id) = (add_text(dev, :old, "Donor", 40), add_text(dev, :new, "Public credit", 40))
  mapping_id = map_to(dev, old_id, new_id)
  send_back(cora, old_id, "Private")
  Mapped { old_id, new_id, mapping_id }
}

// Removes a new field, and returns the id of another that's just like it.
fn relist(dev: TestClient, new_id: Str) -> Text {
  removal = removal_of(dev, :new, new_id)
  dev.send(Server.catalog.remove(Seen.of(removal)))
  dev.send(Server.catalog.add(:new, removal.field.definition))
}

fn remarks(tab: BrowserTab) -> List<Text> { tab.texts(css(".exchange q")) }

test "a reply doesn't settle a field that was sent back" {
  play(() => {
    dev = developer()
    donor = dispute_donor(dev, curator()).old_id
    resubmit(dev, donor, "No")
    expect status_of(dev, donor) == :awaiting
  })
}

test "proposing its mapping again doesn't settle a field that was sent back" with test_tabs {
  play(() => {
    dev = developer()
    donor = dispute_donor(dev, curator())
    home = if each(true, false) {
      unmap(dev, donor.old_id)
      copy donor.new_id
    } else {
      relist(dev, donor.new_id)
    }

    expect status_of(dev, donor.old_id) == :unmapped
    _ = map_to(dev, donor.old_id, home)
    if each(true, false) {
      kill()
      start([])
    }

    expect status_of(dev, donor.old_id) == :awaiting
    expect remarks(dev.open_tab("/old/{donor.old_id}")) == ["Private"]
  })
}

test "only a curator can approve a mapping, and the history and the download name them"
    with test_tabs {
  play(() => {
    (dev, cora) = (developer(), curator())
    donor = dispute_donor(dev, cora).old_id
    expect approve(cora, donor) fails e and e.message.contains("waiting for a developer")
    resubmit(dev, donor, "No")
    for other in [copy dev, signed_in("admin"), invited("Rae", :reader).0] {
      expect approve(other, donor) fails e and e.kind is :forbidden
      expect other.open_tab("/review").count(css(".losses button")) == 0
    }

    tab = cora.open_tab("/review")
    expect tab.texts(css("[role=tab]"))[0] == "Needs a curator (1)"
    expect remarks(tab) == ["Private", "No"]
    tab.click("Approve Donor → Public credit")
    expect tab.texts(css("dialog q")) == ["Private", "No"]
    tab.type("Why it's the right home (optional)", "They've all agreed.")
    tab.click("Approve it")
    expect tab.count(css(".mapping")) == 0 and status_of(dev, donor) is :lossless
    expect approve(cora, donor) fails e
      and e.message == "This mapping isn't waiting for an approval."

    tab.visit("/")
    expect tab.texts(css("h1")) == ["1 of 1 old field settled"]
    expect tab.texts(css(".deed"))[0] == "Cora approved Donor → Public credit"
    expect cora.get("/worksheet.csv").contains(",Cora,2027-03-01,They've all agreed.")
  })
}

// Donor has been sent back, answered and approved.
fn approved_donor(dev: TestClient, cora: TestClient) -> Mapped {
  donor = dispute_donor(dev, cora)
  resubmit(dev, donor.old_id, "No")
  approve(cora, donor.old_id)
  donor
}

test "any curator can withdraw an approval, and nobody else" with test_tabs {
  play(() => {
    dev = developer()
    donor = approved_donor(dev, curator()).old_id
    withdrawing = Server.reviews.withdraw_approval(Seen.of(mapping_of(dev, donor)))
    expect dev.send(withdrawing) fails e and e.kind is :forbidden
    tab = curator("Cal").open_tab("/old/{donor}")
    expect tab.is_visible("Approved by Cora")
    tab.click("Withdraw the approval of Donor → Public credit")
    expect tab.texts(css("hgroup .badge")) == ["Needs a curator"]
    expect tab.texts(css(".deed"))[0] == "Cal withdrew an approval of Donor → Public credit"
  })
}

type Detour = home_is_edited | source_is_edited | is_moved | is_joined

// Makes a change, and then undoes it.
fn take_detour(dev: TestClient, donor: Mapped, detour: Detour) {
  match detour {
    :home_is_edited => {
      edit_field(dev, :new, donor.new_id, field => { field.description = "On the label" })
      edit_field(dev, :new, donor.new_id, field => { field.description = "" })
    }
    :source_is_edited => {
      edit_field(dev, :old, donor.old_id, field => { field.length = 30 })
      edit_field(dev, :old, donor.old_id, field => { field.length = 40 })
    }
    :is_moved => {
      move_to(dev, donor.old_id, add_text(dev, :new, "Staff notes", 40))
      move_to(dev, donor.old_id, donor.new_id)
    }
    :is_joined => {
      lender = add_text(dev, :old, "Lender", 40)
      _ = map_to(dev, lender, donor.new_id)
      unmap(dev, lender)
    }
  }
}

test "a change cancels an approval, and changing it back doesn't restore it" with test_tabs {
  play(() => {
    dev = developer()
    donor = approved_donor(dev, curator())
    tab = dev.open_tab("/new/{donor.new_id}")
    tab.click("Edit field")
    expect tab.has_text(css("dialog"), "cancels 1 approval,")
    tab.click("Save")
    expect status_of(dev, donor.old_id) is :lossless

    take_detour(dev, donor, each(Detour.all))
    expect status_of(dev, donor.old_id) is :awaiting
    tab.visit("/history")
    expect tab.texts(css(".did-canceled_approval .deed strong")) == ["Dev"]
  })
}

test "a curator who opened a mapping before an edit is asked to look again" with test_tabs {
  play(() => {
    dev = developer()
    donor = dispute_donor(dev, curator())
    resubmit(dev, donor.old_id, "No")
    tab = curator("Cal").open_tab("/review")
    tab.click("Approve Donor → Public credit")
    take_detour(dev, donor, each(Detour.home_is_edited, Detour.is_moved))
    wait(each(0s, 20s))
    tab.click("Approve it")
    expect tab.has_text(css("dialog"), "changed since")
      and status_of(dev, donor.old_id) is :awaiting
    tab.click("Approve it")
    expect status_of(dev, donor.old_id) is :lossless
  })
}

test "an approval that races with an edit doesn't count, whichever comes first" {
  play(() => {
    (dev, cora) = (developer(), curator())
    donor = dispute_donor(dev, cora)
    resubmit(dev, donor.old_id, "No")
    seen = mapping_of(cora, donor.old_id)
    home = (seen.target else never).definition
    widening = Edit.of(home, Definition { ..home, length: 80 })
    simulate(only: [], () => {
      replies = tasks.map_index(2, i => if i == 0 {
        cora.post_call(Server.reviews.approve(Seen.of(seen), ""))
      } else {
        dev.post_call(Server.catalog.update(:new, donor.new_id, widening))
      })

      expect replies[0].status() == 200 or replies[0].contains("changed_elsewhere")
      expect replies[1].status() == 200 and status_of(dev, donor.old_id) is :awaiting
    })
  })
}

test "a later mapping that has a loss needs just its acceptance" {
  play(() => {
    (dev, cora) = (developer(), curator())
    donor = dispute_donor(dev, cora).old_id
    unmap(dev, donor)
    _ = map_to(dev, donor, add_text(dev, :new, "Label", 20))
    expect approve(cora, donor) fails e and e.kind is :invalid
    accept_all(cora, donor)
    expect status_of(dev, donor) is :accepted
  })
}

test "a dispute ends only if every sending back is reconsidered" {
  play(() => {
    (dev, cora) = (developer(), curator())
    donor = dispute_donor(dev, cora).old_id
    reconsider(cora, donor)
    expect status_of(dev, donor) is :lossless and mapping_of(dev, donor).approval is none
    if each(true, false) { return remove_field(dev, :old, donor) }

    send_back(cora, donor, "Still private")
    resubmit(dev, donor, "No")
    send_back(cora, donor, "Ask the registrar")
    reconsider(cora, donor)
    expect status_of(dev, donor) is :awaiting
    expect mapping_of(cora, donor).dispute?.reason.words == "Still private"
  })
}

test "a field that was sent back can't just be removed" with test_tabs {
  play(() => {
    dev = developer()
    donor = dispute_donor(dev, curator()).old_id
    expect remove_field(dev, :old, donor) fails e and e.kind is :invalid

    unmap(dev, donor)
    tab = dev.open_tab("/old/{donor}")
    expect tab.texts(css("hgroup .badge")) == ["No home yet"] and remarks(tab) == ["Private"]
    tab.click("Remove field")
    tab.click("Remove")
    expect tab.has_text(css("body"), "once a curator has accepted leaving it behind")
    expect status_of(dev, donor) is :unmapped
  })
}

test "a disputed field can be removed only while its drop is accepted" {
  play(() => {
    (dev, admin, cora) = (developer(), signed_in("admin"), curator())
    notes = add_text(dev, :old, "Care notes", none)
    _ = leave_behind(dev, notes)
    send_back(cora, notes, "We promised to keep these.")
    for someone in [copy dev, copy admin] {
      expect remove_field(someone, :old, notes) fails e and e.kind is :invalid
    }

    resubmit(dev, notes, "They're on paper too.")
    for someone in [copy dev, copy admin] {
      expect remove_field(someone, :old, notes) fails e and e.kind is :invalid
    }

    accept_all(cora, notes)
    if each(true, false) {
      edit_field(dev, :old, notes, field => { field.length = 90 })
      expect remove_field(dev, :old, notes) fails e and e.kind is :invalid
      accept_all(cora, notes)
    }

    remove_field(dev, :old, notes)
    expect dev.send(Server.catalog.list(:old)).is_empty()
  })
}

test "a disputed field of the sample goes with the sample, and one of the team's stays disputed" {
  play(() => {
    (admin, cora) = (signed_in("admin"), curator())
    admin.send(Server.sample.load())
    theirs = admin.send(Server.catalog.list(:old))[0].id
    ours = add_text(admin, :old, "Ours", 5)
    _ = map_to(admin, ours, admin.send(Server.catalog.list(:new))[0].id)
    for id in [copy theirs, copy ours] { send_back(cora, id, "Private") }
    expect remove_field(admin, :old, theirs) fails e and e.kind is :invalid

    admin.send(Server.sample.remove())
    expect admin.send(Server.catalog.list(:old)).map(field => field.id) == [ours]
    expect remove_field(admin, :old, ours) fails e and e.kind is :invalid
  })
}

test "a curator sees a field's latest objection, whichever mapping it was to" with test_tabs {
  play(() => {
    (dev, cora) = (developer(), curator())
    donor = dispute_donor(dev, cora).old_id
    for name in ["Staff notes", "Label"] { _ = map_to(dev, donor, add_text(dev, :new, name, 20)) }
    second = Seen.of(cora.send(Server.worksheet.old_detail(donor)).mappings[1])
    cora.send(Server.reviews.send_back(second, "Staff can't see it either."))
    answering = Seen.of(dev.send(Server.worksheet.old_detail(donor)).mappings[1])
    dev.send(Server.reviews.resubmit(answering, "Why not?"))

    // The earlier objection doesn't take the later one's place by being removed after it.
    for at in [each(0, 1), 0] {
      dev.send(
        Server.mappings.remove(Seen.of(dev.send(Server.worksheet.old_detail(donor)).mappings[at]))
      )
      shown = cora.send(Server.worksheet.old_detail(donor)).mappings.last()?.dispute
      expect shown?.reason.words == "Staff can't see it either."
        and shown?.reply?.words == "Why not?"
    }

    tab = cora.open_tab("/review")
    expect remarks(tab) == ["Staff can't see it either.", "Why not?"]
    tab.click("Accept Shortened: Donor → Label")
    expect tab.texts(css("dialog q")) == ["Staff can't see it either.", "Why not?"]
  })
}

// All that can be done to Donor without a curator. A Bool picks one of two homes.
type Move =
  | reply
  | unmap
  | map(Bool)
  | leave_behind
  | move(Bool)
  | edit_source
  | edit_home(Bool)
  | relist_home(Bool)
  | remove_source

// The server is free to refuse any of these.
fn attempt(dev: TestClient, old_id: Str, edit homes: [Text; 2], move: Move) {
  detail = dev.send(Server.worksheet.old_detail(old_id))
  first = detail.mappings.first()
  match move {
    :reply => if first is some(mapping) {
      _ = dev.post_call(Server.reviews.resubmit(Seen.of(mapping), "No"))
    }
    :unmap => if first is some(mapping) {
      _ = dev.post_call(Server.mappings.remove(Seen.of(mapping)))
    }
    :map(which) =>
      _ = dev.post_call(Server.mappings.propose(old_id, Proposal { new_id: homes[Int(which)] }))
    :leave_behind =>
      _ = dev.post_call(Server.mappings.propose(old_id, Proposal { new_id: none, note: "Unused" }))
    :move(which) => if first is some(mapping) {
      was = Proposal { new_id: mapping.target?.id, note: mapping.note }
      moving = Edit.of(was, Proposal { new_id: homes[Int(which)] })
      _ = dev.post_call(Server.mappings.revise(mapping.id, moving))
    }
    :edit_source => edit_field(dev, :old, old_id, field => { field.name = "Giver" })
    :edit_home(which) => edit_field(dev, :new, homes[Int(which)], field => { field.length = none })
    :relist_home(which) => homes[Int(which)] = relist(dev, homes[Int(which)])
    :remove_source => _ = dev.post_call(Server.catalog.remove(Seen.of(detail.removal)))
  }
}

test "a field that was sent back stays listed and unsettled, whatever is done without a curator" (
  moves: [Move; 6],
  is_admin: Bool,
) {
  play(() => {
    dev = if is_admin { signed_in("admin") } else { developer() }
    donor = dispute_donor(dev, curator())
    var homes = [copy donor.new_id, add_text(dev, :new, "Staff notes", 20)]
    for move in moves {
      attempt(dev, donor.old_id, edit homes, move)
      expect dev.send(Server.worksheet.old_fields()).map(it => it.status.is_settled) == [false]
    }
  })
}
