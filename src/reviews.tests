import calls { Edit }
import tasks
import test_tabs { css, wait }
import server/scenarios { kill, start }
import ../share/definition { Definition, Side }
import ./account { signed_in }
import ./catalog
import ./helpers {
  accept_all, add_text, curator, developer, edit_field, leave_behind, map_to, mapping_of, move_to,
  remove_field, resubmit, send_back, squeeze_makers, status_of, unmap,
}
import ./main { play }
import ./mappings { Proposal }
import ./people { invited }
import ./roles { Role }

with scenarios

test "a field is settled once a curator has accepted each of its losses" with test_tabs {
  play(() => {
    makers = squeeze_makers(developer())
    tab = curator().open_tab("/old/{makers.old_id}")
    tab.click("Accept Squeezed: Makers → Artist")
    tab.type("Why it's acceptable (optional)", "Only six records have two.")
    tab.click("Accept the loss")
    expect tab.is_visible("Accepted by Cora") and tab.is_visible("Only six records have two.")
    expect tab.texts(css("hgroup .badge")) == ["Needs a curator"]

    tab.click("Accept Shortened: Makers → Artist")
    tab.click("Accept the loss")
    expect tab.texts(css("hgroup .badge")) == ["Loss accepted"]
    tab.click("Withdraw Squeezed: Makers → Artist")
    expect tab.texts(css("hgroup .badge")) == ["Needs a curator"]
  })
}

test "nobody but a curator is offered a decision, or can send one" with test_tabs {
  play(() => {
    makers = squeeze_makers(developer()).old_id
    (other, _) = invited("Ola", each(Role.reader, Role.developer, Role.admin))
    expect other.open_tab("/old/{makers}").count(css(".losses button")) == 0
    expect accept_all(other, makers) fails e
      and e.message == "Only a curator can accept a loss or send a mapping back."

    accept_all(curator(), makers)
    withdrawing = Server.reviews.withdraw(Seen.of(mapping_of(other, makers)), :squeezed)
    expect other.send(withdrawing) fails e and e.kind is :forbidden
  })
}

test "changing either field cancels the acceptance, and changing it back doesn't restore it" {
  play(() => {
    dev = developer()
    makers = squeeze_makers(dev)
    accept_all(curator(), makers.old_id)
    (side, id) = if each(true, false) {
      (Side.old, makers.old_id)
    } else {
      (Side.new, makers.new_id)
    }

    edit_field(dev, side, id, _ => {})
    expect status_of(dev, makers.old_id) is :accepted

    for description in ["Who made it", ""] {
      edit_field(dev, side, id, field => { field.description = Note.of(description) else never })
      expect mapping_of(dev, makers.old_id).findings.all(finding => finding.acceptance is none)
      expect status_of(dev, makers.old_id) is :awaiting
    }
  })
}

test "changing the mapping cancels the acceptance, but saving it as it was doesn't" {
  play(() => {
    dev = developer()
    makers = squeeze_makers(dev)
    accept_all(curator(), makers.old_id)
    move_to(dev, makers.old_id, makers.new_id)
    expect status_of(dev, makers.old_id) is :accepted

    move_to(dev, makers.old_id, makers.new_id, note: "Only the first is kept.")
    expect status_of(dev, makers.old_id) is :awaiting
  })
}

test "accepting a mix of two fields doesn't cover a third, even once that has gone again" {
  play(() => {
    dev = developer()
    place = add_text(dev, :new, "Place", none)
    sources = ["City", "Country", "Site"].map(name => add_text(dev, :old, name, 40))
    for source in sources[..2] { _ = map_to(dev, source, place) }
    accept_all(curator(), sources[0])
    expect status_of(dev, sources[0]) is :accepted and status_of(dev, sources[1]) is :awaiting

    _ = map_to(dev, sources[2], place)
    expect status_of(dev, sources[0]) is :awaiting
    unmap(dev, sources[2])
    expect status_of(dev, sources[0]) is :awaiting
  })
}

test "an accepted mix isn't restored by removing the other field and listing it again" {
  play(() => {
    dev = developer()
    place = add_text(dev, :new, "Place", none)
    (city, country) = (add_text(dev, :old, "City", 40), add_text(dev, :old, "Country", 40))
    for source in [copy city, copy country] { _ = map_to(dev, source, place) }
    accept_all(curator(), city)
    remove_field(dev, :old, country)
    expect status_of(dev, city) is :lossless
    _ = map_to(dev, add_text(dev, :old, "Country", 40), place)
    expect status_of(dev, city) is :awaiting
  })
}

test "a developer is warned of what an edit cancels, and the history records it" with test_tabs {
  play(() => {
    (dev, cora) = (developer(), curator())
    makers = squeeze_makers(dev).old_id
    accept_all(cora, makers)
    tab = dev.open_tab("/old/{makers}")
    tab.click("Edit field")
    expect tab.has_text(css("dialog"), "cancels 2 acceptances")
    tab.click("Cancel")

    cora.send(Server.reviews.withdraw(Seen.of(mapping_of(cora, makers)), :squeezed))
    tab.reload()
    tab.click("Change Makers → Artist")
    expect tab.has_text(css("dialog"), "cancels 1 acceptance,")
    tab.type("Note for the curators", "Only the first is kept.")
    tab.click("Save")
    expect tab.texts(css(".deed"))[..3] == [
      "Dev made a change that canceled an acceptance on Makers → Artist",
      "Dev changed Makers → Artist",
      "Cora withdrew an acceptance on Makers → Artist",
    ]
  })
}

test "an acceptance outlasts other fields' changes and a restart, but not its mapping" {
  play(() => {
    dev = developer()
    shelf = add_text(dev, :old, "Shelf", 10)
    _ = leave_behind(dev, shelf)
    accept_all(curator(), shelf)
    edit_field(dev, :new, squeeze_makers(dev).new_id, field => { field.length = 5 })
    kill()
    start([])
    expect status_of(dev, shelf) is :accepted

    unmap(dev, shelf)
    _ = leave_behind(dev, shelf)
    expect status_of(dev, shelf) is :awaiting
  })
}

test "a loss can't be accepted in advance, or twice" {
  play(() => {
    (makers, cora) = (squeeze_makers(developer()).old_id, curator())
    accept_all(cora, makers)
    seen = Seen.of(mapping_of(cora, makers))
    expect cora.send(Server.reviews.accept(seen, :dropped, "")) fails e
      and e.message == "That loss isn't flagged on this mapping."
    expect cora.send(Server.reviews.accept(seen, :squeezed, "")) fails e
      and e.message == "That loss has already been accepted."
  })
}

test "a curator is stopped once if the loss grows while they're deciding" with test_tabs {
  play(() => {
    dev = developer()
    makers = squeeze_makers(dev)
    tab = curator().open_tab("/old/{makers.old_id}")
    tab.click("Accept Shortened: Makers → Artist")
    edit_field(dev, :new, makers.new_id, field => { field.length = 8 })
    wait(each(0s, 20s))
    tab.click("Accept the loss")
    expect tab.has_text(css("dialog"), "changed since")
      and tab.has_text(css("dialog"), "room for 8.")
    expect not tab.is_visible("Accepted by Cora")
    tab.click("Accept the loss")
    expect tab.is_visible("Accepted by Cora")
  })
}

test "an acceptance whose reply is lost is saved, with no complaint" with test_tabs {
  play(() => {
    tab = curator().open_tab("/old/{squeeze_makers(developer()).old_id}")
    tab.click("Accept Squeezed: Makers → Artist")
    tab.set_network(each(:lost_request(1), :lost_reply(1), :repeat(5s)))
    tab.click("Accept the loss")
    wait(45s)
    expect tab.is_visible("Accepted by Cora") and tab.count(css("dialog")) == 0
  })
}

test "an acceptance that races with an edit doesn't count, whichever comes first" {
  play(() => {
    (dev, cora) = (developer(), curator())
    makers = squeeze_makers(dev)
    seen = mapping_of(cora, makers.old_id)
    artist = (seen.target else never).definition
    shrinking = Edit.of(artist, Definition { ..artist, length: 8 })
    simulate(only: [], () => {
      replies = tasks.map_index(2, i => if i == 0 {
        cora.post_call(Server.reviews.accept(Seen.of(seen), :squeezed, ""))
      } else {
        dev.post_call(Server.catalog.update(:new, makers.new_id, shrinking))
      })

      expect replies[0].status() == 200 or replies[0].contains("changed_elsewhere")
      expect replies[1].status() == 200
      expect mapping_of(cora, makers.old_id).findings.all(finding => finding.acceptance is none)
    })
  })
}

test "a mix that's accepted while a third field joins is refused or canceled, and stays so" {
  play(() => {
    (dev, cora) = (developer(), curator())
    place = add_text(dev, :new, "Place", none)
    sources = ["City", "Country", "Site"].map(name => add_text(dev, :old, name, 40))
    for source in sources[..2] { _ = map_to(dev, source, place) }
    seen = Seen.of(mapping_of(cora, sources[0]))
    simulate(only: [], () => {
      replies = tasks.map_index(2, i => if i == 0 {
        cora.post_call(Server.reviews.accept(seen, :mixed(["Country"]), ""))
      } else {
        dev.post_call(Server.mappings.propose(sources[2], Proposal { new_id: place }))
      })

      deeds = cora.send(Server.history.page(sources[0], none)).entries.map(entry => entry.deed)
      if replies[0].status() == 200 {
        expect deeds == [:canceled, :accepted, :proposed, :listed]
      } else {
        expect replies[0].contains("changed_elsewhere") and deeds == [:proposed, :listed]
      }

      unmap(dev, sources[2])
      expect status_of(dev, sources[0]) is :awaiting
    })
  })
}

test "an acceptance is saved once with its history, even if the server crashes or its disk fails" {
  play(() => {
    (makers, cora) = (squeeze_makers(developer()).old_id, curator())
    same_call = cora.with_header("idempotency-key", "first-acceptance")
    accepting = Server.reviews.accept(Seen.of(mapping_of(cora, makers)), :squeezed, "")
    _ = simulate(() => same_call.post_call(accepting))
    same_call.send(accepting)
    expect mapping_of(cora, makers).findings[0].acceptance?.author == "Cora"
    expect cora.send(Server.history.page(none, none)).entries.count(it => it.deed is :accepted) == 1
  })
}

test "a curator who is made a developer can't accept from a screen that's still open"
    with test_tabs {
  play(() => {
    (makers, (cora, cora_id)) = (squeeze_makers(developer()).old_id, invited("Cora", :curator))
    tab = cora.open_tab("/old/{makers}")
    tab.click("Accept Squeezed: Makers → Artist")
    tab.set_network(:late_request(2s))
    tab.click("Accept the loss")
    signed_in("admin").send(Server.people.set_role(cora_id, :developer))
    wait(10s)
    expect tab.has_text(css("body"), "Only a curator can accept a loss")
    expect mapping_of(cora, makers).findings[0].acceptance is none
  })
}

// ## Sending back

test "a mapping is sent back, mended, resubmitted and approved, and its field is then settled"
    with test_tabs {
  play(() => {
    dev = developer()
    makers = squeeze_makers(dev)
    desk = curator().open_tab("/old/{makers.old_id}")
    desk.click("Send back Makers → Artist")
    desk.click("Send it back")
    expect desk.is_visible("Tell the developers what's wrong.")
    desk.type("What should change", "Keep every maker.")
    desk.click("Send it back")
    expect desk.count(css(".losses button")) == 0

    edit_field(dev, :new, makers.new_id, field => {
      field.length = none
      field.is_repeating = true
    })

    expect status_of(dev, makers.old_id) is :sent_back

    tab = dev.open_tab("/old/{makers.old_id}")
    expect tab.is_visible("Sent back by Cora") and tab.is_visible("Keep every maker.")
    tab.click("Resubmit Makers → Artist")
    tab.type("What you've changed, or why you couldn't", "Artist now repeats.")
    tab.click("Resubmit it")
    wait(15s)
    expect desk.is_visible("Artist now repeats.")
      and desk.texts(css("hgroup .badge")) == ["Needs a curator"]
    desk.click("Approve Makers → Artist")
    desk.click("Approve it")
    expect desk.texts(css("hgroup .badge")) == ["No loss"]
  })
}

test "sending back cancels acceptances, and resubmitting doesn't accept anything" {
  play(() => {
    (dev, cora) = (developer(), curator())
    makers = squeeze_makers(dev).old_id
    accept_all(cora, makers)
    send_back(curator("Cal"), makers)
    expect accept_all(cora, makers) fails e and e.message.contains("waiting for a developer")
    resubmit(dev, makers)
    expect status_of(dev, makers) is :awaiting
    accept_all(cora, makers)
    expect status_of(dev, makers) is :accepted
  })
}

test "a mapping with no loss can be sent back, and only a curator can reconsider" with test_tabs {
  play(() => {
    (dev, cora) = (developer(), curator())
    donor = add_text(dev, :old, "Donor", 80)
    _ = map_to(dev, donor, add_text(dev, :new, "Credit line", 200))
    expect send_back(dev, donor) fails e and e.kind is :forbidden
    send_back(cora, donor)
    expect status_of(dev, donor) is :sent_back

    seen = Seen.of(mapping_of(dev, donor))
    expect dev.send(Server.reviews.reconsider(seen)) fails e and e.kind is :forbidden
    expect cora.send(Server.reviews.resubmit(seen, "Done")) fails e and e.kind is :forbidden
    cora.open_tab("/old/{donor}").click("Reconsider Donor → Credit line")
    expect status_of(dev, donor) is :lossless
  })
}

test "if one curator accepts while another sends back, the second is told to look again" {
  play(() => {
    (cora, cal) = (curator(), curator("Cal"))
    seen = Seen.of(mapping_of(cora, squeeze_makers(developer()).old_id))
    simulate(only: [], () => {
      replies = tasks.map_index(2, i => if i == 0 {
        cora.post_call(Server.reviews.accept(seen, :squeezed, ""))
      } else {
        cal.post_call(Server.reviews.send_back(seen, "Keep every maker."))
      })

      expect replies.count(reply => reply.status() == 200) == 1
      expect replies.count(reply => reply.contains("changed_elsewhere")) == 1
    })
  })
}
