import tasks
import test_tabs { css }
import server/scenarios
import ../share/loss { Shortfall }
import ./helpers {
  add_text, curator, developer, leave_behind, map_to, row_of, squeeze_makers, status_of,
}
import ./main { play }

with scenarios

test "a field has no home until it's mapped, and is settled if it then loses nothing" {
  play(() => {
    dev = developer()
    title = add_text(dev, :old, "Title", 200)
    expect status_of(dev, title) is :unmapped
    _ = map_to(dev, title, add_text(dev, :new, "Object title", 200))
    expect status_of(dev, title) is :lossless and row_of(dev, title).homes == ["Object title"]
  })
}

test "a loss in one of a field's homes keeps it unsettled, though another is safe" {
  play(() => {
    dev = developer()
    makers = squeeze_makers(dev).old_id
    _ = map_to(dev, makers, add_text(dev, :new, "Agents", none, is_repeating: true))
    expect row_of(dev, makers).losses
      == [:squeezed, :shortened(Shortfall { needed: 120, room: 80 })]
    expect status_of(dev, makers) is :awaiting
  })
}

test "a second source unsettles the field that was there first" {
  play(() => {
    dev = developer()
    (city, country) = (add_text(dev, :old, "City", 40), add_text(dev, :old, "Country", 40))
    place = add_text(dev, :new, "Place", none)
    for source in [copy city, copy country] { _ = map_to(dev, source, place) }
    expect row_of(dev, city).losses == [:mixed(["Country"])] and status_of(dev, city) is :awaiting
    expect row_of(dev, country).losses == [:mixed(["City"])]
  })
}

test "leaving a field behind takes a reason, and doesn't settle it" {
  play(() => {
    dev = developer()
    shelf = add_text(dev, :old, "Shelf", 10)
    expect dev.send(Server.mappings.propose(shelf, Proposal { new_id: none, note: " " })) fails e
      and e.message == "Tell the curators why it can be left behind."
    _ = leave_behind(dev, shelf)
    expect row_of(dev, shelf).losses == [:dropped] and status_of(dev, shelf) is :awaiting
  })
}

test "a mapping that makes no sense is refused, with the reason" {
  play(() => {
    dev = developer()
    (makers, shelf) = (squeeze_makers(dev), add_text(dev, :old, "Shelf", 10))
    _ = leave_behind(dev, shelf)
    expect map_to(dev, makers.old_id, makers.new_id) fails e
      and e.message == "It already feeds that field."
    expect leave_behind(dev, makers.old_id) fails e
      and e.message.contains("can't be left behind too")
    expect map_to(dev, shelf, makers.new_id) fails e and e.message.contains("is to be left behind")
    expect map_to(dev, makers.old_id, shelf) fails e and e.kind is :not_found
    expect map_to(dev, makers.new_id, makers.new_id) fails e and e.kind is :not_found
    expect map_to(curator(), shelf, makers.new_id) fails e and e.kind is :forbidden
  })
}

test "if one developer maps a field while another leaves it behind, just one succeeds" {
  play(() => {
    devs = [developer("Dev"), developer("Dana")]
    (shelf, location) =
      (add_text(devs[0], :old, "Shelf", 10), add_text(devs[0], :new, "Location", 10))
    proposals = [Proposal { new_id: location }, Proposal { new_id: none, note: "Out of date" }]
    simulate(only: [], () => {
      replies =
        tasks.map_index(2, i => devs[i].post_call(Server.mappings.propose(shelf, proposals[i])))
      expect replies.count(reply => reply.status() == 200) == 1
    })
  })
}

test "a developer moves a mapping to a better home, and then removes it" with test_tabs {
  play(() => {
    makers = squeeze_makers(developer())
    dana = developer("Dana")
    _ = add_text(dana, :new, "Agents", 120, is_repeating: true)
    tab = dana.open_tab("/old/{makers.old_id}")
    tab.click("Change Makers → Artist")
    expect tab.value("New field") == "Artist"
    tab.type("New field", "ag")
    tab.click(css("[role=option]", text: "Agents"))
    tab.click("Save")
    expect tab.is_visible("Proposed by Dana") and status_of(dana, makers.old_id) is :lossless

    tab.click("Remove Makers → Agents")
    tab.click(css("dialog button", text: "Remove"))
    expect tab.is_visible("No home yet")
  })
}
