import test_tabs { css }
import server/scenarios
import ./helpers {
  accept_all, add_text, curator, developer, edit_field, leave_behind, map_to, send_back,
  squeeze_makers,
}
import ./main { play }
import ./catalog

with scenarios

test "a developer sees what a mapping would lose, proposes it, and finds it in the table"
    with test_tabs {
  play(() => {
    dev = developer()
    _ = add_text(dev, :old, "Makers", 120, is_repeating: true)
    _ = add_text(dev, :new, "Artist", 80)
    _ = add_text(dev, :new, "Agents", 120, is_repeating: true)
    tab = dev.open_tab("/old")
    tab.click("Makers")
    expect tab.is_visible("This field has no home yet, so everything in it would be dropped.")

    tab.click("Choose a home")
    tab.type("New field", "age")
    tab.click(css("[role=option]", text: "Agents"))
    expect tab.is_visible("Nothing would be lost.")
    tab.type("New field", "art")
    tab.click(css("[role=option]", text: "Artist"))
    expect tab.texts(css(".forecast strong")) == ["Squeezed.", "Shortened."]
    tab.type("Note for the curators", "Joined with semicolons")
    tab.click("Propose")
    expect tab.texts(css(".mapping .losses p"))[1]
      == "Shortened. A value can run to 120 characters, but the new field has room for 80. The rest will be cut off."
    expect tab.is_visible("Joined with semicolons") and tab.is_visible("Proposed by Dev")

    tab.click("Old fields")
    expect tab.texts(css("tbody .badge")) == ["Squeezed", "Shortened", "Needs a curator"]
    expect tab.is_visible("Artist")
  })
}

test "a developer proposes to leave a field behind" with test_tabs {
  play(() => {
    dev = developer()
    tab = dev.open_tab("/old/{add_text(dev, :old, "Shelf", 10)}")
    tab.click("Leave it behind")
    tab.click("Propose")
    expect tab.is_visible("Tell the curators why it can be left behind.")
    tab.type("Why it isn't needed", "The vault was rebuilt.")
    tab.click("Propose")
    expect tab.is_visible("Dropped. Nothing in this field will reach the new system.")
    expect not tab.is_visible("Add another home")
  })
}

test "the table can be narrowed to a status or a loss" with test_tabs {
  play(() => {
    dev = developer()
    _ = squeeze_makers(dev)
    _ = add_text(dev, :old, "Shelf", 10)
    tab = curator().open_tab("/old?filter=status:unmapped")
    expect tab.texts(css(".row-link")) == ["Shelf"]
    tab.visit("/old?filter=losses:Squeezed")
    expect tab.texts(css(".row-link")) == ["Makers"]
    tab.click("Makers")
    expect not tab.is_visible("Add another home")
  })
}

test "a required field is pointed out until something is sure to fill it" with test_tabs {
  play(() => {
    dev = developer()
    _ = add_text(dev, :old, "Storage", 40)
    _ = add_text(dev, :new, "Alt text", 200)
    _ = dev.send(Server.catalog.add(:new, Definition { name: "Location", is_required: true }))
    tab = dev.open_tab("/new")
    expect tab.texts(css("tbody .badge")) == ["Starts empty", "Nothing fills it"]

    tab.click("Location")
    tab.click("Feed it from an old field")
    tab.type("Old field", "sto")
    tab.click(css("[role=option]", text: "Storage"))
    tab.click("Propose")
    expect tab.texts(css("hgroup .badge")) == ["May be left blank"]

    tab.click("Edit field")
    tab.type("Default value", "Not yet inventoried")
    tab.click("Save")
    expect tab.texts(css(".facts dd")) == ["Text, any length", "Yes", "Not yet inventoried"]
    tab.click("New fields")
    expect tab.texts(css("tbody tr:last-child td"))[1..] == ["Yes", "Storage", "Filled"]
  })
}

test "the overview counts old fields by how they stand, and by what they could lose"
    with test_tabs {
  play(() => {
    (dev, cora) = (developer(), curator())
    tab = cora.open_tab("/")
    expect tab.is_visible("No old fields have been listed yet")

    // Title has two homes, and still counts once.
    title = add_text(dev, :old, "Title", 50)
    for name in ["Name", "Sort name"] { _ = map_to(dev, title, add_text(dev, :new, name, 50)) }
    place = add_text(dev, :new, "Place", none)
    for name in ["City", "Country"] { _ = map_to(dev, add_text(dev, :old, name, 40), place) }
    shelf = add_text(dev, :old, "Shelf", 10)
    _ = leave_behind(dev, shelf)
    accept_all(cora, shelf)
    send_back(cora, squeeze_makers(dev).old_id)
    for name in ["Marks", "Notes", "Value"] { _ = add_text(dev, :old, name, none) }
    _ = dev.send(Server.catalog.add(:new, Definition { name: "Rights", is_required: true }))

    tab.reload()
    expect tab.texts(css("h1")) == ["2 of 8 old fields settled"]
    expect tab.texts(css(".tallies a"))
      == ["1 No loss", "1 Loss accepted", "2 Needs a curator", "1 Sent back", "3 No home yet"]
    expect tab.attribute(css(".progress .is-unmapped"), "style") is some(style)
      and style.contains("flex-grow: 3")
    expect tab.texts(css(".loss-summary a")).join(", ")
      == "Dropped (4), Marks, Notes, Value, Shelf, Shortened (1), Makers, Mixed (2), City, Country, Squeezed (1), Makers, Converted (0), Terms unchecked (0), Terms lost (0), Terms merged (0), Terms renamed (0)"
    expect tab.texts(css(".gaps a")) == ["Rights"]

    tab.click("2 Needs a curator")
    expect tab.texts(css(".row-link")) == ["City", "Country"]
  })
}

test "a curator sees what would be cut from a real record" with test_tabs {
  play(() => {
    dev = developer()
    makers = squeeze_makers(dev)
    edit_field(dev, :old, makers.old_id, field => { field.example = "Anne Roy\nLuc Côté" })
    edit_field(dev, :new, makers.new_id, field => { field.length = 13 })
    tab = curator().open_tab("/review")
    expect tab.texts(css(".example dd")) == ["Anne Roy", "Luc Côté", "Anne Roy; Luc Côté"]
    expect tab.texts(css(".example del")) == ["Côté"]

    // A page from an earlier release may still be open.
    expect dev.post_call(Server.worksheet.old_detail(makers.old_id)).contains(`"outcome":[{"kept":`)
  })
}

test "each line on the map joins the right two fields, in its status's color" with test_tabs {
  play(() => {
    dev = developer()
    tab = curator().open_tab("/map")
    expect tab.is_visible("No fields have been listed yet.")
    _ = add_text(dev, :new, "Alt text", none)
    _ = leave_behind(dev, add_text(dev, :old, "Shelf", 10))
    makers = squeeze_makers(dev).old_id
    _ = map_to(dev, makers, add_text(dev, :new, "Agents", none, is_repeating: true))

    tab.reload()
    expect tab.attribute(css("path.dropped"), "d") == "M0 5 H30"
    expect tab.attribute(css("path.is-awaiting:not(.dropped)"), "d") == "M0 15 C50 15 50 15 100 15"
    expect tab.attribute(css("path.is-lossless"), "d") == "M0 15 C50 15 50 25 100 25"

    // The line that's safe ends halfway down the third row, which is Agents'.
    (gap, agents) =
      (tab.bounding_box(css(".diagram svg")), tab.bounding_box(css("a.new", showing: "Agents")))
    expect (gap.y + gap.height * 25.0 / 40.0 - (agents.y + agents.height / 2.0)).abs() < 1.0
    tab.hover(css("a.new", showing: "Agents"))
    expect tab.count(css("path.followed")) == 1 and tab.count(css("path.followed.is-lossless")) == 1
  })
}
