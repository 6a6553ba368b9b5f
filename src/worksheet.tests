import test_tabs { css }
import server/scenarios
import ./helpers { add_text, curator, developer, squeeze_makers }
import ./main { play }
import ./catalog

with scenarios

test "a developer sees what a mapping would lose, proposes it, and finds it in the table"
    with test_tabs {
  play(() => {
    dev = developer()
    _ = add_text(dev, :old, "Makers", 120, is_repeating: true)
    _ = add_text(dev, :new, "Artist", 80)
    _ = add_text(dev, :new, "Agents", 120, is_repeating: true)
    tab = dev.open_tab("/")
    tab.click("Makers")
    expect tab.is_visible("This field has no home yet, so everything in it would be dropped.")

    tab.click("Choose a home")
    tab.type("New field", "age")
    tab.click(css("[role=option]", text: "Agents"))
    expect tab.is_visible("Nothing would be lost.")
    tab.type("New field", "art")
    tab.click(css("[role=option]", text: "Artist"))
    expect tab.texts(css(".forecast strong")) == ["Squeezed.", "Shortened."]
    tab.type("Note for the curators", "Joined with semicolons")
    tab.click("Propose")
    expect tab.texts(css(".mapping .losses p"))[1]
      == "Shortened. A value can run to 120 characters, but the new field has room for 80. The rest will be cut off."
    expect tab.is_visible("Joined with semicolons") and tab.is_visible("Proposed by Dev")

    tab.click("Old fields")
    expect tab.texts(css("tbody .badge")) == ["Squeezed", "Shortened", "Needs a curator"]
    expect tab.is_visible("Artist")
  })
}

test "a developer proposes to leave a field behind" with test_tabs {
  play(() => {
    dev = developer()
    tab = dev.open_tab("/old/{add_text(dev, :old, "Shelf", 10)}")
    tab.click("Leave it behind")
    tab.click("Propose")
    expect tab.is_visible("Tell the curators why it can be left behind.")
    tab.type("Why it isn't needed", "The vault was rebuilt.")
    tab.click("Propose")
    expect tab.is_visible("Dropped. Nothing in this field will reach the new system.")
    expect not tab.is_visible("Add another home")
  })
}

test "the table can be narrowed to a status or a loss" with test_tabs {
  play(() => {
    dev = developer()
    _ = squeeze_makers(dev)
    _ = add_text(dev, :old, "Shelf", 10)
    tab = curator().open_tab("/?filter=status:unmapped")
    expect tab.texts(css(".row-link")) == ["Shelf"]
    tab.visit("/?filter=losses:Squeezed")
    expect tab.texts(css(".row-link")) == ["Makers"]
    tab.click("Makers")
    expect not tab.is_visible("Add another home")
  })
}

test "a required field is pointed out until something is sure to fill it" with test_tabs {
  play(() => {
    dev = developer()
    _ = add_text(dev, :old, "Storage", 40)
    _ = add_text(dev, :new, "Alt text", 200)
    _ = dev.send(Server.catalog.add(:new, Definition { name: "Location", is_required: true }))
    tab = dev.open_tab("/new")
    expect tab.texts(css("tbody .badge")) == ["Starts empty", "Nothing fills it"]

    tab.click("Location")
    tab.click("Feed it from an old field")
    tab.type("Old field", "sto")
    tab.click(css("[role=option]", text: "Storage"))
    tab.click("Propose")
    expect tab.texts(css("hgroup .badge")) == ["May be left blank"]

    tab.click("Edit field")
    tab.type("Default value", "Not yet inventoried")
    tab.click("Save")
    tab.click("New fields")
    expect tab.texts(css("tbody tr:last-child td"))[1..] == ["Yes", "Storage", "Filled"]
  })
}
