import test_tabs { css, wait }
import server/scenarios
import ../share/definition { FieldName, Note }
import ./helpers {
  add_text, developer, edit_field, heading, map_to, paste_sheet, removal_of, squeeze_makers,
  status_of,
}
import ./main { play }
import ./people { invited }

with scenarios

test "a developer lists a field, and a curator sees it but can't add one" with test_tabs {
  play(() => {
    (curator, _) = invited("cora", :curator)
    (watching, tab) = (curator.open_tab("/old"), invited("dev", :developer).0.open_tab("/old"))
    expect tab.is_visible("No fields have been listed yet.")
    tab.click("Add a field")
    tab.type("Name", " Maker ")
    tab.type("Length in characters", "80")
    tab.click("Can hold several values")
    tab.click("Add")

    wait(15s)
    expect watching.texts(css("tbody :is(a, small)"))
      == ["Maker", "Text, up to 80 characters, several values"]
    expect not watching.is_visible("Add a field")
    expect curator.send(Server.catalog.add(:old, Definition { name: "Title" })) fails e
      and e.message == "Only a developer can change fields and mappings."
  })
}

test "a mistake in a field is explained, and what was typed stays" with test_tabs {
  play(() => {
    (dev, _) = invited("dev", :developer)
    for side in Side.all {
      _ = dev.send(Server.catalog.add(side, Definition { name: "Créateur" }))
    }

    tab = dev.open_tab("/new")
    tab.click("Add a field")
    tab.type("Name", "CRÉATEUR")
    tab.type("Length in characters", "0")
    tab.click("Add")
    expect tab.is_visible("Enter a length of 1 or more, or leave it blank for no limit.")
    tab.type("Length in characters", "6")
    tab.click("Add")
    expect tab.is_visible("The new system already has a field called “Créateur”.")
    tab.type("Name", "Artiste")
    tab.type("Default value", "Inconnu")
    tab.click("Add")
    expect tab.is_visible("The default value has to fit in 6 characters.")
    expect tab.value("Name") == "Artiste"
  })
}

test "a date keeps no length that was typed before its type was chosen" {
  play(() => {
    (dev, _) = invited("dev", :developer)
    _ = dev.send(Server.catalog.add(:old, Definition { name: "Made", kind: :date, length: 4 }))
    expect dev.send(Server.catalog.list(:old))[0].definition.length is none
  })
}

test "making room in the new field settles the old one" with test_tabs {
  play(() => {
    dev = developer()
    makers = squeeze_makers(dev)
    tab = dev.open_tab("/new/{makers.new_id}")
    tab.click("Edit field")
    tab.type("Length in characters", "")
    tab.click("Can hold several values")
    tab.click("Save")
    expect tab.is_visible("No loss") and status_of(dev, makers.old_id) is :lossless
  })
}

test "an edit doesn't undo another developer's that was saved meanwhile" with test_tabs {
  play(() => {
    (dev, dana) = (developer(), developer("Dana"))
    artist = squeeze_makers(dev).new_id
    tab = dev.open_tab("/new/{artist}")
    tab.click("Edit field")
    tab.type("Name", "Creator")
    edit_field(dana, :new, artist, field => { field.length = 200 })
    tab.click("Save")
    expect dana.send(Server.catalog.list(:new))[0].definition.name == "Artist"
    tab.click("Save")
    expect dana.send(Server.catalog.list(:new))[0].definition
      == Definition { name: "Creator", length: 200 }
  })
}

test "removing a new field leaves its sources with no home" with test_tabs {
  play(() => {
    dev = developer()
    makers = squeeze_makers(dev)
    tab = dev.open_tab("/new/{makers.new_id}")
    tab.click("Remove field")
    expect tab.has_text(css("dialog"), "Its 1 mapping will go too")
    tab.click("Remove")
    expect tab.address() == "/new" and tab.is_visible("No fields have been listed yet.")
    expect status_of(dev, makers.old_id) is :unmapped
    tab.visit("/new/{makers.new_id}")
    expect tab.is_visible("That new field has been removed.")
  })
}

test "a field isn't removed if it has gained a mapping since it was shown" {
  play(() => {
    dev = developer()
    artist = squeeze_makers(dev).new_id
    seen = Seen.of(removal_of(dev, :new, artist))
    _ = map_to(developer("Dana"), add_text(dev, :old, "School", 40), artist)
    expect dev.send(Server.catalog.remove(seen)) fails e and e.code == "changed_elsewhere"
  })
}

test "a required field whose default is NULL beside a no-break space is still pointed out"
    with test_tabs {
  play(() => {
    dev = developer()
    typed: List<Note> = ["NULL\u{a0}", "\u{a0}(null)", "\\N\u{202f}", "Null island"]
    for at, default_value in typed {
      name = FieldName.of("F{at}") else never
      field = Definition { name, length: 80, is_required: true, default_value }
      _ = dev.send(Server.catalog.add(:new, field))
    }

    tab = dev.open_tab("/new")
    expect tab.texts(css("tbody .badge"))
      == ["Nothing fills it", "Nothing fills it", "Nothing fills it", "Has a default"]
    tab.visit("/")
    expect tab.texts(css(".gaps a")) == ["F0", "F1", "F2"]
  })
}

test "a date whose default is “Unknown” is pointed out, and its screen says why" with test_tabs {
  play(() => {
    dev = developer()
    made = Definition { name: "Made", kind: :date, is_required: true, default_value: "Unknown" }
    tab = dev.open_tab("/new/{dev.send(Server.catalog.add(:new, made))}")
    expect tab.texts(css("hgroup .badge")) == ["Nothing fills it"]
    expect tab.texts(css(".alert.warning")) == [
      "The default value “Unknown” doesn't suit the type “Date”, so it counts as no default. That type takes a real date as YYYY-MM-DD, or CURRENT_DATE.",
    ]

    tab.click("Edit field")
    expect tab.value("Default value") == "Unknown"
    tab.type("Default value", "CURRENT_DATE")
    tab.click("Save")
    expect tab.texts(css("hgroup .badge")) == ["Has a default"] and tab.count(css(".alert")) == 0
  })
}

const canoe = "Model of a Haida canoe with two paddles"

test "an old field is refused if its own example doesn't fit its length" with test_tabs {
  play(() => {
    dev = developer()
    tab = dev.open_tab("/old")
    tab.click("Add a field")
    tab.type("Name", "Title")
    tab.type("Length in characters", "20")
    tab.type("Example", canoe)
    tab.click("Add")
    message = "A line of the example has 39 characters, but the length is 20."
    expect tab.is_visible(message)
    tab.type("Length in characters", each("39", ""))
    tab.click("Add")
    expect tab.texts(css(".row-link")) == ["Title"]

    title = dev.send(Server.catalog.list(:old))[0].id
    expect edit_field(dev, :old, title, field => { field.length = 20 }) fails e
      and e.message == message
    subtitle = Definition { name: "Subtitle", length: 20, example: canoe }
    expect dev.send(Server.catalog.add_many(:old, [subtitle])) fails e and e.message == message

    tab.click("Import")
    paste_sheet(tab, "{heading},example\nMade,date,,no,no,\nLabel,text,20,no,no,{canoe}")
    expect tab.is_visible("Line 3: {message}")
  })
}

test "an example is measured a line at a time, in characters, and not against a date" {
  play(() => {
    dev = developer()
    makers = Definition {
      name: "Makers",
      length: 6,
      is_repeating: true,
      example: " Québec\u{a0}\r\nRoy",
    }

    made = Definition { name: "Made", kind: :date, length: 4, example: "12 March 1890" }
    for definition in [makers, made] { _ = dev.send(Server.catalog.add(:old, definition)) }
    expect dev.send(Server.catalog.list(:old)).size == 2
  })
}
