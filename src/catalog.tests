import test_tabs { css, wait }
import server/scenarios
import ./main { play }
import ./people { invited }

with scenarios

test "a developer lists a field, and a curator sees it but can't add one" with test_tabs {
  play(() => {
    (curator, _) = invited("cora", :curator)
    (watching, tab) = (curator.open_tab("/"), invited("dev", :developer).0.open_tab("/"))
    expect tab.is_visible("No fields have been listed yet.")
    tab.click("Add a field")
    tab.type("Name", " Maker ")
    tab.type("Length in characters", "80")
    tab.click("Can hold several values")
    tab.click("Add")

    wait(15s)
    expect watching.texts(css("tbody :is(a, small)")) == ["Maker", "Text, up to 80, several values"]
    expect not watching.is_visible("Add a field")
    expect curator.send(Server.catalog.add(:old, Definition { name: "Title" })) fails e
      and e.message == "Only a developer can change fields and mappings."
  })
}

test "a mistake in a field is explained, and what was typed stays" with test_tabs {
  play(() => {
    (dev, _) = invited("dev", :developer)
    for side in Side.all {
      _ = dev.send(Server.catalog.add(side, Definition { name: "Créateur" }))
    }

    tab = dev.open_tab("/new")
    tab.click("Add a field")
    tab.type("Name", "CRÉATEUR")
    tab.type("Length in characters", "0")
    tab.click("Add")
    expect tab.is_visible("Enter a length of 1 or more, or leave it blank for no limit.")
    tab.type("Length in characters", "6")
    tab.click("Add")
    expect tab.is_visible("The new system already has a field called “Créateur”.")
    tab.type("Name", "Artiste")
    tab.type("Default value", "Inconnu")
    tab.click("Add")
    expect tab.is_visible("The default value has to fit in 6 characters.")
    expect tab.value("Name") == "Artiste"
  })
}

test "a date keeps no length that was typed before its type was chosen" {
  play(() => {
    (dev, _) = invited("dev", :developer)
    _ = dev.send(Server.catalog.add(:old, Definition { name: "Made", kind: :date, length: 4 }))
    expect dev.send(Server.catalog.list(:old))[0].definition.length is none
  })
}
