import test_tabs { css, wait }
import server/scenarios
import ./account { signed_in }
import ./helpers { add_text, developer, map_to, status_of }
import ./main { play }

with scenarios

test "an admin loads the sample, and removing it leaves the team's own fields" with test_tabs {
  play(() => {
    (admin, dev) = (signed_in("admin"), developer())
    expect not dev.open_tab("/").is_visible("Load the sample")
    expect dev.send(Server.sample.load()) fails e and e.message == "Only an admin can do that."
    tab = admin.open_tab("/")
    tab.click("Load the sample")
    expect tab.texts(css("h1")) == ["13 of 23 old fields settled"]
    expect tab.texts(css(".gaps a")) == ["Rights statement", "Access level", "Display title"]
    expect admin.send(Server.sample.load()) fails e and e.message.contains("empty worksheet")

    ours = add_text(dev, :old, "Ours", 5)
    _ = map_to(dev, ours, dev.send(Server.catalog.list(:new))[0].id)
    expect dev.send(Server.sample.remove()) fails e and e.kind is :forbidden
    tab.click("Remove the sample")
    tab.click("Remove")
    expect tab.texts(css("h1")) == ["0 of 1 old field settled"]
      and status_of(dev, ours) is :unmapped
    expect not tab.is_visible("Remove the sample")
  })
}

test "an import that shares a name with the sample waits until that's removed" with test_tabs {
  play(() => {
    (admin, dev) = (signed_in("admin"), developer())
    admin.send(Server.sample.load())
    tab = dev.open_tab("/import/old")
    tab.type(
      "Paste rows from a spreadsheet or a CSV file",
      "name,type,length,several values,required\nTITLE,text,900,no,no\nDonor,text,80,no,no",
    )
    expect tab.texts(css("td:last-child")) == ["The sample has this name", "Will be added"]
    expect tab.is_disabled("Add 1 field")

    admin.send(Server.sample.remove())
    wait(15s)
    tab.click("Add 2 fields")
    expect tab.texts(css(".row-link")) == ["TITLE", "Donor"]
  })
}
