import test_tabs { css }
import server/scenarios
import ./account { signed_in }
import ./helpers { add_text, developer, map_to, status_of }
import ./main { play }

with scenarios

test "an admin loads the sample, and removing it leaves the team's own fields" with test_tabs {
  play(() => {
    (admin, dev) = (signed_in("admin"), developer())
    expect not dev.open_tab("/").is_visible("Load the sample")
    expect dev.send(Server.sample.load()) fails e and e.message == "Only an admin can do that."
    tab = admin.open_tab("/")
    tab.click("Load the sample")
    expect tab.texts(css("h1")) == ["13 of 23 old fields settled"]
    expect tab.texts(css(".gaps a")) == ["Rights statement", "Access level", "Display title"]
    expect admin.send(Server.sample.load()) fails e and e.message.contains("empty worksheet")

    ours = add_text(dev, :old, "Ours", 5)
    _ = map_to(dev, ours, dev.send(Server.catalog.list(:new))[0].id)
    expect dev.send(Server.sample.remove()) fails e and e.kind is :forbidden
    tab.click("Remove the sample")
    tab.click("Remove")
    expect tab.texts(css("h1")) == ["0 of 1 old field settled"]
      and status_of(dev, ours) is :unmapped
    expect not tab.is_visible("Remove the sample")
  })
}
