import test_tabs { css, wait }
import server/scenarios { TestClient }
import ../share/definition { Definition, FieldName }
import ./account { signed_in }
import ./helpers { add_text, developer, heading, map_to, paste_sheet, status_of }
import ./main { play }

with scenarios

test "an admin loads the sample, and removing it leaves the team's own fields" with test_tabs {
  play(() => {
    (admin, dev) = (signed_in("admin"), developer())
    expect not dev.open_tab("/").is_visible("Load the sample")
    expect dev.send(Server.sample.load()) fails e and e.message == "Only an admin can do that."
    tab = admin.open_tab("/")
    tab.click("Load the sample")
    expect tab.texts(css("h1")) == ["11 of 23 old fields settled"]
    for loss in ["unchecked", "lost", "merged", "renamed"] {
      expect tab.is_visible("Terms {loss} (1)")
    }

    expect tab.texts(css(".gaps a"))
      == ["Rights statement", "Access level", "Object type", "Display title"]
    expect admin.send(Server.sample.load()) fails e and e.message.contains("empty worksheet")

    ours = add_text(dev, :old, "Ours", 5)
    _ = map_to(dev, ours, dev.send(Server.catalog.list(:new))[0].id)
    expect dev.send(Server.sample.remove()) fails e and e.kind is :forbidden
    tab.click("Remove the sample")
    tab.click("Remove")
    expect tab.texts(css("h1")) == ["0 of 1 old field settled"]
      and status_of(dev, ours) is :unmapped
    expect not tab.is_visible("Remove the sample")
  })
}

test "an import that shares a name with the sample waits until that's removed" with test_tabs {
  play(() => {
    (admin, dev) = (signed_in("admin"), developer())
    admin.send(Server.sample.load())
    tab = dev.open_tab("/import/old")
    paste_sheet(tab, "{heading}\nTITLE,text,900,no,no\nDonor,text,80,no,no")
    expect tab.texts(css("td:last-child")) == ["The sample has this name", "Will be added"]
    expect tab.is_disabled("Add 1 field")

    admin.send(Server.sample.remove())
    wait(15s)
    tab.click("Add 2 fields")
    expect tab.texts(css(".row-link")) == ["TITLE", "Donor"]
  })
}

// The sample has the first two on both sides, and the third only in the old system.
table Name | typed: FieldName {
  credit   | "Credit line"
  shouted  | "CONDITION"
  makers   | " Makers "
  donor    | "Donor"
}

type Listing = added(Side, Name) | imported(Side, Name, Name)

// Gives the names that the developer now has reason to think are on the list.
fn try_listing(dev: TestClient, listing: Listing) -> List<(Side, Name)> {
  match listing {
    :added(side, name) => {
      reply = dev.post_call(Server.catalog.add(side, Definition { name: name.typed }))
      is_listed = reply.status() == 200 or reply.contains("already has a field")
      if is_listed { [(side, name)] } else { [] }
    }
    :imported(side, first, second) => {
      definitions = [Definition { name: first.typed }, Definition { name: second.typed }]
      reply = dev.post_call(Server.catalog.add_many(side, definitions))
      if reply.status() == 200 { [(side, first), (side, second)] } else { [] }
    }
  }
}

test "removing the sample leaves just the fields that the team was told are listed" (
  listings: [Listing; 3],
) {
  play(() => {
    (admin, dev) = (signed_in("admin"), developer())
    admin.send(Server.sample.load())
    told = listings.flat_map(listing => try_listing(dev, listing))
    admin.send(Server.sample.remove())
    for side in Side.all {
      listed = dev.send(Server.catalog.list(side)).map(field => Text(field.definition.name))
      for name in Name.all {
        expect listed.has(name.typed.trim()) == told.has((side, name))
      }
    }

    // Nothing is refused once the sample has gone.
    for listing in listings { expect not try_listing(dev, listing).is_empty() }
  })
}
