import test_tabs { css }
import server/scenarios
import ./helpers {
  accept_all, add_text, curator, developer, leave_behind, map_to, send_back, squeeze_makers,
}
import ./main { play }

with scenarios

test "each mapping is in its own tray, and each role is told how many wait for it" with test_tabs {
  play(() => {
    (dev, cora) = (developer(), curator())
    _ = map_to(dev, add_text(dev, :old, "Title", 9), add_text(dev, :new, "Name", 9))
    send_back(cora, squeeze_makers(dev).old_id)
    for name in ["Shelf", "Film roll"] { _ = leave_behind(dev, add_text(dev, :old, name, 10)) }

    desk = cora.open_tab("/review")
    expect desk.texts(css("[role=tab]"))
      == ["Needs a curator (2)", "Sent back (1)", "Loss accepted (0)"]
    expect desk.texts(css("nav .badge")) == ["2"]
    desk.click("Accept Dropped: Shelf → (left behind)")
    desk.click("Accept the loss")
    expect desk.texts(css("a.field-label strong")) == ["Film roll"]
    expect desk.is_visible("You accepted the loss.")
    desk.click("Loss accepted (1)")
    expect desk.texts(css("a.field-label strong")) == ["Shelf"]

    tab = dev.open_tab("/new")
    expect tab.texts(css("nav .badge")) == ["1"]
    tab.click(css("nav a:has(.badge)"))
    expect tab.texts(css("a.field-label strong")) == ["Makers", "Artist"]
  })
}

test "a long queue is in pages, and one that has emptied gives way to the last" with test_tabs {
  play(() => {
    (dev, cora) = (developer(), curator())
    expect cora.open_tab("/review").is_visible("No loss is waiting for a curator.")
    ids = List.filled_by(21, i => add_text(dev, :old, "F{i}", 10))
    for id in ids { _ = leave_behind(dev, id) }
    tab = cora.open_tab("/review?page=2")
    expect tab.texts(css("a.field-label strong")) == ["F20"]
    accept_all(cora, ids[20])
    tab.reload()
    expect tab.count(css(".mapping")) == 20
  })
}
