import calls { Edit, Seen }
import test_tabs { css }
import server/scenarios { TestClient }
import ../share/definition { Definition }
import ./catalog
import ./helpers {
  accept_all, accept_loss, add_terms, add_text, curator, developer, edit_field, latest_entry,
  leave_behind, map_approved, map_to, move_to, paste_pairs, reconsider, remove_field, send_back,
  set_list, squeeze_makers,
}
import ./main { play }

with scenarios

test "the history says who accepted a loss, and whose change canceled that" with test_tabs {
  play(() => {
    (dev, cora) = (developer(), curator())
    makers = squeeze_makers(dev)
    _ = add_text(dev, :old, "Shelf", 10)
    accept_loss(cora, makers.old_id, :squeezed, "It's rare.")
    edit_field(developer("Dana"), :new, makers.new_id, field => {
      field.name = "Creator"
      field.length = 90
    })

    tab = cora.open_tab("/new/{makers.new_id}")
    expect tab.texts(css(".deed")) == [
      "Dana made a change that canceled an acceptance on Makers → Creator",
      "Dana edited the new field Creator",
      "Cora accepted a loss on Makers → Artist",
      "Dev proposed Makers → Artist",
      "Dev listed the new field Artist",
    ]
    expect tab.is_visible(
      "It was called Artist. “Text, up to 80 characters” became “Text, up to 90 characters”."
    )
    expect tab.is_visible("It's rare.")
  })
}

test "what was decided about a field stays in the history after it's removed" with test_tabs {
  play(() => {
    (dev, cora) = (developer(), curator())
    makers = squeeze_makers(dev).old_id
    send_back(cora, makers)
    reconsider(cora, makers)
    remove_field(dev, :old, makers)
    tab = cora.open_tab("/history")
    expect tab.texts(css(".deed"))[..4] == [
      "Dev removed the old field Makers",
      "Dev removed Makers → Artist",
      "Cora reconsidered sending back Makers → Artist",
      "Cora sent back Makers → Artist",
    ]
    expect tab.texts(css(".deed a")) == ["the new field Artist"]
  })
}

test "a new field's history says who moved its source elsewhere" with test_tabs {
  play(() => {
    makers = squeeze_makers(developer())
    dana = developer("Dana")
    agents = add_text(dana, :new, "Agents", none)
    move_to(dana, makers.old_id, agents)
    for id in [copy makers.new_id, agents] {
      tab = dana.open_tab("/new/{id}")
      expect tab.texts(css(".deed"))[0] == "Dana changed Makers → Agents"
      expect tab.is_visible("It was Makers → Artist.")
    }
  })
}

fn deeds_of(someone: TestClient, field_id: Str) -> List<Text> {
  someone.open_tab("/history?field={field_id}").texts(css(".deed"))
}

test "an acceptance that a move cancels stays with the field that it was given for" with test_tabs {
  play(() => {
    dev = developer()
    makers = add_text(dev, :old, "Makers", 120)
    (artist, creator) = (add_text(dev, :new, "Artist", 80), add_text(dev, :new, "Creator", 200))
    _ = map_to(dev, makers, artist)
    accept_all(curator(), makers)
    move_to(dev, makers, creator)
    for id in [makers, artist] {
      expect deeds_of(dev, id)[..3] == [
        "Dev made a change that canceled an acceptance on Makers → Artist",
        "Dev changed Makers → Creator",
        "Cora accepted a loss on Makers → Artist",
      ]
    }

    expect deeds_of(dev, creator)
      == ["Dev changed Makers → Creator", "Dev listed the new field Creator"]
  })
}

test "an approval that a move cancels stays with the field that it was given for" with test_tabs {
  play(() => {
    dev = developer()
    title = add_text(dev, :old, "Title", 20)
    (label, caption) = (add_text(dev, :new, "Label", 80), add_text(dev, :new, "Caption", 80))
    map_approved(dev, curator(), title, label)
    move_to(dev, title, caption)
    for id in [title, label] {
      expect deeds_of(dev, id)[0] == "Dev made a change that canceled an approval of Title → Label"
    }

    expect deeds_of(dev, caption)
      == ["Dev changed Title → Caption", "Dev listed the new field Caption"]
  })
}

test "an accepted drop that a move cancels stays in its old field's history alone" with test_tabs {
  play(() => {
    dev = developer()
    (shelf, bay) = (add_text(dev, :old, "Shelf", 10), add_text(dev, :new, "Bay", 10))
    _ = leave_behind(dev, shelf)
    accept_all(curator(), shelf)
    move_to(dev, shelf, bay)
    expect deeds_of(dev, shelf)[0]
      == "Dev made a change that canceled an acceptance on Shelf → (left behind)"
    expect deeds_of(dev, bay) == ["Dev changed Shelf → Bay", "Dev listed the new field Bay"]
  })
}

test "taking a paired term off its list records the edit, the forgotten pair and the cancellation"
    with test_tabs {
  play(() => {
    dev = developer()
    culture = add_terms(dev, :old, "Culture", none, "Montagnais\nInuit")
    cultures = add_terms(dev, :new, "Cultures", none, "Innu\nInuit")
    _ = map_to(dev, culture, cultures)
    paste_pairs(developer("Eve"), culture, "Montagnais\tInnu")
    accept_all(curator(), culture)
    set_list(developer("Dana"), :new, cultures, "Inuit")

    tab = dev.open_tab("/new/{cultures}")
    expect tab.texts(css(".deed"))[..4] == [
      "Dana made a change that canceled an acceptance on Culture → Cultures",
      "Dana changed Culture → Cultures",
      "Dana edited the new field Cultures",
      "Cora accepted a loss on Culture → Cultures",
    ]
    expect tab.is_visible("A change of list made it forget 1 pair.")
    expect latest_entry(dev).detail.starts_with("Terms renamed. ")
    expect tab.is_visible("Proposed by Eve")
  })
}

test "an edit's entry says each thing that it changed" {
  play(() => {
    dev = developer()
    edit_field(dev, :old, add_text(dev, :old, "Title", none), field => {
      (field.is_required, field.description, field.example) = (true, "What it's called", "Sash")
    })

    expect latest_entry(dev).detail
      == "It's now never blank. Its description changed. Its example changed."

    rights = dev.send(Server.catalog.add(:new, Definition { name: "Rights", is_required: true }))
    edit_field(dev, :new, rights, field => {
      (field.is_required, field.default_value) = (false, "Unknown")
    })

    expect latest_entry(dev).detail == "It may now be blank. Its default value changed."
  })
}

test "the older page starts where the first one ends" with test_tabs {
  play(() => {
    dev = developer()
    for number in 1..=42 { _ = add_text(dev, :old, "F{number}", none) }
    tab = dev.open_tab("/history")
    expect tab.texts(css(".deed"))[39] == "Dev listed the old field F3"
    tab.click("Older")
    expect tab.texts(css(".deed a")) == ["the old field F2", "the old field F1"]
    expect not tab.is_visible("Older")
  })
}
