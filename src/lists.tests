import tasks
import test_tabs { css, wait }
import server/scenarios
import ./helpers {
  accept_all, add_terms, add_text, curator, developer, edit_field, latest_entry, leave_behind,
  list_of, losses_in_words, map_conditions, map_cultures, map_to, new_cultures, old_cultures,
  set_list, status_of, supply_of, titles_of,
}
import ./main { play }
import ./people { invited }

with scenarios

const four_lines = " wool \n\nWool\nglass beads"

test "every term has to fit its field, whichever of the two is saved last" {
  play(() => {
    dev = developer()
    id = add_terms(dev, :old, "Materials", 40, four_lines)
    expect list_of(dev, :old, id) == "wool\nglass beads"

    too_long = "The term “glass beads” has 11 characters, but the length is 10."
    expect edit_field(dev, :old, id, field => { field.length = 10 }) fails e
      and e.message == too_long
    expect add_terms(dev, :new, "Medium", 10, four_lines) fails e and e.message == too_long
    edit_field(dev, :old, id, field => { field.length = 11 })
    expect list_of(dev, :old, id) == "wool\nglass beads"
  })
}

test "each value of an example has to be on the list, whichever is saved last" {
  play(() => {
    dev = developer()
    id = add_terms(dev, :old, "Materials", 40, "")
    edit_field(dev, :old, id, field => { field.example = "indigo dye" })
    unlisted = "The example has “indigo dye”, which isn't on the list."
    expect set_list(dev, :old, id, four_lines) fails e and e.message == unlisted

    edit_field(dev, :old, id, field => { field.example = " WOOL " })
    set_list(dev, :old, id, four_lines)
    expect edit_field(dev, :old, id, field => { field.example = "wool\nindigo dye" }) fails e
      and e.message == unlisted
    set_list(dev, :old, id, "\n")
    expect list_of(dev, :old, id) == ""
  })
}

test "changing a list is an edit of its field, but reordering it isn't" {
  play(() => {
    (dev, cora) = (developer(), curator())
    id = add_terms(dev, :old, "Materials", 40, "wool\nsilk\nhide")
    _ = leave_behind(dev, id)
    accept_all(cora, id)
    set_list(dev, :old, id, "hide\n silk\nwool\nWOOL")
    expect status_of(dev, id) is :accepted and latest_entry(dev).deed is :accepted

    set_list(dev, :old, id, "wool\nsilk")
    expect status_of(dev, id) is :awaiting and latest_entry(dev).deed is :canceled
    set_list(dev, :old, id, "Wool\nbone\nbark")
    expect latest_entry(dev).detail
      == "Its list gained 2 terms: “bone”, “bark”. Its list lost 1 term: “silk”. Its list respelled 1 term: “Wool”."
  })
}

test "only a term field has a list, and it doesn't come back with the type" {
  play(() => {
    dev = developer()
    expect set_list(dev, :old, add_text(dev, :old, "Title", 40), "wool") fails e
      and e.kind is :invalid
    id = add_terms(dev, :new, "Materials", 40, "wool")
    edit_field(dev, :new, id, field => { (field.kind, field.length) = (:text, 2) })
    expect latest_entry(dev).detail.ends_with("Its list lost 1 term: “wool”. It now has no list.")
    edit_field(dev, :new, id, field => { field.kind = :term })
    expect list_of(dev, :new, id) == ""
  })
}

test "if two developers replace a list at once, just one succeeds" {
  play(() => {
    devs = [developer("Dev"), developer("Dana")]
    id = add_terms(devs[0], :old, "Materials", 40, "wool")
    simulate(only: [], () => {
      replies = tasks.map_index(2, i => {
        change = Edit.of(Pasted { terms: "wool" }, Pasted { terms: "silk {i}" })
        devs[i].post_call(Server.lists.save(:old, id, change))
      })

      expect replies.count(reply => reply.status() == 200) == 1
      winner = replies.find_where(reply => reply.status() == 200) else never
      expect list_of(devs[0], :old, id) == "silk {winner}"
    })
  })
}

test "a developer pastes a list, and is warned before a change of type loses it" with test_tabs {
  play(() => {
    dev = developer()
    id = add_terms(dev, :old, "Materials", 11, "")
    tab = dev.open_tab("/old/{id}")
    expect tab.is_visible("None yet")
    tab.click("Paste its list")
    tab.type("Terms, one on each line", "porcupine quill")
    tab.click("Save")
    expect tab.is_visible("The term “porcupine quill” has 15 characters, but the length is 11.")
    tab.type("Terms, one on each line", four_lines)
    tab.click("Save")
    expect tab.is_visible("2 terms")

    tab.click("Edit field")
    expect tab.count(css("dialog .alert")) == 0
    tab.type("Type", "Text")
    expect tab.texts(css("dialog .alert"))[0].contains("removes its list of 2 terms")
    tab.click("Cancel")

    tab.click("2 terms")
    tab.click("Edit list")
    expect tab.value("Terms, one on each line") == "wool\nglass beads"
    tab.type("Terms, one on each line", "")
    tab.click("Save")
    expect tab.is_visible("This field has no list.")
  })
}

test "a curator or a reader can search a list, but not change it" with test_tabs {
  play(() => {
    numbered = List.filled_by(60, n => "Nation {n}").join("\n")
    id = add_terms(developer(), :new, "Cultures", 40, "{numbered}\nMétis\nMetis")
    (someone, _) = invited("Rae", each(:curator, :reader))
    tab = someone.open_tab("/new/{id}")
    expect not tab.is_visible("Edit list")
    tab.click("62 terms")
    expect tab.count(css("tbody td")) == 50 and not tab.is_visible("Edit list")
    tab.type("Search", "METIS")
    wait(1s)
    expect tab.texts(css("tbody td")) == ["Métis", "Metis"]
    expect set_list(someone, :new, id, "Cree") fails e and e.kind is :forbidden
  })
}

test "only a default that's on the list fills its field" with test_tabs {
  play(() => {
    dev = developer()
    id = add_terms(dev, :new, "State", 10, "Good\nUnknown", is_required: true)
    edit_field(dev, :new, id, field => { field.default_value = " unknown" })
    tab = dev.open_tab("/new/{id}")
    expect tab.texts(css("hgroup .badge")) == ["Has a default"]

    set_list(dev, :new, id, "Good")
    tab.reload()
    expect tab.texts(css("hgroup .badge")) == ["Nothing fills it"]
    expect tab.screen().contains("isn't on this field's list, so it counts as no default.")
  })
}

test "a default that's too long is saved while it's off the list, and never comes to count" {
  play(() => {
    dev = developer()
    id = add_terms(dev, :new, "State", 10, "Good", is_required: true)
    edit_field(dev, :new, id, field => { field.default_value = "Not yet examined" })
    expect set_list(dev, :new, id, "") fails e
      and e.message
        == "The default value has to fit in 10 characters. Change that first, since it would now count."
    expect set_list(dev, :new, id, "Not yet examined") fails e
      and e.message == "The term “Not yet examined” has 16 characters, but the length is 10."
    expect edit_field(dev, :new, id, field => { field.kind = :text }) fails e and e.kind is :invalid
  })
}

test "an edit that leaves no room for the default or a term is refused under the default first" {
  play(() => {
    dev = developer()
    id = add_terms(dev, :new, "State", 10, "Good\nUnknown")
    edit_field(dev, :new, id, field => { field.default_value = "Unknown" })
    expect edit_field(dev, :new, id, field => { field.length = 5 }) fails e
      and e.field == "default_value"
      and e.message == "The default value has to fit in 5 characters."
    expect edit_field(dev, :new, id, field => {
      (field.length, field.default_value) = (5, "")
    }) fails e
      and e.field == "length"
      and e.message == "The term “Unknown” has 7 characters, but the length is 5."
  })
}

test "terms are unchecked until both fields have lists, and then those with no match are lost"
    with test_tabs {
  play(() => {
    (dev, cora) = (developer(), curator())
    culture = map_cultures(dev, from: "", to: "")
    id = culture.old_id
    expect titles_of(dev, id) == ["Terms unchecked"] and status_of(dev, id) is :awaiting
    set_list(dev, :old, id, old_cultures)
    expect titles_of(dev, id) == ["Terms unchecked"] and status_of(dev, id) is :awaiting
    tab = cora.open_tab("/review")
    tab.click("Accept Terms unchecked: Culture → Cultures")
    tab.click("Accept the loss")
    expect status_of(dev, id) is :accepted

    set_list(dev, :new, culture.new_id, new_cultures)
    lost = "Terms lost. 4 old terms will go nowhere: “Métis”, “Cree”, “Anishinaabe”, “Montagnais”."
    expect losses_in_words(dev, id) == [lost] and status_of(dev, id) is :awaiting
    tab.visit("/")
    expect tab.is_visible("Terms lost (1)") and tab.is_visible("Terms unchecked (0)")
    accept_all(cora, id)
    expect latest_entry(dev).detail == lost and cora.get("/worksheet.csv").contains(lost)
  })
}

test "a source with lost or unchecked terms may leave a required field blank" {
  play(() => {
    (dev, cora) = (developer(), curator())
    condition = map_conditions(dev)
    expect status_of(dev, condition.old_id) is :lossless
    expect supply_of(dev, condition.new_id) is :fed
    set_list(dev, :new, condition.new_id, each("", "Good\nFair"))
    accept_all(cora, condition.old_id)
    expect supply_of(dev, condition.new_id) is :patchy
  })
}

test "terms are only judged between two term fields, and within one mapping" {
  play(() => {
    dev = developer()
    materials = add_terms(dev, :new, "Materials", 40, "wool\nsilk", is_repeating: true)
    threads = ["Warp", "Weft"].map(name => add_terms(dev, :old, name, 40, "wool\nsilk"))
    for id in threads { _ = map_to(dev, id, materials) }
    _ = map_to(dev, threads[0], add_text(dev, :new, "Notes", 40))
    for id in threads { expect titles_of(dev, id) == ["Mixed"] }

    dye = add_text(dev, :old, "Dye", 40)
    _ = map_to(dev, dye, add_terms(dev, :new, "Colorant", 40, "indigo"))
    expect titles_of(dev, dye) == ["Converted"]
  })
}
