import calls { Edit }
import tasks
import test_tabs { css, wait }
import server/scenarios { TestClient }
import ../share/definition
import ./helpers {
  accept_all, accept_loss, add_terms, approve, curator, developer, edit_field, latest_entry,
  losses_in_words, map_conditions, map_cultures, map_to, mapping_of, move_to, new_cultures,
  number_before, paste_pairs, pick, resubmit, row_of, send_back, set_list, status_of, supply_of,
  three_pairs, titles_of,
}
import ./lists { Pasted }
import ./main { play }
import ./mappings { Proposal }
import ./people { invited }
import ./reviews

with scenarios

fn choose_for(dev: TestClient, old_id: Str, term: Str, choice: Choice) {
  dev.send(Server.crosswalks.choose(Seen.of(mapping_of(dev, old_id)), term, choice))
}

const metis_lost = "Terms lost. 1 old term will go nowhere: “Métis”."
const two_merged = "Terms merged. 2 old terms will share a new term with another: “Cree” → “First Nations”, “Anishinaabe” → “First Nations”."

const one_renamed =
  "Terms renamed. 1 old term will arrive under another name: “Montagnais” → “Innu”."

test "three pasted pairs leave three losses, and each has to be accepted" {
  play(() => {
    (dev, cora) = (developer(), curator())
    culture = map_cultures(dev)
    id = culture.old_id
    paste_pairs(dev, id, three_pairs)
    expect latest_entry(dev).detail
      == "It changed for 3 terms: “Cree” → “First Nations”, “Anishinaabe” → “First Nations”, “Montagnais” → “Innu”."

    expect paste_pairs(dev, id, "Métis\tMetis\nCree\tNehiyaw") fails e
      and e.message == "Line 2: “Nehiyaw” isn't on the new list."
    expect choose_for(dev, id, "Cree", :paired("Nehiyaw")) fails e and e.kind is :invalid
    expect choose_for(dev, id, "Metis", :left_behind) fails e and e.kind is :invalid
    expect losses_in_words(dev, id) == [metis_lost, two_merged, one_renamed]
    expect dev.send(Server.mappings.foresee(id, culture.new_id)) == row_of(dev, id).losses

    for loss in row_of(cora, id).losses {
      expect status_of(dev, id) is :awaiting
      accept_loss(cora, id, loss)
    }

    expect status_of(dev, id) is :accepted
  })
}

test "the same terms or pairs are no edit, and a pair goes for good with either term" {
  play(() => {
    (dev, cora) = (developer(), curator())
    culture = map_cultures(dev)
    id = culture.old_id
    paste_pairs(dev, id, three_pairs)
    opened = mapping_of(cora, id)
    accept_all(cora, id)
    entry = latest_entry(dev)
    set_list(dev, :new, culture.new_id, "INUIT\nInnu\nFirst Nations\nMetis")
    paste_pairs(dev, id, "MONTAGNAIS\tinnu\nInuit\tINUIT\nCree\tFirst Nations")
    expect status_of(dev, id) is :accepted and latest_entry(dev) == entry

    if each(true, false) {
      set_list(dev, :new, culture.new_id, "Metis\nFirst Nations\nINUIT")
    } else {
      set_list(dev, :old, id, "Métis\nCree\nAnishinaabe\nInuit")
    }

    between = mapping_of(cora, id)
    expect between.findings.map(it => it.acceptance is none) == [true, true]
    set_list(dev, :new, culture.new_id, new_cultures)
    set_list(dev, :old, id, helpers.old_cultures)
    expect losses_in_words(dev, id)
      == ["Terms lost. 2 old terms will go nowhere: “Métis”, “Montagnais”.", two_merged]

    // The merge itself reads the same throughout.
    for stale in [opened, between] {
      expect cora.send(Server.reviews.accept(Seen.of(stale), stale.findings[1].loss, "")) fails e
        and e.message.contains("changed")
    }
  })
}

test "a term is merged even with its own match, and two that swap are renamed" {
  play(() => {
    dev = developer()
    id = map_conditions(dev).old_id
    choose_for(dev, id, "Fair", :paired("Good"))
    expect losses_in_words(dev, id) == [
      "Terms merged. 2 old terms will share a new term with another: “Good” → “Good”, “Fair” → “Good”.",
    ]
    choose_for(dev, id, "Fair", :unpaired)
    expect status_of(dev, id) is :lossless
    expect latest_entry(dev).detail == "It changed for 1 term: “Fair” unpaired."

    paste_pairs(dev, id, "Good\tPoor")
    paste_pairs(dev, id, "Poor\tGood")
    expect losses_in_words(dev, id) == [
      "Terms renamed. 2 old terms will arrive under another name: “Good” → “Poor”, “Poor” → “Good”.",
    ]
  })
}

test "a term that's left behind may leave a blank, until there's a default on the list" {
  play(() => {
    (dev, cora) = (developer(), curator())
    condition = map_conditions(dev)
    (id, state_id) = (condition.old_id, condition.new_id)
    choose_for(dev, id, "Poor", :left_behind)
    expect titles_of(dev, id) == ["Terms lost"] and supply_of(dev, state_id) is :patchy
    accept_all(cora, id)
    expect supply_of(dev, state_id) is :patchy
    edit_field(dev, :new, state_id, field => { field.default_value = "n/a" })
    expect supply_of(dev, state_id) is :patchy
    edit_field(dev, :new, state_id, field => { field.default_value = "unknown" })
    expect supply_of(dev, state_id) is :fed
  })
}

test "a list's edit cancels an approval, and a move or a change of type forgets the pairs" {
  play(() => {
    (dev, cora) = (developer(), curator())
    condition = map_conditions(dev)
    (id, state_id) = (condition.old_id, condition.new_id)
    send_back(cora, id)
    resubmit(dev, id)
    approve(cora, id)
    set_list(dev, :new, state_id, "Good\nFair\nPoor\nUnknown\nRuined")
    expect status_of(dev, id) is :awaiting

    choose_for(dev, id, "Fair", :paired("Good"))
    move_to(dev, id, state_id, note: "Only reworded")
    expect titles_of(dev, id) == ["Terms merged"]
    move_to(dev, id, add_terms(dev, :new, "Grade", 40, "Good\nFair\nPoor"))
    expect latest_entry(dev).detail == "It was Condition → State. Its pairs were forgotten."
    expect titles_of(dev, id).is_empty()
    move_to(dev, id, state_id)
    expect titles_of(dev, id).is_empty() and status_of(dev, id) is :awaiting

    choose_for(dev, id, "Fair", :paired("Good"))
    for kind in [definition.Kind.text, :term] {
      edit_field(dev, :new, state_id, field => { field.kind = kind })
    }

    expect titles_of(dev, id) == ["Terms unchecked", "Shortened"]
    expect paste_pairs(dev, id, "Fair") fails e and e.kind is :invalid
    set_list(dev, :new, state_id, "Good\nFair\nPoor")
    expect titles_of(dev, id).is_empty()
  })
}

test "a pair that's made while its term is being removed never stays" {
  play(() => {
    (dev, dana) = (developer("Dev"), developer("Dana"))
    culture = map_cultures(dev)
    seen = Seen.of(mapping_of(dev, culture.old_id))
    shorter = Edit.of(Pasted { terms: new_cultures }, Pasted { terms: "INUIT" })
    simulate(only: [], () => {
      replies = tasks.map_index(2, i => if i == 0 {
        dev.post_call(Server.crosswalks.paste(seen, "Montagnais\tInnu"))
      } else {
        dana.post_call(Server.lists.save(:new, culture.new_id, shorter))
      })

      expect (replies[0].status() == 200 or replies[0].contains("changed"))
        and replies[1].status() == 200
      set_list(dev, :new, culture.new_id, new_cultures)
      expect titles_of(dev, culture.old_id) == ["Terms lost"]
    })
  })
}

test "a curator or a reader can search and narrow a crosswalk, but not change it" with test_tabs {
  play(() => {
    dev = developer()
    id = map_cultures(dev).old_id
    paste_pairs(dev, id, three_pairs)
    (someone, _) = invited("Rae", each(:curator, :reader))
    tab = someone.open_tab("/review")
    expect tab.texts(css(".example dd")) == ["Métis", "Cree", "Métis (lost)", "First Nations"]
    tab.click("Read every merged term")
    expect tab.texts(css("tbody td")).join("|")
      == "Cree|First Nations|Merged|Anishinaabe|First Nations|Merged"
    tab.click("Crosswalk of Culture → Cultures")
    expect tab.texts(css("tbody .badge")) == ["Lost", "Merged", "Merged", "Renamed", "Kept"]
    tab.type("Search", "inuit")
    wait(1s)
    expect tab.texts(css("tbody td")) == ["Inuit", "INUIT", "Kept"]

    expect not tab.is_visible("Paste pairs")
    expect paste_pairs(someone, id, "Cree") fails e and e.kind is :forbidden
    expect choose_for(someone, id, "Cree", :unpaired) fails e and e.kind is :forbidden
  })
}

test "a developer pastes pairs, chooses on screen, and undoes each choice" with test_tabs {
  play(() => {
    dev = developer()
    tab = dev.open_tab("/crosswalk/{map_cultures(dev).mapping_id}")
    tab.click("Paste pairs")
    tab.type("Two spreadsheet columns, old and new", "Métis\tMetis\nCree\tNehiyaw")
    tab.click("Save")
    expect tab.is_visible("Line 2: “Nehiyaw” isn't on the new list.")
    tab.type("Two spreadsheet columns, old and new", three_pairs)
    tab.click("Save")

    tab.click("Change Métis")
    tab.type("Pair it with", "met")
    tab.click(css("[role=option]", text: "Metis"))
    tab.click("Pair")
    tab.click("Change Inuit")
    tab.click("Leave it behind")
    homes = css("tbody td:nth-child(2)")
    expect tab.texts(homes) == ["Metis", "First Nations", "First Nations", "Innu", "Left behind"]

    tab.click("Change Inuit")
    tab.click("Undo leaving it behind")
    tab.click("Change Cree")
    tab.click("Undo its pair")
    expect tab.texts(homes) == ["Metis", "No match", "First Nations", "Innu", "INUIT"]
  })
}

// Culture feeds Cultures, and Peoples is another field that it could feed.
fn map_peoples(dev: TestClient) -> Text {
  _ = add_terms(dev, :new, "Peoples", 120, "First Nations\nInnu")
  old_id = add_terms(dev, :old, "Culture", 80, "Cree\nAnishinaabe\nMontagnais\nUnknown")
  _ = map_to(dev, old_id, add_terms(dev, :new, "Cultures", 120, "First Nations\nInnu"))
  old_id
}

fn count_chosen(dev: TestClient, old_id: Str) -> Int {
  page = dev.send(Server.crosswalks.page(mapping_of(dev, old_id).id, Query {}))
  page.rows.count(row => row.is_chosen)
}

test "a mapping's form warns that its pairs will go, just while another field is chosen"
    with test_tabs {
  play(() => {
    dev = developer()
    id = map_peoples(dev)
    paste_pairs(dev, id, "{three_pairs}\nUnknown")
    tab = dev.open_tab("/old/{id}")
    tab.click("Change Culture → Cultures")
    tab.type("Note for the curators", "Reworded")
    expect tab.count(css("dialog .alert")) == 0

    pick(tab, "New field", "Peoples")
    expect tab.texts(css("dialog .alert")) == [
      "Moving it forgets its 4 pairs, counting any terms left behind. Moving it back won't restore them.",
    ]

    // An empty picker has no warning, so it mustn't be taken for leaving the field behind.
    tab.type("New field", "")
    tab.press("tab")
    tab.click("Save")
    expect count_chosen(dev, id) == 4

    pick(tab, "New field", "Cultures")
    expect tab.count(css("dialog .alert")) == 0
    tab.click("Save")
    expect mapping_of(dev, id).note == "Reworded" and count_chosen(dev, id) == 4
  })
}

type Pairing = untouched | paired | left_behind

test "saving a mapping's form forgets just as many pairs as it warned of" (
  pairings: [Pairing; 3],
  moves: [Bool; 2],
) with test_tabs {
  set_time_limit(5m)
  play(() => {
    dev = developer()
    id = map_peoples(dev)
    for at, term in ["Cree", "Montagnais", "Unknown"] {
      match pairings[at] {
        :untouched => {}
        :paired => choose_for(dev, id, term, :paired("Innu"))
        :left_behind => choose_for(dev, id, term, :left_behind)
      }
    }

    before = count_chosen(dev, id)
    tab = dev.open_tab("/old/{id}")
    tab.click("Change Culture → Cultures")
    tab.type("Note for the curators", "Reworded")
    for is_away in moves {
      pick(tab, "New field", if is_away { "Peoples" } else { "Cultures" })
    }

    warned = tab.texts(css("dialog .alert")).map(alert => number_before(alert, "pair"))
    tab.click("Save")
    forgotten = before - count_chosen(dev, id)
    expect mapping_of(dev, id).note == "Reworded"
    expect warned == [forgotten].filter(count => count > 0)
  })
}
