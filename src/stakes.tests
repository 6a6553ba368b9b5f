import calls { Seen }
import test_tabs { BrowserTab, css, wait }
import server/scenarios { TestClient }
import ./account { signed_in }
import ./batches
import ./catalog
import ./helpers {
  add_terms, add_text, curator, developer, map_approved, map_to, number_before, pick, status_of,
}
import ./history
import ./main { play }
import ./reviews
import ./sample
import ./worksheet
import ./crosswalks

with scenarios, test_tabs

// The open dialog's sentences about canceling.
fn warnings(tab: BrowserTab) -> List<Text> {
  sentences = tab.texts(css("dialog p"))
    .flat_map(text => text.replace(". ", ".\n").lines().map(it => Text(it)))
  sentences.filter(it => it.contains(" cancel"))
}

fn about_others(counted: Str) -> Text {
  "{counted} on other old fields' mappings may be canceled too."
}

fn accept_open(cora: TestClient, new_id: Str) {
  batch = cora.send(Server.worksheet.new_detail(new_id)).batch
  if batch.feeders.all(it => it.open.is_empty()) { return }
  _ = cora.send(Server.batches.accept(Seen.of(batch), ""))
}

// How many acceptances and approvals each mapping into a new field has, by its old field's name.
fn decisions_into(someone: TestClient, new_id: Str) -> List<(Text, Int, Int)> {
  someone.send(Server.worksheet.new_detail(new_id)).mappings.map(
    mapping => (
      Text(mapping.source.definition.name),
      mapping.findings.count(it => it.acceptance is not none),
      if mapping.approval is none { 0 } else { 1 },
    )
  )
}

test "each form warns of the acceptances of the other fields that feed Notes" {
  set_time_limit(2m)
  play(() => {
    dev = developer()
    notes = add_text(dev, :new, "Notes", 4_000)
    ids = List.filled_by(31, i => add_text(dev, :old, "F{i}", 500))
    for id in ids[..30] { _ = map_to(dev, id, notes) }
    accept_open(curator(), notes)

    tab = dev.open_tab("/old/{ids[0]}")
    tab.click("Edit field")
    expect warnings(tab) == [
      "Any change here cancels 2 acceptances, and a curator will have to look again.",
      about_others("58 acceptances"),
    ]
    tab.click("Cancel")
    for button in ["Remove field", "Remove F0 → Notes"] {
      tab.click(button)
      expect warnings(tab) == [about_others("58 acceptances")]
      expect tab.has_text(css("dialog"), "will go too")
      tab.click("Cancel")
    }

    tab.visit("/old/{ids[30]}")
    tab.click("Choose a home")
    pick(tab, "New field", "Notes")
    expect warnings(tab) == [about_others("60 acceptances")]
    tab.click("Cancel")

    tab.visit("/new/{notes}")
    tab.click("Feed it from an old field")
    expect warnings(tab) == [about_others("60 acceptances")]
    pick(tab, "Old field", "F30")
    expect warnings(tab) == [about_others("60 acceptances")]
    tab.click("Propose")
    expect decisions_into(dev, notes).map(it => it.1) == List.filled(31, 0)
  })
}

test "a proposal warns of another field's approval, and of nothing if its home has no source" {
  play(() => {
    dev = developer()
    map_approved(dev, curator(), add_text(dev, :old, "Title", 20), add_text(dev, :new, "Label", 80))
    _ = add_text(dev, :new, "Caption", 80)
    tab = dev.open_tab("/old/{add_text(dev, :old, "Subtitle", 20)}")
    tab.click("Choose a home")
    pick(tab, "New field", "Label")
    expect warnings(tab) == [about_others("1 approval")]
    pick(tab, "New field", "Caption")
    expect tab.count(css("dialog .alert")) == 0
  })
}

test "a form can't be sent before its warning has come" {
  play(() => {
    dev = developer()
    label = add_text(dev, :new, "Label", 80)
    map_approved(dev, curator(), add_text(dev, :old, "Title", 20), label)
    tab = dev.open_tab("/old/{add_text(dev, :old, "Subtitle", 20)}")
    tab.click("Choose a home")
    tab.set_network(:offline)
    pick(tab, "New field", "Label")
    wait(each(1s, 2m))
    expect tab.is_disabled("Propose")

    tab.set_network(:ok)
    wait(1m)
    expect warnings(tab) == [about_others("1 approval")] and not tab.is_disabled("Propose")
  })
}

test "removing the sample warns of the team's own fields that share a home with it" {
  play(() => {
    admin = signed_in("admin")
    admin.send(Server.sample.load())
    notes = add_text(admin, :new, "Team notes", none)
    _ = map_to(admin, admin.send(Server.catalog.list(:old))[0].id, notes)
    _ = map_to(admin, add_text(admin, :old, "Remarks", 20), notes)
    accept_open(curator(), notes)
    tab = admin.open_tab("/")
    tab.click("Remove the sample")
    expect warnings(tab) == [about_others("1 acceptance")]
    tab.click("Remove")
    expect decisions_into(admin, notes) == [("Remarks", 0, 0)]
  })
}

data Places { town: Text, province: Text, title: Text, place: Text, label: Text }

// Town and Province feed Place, and both mixes are accepted. Title is approved into Label.
fn decide_places(dev: TestClient, cora: TestClient) -> Places {
  [town, province, title] =
    ["Town", "Province", "Title"].map(name => add_text(dev, :old, name, 20)) else never
  (place, label) = (add_text(dev, :new, "Place", none), add_text(dev, :new, "Label", 80))
  for id in [town, province] { _ = map_to(dev, id, place) }
  accept_open(cora, place)
  map_approved(dev, cora, title, label)
  Places { town, province, title, place, label }
}

// The cancellations in a field's history, oldest first.
fn cancellations_of(someone: TestClient, field_id: Text) -> List<Text> {
  entries = someone.send(Server.history.page(field_id, none)).entries.reversed()
  entries
    .filter(it => it.deed is :canceled | :canceled_approval)
    .map(it => "{it.deed.name}: {it.subject}")
}

test "a move warns of the decisions in both homes, and each home's history gets its own" {
  play(() => {
    dev = developer()
    ids = decide_places(dev, curator())
    tab = dev.open_tab("/old/{ids.town}")
    tab.click("Change Town → Place")
    pick(tab, "New field", "Label")
    expect warnings(tab) == [
      "Any change here cancels 1 acceptance, and a curator will have to look again.",
      about_others("1 acceptance and 1 approval"),
    ]

    tab.click("Save")
    expect cancellations_of(dev, ids.place)
      == ["canceled: Town → Place", "canceled: Province → Place"]
    expect cancellations_of(dev, ids.label) == ["canceled_approval: Title → Label"]
    expect status_of(dev, ids.province) is :lossless and status_of(dev, ids.title) is :awaiting
  })
}

test "a form that reaches no other old field warns just of its own mappings' decisions" {
  play(() => {
    dev = developer()
    ids = decide_places(dev, curator())
    tab = dev.open_tab("/new/{ids.place}")
    tab.click("Edit field")
    expect warnings(tab)
      == ["Any change here cancels 2 acceptances, and a curator will have to look again."]
    tab.click("Cancel")
    tab.click("Remove field")
    expect tab.texts(css("dialog p"))
      == ["Its 2 mappings will go too, with what the curators have accepted or approved."]
    tab.click("Cancel")

    tab.visit("/old/{ids.title}")
    tab.click("Remove Title → Label")
    expect tab.texts(css("dialog p")) == [
      "What the curators have accepted or approved will go too, but its old field stays disputed.",
    ]
  })
}

test "a curator is told what sending a mapping back cancels" {
  play(() => {
    cora = curator()
    ids = decide_places(developer(), cora)
    tab = cora.open_tab("/old/{ids.town}")
    tab.click("Send back Town → Place")
    expect warnings(tab) == ["This cancels the acceptances that it has now."]
    tab.click("Cancel")

    tab.visit("/old/{ids.title}")
    tab.click("Send back Title → Label")
    expect warnings(tab) == ["This cancels its approval."]
  })
}

test "pairs put only their own mapping's decisions at stake, and an old field's list its neighbors' too" {
  play(() => {
    dev = developer()
    materials = add_terms(dev, :new, "Materials", none, "wool\nsilk", is_repeating: true)
    [warp, weft] =
      ["Warp", "Weft"].map(name => add_terms(dev, :old, name, none, "wool\nsilk")) else never
    mapping_id = map_to(dev, warp, materials)
    _ = map_to(dev, weft, materials)
    accept_open(curator(), materials)
    own = "Any change here cancels 1 acceptance, and a curator will have to look again."

    tab = dev.open_tab("/old/{warp}")
    tab.click("Edit list")
    expect warnings(tab) == [own, about_others("1 acceptance")]
    tab.click("Cancel")
    tab.visit("/new/{materials}")
    tab.click("Edit list")
    expect warnings(tab)
      == ["Any change here cancels 2 acceptances, and a curator will have to look again."]
    tab.click("Cancel")

    tab.visit("/crosswalk/{mapping_id}")
    tab.click("Paste pairs")
    expect warnings(tab) == [own]
    tab.click("Cancel")
    tab.click("Change wool")
    expect warnings(tab) == [own]
    tab.click("Leave it behind")
    expect status_of(dev, warp) is :awaiting and status_of(dev, weft) is :accepted
  })
}

// The old field A feeds X, and these are the forms that change either, or that give A another home.
table Form   | opens: Str                  | saves: Str {
  edit_field | "Edit field"                | "Save"
  edit_list  | "Edit list"                 | "Save"
  remove     | "Remove field"              | "Remove"
  propose    | "Add another home"          | "Propose"
  feed       | "Feed it from an old field" | "Propose"
  move       | "Change A → X"              | "Save"
  reword     | "Change A → X"              | "Save"
  disconnect | "Remove A → X"              | "Remove"
  edit_home  | "Edit field"                | "Save"
}

// Accepts every loss, and has each mapping with none disputed and approved, apart from A's.
fn decide_everything(dev: TestClient, cora: TestClient, new_id: Str) {
  accept_open(cora, new_id)
  [only] = cora.send(Server.worksheet.new_detail(new_id)).mappings else return
  if not only.findings.is_empty() or only.source.definition.name == "A" { return }
  cora.send(Server.reviews.send_back(Seen.of(only), "Why?"))
  dev.send(Server.reviews.resubmit(Seen.of(dev.send(Server.crosswalks.mapping(only.id))), "So."))
  cora.send(Server.reviews.approve(Seen.of(cora.send(Server.crosswalks.mapping(only.id))), ""))
}

// The acceptances and the approvals on mappings into these fields, either A's or the others'.
fn count_decisions(someone: TestClient, new_ids: [Text], are_own: Bool) -> (Int, Int) {
  found = new_ids.flat_map(id => decisions_into(someone, id)).filter(it => (it.0 == "A") == are_own)
  (found.sum(it => it.1), found.sum(it => it.2))
}

fn count_warned(sentences: [Text]) -> (Int, Int) {
  (
    sentences.sum(it => number_before(it, "acceptance")),
    sentences.sum(it => number_before(it, "approval")),
  )
}

// `wires` says which of X, Y and Z are fed by B, and which by C.
test "no form cancels more than it warned of, and each counts just the homes that it touches" (
  form: Form,
  wires: [[Bool; 3]; 2],
  also_feeds_z: Bool,
) {
  set_time_limit(5m)
  play(() => {
    (dev, cora) = (developer(), curator())
    homes = [
      add_text(dev, :new, "X", 15),
      add_text(dev, :new, "Y", none),
      add_text(dev, :new, "Z", 25),
    ]
    a = add_terms(dev, :old, "A", 10, "ash")
    homes_of_a = if also_feeds_z { [copy homes[0], copy homes[2]].list() } else { [copy homes[0]] }
    for home in homes_of_a { _ = map_to(dev, a, home) }
    for at, name in ["B", "C"] {
      id = add_text(dev, :old, name, 10)
      for i, home in homes {
        if wires[at][i] { _ = map_to(dev, id, home) }
      }
    }

    for home in homes { decide_everything(dev, cora, home) }

    tab = dev.open_tab("/old/{a}")
    if form is :feed { tab.visit("/new/{homes[1]}") }
    if form is :edit_home { tab.visit("/new/{homes[0]}") }
    tab.click(form.opens)
    match form {
      :edit_field | :edit_home => tab.type("Length in characters", "12")
      :edit_list => tab.type("Terms, one on each line", "elm")
      :propose | :move => pick(tab, "New field", "Y")
      :feed => pick(tab, "Old field", "A")
      :reword => tab.type("Note for the curators", "Reworded")
      :remove | :disconnect => {}
    }

    touched: List<Text> = match form {
      :edit_field | :edit_list | :remove => homes_of_a
      :propose | :feed => [homes[1]]
      :move => [homes[0], homes[1]]
      :disconnect => [homes[0]]
      :reword | :edit_home => []
    }

    sure = count_warned(warnings(tab).filter(it => it.starts_with("Any change")))
    maybe = count_warned(warnings(tab).filter(it => it.contains("may be canceled")))
    expect maybe == count_decisions(dev, touched, false)
    expect tab.has_text(css("dialog"), "may be canceled") == (maybe != (0, 0))

    (own, others) = (count_decisions(dev, homes, true), count_decisions(dev, homes, false))
    tab.click(css("dialog button", text: form.saves))
    expect tab.count(css("dialog")) == 0
    (own_left, others_left) =
      (count_decisions(dev, homes, true), count_decisions(dev, homes, false))

    // A removal's warning says that all of its own decisions go, and gives no number for them.
    own_gone = if form is :remove | :disconnect { 0 } else { own.0 - own_left.0 }
    expect own_gone + others.0 - others_left.0 <= sure.0 + maybe.0
    expect others.1 - others_left.1 <= sure.1 + maybe.1
  })
}
