import calls { Seen }
import test_tabs { BrowserTab, css }
import server/scenarios { TestClient }
import ../share/definition { FieldName }
import ./batches
import ./helpers { add_text, curator, developer, map_approved, map_to, pick }
import ./main { play }
import ./worksheet

with scenarios, test_tabs

// The open dialog's sentences about canceling.
fn warnings(tab: BrowserTab) -> List<Text> {
  sentences = tab.texts(css("dialog p"))
    .flat_map(text => text.replace(". ", ".\n").lines().map(it => Text(it)))
  sentences.filter(it => it.contains(" cancel"))
}

fn of_others(counted: Str) -> Text {
  "{counted} on other old fields' mappings may be canceled too."
}

fn accept_open(cora: TestClient, new_id: Str) {
  batch = cora.send(Server.worksheet.new_detail(new_id)).batch
  if batch.feeders.all(it => it.open.is_empty()) { return }
  _ = cora.send(Server.batches.accept(Seen.of(batch), ""))
}

// How many acceptances and approvals each mapping into a new field has, by its old field's name.
fn decisions_into(someone: TestClient, new_id: Str) -> List<(Text, Int, Int)> {
  someone.send(Server.worksheet.new_detail(new_id)).mappings.map(
    mapping => (
      Text(mapping.source.definition.name),
      mapping.findings.count(it => it.acceptance is not none),
      if mapping.approval is none { 0 } else { 1 },
    )
  )
}

test "each form warns of the acceptances of the other fields that feed Notes" {
  set_time_limit(2m)
  play(() => {
    dev = developer()
    notes = add_text(dev, :new, "Notes", 4_000)
    ids = List.filled_by(31, i => add_text(dev, :old, "F{i}", 500))
    for id in ids[..30] { _ = map_to(dev, id, notes) }
    accept_open(curator(), notes)

    tab = dev.open_tab("/old/{ids[0]}")
    tab.click("Edit field")
    expect warnings(tab) == [
      "Any change here cancels 2 acceptances, and a curator will have to look again.",
      of_others("58 acceptances"),
    ]
    tab.click("Cancel")
    for button in ["Remove field", "Remove F0 → Notes"] {
      tab.click(button)
      expect warnings(tab) == [of_others("58 acceptances")]
      expect tab.has_text(css("dialog"), "will go too")
      tab.click("Cancel")
    }

    tab.visit("/old/{ids[30]}")
    tab.click("Choose a home")
    pick(tab, "New field", "Notes")
    expect warnings(tab) == [of_others("60 acceptances")]
    tab.click("Cancel")

    tab.visit("/new/{notes}")
    tab.click("Feed it from an old field")
    expect warnings(tab) == [of_others("60 acceptances")]
    pick(tab, "Old field", "F30")
    expect warnings(tab) == [of_others("60 acceptances")]
    tab.click("Propose")
    expect decisions_into(dev, notes).map(it => it.1) == List.filled(31, 0)
  })
}

test "a proposal warns of another field's approval, and of nothing if its home has no source" {
  play(() => {
    dev = developer()
    map_approved(dev, curator(), add_text(dev, :old, "Title", 20), add_text(dev, :new, "Label", 80))
    _ = add_text(dev, :new, "Caption", 80)
    tab = dev.open_tab("/old/{add_text(dev, :old, "Subtitle", 20)}")
    tab.click("Choose a home")
    pick(tab, "New field", "Label")
    expect warnings(tab) == [of_others("1 approval")]
    pick(tab, "New field", "Caption")
    expect tab.count(css("dialog .alert")) == 0
  })
}
