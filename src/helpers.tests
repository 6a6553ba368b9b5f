// What most scenes start from.
import calls { Edit, Seen }
import test_tabs { BrowserTab, css }
import server/scenarios { TestClient }
import ../share/definition { Definition, Length, Note, Side }
import ../share/loss { Loss }
import ../share/loss_words
import ../share/status { Status }
import ../share/supply { Supply }
import ./catalog
import ./crosswalks
import ./history
import ./lists { Pasted }
import ./mappings { Proposal }
import ./people { invited }
import ./reviews
import ./shown { Mapping, Removal }
import ./worksheet { OldField }

pub fn developer(name: Str = "Dev") -> TestClient { invited(name, :developer).0 }
pub fn curator(name: Str = "Cora") -> TestClient { invited(name, :curator).0 }

// Lists a text field, and returns its id.
pub fn add_text(
  dev: TestClient,
  side: Side,
  name: Str,
  length: Length?,
  is_repeating: Bool = false,
) -> Text {
  dev.send(Server.catalog.add(side, Definition { name, length, is_repeating }))
}

pub fn map_to(dev: TestClient, old_id: Str, new_id: Str) -> Text {
  dev.send(Server.mappings.propose(old_id, Proposal { new_id }))
}

pub fn leave_behind(dev: TestClient, old_id: Str) -> Text {
  dev.send(Server.mappings.propose(old_id, Proposal { new_id: none, note: "Nobody uses it." }))
}

pub fn row_of(someone: TestClient, old_id: Str) -> OldField {
  rows = someone.send(Server.worksheet.old_fields())
  copy (rows.first_where(row => row.id == old_id) else panic("it isn't listed"))
}

pub fn status_of(someone: TestClient, old_id: Str) -> Status { row_of(someone, old_id).status }

// ## An old field's first mapping

pub fn mapping_of(someone: TestClient, old_id: Str) -> Mapping {
  copy someone.send(Server.worksheet.old_detail(old_id)).mappings[0]
}

pub fn move_to(dev: TestClient, old_id: Str, new_id: Str, note: Note = "") {
  mapping = mapping_of(dev, old_id)
  was = Proposal { new_id: mapping.target?.id, note: mapping.note }
  _ = dev.send(Server.mappings.revise(mapping.id, Edit.of(was, Proposal { new_id, note })))
}

pub fn unmap(dev: TestClient, old_id: Str) {
  dev.send(Server.mappings.remove(Seen.of(mapping_of(dev, old_id))))
}

pub fn accept_loss(cora: TestClient, old_id: Str, loss: Loss, words: Note = "") {
  cora.send(Server.reviews.accept(Seen.of(mapping_of(cora, old_id)), loss, words))
}

pub fn accept_all(cora: TestClient, old_id: Str) {
  for finding in mapping_of(cora, old_id).findings { accept_loss(cora, old_id, finding.loss) }
}

pub fn send_back(cora: TestClient, old_id: Str, words: Note = "Keep every maker.") {
  cora.send(Server.reviews.send_back(Seen.of(mapping_of(cora, old_id)), words))
}

pub fn reconsider(cora: TestClient, old_id: Str) {
  cora.send(Server.reviews.reconsider(Seen.of(mapping_of(cora, old_id))))
}

pub fn resubmit(dev: TestClient, old_id: Str, words: Note = "It can't be helped.") {
  dev.send(Server.reviews.resubmit(Seen.of(mapping_of(dev, old_id)), words))
}

pub fn approve(cora: TestClient, old_id: Str) {
  cora.send(Server.reviews.approve(Seen.of(mapping_of(cora, old_id)), ""))
}

// Gives an old field its first mapping, which loses nothing, and has that disputed and approved.
pub fn map_approved(dev: TestClient, cora: TestClient, old_id: Str, new_id: Str) {
  _ = map_to(dev, old_id, new_id)
  send_back(cora, old_id)
  resubmit(dev, old_id)
  approve(cora, old_id)
}

// ## Fields

pub fn removal_of(someone: TestClient, side: Side, id: Str) -> Removal {
  match side {
    :old => someone.send(Server.worksheet.old_detail(id)).removal
    :new => someone.send(Server.worksheet.new_detail(id)).removal
  }
}

pub fn remove_field(dev: TestClient, side: Side, id: Str) {
  dev.send(Server.catalog.remove(Seen.of(removal_of(dev, side, id))))
}

pub fn edit_field(dev: TestClient, side: Side, id: Str, change: fn(edit Definition)) {
  listed = dev.send(Server.catalog.list(side))
  saved = (listed.first_where(field => field.id == id) else panic("it isn't listed")).definition
  var changed = copy saved
  change(edit changed)
  _ = dev.send(Server.catalog.update(side, id, Edit.of(saved, changed)))
}

// Two fields, and the mapping between them.
pub data Mapped { old_id: Text, new_id: Text, mapping_id: Text }

// The brief's example. Makers holds several values of 120 characters, and Artist one of 80.
pub fn squeeze_makers(dev: TestClient) -> Mapped {
  old_id = add_text(dev, :old, "Makers", 120, is_repeating: true)
  new_id = add_text(dev, :new, "Artist", 80)
  Mapped { old_id, new_id, mapping_id: map_to(dev, old_id, new_id) }
}

// ## Terms

pub fn list_of(someone: TestClient, side: Side, id: Str) -> Text {
  someone.send(Server.lists.whole(side, id)).terms
}

pub fn set_list(dev: TestClient, side: Side, id: Str, terms: Str) {
  change = Edit.of(Pasted { terms: list_of(dev, side, id) }, Pasted { terms })
  _ = dev.send(Server.lists.save(side, id, change))
}

// Lists a term field with these terms, and returns its id.
pub fn add_terms(
  dev: TestClient,
  side: Side,
  name: Str,
  length: Length?,
  terms: Str,
  is_repeating: Bool = false,
  is_required: Bool = false,
) -> Text {
  definition = Definition { name, kind: :term, length, is_repeating, is_required }
  id = dev.send(Server.catalog.add(side, definition))
  set_list(dev, side, id, terms)
  id
}

pub const old_cultures = "Métis\nCree\nAnishinaabe\nMontagnais\nInuit"
pub const new_cultures = "Metis\nFirst Nations\nInnu\nINUIT"

pub fn map_cultures(dev: TestClient, from: Str = old_cultures, to: Str = new_cultures) -> Mapped {
  old_id = add_terms(dev, :old, "Culture", 80, from, is_repeating: true)
  edit_field(dev, :old, old_id, field => { field.example = "Métis\nCree" })
  new_id = add_terms(dev, :new, "Cultures", 120, to, is_repeating: true)
  Mapped { old_id, new_id, mapping_id: map_to(dev, old_id, new_id) }
}

pub const three_pairs = "Cree\tFirst Nations\nAnishinaabe\tFirst Nations\nMontagnais\tInnu"

pub fn paste_pairs(dev: TestClient, old_id: Str, columns: Str) {
  dev.send(Server.crosswalks.paste(Seen.of(mapping_of(dev, old_id)), columns))
}

pub fn map_conditions(dev: TestClient) -> Mapped {
  old_id = add_terms(dev, :old, "Condition", 40, "Good\nFair\nPoor", is_required: true)
  new_id = add_terms(dev, :new, "State", 10, "Good\nFair\nPoor\nUnknown", is_required: true)
  Mapped { old_id, new_id, mapping_id: map_to(dev, old_id, new_id) }
}

// ## What people see

pub fn latest_entry(someone: TestClient) -> history.Entry {
  copy someone.send(Server.history.page(none, none)).entries[0]
}

pub fn titles_of(someone: TestClient, old_id: Str) -> List<Text> {
  row_of(someone, old_id).losses.map(loss => Text(loss.category().title))
}

pub fn losses_in_words(someone: TestClient, old_id: Str) -> List<Text> {
  row_of(someone, old_id).losses.map(loss_words.in_full)
}

pub fn supply_of(someone: TestClient, new_id: Str) -> Supply {
  someone.send(Server.worksheet.new_detail(new_id)).supply
}

// Chooses a field in a form's picker.
pub fn pick(tab: BrowserTab, picker: Str, name: Str) {
  tab.type(picker, name)
  tab.click(css("[role=option]", text: name))
}

// The number that a warning gives for a noun, or 0 if it gives none.
pub fn number_before(warning: Str, noun: Str) -> Int {
  (start, some(_)) = warning.cut_text(" {noun}") else return 0
  start.words().list().last()?.to_int() else 0
}

// The columns that every import needs.
pub const heading = "name,type,length,several values,required"

// The tab is at an import's screen.
pub fn paste_sheet(tab: BrowserTab, sheet: Str) {
  tab.type("Paste rows from a spreadsheet or a CSV file", sheet)
}
