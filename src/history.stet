// Who did what, and when. An event keeps the names that things had then, so it outlasts them.
import server/backend { Tx, User }
import ../share/crosswalk { Crosswalk, Pairs }
import ../share/deed { Deed }
import ../share/definition { Note }
import ../share/loss { Loss }
import ../share/loss_words
import ../share/term_list { Term, TermList }
import ./shown
import ./shown { Remark }
import ./state { Event, Field, Mapping, Revised, State }

// The entry is in the history of each of these fields.
fn record(
  edit db: State,
  edit tx: Tx,
  deed: Deed,
  subject: Str,
  field_ids: [Text],
  detail: Str = "",
  words: Note = "",
) {
  event = Event { deed, subject, detail, field_ids, remark: state.Remark(tx, words) }
  db.events.insert(tx.new_id(), event)
}

pub fn record_field(edit db: State, edit tx: Tx, deed: Deed, id: Str, detail: Str = "") {
  field = db.field(id)
  subject = "the {field.side.name} field {field.definition.name}"
  record(edit db, edit tx, deed, subject, [id], detail)
}

pub fn record_import(edit db: State, edit tx: Tx, subject: Str, field_ids: [Text]) {
  record(edit db, edit tx, :imported, subject, field_ids)
}

pub fn record_mapping(
  edit db: State,
  edit tx: Tx,
  deed: Deed,
  id: Str,
  detail: Str = "",
  words: Note = "",
) {
  mapping = db.mapping(id)
  record(edit db, edit tx, deed, db.mapping_title(mapping), ends(mapping), detail, words)
}

// This is in the history of each field that the mapping joins, or joined until now.
pub fn record_revision(edit db: State, edit tx: Tx, revised: Revised, detail: Str, words: Note) {
  mapping = db.mapping(revised.id)
  var field_ids = ends(mapping)
  if revised.was.new_id is some(id) and id != mapping.new_id { field_ids.push(id) }
  record(edit db, edit tx, :revised, db.mapping_title(mapping), field_ids, detail, words)
}

// With no `loss`, the decision was an approval.
pub fn record_cancellation(edit db: State, edit tx: Tx, decided_on: Mapping, loss: Loss?) {
  deed: Deed = if loss is none { :canceled_approval } else { :canceled }
  detail = loss.map(loss_words.in_full) else ""
  record(edit db, edit tx, deed, db.mapping_title(decided_on), ends(decided_on), detail)
}

fn ends(mapping: Mapping) -> List<Text> {
  var field_ids: List<Text> = [mapping.old_id]
  if mapping.new_id is some(new_id) { field_ids.push(new_id) }
  field_ids
}

// Says what an edit has changed.
pub fn differences(before: Field, after: Field) -> Text {
  (was, now) = (before.definition, after.definition)
  var sentences = List<Text>()
  if was.name != now.name { sentences.push("It was called {was.name}.") }
  if was.shape() != now.shape() { sentences.push("“{was.shape()}” became “{now.shape()}”.") }
  if was.is_required != now.is_required {
    sentences.push(if now.is_required { "It's now never blank." } else { "It may now be blank." })
  }

  if was.description != now.description { sentences.push("Its description changed.") }
  if was.example != now.example { sentences.push("Its example changed.") }
  if was.default_value != now.default_value { sentences.push("Its default value changed.") }
  if before.list != after.list { sentences.push(list_differences(before.list, after.list)) }
  sentences.join(" ")
}

fn list_differences(was: TermList, now: TermList) -> Text {
  (old_keys, new_keys, old_spellings) = (was.keys(), now.keys(), Set.of(was.spellings()))
  gained = now.terms.filter(term => not old_keys.has(term.key))
  lost = was.terms.filter(term => not new_keys.has(term.key))
  respelled = now.terms.filter(it => old_keys.has(it.key) and not old_spellings.has(it.spelling))

  var sentences = List<Text>()
  if not gained.is_empty() { sentences.push("Its list gained {counted(gained)}.") }
  if not lost.is_empty() { sentences.push("Its list lost {counted(lost)}.") }
  if not respelled.is_empty() { sentences.push("Its list respelled {counted(respelled)}.") }
  if now.is_empty() { sentences.push("It now has no list.") }
  sentences.join(" ")
}

fn counted(terms: [Term]) -> Text {
  named = term_list.first_few(terms.map(term => term_list.quoted(term.spelling)), terms.size)
  "{terms.size.with_noun("term", "terms")}: {named}"
}

pub fn pair_differences(was: Crosswalk, now: Pairs) -> Text {
  (before, after) = (was.pairs.by_old_key(), now.by_old_key())
  spellings = was.to.spellings_by_key()
  changed = was.from.terms.filter(term => before.get(term.key) != after.get(term.key))
  phrases = changed.map(term => {
    pair = after.get(term.key) else return "“{term.spelling}” unpaired"
    key = pair.to else return "“{term.spelling}” left behind"
    "“{term.spelling}” → “{spellings.get(key) else panic("a pair's terms are listed")}”"
  })

  named = term_list.first_few(phrases, phrases.size)
  "It changed for {phrases.size.with_noun("term", "terms")}: {named}."
}

// `link` is to the first field that it was about, unless that was one of many or has been removed.
pub data Entry {
  key id: Text,
  deed: Deed,
  subject: Text,
  detail: Text,
  remark: Remark,
  link: shown.Link?,
}

// `next` is what to pass as `before` for the following page, if there is one.
pub data EntryPage { entries: List<Entry>, next: Text? }

const page_size = 40

// Gives the newest first. With a `field_id`, it's just what touched that field or its mappings.
export query page(_user: User, db: State, field_id: Text?, before: Text?) -> EntryPage {
  cursor = before else ""
  found = if field_id is some(wanted) {
    db.events
      .all_with_key(it => it.field, wanted)
      .reversed()
      .page(cursor, page_size, (id, event) => entry(db, id, event))
  } else {
    db.events.all().reversed().page(cursor, page_size, (id, event) => entry(db, id, event))
  }

  EntryPage { entries: found.items, next: found.next }
}

fn entry(db: State, id: Str, event: Event) -> Entry {
  field_id = if event.deed is :imported { "" } else { event.field_ids.first() else "" }
  Entry {
    id,
    deed: event.deed,
    subject: event.subject,
    detail: event.detail,
    remark: shown.remark(db, event.remark),
    link: db.fields.get(field_id).map(field => shown.Link { side: field.side, id: field_id }),
  }
}
