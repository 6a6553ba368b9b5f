// The lists of the old and the new system's fields.
import calls { Edit, Seen }
import server/backend { Tx, User }
import ../share/definition { Definition, Side }
import ../share/misfits
import ../share/term_list { TermList, no_list }
import ./access
import ./cancellations
import ./crosswalks
import ./disputes
import ./history
import ./mappings
import ./meaning
import ./shown
import ./shown { Field, Removal }
import ./standing
import ./state { State }

export query list(_user: User, db: State, side: Side) -> List<Field> {
  db.field_ids(side).map(id => shown.field(db, id))
}

// Returns the new field's id.
export mutation add(edit db: State, edit tx: Tx, side: Side, definition: Definition) -> Text {
  access.permit(tx, :propose)
  id = insert(edit db, edit tx, side, definition)
  history.record_field(edit db, edit tx, :listed, id, db.field(id).definition.shape())
  id
}

// Skips the names that are already listed, so it can't undo an edit or cancel an acceptance.
// A sample field doesn't count as listed, since it will be removed. Returns how many were added.
export mutation add_many(
  edit db: State,
  edit tx: Tx,
  side: Side,
  definitions: List<Definition>,
) -> Int {
  access.permit(tx, :propose)
  var ids = List<Text>()
  for definition in definitions {
    invariant every id: Text { db.fields.row(id) == (old db).fields.row(id) or ids.has(id) }

    if db.field_named(side, definition.name) is some(id) and not db.field(id).is_sample { continue }
    ids.push(insert(edit db, edit tx, side, definition))
  }

  subject = ids.size.with_noun("{side.name} field", "{side.name} fields")
  if not ids.is_empty() { history.record_import(edit db, edit tx, subject, ids) }
  ids.size
}

pub fn insert(
  edit db: State,
  edit tx: Tx,
  side: Side,
  definition: Definition,
  is_sample: Bool = false,
  list: TermList = no_list,
) -> Text {
  id = tx.new_id()
  field = state.Field { side, definition: checked(db, id, side, definition, list), list, is_sample }
  db.fields.insert(id, field)
  id
}

export mutation update(
  edit db: State,
  edit tx: Tx,
  side: Side,
  id: Text,
  change: Edit<Definition>,
) -> Definition {
  access.permit(tx, :propose)
  saved = access.field(db, side, id)
  typed = change.over(saved.definition)
  list = if typed.kind is :term { saved.list } else { no_list }
  definition = checked(db, id, side, typed, list)
  if definition != saved.definition { save_edit(edit db, edit tx, id, definition, list) }
  definition
}

// The caller has checked that these go together, and that one of them has changed.
pub fn save_edit(edit db: State, edit tx: Tx, id: Str, definition: Definition, list: TermList) {
  saved = db.field(id)
  edited = state.Field { ..saved, definition, list, revision: saved.revision + 1 }
  db.fields.put(id, edited)
  history.record_field(edit db, edit tx, :edited, id, history.differences(saved, edited))

  spec after_edit = db
  crosswalks.forget_unlisted(edit db, edit tx, id)
  proof meaning.two_recorded_steps_are_recorded(old db, after_edit, db, tx.user_id)

  spec after_pairs = db
  cancellations.cancel_lapsed(edit db, edit tx)
  proof meaning.two_recorded_steps_are_recorded(old db, after_pairs, db, tx.user_id)
}

// Its mappings go with it.
export mutation remove(edit db: State, edit tx: Tx, seen: Seen<Removal>) {
  access.permit(tx, :propose)
  Field { id, side, .. } = seen.value.field
  _ = access.field(db, side, id)
  seen.check_unchanged(shown.removal(db, id))
  if disputes.is_disputed(db, id) and not standing.has_accepted_drop(db, id) {
    fail calls.invalid(
      "This field is disputed, so it can only be removed once a curator has accepted leaving it behind."
    )
  }

  discard(edit db, edit tx, [id])
}

pub fn discard(edit db: State, edit tx: Tx, ids: [Text]) {
  for count, id in ids {
    invariant every done in ids[..count] { db.fields.row(done) is none }
    invariant spares_the_rest(old db, db, ids[..count])
    invariant only_removes(old db, db)
    invariant meaning.is_recorded_without_canceling(old db, db, tx.user_id)
    invariant if meaning.is_sound(old db) { meaning.is_sound(db) }

    mapping_ids = db.mappings_touching(id)
    spec start = db
    for at, mapping_id in mapping_ids {
      invariant only_removes(old db, db) and only_removes(start, db)
      invariant meaning.is_recorded_without_canceling(old db, db, tx.user_id)
      invariant if meaning.is_sound(old db) { meaning.is_sound(db) }
      invariant identical(db.fields, start.fields) and spares_the_rest(start, db, [])
      invariant every done in mapping_ids[..at] { db.mappings.row(done) is none }

      mappings.discard(edit db, edit tx, mapping_id)
    }

    history.record_field(edit db, edit tx, :removed, id)
    db.past_objections.remove(id)
    db.fields.remove(id)
  }

  cancellations.cancel_lapsed(edit db, edit tx)
}

// Rows have gone and none has been added or edited, which is what State's rules need to know.
spec fn only_removes(before: State, after: State) -> Bool {
  (every key: (Text, Text) {
    after.acceptances.row(key) == before.acceptances.row(key)
      or (after.acceptances.row(key) is none and after.mappings.row(key.0) is none)
  })
    and every id: Text {
      (after.fields.row(id) is none or after.fields.row(id) == before.fields.row(id))
        and (after.mappings.row(id) is none or after.mappings.row(id) == before.mappings.row(id))
        and (after.objections.row(id) == before.objections.row(id)
          or (after.objections.row(id) is none and after.mappings.row(id) is none))
    }
}

// A field that isn't among `removed` is still listed, and still disputed if it was.
spec fn spares_the_rest(before: State, after: State, removed: [Text]) -> Bool {
  every id: Text {
    removed.has(id)
      or (after.fields.row(id) == before.fields.row(id)
        and if meaning.is_disputed(before, id) { meaning.is_disputed(after, id) })
  }
}

// Returns the definition as it should be saved under `id`, or says what's wrong with it.
fn checked(db: State, id: Str, side: Side, typed: Definition, list: TermList) -> Definition {
  definition = typed.tidied(side)
  if db.field_named(side, definition.name) is some(other_id) and other_id != id {
    name = db.field_name(other_id)
    message = if db.field(other_id).is_sample {
      "“{name}” is one of the sample's fields. Have an admin remove the sample first."
    } else {
      "The {side.name} system already has a field called “{name}”."
    }

    fail calls.invalid(message, field: "name")
  }

  if misfits.find(definition, list).first() is some(misfit) {
    fail calls.invalid(misfit.message, field: misfit.check.input)
  }

  definition
}
