// A developer's proposals for where each old field goes.
import calls
import server/backend { Tx }
import ../share/definition { Note }
import ./access
import ./state { Mapping, State }

// With no `new_id`, the old field is left behind, and `note` has to say why.
pub data Proposal { new_id: Text?, note: Note = "" }

// Returns the new mapping's id.
export mutation propose(edit db: State, edit tx: Tx, old_id: Text, proposal: Proposal) -> Text {
  access.permit(tx, :propose)
  id = tx.new_id()
  check(db, id, old_id, proposal)
  Proposal { new_id, note } = proposal
  db.mappings.insert(id, Mapping { old_id, new_id, note, author_id: tx.user_id })
  id
}

// Says what's wrong with saving this proposal under `id`, if anything is.
fn check(db: State, id: Str, old_id: Str, proposal: Proposal) {
  if not db.has_field(:old, old_id) { fail calls.not_found("That old field has been removed.") }

  other_targets = db.mappings_from(old_id)
    .filter(other => other != id)
    .map(other => copy db.mapping(other).new_id)
  if other_targets.has(none) {
    fail calls.invalid("This field is to be left behind. Change or remove that proposal first.")
  }

  if proposal.new_id is some(new_id) {
    if not db.has_field(:new, new_id) { fail calls.not_found("That new field has been removed.") }
    if other_targets.has(proposal.new_id) { fail calls.invalid("It already feeds that field.") }
  } else if not other_targets.is_empty() {
    fail calls.invalid("This field feeds a new one, so it can't be left behind too.")
  } else if proposal.note.is_blank() {
    fail calls.invalid("Tell the curators why it can be left behind.", field: "note")
  }
}
