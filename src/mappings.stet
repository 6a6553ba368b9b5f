// A developer's proposals for where each old field goes.
import calls { Edit, Seen }
import server/backend { Tx, User }
import ../share/crosswalk { Pairs }
import ../share/definition { Note, Side }
import ../share/loss { Loss }
import ./access
import ./cancellations
import ./disputes
import ./history
import ./meaning
import ./shown
import ./standing
import ./state { Mapping, Revised, State }

// With no `new_id`, the old field is left behind, and `note` has to say why.
pub data Proposal { new_id: Text?, note: Note = "" }

// Returns the new mapping's id.
export mutation propose(edit db: State, edit tx: Tx, old_id: Text, proposal: Proposal) -> Text {
  access.permit(tx, :propose)
  insert(edit db, edit tx, old_id, proposal)
}

pub fn insert(
  edit db: State,
  edit tx: Tx,
  old_id: Str,
  proposal: Proposal,
  pairs: Pairs = Pairs {},
) -> Text {
  id = tx.new_id()
  check(db, id, old_id, proposal)
  Proposal { new_id, note } = proposal
  db.mappings.insert(id, Mapping { old_id, new_id, note, author_id: tx.user_id, pairs })
  history.record_mapping(edit db, edit tx, :proposed, id, words: note)
  spec proposed = db
  cancellations.cancel_lapsed(edit db, edit tx)
  proof meaning.two_recorded_steps_are_recorded(old db, proposed, db, tx.user_id)
  id
}

export mutation revise(edit db: State, edit tx: Tx, id: Text, change: Edit<Proposal>) -> Proposal {
  access.permit(tx, :propose)
  saved = access.mapping(db, id)
  previous = Proposal { new_id: saved.new_id, note: saved.note }
  proposal = change.over(previous)
  if proposal == previous { return proposal }

  check(db, id, saved.old_id, proposal)
  Proposal { new_id, note } = proposal
  var detail: Text = if new_id == saved.new_id { "" } else { "It was {db.mapping_title(saved)}." }
  pairs = if new_id == saved.new_id { saved.pairs } else { Pairs {} }
  if pairs != saved.pairs { detail.add(" Its pairs were forgotten.") }
  save_edit(edit db, edit tx, id, Mapping { ..saved, new_id, note, pairs }, detail, note)
  proposal
}

// Saves a developer's edit in their name. The caller has checked it, and that something has
// changed. `detail` and `words` are for the history.
pub fn save_edit(
  edit db: State,
  edit tx: Tx,
  id: Str,
  edited: Mapping,
  detail: Str,
  words: Note = "",
) {
  revised = Revised { id, was: db.mapping(id) }
  revision = revised.was.revision + 1
  db.mappings.put(id, Mapping { ..edited, author_id: tx.user_id, revision })
  history.record_revision(edit db, edit tx, revised, detail, words)
  cancellations.cancel_lapsed(edit db, edit tx, revised)
}

export mutation remove(edit db: State, edit tx: Tx, seen: Seen<shown.Mapping>) {
  access.permit(tx, :propose)
  id = shown.unchanged_id(db, seen)
  discard(edit db, edit tx, id)
  cancellations.cancel_lapsed(edit db, edit tx)
}

// Removes a mapping and its decisions. An objection to it stays with its old field.
pub fn discard(edit db: State, edit tx: Tx, id: Str) {
  history.record_mapping(edit db, edit tx, :removed, id)
  cancellations.remove_decisions(edit db, id)
  disputes.keep_objection(edit db, id)
  db.objections.remove(id)
  db.mappings.remove(id)
}

// What a mapping between these two would lose, with its pairs if there is one already.
export query foresee(_user: User, db: State, old_id: Text, new_id: Text) -> List<Loss> {
  _ = access.field(db, :old, old_id)
  _ = access.field(db, :new, new_id)
  saved = db.mappings_from(old_id).map(id => db.mapping(id))
  pairs = saved.first_where(it => it.new_id == new_id)?.pairs else Pairs {}
  standing.losses_between(db, old_id, new_id, pairs)
}

// Says what's wrong with saving this proposal under `id`, if anything is.
fn check(db: State, id: Str, old_id: Str, proposal: Proposal) {
  claim if succeeds {
    db.fields.row(old_id)?.side == Side.old
      and if proposal.new_id is some(new_id) { db.fields.row(new_id)?.side == Side.new }
  }

  claim if succeeds {
    every other_id: Text {
      if other_id != id and db.mappings.row(other_id) is some(other) and other.old_id == old_id {
        other.new_id is not none and proposal.new_id is not none and other.new_id != proposal.new_id
      }
    }
  }

  _ = access.field(db, :old, old_id)

  other_targets = db.mappings_from(old_id)
    .filter(other => other != id)
    .map(other => copy db.mapping(other).new_id)
  if other_targets.has(none) {
    fail calls.invalid("This field is to be left behind. Remove that proposal first.")
  }

  if proposal.new_id is some(new_id) {
    _ = access.field(db, :new, new_id)
    if other_targets.has(proposal.new_id) { fail calls.invalid("It already feeds that field.") }
  } else if not other_targets.is_empty() {
    fail calls.invalid("This field feeds a new one, so it can't be left behind too.")
  } else if proposal.note.is_blank() {
    fail calls.invalid("Tell the curators why it can be left behind.", field: "note")
  }
}
