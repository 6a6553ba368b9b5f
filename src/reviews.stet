// What curators decide. Each decision takes the mapping as it was shown, and is refused if any of
// that has changed since.
import calls { Seen }
import server/backend { Tx }
import ../share/definition { Note }
import ../share/loss { Loss }
import ./access
import ./shown
import ./shown { Mapping }
import ./standing
import ./state { Acceptance, Remark, State }

export mutation accept(edit db: State, edit tx: Tx, seen: Seen<Mapping>, loss: Loss, words: Note) {
  access.permit(tx, :decide)
  id = shown.unchanged_id(db, seen)
  if not standing.losses_of(db, id).has(loss) {
    fail calls.invalid("That loss isn't flagged on this mapping.")
  }

  if standing.acceptance_of(db, id, loss) is not none {
    fail calls.invalid("That loss has already been accepted.")
  }

  basis = db.basis(id) else panic("the mapping has just been shown")
  db.acceptances.put((id, loss.tag()), Acceptance { loss, basis, remark: Remark(tx, words) })
}

// Any curator may, since the one who accepted it may have left.
export mutation withdraw(edit db: State, edit tx: Tx, seen: Seen<Mapping>, loss: Loss) {
  access.permit(tx, :decide)
  id = shown.unchanged_id(db, seen)
  if standing.acceptance_of(db, id, loss) is none {
    fail calls.invalid("That loss hasn't been accepted.")
  }

  db.acceptances.remove((id, loss.tag()))
}

// Call this after changing a field or a mapping. A lapsed acceptance has already stopped counting,
// but one that lapsed because of a neighbour would count again if the neighbour changed back.
pub fn cancel_lapsed(edit db: State) {
  for key in db.acceptances.all().keys() {
    acceptance = db.acceptances.get(key) else continue
    if not standing.still_counts(db, key.0, acceptance.loss) { db.acceptances.remove(key) }
  }
}

// Removes a mapping, with all that's been decided about it.
pub fn discard_mapping(edit db: State, id: Str) {
  for key in db.acceptances.all().under(id).keys() { db.acceptances.remove(key) }
  db.mappings.remove(id)
}
