// What curators decide, and how developers reply. Each takes the mapping as it was shown, and is
// refused if any of that has changed since.
import calls { Seen }
import server/backend { Tx }
import ../share/definition { Note }
import ../share/loss { Loss }
import ../share/loss_words
import ./access
import ./cancellations
import ./disputes
import ./history
import ./meaning
import ./roles { Role }
import ./shown
import ./shown { Mapping }
import ./standing
import ./state { Acceptance, Objection, Remark, State }

export mutation accept(edit db: State, edit tx: Tx, seen: Seen<Mapping>, loss: Loss, words: Note) {
  spec screen = seen.value
  spec key = (screen.id, Text(loss.category().name))

  // The curator's screen was up to date and had this loss, and nothing else is accepted with it.
  claim if succeeds {
    screen.shows(old db, screen.id)
      and screen.findings.any(finding => finding.loss == loss)
      and meaning.is_accepted(db, screen.id, loss)
      and db.acceptances.differs_only_at((old db).acceptances, key)
  }

  // A curator whose screen is up to date can accept any loss that's open on it.
  claim if (old tx).role == Role.curator.rank()
      and (old db).mappings.row(screen.id) is not none
      and screen == shown.mapping(old db, screen.id)
      and screen.status is not :sent_back
      and screen.findings.any(finding => finding.loss == loss and finding.acceptance is none) {
    succeeds
  }

  access.permit(tx, :decide)
  id = shown.unchanged_id(db, seen)
  check_not_sent_back(db, id)
  if not standing.losses_of(db, id).has(loss) {
    fail calls.invalid("That loss isn't flagged on this mapping.")
  }

  if standing.acceptance_of(db, id, loss) is not none {
    fail calls.invalid("That loss has already been accepted.")
  }

  save_acceptance(edit db, edit tx, id, loss, words)
}

// The caller has checked that the loss is open, and that the curator was shown it.
pub fn save_acceptance(edit db: State, edit tx: Tx, id: Str, loss: Loss, words: Note) {
  basis = db.basis(id) else panic("the mapping has just been shown")
  db.acceptances.put((id, loss.category().name), Acceptance(loss, basis, Remark(tx, words)))
  history.record_mapping(edit db, edit tx, :accepted, id, loss_words.in_full(loss), words)
}

// Any curator may, since the one who accepted it may have left.
export mutation withdraw(edit db: State, edit tx: Tx, seen: Seen<Mapping>, loss: Loss) {
  access.permit(tx, :decide)
  id = shown.unchanged_id(db, seen)
  if standing.acceptance_of(db, id, loss) is none {
    fail calls.invalid("That loss hasn't been accepted.")
  }

  db.acceptances.remove((id, loss.category().name))
  history.record_mapping(edit db, edit tx, :withdrew, id, loss_words.in_full(loss))
}

// A disputed field's mapping needs a curator even if it has no loss to accept.
export mutation approve(edit db: State, edit tx: Tx, seen: Seen<Mapping>, words: Note) {
  spec screen = seen.value

  // The curator's screen was up to date, and nothing else is approved or accepted with it.
  claim if succeeds {
    screen.shows(old db, screen.id)
      and meaning.needs_approval(old db, screen.id)
      and meaning.is_approved(db, screen.id)
      and db.acceptances.differs_only_at((old db).acceptances, (screen.id, Text(state.approval)))
  }

  // A curator whose screen is up to date can approve any mapping that's waiting for that.
  claim if (old tx).role == Role.curator.rank()
      and (old db).mappings.row(screen.id) is not none
      and screen == shown.mapping(old db, screen.id)
      and screen.status is :awaiting
      and screen.findings.size == 0 {
    succeeds
  }

  access.permit(tx, :decide)
  id = shown.unchanged_id(db, seen)
  check_not_sent_back(db, id)
  if standing.mapping_status(db, id) is not :awaiting or not standing.losses_of(db, id).is_empty() {
    fail calls.invalid("This mapping isn't waiting for an approval.")
  }

  basis = db.basis(id) else panic("the mapping has just been shown")
  db.acceptances.put((id, state.approval), Acceptance(none, basis, Remark(tx, words)))
  history.record_mapping(edit db, edit tx, :approved, id, words: words)
}

export mutation withdraw_approval(edit db: State, edit tx: Tx, seen: Seen<Mapping>) {
  access.permit(tx, :decide)
  id = shown.unchanged_id(db, seen)
  if standing.approval_of(db, id) is none {
    fail calls.invalid("This mapping hasn't been approved.")
  }

  db.acceptances.remove((id, state.approval))
  history.record_mapping(edit db, edit tx, :withdrew_approval, id)
}

// Any mapping can be sent back, since one that loses nothing may still be the wrong home.
export mutation send_back(edit db: State, edit tx: Tx, seen: Seen<Mapping>, words: Note) {
  spec screen = seen.value
  claim if succeeds { meaning.is_disputed(db, screen.source.id) }

  // If it had been sent back before, reconsidering this time won't end the dispute.
  claim if succeeds and (old db).objections.row(screen.id) is not none {
    db.past_objections.row(screen.source.id) is not none
  }

  access.permit(tx, :decide)
  id = shown.unchanged_id(db, seen)
  check_not_sent_back(db, id)
  if words.is_blank() {
    fail calls.invalid("Tell the developers what's wrong.", field: "words")
  }

  cancellations.remove_decisions(edit db, id)
  disputes.keep_objection(edit db, id)
  db.objections.put(id, Objection { reason: Remark(tx, words) })
  history.record_mapping(edit db, edit tx, :sent_back, id, words: words)
}

export mutation reconsider(edit db: State, edit tx: Tx, seen: Seen<Mapping>) {
  access.permit(tx, :decide)
  id = shown.unchanged_id(db, seen)
  _ = open_objection(db, id)
  db.objections.remove(id)
  history.record_mapping(edit db, edit tx, :reconsidered, id)
}

// An edit alone doesn't answer a curator, since it may have been made for some other reason.
export mutation resubmit(edit db: State, edit tx: Tx, seen: Seen<Mapping>, words: Note) {
  access.permit(tx, :propose)
  id = shown.unchanged_id(db, seen)
  objection = open_objection(db, id)
  if words.is_blank() {
    fail calls.invalid("Tell the curators what you've done.", field: "words")
  }

  db.objections.put(id, Objection { ..objection, reply: Remark(tx, words) })
  history.record_mapping(edit db, edit tx, :resubmitted, id, words: words)
}

fn check_not_sent_back(db: State, id: Str) {
  if standing.is_sent_back(db, id) {
    fail calls.invalid("This mapping has been sent back, and is waiting for a developer.")
  }
}

fn open_objection(db: State, id: Str) -> Objection {
  if db.objections.get(id) is some(objection) and objection.reply is none { return objection }
  fail calls.invalid("This mapping isn't waiting for a developer.")
}
