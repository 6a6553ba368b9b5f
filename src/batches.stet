// Accepting all the open losses of a new field in one go.
import calls { Seen }
import server/backend { Tx }
import ../share/definition { Note, Side }
import ../share/loss { Loss }
import ./access
import ./meaning
import ./reviews
import ./roles { Role }
import ./shown
import ./shown { Dispute, Field }
import ./standing
import ./state { Remark, State }

// What a curator decides on. It stands for the new field's screen, which is too large to send back.
// It has every mapping into the field, since one with no open loss is still part of the others'.
pub data Batch { target: Field, feeders: List<Feeder> }

// One mapping, by its id, with the name of its old field.
pub data Feeder {
  id: Text,
  revision: Int,
  name: Text,
  source_revision: Int,
  dispute: Dispute?,
  open: List<Loss>,
}

// It has the field and each mapping into it at their current revisions, with just the open losses.
pub spec fn Batch.shows(self, db: State, new_id: Str) -> Bool {
  ids = meaning.mappings_into(db, new_id)
  @target.shows(db, new_id)
    and @feeders.size == ids.size
    and every i in 0..ids.size { @feeders[i].shows(db, ids[i]) }
}

spec fn Feeder.shows(self, db: State, id: Str) -> Bool {
  db.mappings.row(id) is some(saved)
    and @id == id
    and @revision == saved.revision
    and @name == meaning.definition_of(db, saved.old_id).name
    and @source_revision == db.fields.row(saved.old_id)?.revision
    and (@dispute is not none) == meaning.is_disputed(db, saved.old_id)
    and @open == meaning.open_losses(db, id).map(in_brief)
}

// `flagged` is all of the mapping's losses, which a screen has already worked out.
pub fn feeder(db: State, id: Str, flagged: [Loss]) -> Feeder {
  proved require flagged == meaning.flagged(db, id)
  claim result.shows(db, id)

  mapping = db.mapping(id)
  source = db.field(mapping.old_id)
  Feeder {
    id,
    revision: mapping.revision,
    name: source.definition.name,
    source_revision: source.revision,
    dispute: shown.dispute(db, mapping.old_id),
    open: open_among(db, id, flagged).map(in_brief),
  }
}

fn open_among(db: State, mapping_id: Str, flagged: [Loss]) -> List<Loss> {
  proved require flagged == meaning.flagged(db, mapping_id)
  claim result == meaning.open_losses(db, mapping_id)

  if standing.is_sent_back(db, mapping_id) { return [] }
  flagged.filter(loss => standing.acceptance_of(db, mapping_id, loss) is none)
}

// A mix names all the other feeders. The batch has each name once, and so doesn't grow with the
// square of their number.
fn in_brief(loss: Loss) -> Loss {
  claim result.category() == loss.category() and (result == loss or loss is :mixed(_))

  if loss is :mixed(_) { :mixed([]) } else { loss }
}

fn batch_of(db: State, new_id: Str) -> Batch {
  claim result.shows(db, new_id)

  feeders = db.mappings_into(new_id).map(id => feeder(db, id, standing.losses_of(db, id)))
  Batch { target: shown.field(db, new_id), feeders }
}

// Returns how many losses it accepted.
export mutation accept(edit db: State, edit tx: Tx, seen: Seen<Batch>, words: Note) -> Int {
  spec screen = seen.value
  spec ids = meaning.mappings_into(old db, screen.target.id)
  spec remark = Remark { author_id: (old tx).user_id, at: (old tx).now, words }

  // State's rules need these two.
  claim if succeeds { tx.role == Role.curator.rank() }
  claim meaning.is_recorded_without_canceling(old db, db, tx.user_id)

  // The curator's screen was up to date. Each open loss is now accepted, and nothing else is.
  claim if succeeds {
    screen.shows(old db, screen.target.id)
      and result == ids.sum(id => meaning.open_losses(old db, id).size)
      and (every id in ids {
        every loss in meaning.open_losses(old db, id) { meaning.is_accepted(db, id, loss) }
      })
      and only_accepts_open_losses(old db, db, screen.target.id, remark)
  }

  // Nothing is decided about a mapping that's sent back, or that goes to another field.
  claim identical(db.objections, (old db).objections) and every key: (Text, Text) {
    if meaning.awaits_reply(old db, key.0)
        or (old db).mappings.row(key.0)?.new_id != screen.target.id {
      db.acceptances.row(key) == (old db).acceptances.row(key)
    }
  }

  // No approval is given or replaced, and an earlier acceptance keeps its name, date and reason.
  claim every id: Text {
    db.acceptances.row((id, "approval")) == (old db).acceptances.row((id, "approval"))
      and every loss in meaning.flagged(old db, id) {
        key = (id, Text(loss.category().name))
        if meaning.is_accepted(old db, id, loss) {
          db.acceptances.row(key) == (old db).acceptances.row(key)
        }
      }
  } by {
    meaning.a_mapping_has_one_loss_of_a_kind(old db, id)
  }

  // A curator whose screen is up to date isn't refused, so long as a loss is open.
  claim if (old tx).role == Role.curator.rank()
      and (old db).fields.row(screen.target.id)?.side == Side.new
      and screen == batch_of(old db, screen.target.id)
      and any id in ids { meaning.open_losses(old db, id).size > 0 } {
    succeeds
  }

  access.permit(tx, :decide)
  new_id = seen.value.target.id
  _ = access.field(db, :new, new_id)
  seen.check_unchanged(batch_of(db, new_id))

  open = open_into(db, new_id)
  if open.is_empty() {
    fail calls.invalid("None of this field's losses is open any more.")
  }

  save_each(edit db, edit tx, new_id, open, words)
  open.size
}

fn save_each(edit db: State, edit tx: Tx, new_id: Str, open: [(Text, Loss)], words: Note) {
  spec remark = Remark { author_id: (old tx).user_id, at: (old tx).now, words }
  proved require every it in open { is_open(db, new_id, it.0, it.1) }
  claim meaning.is_recorded_without_canceling(old db, db, tx.user_id)
  claim only_accepts_open_losses(old db, db, new_id, remark)
  claim every it in open { meaning.is_accepted(db, it.0, it.1) }

  for at, (id, loss) in open {
    invariant meaning.is_recorded_without_canceling(old db, db, tx.user_id)
    invariant only_accepts_open_losses(old db, db, new_id, remark)
    invariant every it in open[..at] { meaning.is_accepted(db, it.0, it.1) }

    proof meaning.a_mapping_has_one_loss_of_a_kind(old db, id)
    reviews.save_acceptance(edit db, edit tx, id, loss, words)
  }
}

// Each open loss of a new field, with its mapping's id.
fn open_into(db: State, new_id: Str) -> List<(Text, Loss)> {
  spec ids = meaning.mappings_into(db, new_id)
  claim result.size == ids.sum(id => meaning.open_losses(db, id).size)
  claim every it in result { is_open(db, new_id, it.0, it.1) }
  claim every id in ids {
    every loss in meaning.open_losses(db, id) { result.has((id, loss)) }
  }

  db.mappings_into(new_id).flat_map(
    id => open_among(db, id, standing.losses_of(db, id)).map(loss => (copy id, copy loss))
  )
}

// ## What the claims mean

spec fn is_open(db: State, new_id: Str, id: Str, loss: Loss) -> Bool {
  db.mappings.row(id)?.new_id == new_id and meaning.open_losses(db, id).has(loss)
}

// Each row that differs accepts a loss that was open on this field, with this name, time and
// reason.
spec fn only_accepts_open_losses(before: State, after: State, new_id: Str, remark: Remark) -> Bool {
  every key: (Text, Text) {
    after.acceptances.row(key) == before.acceptances.row(key)
      or (after.acceptances.row(key) is some(added)
        and added.loss is some(loss)
        and key.1 == loss.category().name
        and added.remark == remark
        and meaning.is_current(before, key.0, added.basis)
        and is_open(before, new_id, key.0, loss))
  }
}
