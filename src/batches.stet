// Accepting all the open losses of a new field in one go.
import calls { Seen }
import server/backend { Tx }
import ../share/definition { Note }
import ../share/loss { Loss }
import ./access
import ./reviews
import ./shown
import ./shown { Dispute, Field }
import ./standing
import ./state { State }

// What a curator decides on. It stands for the new field's screen, which is too large to send back.
// It has every mapping into the field, since one with no open loss is still part of the others'.
pub data Batch { target: Field, feeders: List<Feeder> }

// One mapping, by its id, with the name of its old field.
pub data Feeder {
  id: Text,
  revision: Int,
  name: Text,
  source_revision: Int,
  dispute: Dispute?,
  open: List<Loss>,
}

// `flagged` is all of the mapping's losses, which a screen has already worked out.
pub fn feeder(db: State, id: Str, flagged: [Loss]) -> Feeder {
  mapping = db.mapping(id)
  source = db.field(mapping.old_id)
  Feeder {
    id,
    revision: mapping.revision,
    name: source.definition.name,
    source_revision: source.revision,
    dispute: shown.dispute(db, mapping.old_id),
    open: open_among(db, id, flagged).map(in_brief),
  }
}

fn open_among(db: State, mapping_id: Str, flagged: [Loss]) -> List<Loss> {
  if standing.is_sent_back(db, mapping_id) { return [] }
  flagged.filter(loss => standing.acceptance_of(db, mapping_id, loss) is none)
}

// A mix names all the other feeders. The batch has each name once, and so doesn't grow with the
// square of their number.
fn in_brief(loss: Loss) -> Loss {
  if loss is :mixed(_) { :mixed([]) } else { loss }
}

fn batch_of(db: State, new_id: Str) -> Batch {
  feeders = db.mappings_into(new_id).map(id => feeder(db, id, standing.losses_of(db, id)))
  Batch { target: shown.field(db, new_id), feeders }
}

// Returns how many losses it accepted.
export mutation accept(edit db: State, edit tx: Tx, seen: Seen<Batch>, words: Note) -> Int {
  access.permit(tx, :decide)
  new_id = seen.value.target.id
  _ = access.field(db, :new, new_id)
  seen.check_unchanged(batch_of(db, new_id))

  var count = 0
  for id in db.mappings_into(new_id) {
    for loss in open_among(db, id, standing.losses_of(db, id)) {
      reviews.save_acceptance(edit db, edit tx, id, loss, words)
      count += 1
    }
  }

  if count == 0 {
    fail calls.invalid("None of this field's losses is open any more.")
  }

  count
}
