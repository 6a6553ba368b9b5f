// Accepting all the open losses of a new field in one go.
import calls { Seen }
import server/backend { Tx }
import ../share/definition { Note }
import ../share/loss { Loss }
import ./access
import ./reviews
import ./shown
import ./shown { Dispute, Field, Mapping }
import ./standing
import ./state { State }

// What a curator decides on. It stands for the new field's screen, which is too large to send back.
// It has every mapping into the field, since one with no open loss is still part of the others'.
pub data Batch { target: Field, feeders: List<Feeder> }

// One mapping, by its id, with the name of its old field.
pub data Feeder {
  id: Text,
  revision: Int,
  name: Text,
  source_revision: Int,
  dispute: Dispute?,
  open: List<Loss>,
}

pub fn feeder(mapping: Mapping) -> Feeder {
  open = mapping.findings.filter(it => it.acceptance is none and mapping.status is not :sent_back)
  Feeder {
    id: mapping.id,
    revision: mapping.revision,
    name: mapping.source.definition.name,
    source_revision: mapping.source.revision,
    dispute: mapping.dispute,
    open: open.map(finding => in_brief(finding.loss)),
  }
}

// A mix names all the other feeders. The batch has each name once, and so doesn't grow with the
// square of their number.
fn in_brief(loss: Loss) -> Loss {
  if loss is :mixed(_) { :mixed([]) } else { loss }
}

fn batch_of(db: State, new_id: Str) -> Batch {
  feeders = db.mappings_into(new_id).map(id => feeder(shown.mapping(db, id)))
  Batch { target: shown.field(db, new_id), feeders }
}

// Returns how many losses it accepted.
export mutation accept(edit db: State, edit tx: Tx, seen: Seen<Batch>, words: Note) -> Int {
  access.permit(tx, :decide)
  new_id = seen.value.target.id
  _ = access.field(db, :new, new_id)
  seen.check_unchanged(batch_of(db, new_id))

  open =
    db.mappings_into(new_id).flat_map(id => open_losses(db, id).map(loss => (copy id, copy loss)))
  if open.is_empty() {
    fail calls.invalid("None of this field's losses is open any more.")
  }

  for (id, loss) in open { reviews.save_acceptance(edit db, edit tx, id, loss, words) }
  open.size
}

fn open_losses(db: State, mapping_id: Str) -> List<Loss> {
  if standing.is_sent_back(db, mapping_id) { return [] }
  standing.losses_of(db, mapping_id)
    .filter(it => standing.acceptance_of(db, mapping_id, it) is none)
}
