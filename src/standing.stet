// Works out what each mapping loses, whether each old field is settled, and whether each new one is
// filled. None of this is saved, so it can't fall behind the fields and the mappings.
import ../share/definition { Definition }
import ../share/loss
import ../share/loss { Loss }
import ../share/status
import ../share/status { Status }
import ../share/supply
import ../share/supply { Supply }
import ./state { Acceptance, State }

pub fn losses_of(db: State, mapping_id: Str) -> List<Loss> {
  mapping = db.mapping(mapping_id)
  losses_between(db, mapping.old_id, mapping.new_id)
}

// This doesn't need the mapping to have been proposed yet.
pub fn losses_between(db: State, old_id: Str, target_id: Text?) -> List<Loss> {
  source = db.field(old_id).definition
  new_id = target_id else return loss.losses(source, none, [])
  loss.losses(source, db.field(new_id).definition, other_sources(db, new_id, old_id))
}

fn other_sources(db: State, new_id: Str, old_id: Str) -> List<Definition> {
  db.source_ids(new_id).filter(id => id != old_id).map(id => copy db.field(id).definition)
}

// A curator accepted this very loss, and neither the mapping nor its fields have changed since.
spec fn is_accepted(db: State, mapping_id: Str, flagged: Loss) -> Bool {
  db.acceptances.row((mapping_id, flagged.category().name)) is some(accepted)
    and accepted.loss == flagged
    and db.mappings.row(mapping_id) is some(mapping)
    and mapping.revision == accepted.basis.mapping
    and db.fields.row(mapping.old_id)?.revision == accepted.basis.source
    and if mapping.new_id is some(new_id) {
      db.fields.row(new_id) is some(target) and accepted.basis.target == target.revision
    } else {
      accepted.basis.target is none
    }
}

pub fn acceptance_of(db: State, mapping_id: Str, flagged: Loss) -> Acceptance? {
  claim (result is not none) == is_accepted(db, mapping_id, flagged)

  saved = try db.acceptances.get((mapping_id, flagged.category().name))
  if saved.loss == flagged and db.basis(mapping_id) == saved.basis { saved } else { none }
}

pub fn still_counts(db: State, mapping_id: Str, accepted: Loss) -> Bool {
  acceptance_of(db, mapping_id, accepted) is not none and losses_of(db, mapping_id).has(accepted)
}

pub fn is_sent_back(db: State, mapping_id: Str) -> Bool {
  db.objections.get(mapping_id) is some(objection) and objection.reply is none
}

// No curator is waiting for a reply, and every loss has been accepted.
spec fn is_cleared(db: State, mapping_id: Str) -> Bool {
  (if db.objections.row(mapping_id) is some(objection) { objection.reply is not none })
    and every flagged in losses_of(db, mapping_id) { is_accepted(db, mapping_id, flagged) }
}

pub fn mapping_status(db: State, id: Str) -> Status {
  claim result.is_settled == is_cleared(db, id)

  if is_sent_back(db, id) { return :sent_back }
  flagged = losses_of(db, id)
  if flagged.is_empty() { return :lossless }
  if flagged.all(it => acceptance_of(db, id, it) is not none) { :accepted } else { :awaiting }
}

pub fn field_status(db: State, old_id: Str) -> Status {
  spec ids = db.mappings_from(old_id)
  claim result.is_settled == (ids.size > 0 and every id in ids { is_cleared(db, id) })

  status.overall(db.mappings_from(old_id).map(id => mapping_status(db, id)))
}

pub fn field_supply(db: State, new_id: Str) -> Supply {
  supply.supply_of(db.field(new_id).definition, sources_of(db, new_id))
}

pub fn sources_of(db: State, new_id: Str) -> List<Definition> {
  db.source_ids(new_id).map(id => copy db.field(id).definition)
}
