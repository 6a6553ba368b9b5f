// Works out what each mapping loses, and so whether each old field is settled. None of this is
// saved, so it can't fall behind the fields and the mappings.
import ../share/definition { Definition }
import ../share/loss
import ../share/loss { Loss }
import ../share/status
import ../share/status { Status }
import ./state { Mapping, State }

pub fn losses_of(db: State, mapping: Mapping) -> List<Loss> {
  source = db.field(mapping.old_id).definition
  new_id = mapping.new_id else return loss.losses(source, none, [])
  loss.losses(source, db.field(new_id).definition, other_sources(db, new_id, mapping.old_id))
}

fn other_sources(db: State, new_id: Str, old_id: Str) -> List<Definition> {
  db.mappings
    .all_with_key(it => it.target, new_id)
    .values()
    .filter(other => other.old_id != old_id)
    .map(other => copy db.field(other.old_id).definition)
}

pub fn mapping_status(db: State, id: Str) -> Status {
  if losses_of(db, db.mapping(id)).is_empty() { :lossless } else { :awaiting }
}

pub fn field_status(db: State, old_id: Str) -> Status {
  status.overall(db.mappings_from(old_id).map(id => mapping_status(db, id)))
}
