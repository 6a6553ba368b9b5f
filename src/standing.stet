// Works out what each mapping loses, and so whether each old field is settled. None of this is
// saved, so it can't fall behind the fields and the mappings.
import ../share/definition { Definition }
import ../share/loss
import ../share/loss { Loss }
import ../share/status
import ../share/status { Status }
import ./state { Mapping, State }

pub fn losses_of(db: State, old_id: Str, target_id: Text?) -> List<Loss> {
  source = db.field(old_id).definition
  new_id = target_id else return loss.losses(source, none, [])
  loss.losses(source, db.field(new_id).definition, other_sources(db, new_id, old_id))
}

fn other_sources(db: State, new_id: Str, old_id: Str) -> List<Definition> {
  db.mappings
    .all_with_key(it => it.target, new_id)
    .values()
    .filter(other => other.old_id != old_id)
    .map(other => copy db.field(other.old_id).definition)
}

pub fn mapping_status(db: State, id: Str) -> Status {
  mapping = db.mapping(id)
  if losses_of(db, mapping.old_id, mapping.new_id).is_empty() { :lossless } else { :awaiting }
}

pub fn field_status(db: State, old_id: Str) -> Status {
  status.overall(db.mappings_from(old_id).map(id => mapping_status(db, id)))
}
