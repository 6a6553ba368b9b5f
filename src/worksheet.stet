// The queries for the worksheet's tables.
import server/backend { User }
import ../share/definition { Definition }
import ../share/loss { Loss }
import ../share/status { Status }
import ./standing
import ./state { State }

// `homes` has the names of the new fields that it feeds.
pub data OldField {
  key id: Text,
  definition: Definition,
  homes: List<Text>,
  losses: List<Loss>,
  status: Status,
}

export query old_fields(_user: User, db: State) -> List<OldField> {
  db.field_ids(:old).map(id => old_field(db, id))
}

fn old_field(db: State, id: Str) -> OldField {
  mappings = db.mappings_from(id).map(mapping_id => db.mapping(mapping_id))
  OldField {
    id,
    definition: db.field(id).definition,
    homes: mappings.filter_map(mapping => mapping.new_id.map(new_id => db.field_name(new_id))),
    losses: mappings.flat_map(mapping => standing.losses_of(db, mapping)),
    status: standing.field_status(db, id),
  }
}
