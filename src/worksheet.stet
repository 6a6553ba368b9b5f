// The queries for the worksheet's tables, and for each field's own screen.
import server/backend { User }
import ../share/definition { Definition, Side }
import ../share/loss { Loss }
import ../share/status { Status }
import ../share/supply { Supply }
import ./access
import ./batches { Batch }
import ./meaning
import ./shown
import ./shown { Dispute, Field, Mapping, Removal }
import ./standing
import ./state { State }

// `homes` has the names of the new fields that it feeds. One with no mapping would be dropped.
pub data OldField {
  key id: Text,
  definition: Definition,
  homes: List<Text>,
  losses: List<Loss>,
  status: Status,
}

spec fn OldField.shows(self, db: State, id: Str) -> Bool {
  mapping_ids = meaning.mappings_from(db, id)
  home_ids = mapping_ids.filter_map(mapping_id => db.mappings.row(mapping_id)?.new_id)
  @id == id
    and @definition == meaning.definition_of(db, id)
    and @status == meaning.status_of_field(db, id)
    and @homes == home_ids.map(new_id => Text(meaning.definition_of(db, new_id).name))
    and if mapping_ids.size == 0 {
      @losses == [:dropped]
    } else {
      @losses == mapping_ids.flat_map(mapping_id => meaning.flagged(db, mapping_id))
    }
}

spec fn shows_old_fields(rows: [OldField], db: State) -> Bool {
  ids = meaning.field_ids(db, :old)
  rows.size == ids.size and every i in 0..ids.size { rows[i].shows(db, ids[i]) }
}

export query old_fields(_user: User, db: State) -> List<OldField> {
  claim succeeds and shows_old_fields(result, db)

  db.field_ids(:old).map(id => old_field(db, id))
}

fn old_field(db: State, id: Str) -> OldField {
  claim result.shows(db, id)

  mapping_ids = db.mappings_from(id)
  new_ids = mapping_ids.filter_map(mapping_id => copy db.mapping(mapping_id).new_id)
  prove new_ids
    == meaning.mappings_from(db, id).filter_map(mapping_id => db.mappings.row(mapping_id)?.new_id)
  flagged = mapping_ids.flat_map(mapping_id => standing.losses_of(db, mapping_id))
  OldField {
    id,
    definition: db.field(id).definition,
    homes: new_ids.map(new_id => db.field_name(new_id)),
    losses: if mapping_ids.is_empty() { [:dropped] } else { flagged },
    status: standing.field_status(db, id),
  }
}

// `sources` has the names of the old fields that feed it.
pub data NewField { key id: Text, definition: Definition, sources: List<Text>, supply: Supply }

spec fn NewField.shows(self, db: State, id: Str) -> Bool {
  @id == id
    and @definition == meaning.definition_of(db, id)
    and @sources
      == meaning.feeder_ids(db, id).map(old_id => Text(meaning.definition_of(db, old_id).name))
    and @supply == meaning.supply_of_field(db, id)
}

spec fn shows_new_fields(rows: [NewField], db: State) -> Bool {
  ids = meaning.field_ids(db, :new)
  rows.size == ids.size and every i in 0..ids.size { rows[i].shows(db, ids[i]) }
}

export query new_fields(_user: User, db: State) -> List<NewField> {
  claim succeeds and shows_new_fields(result, db)

  db.field_ids(:new).map(id => new_field(db, id))
}

fn new_field(db: State, id: Str) -> NewField {
  claim result.shows(db, id)

  NewField {
    id,
    definition: db.field(id).definition,
    sources: db.source_ids(id).map(old_id => db.field_name(old_id)),
    supply: standing.field_supply(db, id),
  }
}

// A mapping, as a line on the map.
pub data Wire { key id: Text, old_id: Text, new_id: Text?, status: Status }

pub data FieldMap { old_fields: List<OldField>, new_fields: List<NewField>, wires: List<Wire> }

export query field_map(user: User, db: State) -> FieldMap {
  claim succeeds and shows_old_fields(result.old_fields, db)
  claim succeeds and shows_new_fields(result.new_fields, db)
  claim succeeds
    and result.wires == db.mappings.entries().map(((id, saved)) => Wire {
      id,
      old_id: saved.old_id,
      new_id: saved.new_id,
      status: meaning.status_of_mapping(db, id),
    })

  wires = db.mappings.all().keys().map(id => wire(db, id))
  FieldMap { old_fields: old_fields(user, db), new_fields: new_fields(user, db), wires }
}

fn wire(db: State, id: Str) -> Wire {
  saved = db.mapping(id)
  Wire { id, old_id: saved.old_id, new_id: saved.new_id, status: standing.mapping_status(db, id) }
}

pub data OldDetail {
  field: Field,
  status: Status,
  dispute: Dispute?,
  mappings: List<Mapping>,
  removal: Removal,
}

export query old_detail(_user: User, db: State, id: Text) -> OldDetail {
  claim fails == (db.fields.row(id)?.side != Side.old)
  claim if succeeds {
    result.field.shows(db, id)
      and result.status == meaning.status_of_field(db, id)
      and (result.dispute is not none) == meaning.is_disputed(db, id)
      and shown.shows_each(result.mappings, db, meaning.mappings_from(db, id))
  }

  _ = access.field(db, :old, id)
  OldDetail {
    field: shown.field(db, id),
    status: standing.field_status(db, id),
    dispute: shown.dispute(db, id),
    mappings: db.mappings_from(id).map(mapping_id => shown.mapping(db, mapping_id)),
    removal: shown.removal(db, id),
  }
}

pub data NewDetail {
  field: Field,
  supply: Supply,
  mappings: List<Mapping>,
  batch: Batch,
  removal: Removal,
}

export query new_detail(_user: User, db: State, id: Text) -> NewDetail {
  claim fails == (db.fields.row(id)?.side != Side.new)
  claim if succeeds {
    result.field.shows(db, id)
      and result.supply == meaning.supply_of_field(db, id)
      and shown.shows_each(result.mappings, db, meaning.mappings_into(db, id))
      and result.batch.shows(db, id)
  }

  _ = access.field(db, :new, id)
  field = shown.field(db, id)
  mappings = db.mappings_into(id).map(mapping_id => shown.mapping(db, mapping_id))
  feeders =
    mappings.map(it => batches.feeder(db, it.id, it.findings.map(finding => copy finding.loss)))
  batch = Batch { target: field, feeders }
  NewDetail {
    field,
    supply: standing.field_supply(db, id),
    mappings,
    batch,
    removal: shown.removal(db, id),
  }
}
