// What the claims mean by words such as "flagged" and "settled", going by the saved rows. None of
// this runs. It's kept apart from the code that it checks, so that one slip can't change both.
// This file has the words for finding rows, and each of its parts has one subject.
part meaning/losses, meaning/decisions, meaning/disputes, meaning/statuses
part meaning/fit, meaning/history, meaning/soundness

import ../share/crosswalk { Crosswalk, Summary }
import ../share/definition { Definition, Side }
import ../share/loss
import ../share/loss { Loss }
import ../share/specimen
import ../share/status { Status }
import ../share/supply { Supply }
import ../share/term_list { TermList }
import ./state { Acceptance, Basis, Field, Mapping, State }

pub spec fn definition_of(db: State, id: Str) -> Definition {
  db.fields.row(id)?.definition else Definition { name: "(removed)" }
}

pub spec fn list_of(db: State, id: Str) -> TermList { db.fields.row(id)?.list else TermList {} }

pub spec fn is_from(db: State, mapping_id: Str, old_id: Str) -> Bool {
  db.mappings.row(mapping_id)?.old_id == old_id
}

// These three lists are in the order of their ids, which is the oldest first.
pub spec fn field_ids(db: State, side: Side) -> List<Text> {
  claim every id: Text { result.has(id) == (db.fields.row(id)?.side == side) }

  db.fields.entries().filter(((_, field)) => field.side == side).map(((id, _)) => id)
}

pub spec fn mappings_from(db: State, old_id: Str) -> List<Text> {
  claim every id: Text { result.has(id) == is_from(db, id, old_id) }
  claim result.strictly_sorted((a, b) => a < b)

  db.mappings.entries().filter(((_, mapping)) => mapping.old_id == old_id).map(((id, _)) => id)
}

pub spec fn mappings_into(db: State, new_id: Str) -> List<Text> {
  claim every id: Text { result.has(id) == (db.mappings.row(id)?.new_id == new_id) }
  claim result.strictly_sorted((a, b) => a < b)

  db.mappings.entries().filter(((_, mapping)) => mapping.new_id == new_id).map(((id, _)) => id)
}

pub spec fn feeder_ids(db: State, new_id: Str) -> List<Text> {
  mappings_into(db, new_id).map(id => db.mappings.row(id)?.old_id else "")
}
