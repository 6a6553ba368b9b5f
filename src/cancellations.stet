// How acceptances and approvals go, when what they were given for has changed.
import server/backend { Tx }
import ./history
import ./meaning
import ./standing
import ./state { Revised, State }

// Call this after changing a field or a mapping. A lapsed acceptance has already stopped counting,
// but one that lapsed because of a neighbor would count again if the neighbor changed back. So
// State's rules refuse an edit that leaves one behind. Each cancellation is recorded under the
// mapping that the curator decided on, which for a `revised` one is the mapping as it was.
pub fn cancel_lapsed(edit db: State, edit tx: Tx, revised: Revised? = none) {
  claim meaning.none_has_lapsed(db)
  claim meaning.only_adds_history(old db, db, tx.user_id)
  claim if revised is none { meaning.is_recorded(old db, db) }
  claim records_each_that_goes(old db, db, revised)
  claim every key: (Text, Text) {
    if (old db).acceptances.row(key) is some(was) and meaning.counts(old db, key.0, was) {
      db.acceptances.row(key) == was
    } else {
      db.acceptances.row(key) is none
    }
  }

  keys = db.acceptances.all().keys()
  for at, key in keys {
    invariant identical(db.fields, (old db).fields) and identical(db.mappings, (old db).mappings)
    invariant meaning.only_adds_history(old db, db, tx.user_id)
    invariant records_each_that_goes(old db, db, revised)
    invariant every other: (Text, Text) {
      if (old db).acceptances.row(other) is some(was)
          and (meaning.counts(old db, other.0, was) or not keys[..at].has(other)) {
        db.acceptances.row(other) == was
      } else {
        db.acceptances.row(other) is none
      }
    }

    proof meaning.counting_depends_on_fields_and_mappings(old db, db)
    acceptance = db.acceptances.get(key) else continue
    if standing.still_counts(db, key.0, acceptance) { continue }
    db.acceptances.remove(key)
    decided_on = if revised is some(it) and it.id == key.0 { it.was } else { db.mapping(key.0) }
    history.record_cancellation(edit db, edit tx, decided_on, acceptance.loss)
  }

  proof meaning.counting_depends_on_fields_and_mappings(old db, db)
}

// Each decision that has gone has a cancellation under its mapping, and there are no others.
spec fn records_each_that_goes(before: State, after: State, revised: Revised?) -> Bool {
  (every key: (Text, Text) {
    if meaning.has_gone(before, after, key) {
      any id: Text { is_record_of(before, after, revised, id, key) }
    }
  })
    and every id: Text {
      if meaning.is_new_cancellation(before, after, id) {
        any key: (Text, Text) { is_record_of(before, after, revised, id, key) }
      }
    }
}

spec fn is_record_of(
  before: State,
  after: State,
  revised: Revised?,
  id: Str,
  key: (Text, Text),
) -> Bool {
  decided_on = if revised is some(it) and it.id == key.0 {
    some(it.was)
  } else {
    before.mappings.row(key.0)
  }

  meaning.is_new_cancellation(before, after, id)
    and meaning.has_gone(before, after, key)
    and decided_on is some(mapping)
    and meaning.is_under(after, id, mapping)
}

// For a mapping that is sent back or removed, whose own entry in the history covers these.
pub fn remove_decisions(edit db: State, mapping_id: Str) {
  claim every key: (Text, Text) {
    db.acceptances.row(key)
      == if key.0 == mapping_id { none } else { (old db).acceptances.row(key) }
  }

  keys = db.acceptances.all().under(mapping_id).keys()
  prove every key in keys { key.0 == mapping_id }
  for at, key in keys {
    invariant every other: (Text, Text) {
      db.acceptances.row(other)
        == if keys[..at].has(other) { none } else { (old db).acceptances.row(other) }
    }

    db.acceptances.remove(key)
  }
}
