// When an acceptance or an approval counts, and when it has lapsed.
part of meaning

// These are the revisions that the mapping and its fields have now.
pub spec fn is_current(db: State, mapping_id: Str, basis: Basis) -> Bool {
  db.mappings.row(mapping_id) is some(mapping)
    and mapping.revision == basis.mapping
    and db.fields.row(mapping.old_id)?.revision == basis.source
    and if mapping.new_id is some(new_id) {
      db.fields.row(new_id) is some(target) and basis.target == target.revision
    } else {
      basis.target is none
    }
}

// A curator accepted this very loss, and neither the mapping nor its fields have changed since.
pub spec fn is_accepted(db: State, mapping_id: Str, loss: Loss) -> Bool {
  db.acceptances.row((mapping_id, loss.category().name)) is some(accepted)
    and accepted.loss == loss
    and is_current(db, mapping_id, accepted.basis)
}

// Those of a mapping's losses that are open: it isn't sent back, and they aren't accepted.
pub spec fn open_losses(db: State, mapping_id: Str) -> List<Loss> {
  flagged(db, mapping_id)
    .filter(loss => not awaits_reply(db, mapping_id) and not is_accepted(db, mapping_id, loss))
}

// A curator approved the mapping, it has no loss, and neither it nor its fields have changed since.
pub spec fn is_approved(db: State, mapping_id: Str) -> Bool {
  db.acceptances.row((mapping_id, "approval")) is some(approval)
    and approval.loss is none
    and counts(db, mapping_id, approval)
}

// An acceptance or an approval that doesn't count has lapsed.
pub spec fn counts(db: State, mapping_id: Str, acceptance: Acceptance) -> Bool {
  is_current(db, mapping_id, acceptance.basis)
    and if acceptance.loss is some(loss) {
      flagged(db, mapping_id).has(loss)
    } else {
      flagged(db, mapping_id).size == 0
    }
}

pub proof fn counting_depends_on_fields_and_mappings(a: State, b: State) {
  require identical(a.fields, b.fields) and identical(a.mappings, b.mappings)

  claim every id: Text { flagged(a, id) == flagged(b, id) }
  claim every id: Text {
    every acceptance: Acceptance { counts(a, id, acceptance) == counts(b, id, acceptance) }
  }
}

pub spec fn none_has_lapsed(db: State) -> Bool {
  every key: (Text, Text) {
    if db.acceptances.row(key) is some(acceptance) { counts(db, key.0, acceptance) }
  }
}

// Fields may have been listed, but none has been edited or removed, and no mapping has changed.
pub spec fn is_no_edit(before: State, after: State) -> Bool {
  after.mappings.entries() == before.mappings.entries() and every id: Text {
    after.mappings.row(id) == before.mappings.row(id)
      and (before.fields.row(id) is none or after.fields.row(id) == before.fields.row(id))
  }
}

pub proof fn only_an_edit_makes_an_acceptance_lapse(
  before: State,
  after: State,
  id: Str,
  acceptance: Acceptance,
) {
  require mappings_have_ends(before) and is_no_edit(before, after)

  claim if counts(before, id, acceptance) { counts(after, id, acceptance) }

  prove has_ends(before, id)

  if before.mappings.row(id) is some(mapping) and mapping.new_id is some(new_id) {
    prove mappings_into(after, new_id) == mappings_into(before, new_id)
    prove feeder_ids(after, new_id) == feeder_ids(before, new_id)
    prove every other_id in mappings_into(before, new_id) {
      has_ends(before, other_id) and before.mappings.row(other_id) is not none
    }

    prove every old_id in feeder_ids(before, new_id) {
      definition_of(after, old_id) == definition_of(before, old_id)
    }

    prove neighbors(after, mapping.old_id, new_id) == neighbors(before, mapping.old_id, new_id)
  }
}
