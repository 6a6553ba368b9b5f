// When an old field is settled, and when a new one is filled.
part of meaning

// No curator is waiting for a reply, and it has each acceptance or approval that it needs.
pub spec fn is_cleared(db: State, mapping_id: Str) -> Bool {
  not awaits_reply(db, mapping_id)
    and (if needs_approval(db, mapping_id) { is_approved(db, mapping_id) })
    and every loss in flagged(db, mapping_id) { is_accepted(db, mapping_id, loss) }
}

pub spec fn status_of_mapping(db: State, id: Str) -> Status {
  if awaits_reply(db, id) { return :sent_back }
  if not is_cleared(db, id) { return :awaiting }
  if flagged(db, id).size > 0 { :accepted } else { :lossless }
}

pub spec fn is_settled(db: State, old_id: Str) -> Bool {
  (any id: Text { is_from(db, id, old_id) }) and every id: Text {
    if is_from(db, id, old_id) { is_cleared(db, id) }
  }
}

spec fn has_mapping_that_is(db: State, old_id: Str, status: Status) -> Bool {
  any id in mappings_from(db, old_id) { status_of_mapping(db, id) == status }
}

pub spec fn status_of_field(db: State, old_id: Str) -> Status {
  claim result.is_settled == is_settled(db, old_id)

  if has_mapping_that_is(db, old_id, :sent_back) { return :sent_back }
  if has_mapping_that_is(db, old_id, :awaiting) { return :awaiting }
  if has_mapping_that_is(db, old_id, :accepted) { return :accepted }
  if has_mapping_that_is(db, old_id, :lossless) { :lossless } else { :unmapped }
}

// ## New fields

spec fn has_default(db: State, new_id: Str) -> Bool {
  definition_of(db, new_id).has_default(list_of(db, new_id))
}

spec fn needs_a_source(db: State, new_id: Str) -> Bool {
  definition_of(db, new_id).is_required and not has_default(db, new_id)
}

// It's required and has no default, and no mapping goes into it.
pub spec fn is_unfilled(db: State, new_id: Str) -> Bool {
  needs_a_source(db, new_id) and every id: Text { db.mappings.row(id)?.new_id != new_id }
}

// It's required and has no default, and no mapping is sure to bring it a value.
pub spec fn may_be_blank(db: State, new_id: Str) -> Bool {
  needs_a_source(db, new_id) and every id: Text {
    if db.mappings.row(id) is some(mapping) and mapping.new_id == new_id {
      (source, target) = (definition_of(db, mapping.old_id), definition_of(db, new_id))
      not (source.is_required and loss.converts_safely(source.kind, target.kind))
        or (source.kind is :term and target.kind is :term and summary_of(db, id)?.lost.count != 0)
    }
  }
}

pub spec fn supply_of_field(db: State, new_id: Str) -> Supply {
  if is_unfilled(db, new_id) { return :unfilled }
  if may_be_blank(db, new_id) { return :patchy }
  if mappings_into(db, new_id).size > 0 { return :fed }
  if has_default(db, new_id) { :defaulted } else { :unused }
}
