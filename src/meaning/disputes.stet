// When a mapping is sent back or a field is disputed, and what may end a dispute.
part of meaning

pub spec fn awaits_reply(db: State, mapping_id: Str) -> Bool {
  db.objections.row(mapping_id) is some(objection) and objection.reply is none
}

// A curator has sent back one of its mappings, which may have gone, and that wasn't reconsidered.
pub spec fn is_disputed(db: State, old_id: Str) -> Bool {
  db.past_objections.row(old_id) is not none or any id: Text {
    is_from(db, id, old_id) and db.objections.row(id) is not none
  }
}

pub spec fn needs_approval(db: State, mapping_id: Str) -> Bool {
  db.mappings.row(mapping_id) is some(mapping)
    and is_disputed(db, mapping.old_id)
    and flagged(db, mapping_id).size == 0
}

pub spec fn has_accepted_drop(db: State, old_id: Str) -> Bool {
  any id: Text {
    is_from(db, id, old_id)
      and db.mappings.row(id)?.new_id is none
      and is_accepted(db, id, :dropped)
  }
}

spec fn goes_with_the_sample(before: State, after: State, id: Str) -> Bool {
  before.fields.row(id)?.is_sample == true
    and every other_id: Text { after.fields.row(other_id)?.is_sample != true }
}

// Each disputed field is still listed and disputed. Or else it has gone, and either its drop was
// accepted or an admin removed the whole sample.
pub spec fn keeps_disputes(before: State, after: State, is_admin: Bool) -> Bool {
  every id: Text {
    if before.fields.row(id) is not none and is_disputed(before, id) {
      if after.fields.row(id) is not none {
        is_disputed(after, id)
      } else {
        has_accepted_drop(before, id) or (is_admin and goes_with_the_sample(before, after, id))
      }
    }
  }
}
