// What a change has to put in the history.
part of meaning

// The history has kept its entries, and any new ones are in this person's name.
pub spec fn only_adds_history(before: State, after: State, user_id: Str) -> Bool {
  every id: Text {
    after.events.row(id) == before.events.row(id)
      or (before.events.row(id) is none and after.events.row(id)?.remark.author_id == user_id)
  }
}

// The history has a new entry about this field.
pub spec fn is_noted(before: State, after: State, field_id: Str) -> Bool {
  any id: Text {
    before.events.row(id) is none
      and after.events.row(id) is some(event)
      and event.field_ids.has(field_id)
  }
}

spec fn are_ends_noted(before: State, after: State, mapping: Mapping) -> Bool {
  is_noted(before, after, mapping.old_id)
    and if mapping.new_id is some(new_id) { is_noted(before, after, new_id) }
}

spec fn is_mapping_noted(before: State, after: State, id: Str) -> Bool {
  (if before.mappings.row(id) is some(was) { are_ends_noted(before, after, was) })
    and if after.mappings.row(id) is some(now) { are_ends_noted(before, after, now) }
}

// Each field, mapping and decision that differs has a new entry, in the history of the field that
// it's about. For a mapping or a decision, that's each field that the mapping joins or joined.
pub spec fn is_recorded(before: State, after: State) -> Bool {
  (every id: Text {
    after.fields.row(id) == before.fields.row(id) or is_noted(before, after, id)
  })
    and (every id: Text {
      (after.mappings.row(id) == before.mappings.row(id)
          and after.objections.row(id) == before.objections.row(id))
        or is_mapping_noted(before, after, id)
    })
    and every key: (Text, Text) {
      after.acceptances.row(key) == before.acceptances.row(key)
        or is_mapping_noted(before, after, key.0)
    }
}

// This person's step has put all of its changes in the history, and left the rest of that alone.
pub spec fn is_recorded_by(before: State, after: State, user_id: Str) -> Bool {
  only_adds_history(before, after, user_id) and is_recorded(before, after)
}

// What a step has to keep true, if it leaves any canceling to `cancellations.cancel_lapsed`.
pub spec fn is_recorded_without_canceling(before: State, after: State, user_id: Str) -> Bool {
  is_recorded_by(before, after, user_id) and cancels_nothing(before, after)
}

pub proof fn two_recorded_steps_are_recorded(a: State, b: State, c: State, user_id: Str) {
  require is_recorded_by(a, b, user_id) and is_recorded_by(b, c, user_id)

  claim is_recorded(a, c)
}

spec fn ends_of(mapping: Mapping) -> List<Text> {
  if mapping.new_id is some(new_id) { [mapping.old_id, new_id] } else { [mapping.old_id] }
}

// This entry is new, and says that an acceptance or an approval was canceled.
pub spec fn is_new_cancellation(before: State, after: State, id: Str) -> Bool {
  before.events.row(id) is none
    and after.events.row(id) is some(event)
    and event.deed is :canceled | :canceled_approval
}

pub spec fn cancels_nothing(before: State, after: State) -> Bool {
  every id: Text { not is_new_cancellation(before, after, id) }
}

// This entry is in the histories of just the fields that the mapping joins.
pub spec fn is_under(db: State, id: Str, mapping: Mapping) -> Bool {
  db.events.row(id)?.field_ids == ends_of(mapping)
}

pub spec fn has_gone(before: State, after: State, key: (Text, Text)) -> Bool {
  before.acceptances.row(key) is not none and after.acceptances.row(key) is none
}

// This entry is the cancellation of a decision that has gone, under its mapping as that was.
spec fn cancels(before: State, after: State, id: Str, key: (Text, Text)) -> Bool {
  is_new_cancellation(before, after, id)
    and has_gone(before, after, key)
    and before.mappings.row(key.0) is some(was)
    and is_under(after, id, was)
}

pub spec fn has_only_true_cancellations(before: State, after: State) -> Bool {
  every id: Text {
    if is_new_cancellation(before, after, id) {
      any key: (Text, Text) { cancels(before, after, id, key) }
    }
  }
}

// A decision that goes with its mapping is covered by that mapping's own entry.
pub spec fn has_every_cancellation(before: State, after: State) -> Bool {
  every key: (Text, Text) {
    if has_gone(before, after, key) and after.mappings.row(key.0) is not none {
      any id: Text { cancels(before, after, id, key) }
    }
  }
}
