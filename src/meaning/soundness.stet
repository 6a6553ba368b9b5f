// How the rows have to agree with each other.
part of meaning

pub spec fn is_sound(db: State) -> Bool {
  mappings_have_ends(db) and mappings_agree(db) and decisions_have_mappings(db)
}

pub proof fn a_new_worksheet_is_sound() { claim is_sound(State {}) }

// It goes from an old field that exists, and either to a new one that exists or to nowhere.
pub spec fn has_ends(db: State, mapping_id: Str) -> Bool {
  if db.mappings.row(mapping_id) is some(mapping) {
    db.fields.row(mapping.old_id)?.side == Side.old
      and if mapping.new_id is some(new_id) { db.fields.row(new_id)?.side == Side.new }
  }
}

pub spec fn mappings_have_ends(db: State) -> Bool {
  every id: Text { has_ends(db, id) }
}

// If one old field has two mappings, they go to two different new fields.
pub spec fn agree(db: State, id: Str, other_id: Str) -> Bool {
  if id != other_id
      and db.mappings.row(id) is some(one)
      and db.mappings.row(other_id) is some(other)
      and one.old_id == other.old_id {
    one.new_id is not none and other.new_id is not none and one.new_id != other.new_id
  }
}

pub spec fn mappings_agree(db: State) -> Bool {
  every id: Text { db.mappings.row(id) is none or agrees_with_all(db, id) }
}

pub spec fn agrees_with_all(db: State, id: Str) -> Bool {
  every other_id: Text { agree(db, id, other_id) and agree(db, other_id, id) }
}

// Each decision is about a mapping that exists, and one that's sent back has no acceptance.
pub spec fn decisions_have_mappings(db: State) -> Bool {
  (every id: Text {
    db.objections.row(id) is none or db.mappings.row(id) is not none
  })
    and every key: (Text, Text) {
      if db.acceptances.row(key) is not none {
        db.mappings.row(key.0) is not none and not awaits_reply(db, key.0)
      }
    }
}
