// An old field is disputed while a curator's objection to any mapping of it stands. Only a curator
// who reconsiders takes one back, so an objection outlasts its reply and its mapping.
import ./meaning
import ./state { Objection, State }

pub fn is_disputed(db: State, old_id: Str) -> Bool {
  claim result == meaning.is_disputed(db, old_id)

  db.past_objections.has(old_id) or db.mappings_from(old_id).any(id => db.objections.has(id))
}

// The latest objection that stands, whichever mapping it was to.
pub fn latest(db: State, old_id: Str) -> Objection? {
  claim (result is not none) == meaning.is_disputed(db, old_id)

  var standing = db.mappings_from(old_id).filter_map(id => db.objections.get(id))
  if db.past_objections.get(old_id) is some(past) { standing.push(past) }
  standing.max_by(objection => objection.reason.at)
}

// Call this before a mapping's objection is replaced, or goes with the mapping.
pub fn keep_objection(edit db: State, mapping_id: Str) {
  objection = db.objections.get(mapping_id) else return
  old_id = db.mapping(mapping_id).old_id
  if db.past_objections.get(old_id) is some(past) and past.reason.at > objection.reason.at {
    return
  }

  db.past_objections.put(old_id, objection)
}
