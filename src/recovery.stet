// Before there were disputes, an objection was forgotten once it was replaced or its mapping was
// removed. The history still has it, so its field is found to be disputed when the server starts.
import ./state { Objection, State }

// This changes nothing that has been saved since, so it can run at every start.
pub fn restore_objections(edit db: State) {
  for old_id in db.field_ids(:old) {
    if db.past_objections.has(old_id) { continue }
    if latest_forgotten(db, old_id) is some(objection) { db.past_objections.put(old_id, objection) }
  }
}

// `ends` are the fields that its mapping joined.
data Found { ends: List<Text>, objection: Objection }

fn latest_forgotten(db: State, old_id: Str) -> Objection? {
  saved = db.mappings_from(old_id).filter_map(id => db.objections.get(id))
  var found = List<Found>()
  for event in db.events.all_with_key(it => it.field, old_id).values() {
    if saved.any(it => it.reason == event.remark or it.reply == event.remark) { continue }
    match event.deed {
      :sent_back =>
        found.push(Found { ends: event.field_ids, objection: Objection { reason: event.remark } })
      :resubmitted => if find_open(found, event.field_ids) is some(at) {
        found[at].objection.reply = event.remark
      }
      :reconsidered => if find_open(found, event.field_ids) is some(at) { _ = found.remove(at) }
      else => {}
    }
  }

  found.last()?.objection
}

// An entry names fields and not a mapping. If the mapping was moved while it was sent back, this
// takes the latest objection that's unanswered. That could pick the wrong words, but as many stand.
fn find_open(found: [Found], ends: [Text]) -> Int? {
  if found.find_last_where(it => it.objection.reply is none and it.ends == ends) is some(at) {
    return at
  }

  try found.find_last_where(it => it.objection.reply is none)
}
