// Which losses a mapping is flagged for.
part of meaning

pub spec fn neighbors(db: State, old_id: Str, new_id: Str) -> List<Definition> {
  feeder_ids(db, new_id).filter(id => id != old_id).map(id => definition_of(db, id))
}

// A mapping has one if both of its fields have lists.
pub spec fn crosswalk_of(db: State, mapping_id: Str) -> Crosswalk? {
  mapping = try db.mappings.row(mapping_id)
  new_id = try mapping.new_id
  (from, to) = (list_of(db, mapping.old_id), list_of(db, new_id))
  if from.terms.size == 0 or to.terms.size == 0 { return none }
  Crosswalk { from, to, pairs: mapping.pairs }
}

pub spec fn summary_of(db: State, mapping_id: Str) -> Summary? {
  crosswalk_of(db, mapping_id)?.summed_up()
}

// It's opaque, since most proofs only need to know that equal inputs give equal answers.
spec fn losses_of(
  source: Definition,
  target: Definition,
  others: [Definition],
  term_summary: Summary?,
) -> List<Loss> {
  opaque

  // Only a proof's list could be this long, and `losses` can't be given one.
  if others.size > Size.max_items() { return [:dropped] }
  loss.losses(source, target, others, term_summary)
}

pub spec fn flagged(db: State, mapping_id: Str) -> List<Loss> {
  mapping = db.mappings.row(mapping_id) else return []
  new_id = mapping.new_id else return [:dropped]
  others = neighbors(db, mapping.old_id, new_id)
  (source, target) = (definition_of(db, mapping.old_id), definition_of(db, new_id))
  losses_of(source, target, others, summary_of(db, mapping_id))
}

pub proof fn a_mapping_has_one_loss_of_a_kind(db: State, id: Str) {
  claim every one in flagged(db, id) {
    every other in flagged(db, id) { one == other or one.category().name != other.category().name }
  }
}
