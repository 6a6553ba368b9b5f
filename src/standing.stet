// Works out what each mapping loses, whether each old field is settled, and whether each new one is
// filled. None of this is saved, so it can't fall behind the fields and the mappings.
import ../share/crosswalk { Crosswalk, Pairs }
import ../share/definition { Definition }
import ../share/loss
import ../share/loss { Category, Loss }
import ../share/status
import ../share/status { Status }
import ../share/supply
import ../share/supply { Source, Supply }
import ./disputes
import ./meaning
import ./state { Acceptance, Mapping, State }

pub fn losses_of(db: State, mapping_id: Str) -> List<Loss> {
  claim result == meaning.flagged(db, mapping_id)

  mapping = db.mapping(mapping_id)
  losses_between(db, mapping.old_id, mapping.new_id, mapping.pairs)
}

// This doesn't need the mapping to have been proposed yet.
pub fn losses_between(db: State, old_id: Str, target_id: Text?, pairs: Pairs) -> List<Loss> {
  source = db.field(old_id).definition
  new_id = target_id else return loss.losses(source, none, [])
  summary = crosswalk_between(db, old_id, new_id, pairs)?.summary()
  loss.losses(source, db.field(new_id).definition, other_sources(db, new_id, old_id), summary)
}

// This is none unless both of the mapping's fields have lists.
pub fn crosswalk_of(db: State, mapping_id: Str) -> Crosswalk? {
  claim result == meaning.crosswalk_of(db, mapping_id)

  mapping = db.mapping(mapping_id)
  crosswalk_between(db, mapping.old_id, try mapping.new_id, mapping.pairs)
}

fn crosswalk_between(db: State, old_id: Str, new_id: Str, pairs: Pairs) -> Crosswalk? {
  (from, to) = (db.field(old_id).list, db.field(new_id).list)
  if from.is_empty() or to.is_empty() { return none }
  Crosswalk { from, to, pairs }
}

fn other_sources(db: State, new_id: Str, old_id: Str) -> List<Definition> {
  claim result == meaning.neighbors(db, old_id, new_id)

  db.source_ids(new_id).filter(id => id != old_id).map(id => copy db.field(id).definition)
}

pub fn acceptance_of(db: State, mapping_id: Str, flagged: Loss) -> Acceptance? {
  claim (result is not none) == meaning.is_accepted(db, mapping_id, flagged)
  claim result is none or result == db.acceptances.row((mapping_id, flagged.category().name))

  saved = try db.acceptances.get((mapping_id, flagged.category().name))
  if saved.loss == flagged and db.basis(mapping_id) == saved.basis { saved } else { none }
}

pub fn approval_of(db: State, mapping_id: Str) -> Acceptance? {
  claim (result is not none) == meaning.is_approved(db, mapping_id)
  claim result is none or result == db.acceptances.row((mapping_id, state.approval))

  saved = try db.acceptances.get((mapping_id, state.approval))
  if saved.loss is none and still_counts(db, mapping_id, saved) { saved } else { none }
}

pub fn still_counts(db: State, mapping_id: Str, acceptance: Acceptance) -> Bool {
  claim result == meaning.counts(db, mapping_id, acceptance)

  if db.basis(mapping_id) != acceptance.basis { return false }
  flagged = losses_of(db, mapping_id)
  if acceptance.loss is some(accepted) { flagged.has(accepted) } else { flagged.is_empty() }
}

pub fn is_sent_back(db: State, mapping_id: Str) -> Bool {
  claim result == meaning.awaits_reply(db, mapping_id)

  db.objections.get(mapping_id) is some(objection) and objection.reply is none
}

pub fn has_accepted_drop(db: State, old_id: Str) -> Bool {
  claim result == meaning.has_accepted_drop(db, old_id)

  db.mappings_from(old_id).any(id => {
    db.mapping(id).new_id is none and acceptance_of(db, id, :dropped) is not none
  })
}

pub fn mapping_status(db: State, id: Str) -> Status {
  claim result == meaning.status_of_mapping(db, id)

  if is_sent_back(db, id) { return :sent_back }
  flagged = losses_of(db, id)
  if flagged.is_empty() {
    is_disputed = disputes.is_disputed(db, db.mapping(id).old_id)
    return if is_disputed and approval_of(db, id) is none { :awaiting } else { :lossless }
  }

  if flagged.all(it => acceptance_of(db, id, it) is not none) { :accepted } else { :awaiting }
}

pub fn field_status(db: State, old_id: Str) -> Status {
  claim result == meaning.status_of_field(db, old_id)
  claim result.is_settled == meaning.is_settled(db, old_id)

  status.overall(db.mappings_from(old_id).map(id => mapping_status(db, id)))
}

pub fn field_supply(db: State, new_id: Str) -> Supply {
  claim (result is :unfilled) == meaning.is_unfilled(db, new_id)
  claim result.is_gap == meaning.may_be_blank(db, new_id)
  claim result == meaning.supply_of_field(db, new_id)

  target = db.field(new_id)
  sources = db.mappings_into(new_id).map(id => source_of(db, id))
  supply.supply_of(target.definition, target.list, sources)
}

fn source_of(db: State, mapping_id: Str) -> Source {
  claim result.term_summary == meaning.summary_of(db, mapping_id)
  claim db.mappings.row(mapping_id) is some(mapping)
    and result.definition == meaning.definition_of(db, mapping.old_id)

  Source {
    definition: db.field(db.mapping(mapping_id).old_id).definition,
    term_summary: crosswalk_of(db, mapping_id)?.summary(),
  }
}

pub fn sources_of(db: State, new_id: Str) -> List<Definition> {
  db.source_ids(new_id).map(id => copy db.field(id).definition)
}

// ## The harm to rule out

// A curator has accepted some loss of this kind, for the mapping and its fields as they are now.
spec fn has_accepted(db: State, mapping_id: Str, category: Category) -> Bool {
  db.acceptances.row((mapping_id, category.name)) is some(accepted)
    and accepted.loss is some(agreed)
    and meaning.is_accepted(db, mapping_id, agreed)
    and agreed.category() == category
}

// Whatever could happen to a settled field's values, a curator has agreed to. A record has `count`
// values in it here, and one of them has `length` characters.
pub proof fn a_settled_field_loses_nothing_unaccepted(
  db: State,
  id: Str,
  mapping: Mapping,
  count: Int,
  length: Int,
) {
  require db.mappings.row(id) == mapping and meaning.is_settled(db, mapping.old_id)
  require db.mappings.entries().size <= Size.max_items()  // as any real table's is

  spec source = meaning.definition_of(db, mapping.old_id)
  spec target = meaning.definition_of(db, mapping.new_id else "")
  spec is_listed = loss.is_between_lists(source, target, meaning.summary_of(db, id))
  spec has_home = mapping.new_id is not none
  claim has_home or has_accepted(db, id, :dropped)
  claim if has_home and not loss.converts_safely(source.kind, target.kind) {
    has_accepted(db, id, :converted)
  }

  claim if has_home and loss.can_hold(source, count, 0) and not loss.can_hold(target, count, 0) {
    has_accepted(db, id, :squeezed)
  }

  claim if has_home
      and not is_listed
      and loss.can_hold(source, 1, length)
      and not loss.can_hold(target, 1, length) {
    has_accepted(db, id, :shortened)
      or (has_accepted(db, id, :converted) and target.kind.fixed_length is not none)
  }

  prove meaning.is_from(db, id, mapping.old_id)
  prove every it in meaning.flagged(db, id) { has_accepted(db, id, it.category()) }
  if mapping.new_id is some(new_id) and not is_listed {
    loss.no_value_is_cut_unannounced(
      source,
      target,
      meaning.neighbors(db, mapping.old_id, new_id),
      meaning.summary_of(db, id),
      length,
    )
  }
}

// Nor does another old field go to its home without that.
pub proof fn a_settled_field_is_not_mixed_unaccepted(
  db: State,
  id: Str,
  mapping: Mapping,
  other_id: Str,
  other: Mapping,
) {
  require db.mappings.row(id) == mapping and meaning.is_settled(db, mapping.old_id)
  require db.mappings.entries().size <= Size.max_items()  // as any real table's is
  require db.mappings.row(other_id) == other and other.old_id != mapping.old_id

  claim if mapping.new_id is not none and other.new_id == mapping.new_id {
    has_accepted(db, id, :mixed)
  }

  prove meaning.is_from(db, id, mapping.old_id)
  prove every it in meaning.flagged(db, id) { has_accepted(db, id, it.category()) }

  if mapping.new_id is some(new_id) and other.new_id == new_id {
    prove meaning.mappings_into(db, new_id).has(other_id)
    prove meaning.feeder_ids(db, new_id).has(other.old_id)
    prove meaning.neighbors(db, mapping.old_id, new_id).size > 0
  }
}

// Each term of a settled field arrives as itself and unmerged, or a curator has accepted the loss
// that it's counted in, for the lists and pairs as they are now, or that the terms are unchecked.
pub proof fn a_settled_field_loses_no_term_unaccepted(
  db: State,
  id: Str,
  mapping: Mapping,
  new_id: Text,
  at: Int,
) {
  require db.mappings.row(id) == mapping and meaning.is_settled(db, mapping.old_id)
  require db.mappings.entries().size <= Size.max_items()  // as any real table's is
  require mapping.new_id == new_id and meaning.definition_of(db, new_id).kind is :term
  require meaning.definition_of(db, mapping.old_id).kind is :term

  claim if meaning.crosswalk_of(db, id) is none { meaning.is_accepted(db, id, :terms_unchecked) }
  claim if meaning.crosswalk_of(db, id) is some(lists) and 0 <= at < lists.from.terms.size {
    match lists.fate_of(lists.from.terms[at]).outcome {
      :kept => lists.keeps(at)
      :lost => meaning.is_accepted(db, id, :terms_lost(lists.summed_up().lost))
      :merged => meaning.is_accepted(db, id, :terms_merged(lists.summed_up().merged))
      :renamed => meaning.is_accepted(db, id, :terms_renamed(lists.summed_up().renamed))
    }
  }

  prove meaning.is_from(db, id, mapping.old_id)
  prove every it in meaning.flagged(db, id) { meaning.is_accepted(db, id, it) }
  prove meaning.flagged(db, id) == loss.losses(
    meaning.definition_of(db, mapping.old_id),
    meaning.definition_of(db, new_id),
    meaning.neighbors(db, mapping.old_id, new_id),
    meaning.summary_of(db, id),
  )
  prove meaning.summary_of(db, id) == meaning.crosswalk_of(db, id)?.summed_up()

  if meaning.crosswalk_of(db, id) is some(lists) and 0 <= at < lists.from.terms.size {
    crosswalk.a_term_is_kept_or_counted(lists, at)
  }
}

// No developer settles a disputed field alone. Each of its mappings has a curator's decision on it,
// which was given for the revisions that it and its fields have now.
pub proof fn a_disputed_field_is_only_settled_by_a_curator(db: State, id: Str, mapping: Mapping) {
  require db.mappings.row(id) == mapping and meaning.is_disputed(db, mapping.old_id)
  require meaning.is_settled(db, mapping.old_id)

  claim any name: Text {
    db.acceptances.row((id, name)) is some(decision) and meaning.is_current(db, id, decision.basis)
  }
}
