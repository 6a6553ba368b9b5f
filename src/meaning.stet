// What the claims mean by words such as "flagged" and "settled", in terms of the saved rows. None
// of this runs. It's kept apart from standing.stet, so that one slip can't change both.
import ../share/crosswalk { Crosswalk, Summary }
import ../share/definition { Definition, Side }
import ../share/loss
import ../share/loss { Loss }
import ../share/specimen
import ../share/status { Status }
import ../share/supply { Supply }
import ../share/term_list { TermList }
import ./state { Acceptance, Basis, Field, Mapping, State }

pub spec fn definition_of(db: State, id: Str) -> Definition {
  db.fields.row(id)?.definition else Definition { name: "(removed)" }
}

pub spec fn list_of(db: State, id: Str) -> TermList { db.fields.row(id)?.list else TermList {} }

// These three lists are in the order of their ids, which is the oldest first.
pub spec fn field_ids(db: State, side: Side) -> List<Text> {
  claim every id: Text { result.has(id) == (db.fields.row(id)?.side == side) }

  db.fields.entries().filter(((_, field)) => field.side == side).map(((id, _)) => id)
}

pub spec fn mappings_from(db: State, old_id: Str) -> List<Text> {
  claim every id: Text { result.has(id) == is_from(db, id, old_id) }
  claim result.strictly_sorted((a, b) => a < b)

  db.mappings.entries().filter(((_, mapping)) => mapping.old_id == old_id).map(((id, _)) => id)
}

pub spec fn mappings_into(db: State, new_id: Str) -> List<Text> {
  claim every id: Text { result.has(id) == (db.mappings.row(id)?.new_id == new_id) }
  claim result.strictly_sorted((a, b) => a < b)

  db.mappings.entries().filter(((_, mapping)) => mapping.new_id == new_id).map(((id, _)) => id)
}

pub spec fn feeder_ids(db: State, new_id: Str) -> List<Text> {
  mappings_into(db, new_id).map(id => db.mappings.row(id)?.old_id else "")
}

pub spec fn neighbors(db: State, old_id: Str, new_id: Str) -> List<Definition> {
  feeder_ids(db, new_id).filter(id => id != old_id).map(id => definition_of(db, id))
}

// A mapping has one if both of its fields have lists.
pub spec fn crosswalk_of(db: State, mapping_id: Str) -> Crosswalk? {
  mapping = try db.mappings.row(mapping_id)
  new_id = try mapping.new_id
  (from, to) = (list_of(db, mapping.old_id), list_of(db, new_id))
  if from.terms.size == 0 or to.terms.size == 0 { return none }
  Crosswalk { from, to, pairs: mapping.pairs }
}

pub spec fn summary_of(db: State, mapping_id: Str) -> Summary? {
  crosswalk_of(db, mapping_id)?.summed_up()
}

// It's opaque, since most proofs only need to know that equal inputs give equal answers.
spec fn losses_of(
  source: Definition,
  target: Definition,
  others: [Definition],
  terms: Summary?,
) -> List<Loss> {
  opaque

  // Only a proof's list could be this long, and `losses` can't be given one.
  if others.size > Size.max_items() { return [:dropped] }
  loss.losses(source, target, others, terms)
}

pub spec fn flagged(db: State, mapping_id: Str) -> List<Loss> {
  mapping = db.mappings.row(mapping_id) else return []
  new_id = mapping.new_id else return [:dropped]
  others = neighbors(db, mapping.old_id, new_id)
  (source, target) = (definition_of(db, mapping.old_id), definition_of(db, new_id))
  losses_of(source, target, others, summary_of(db, mapping_id))
}

pub proof fn a_mapping_has_one_loss_of_a_kind(db: State, id: Str) {
  claim every one in flagged(db, id) {
    every other in flagged(db, id) { one == other or one.category().name != other.category().name }
  }
}

// These are the revisions that the mapping and its fields have now.
pub spec fn is_current(db: State, mapping_id: Str, basis: Basis) -> Bool {
  db.mappings.row(mapping_id) is some(mapping)
    and mapping.revision == basis.mapping
    and db.fields.row(mapping.old_id)?.revision == basis.source
    and if mapping.new_id is some(new_id) {
      db.fields.row(new_id) is some(target) and basis.target == target.revision
    } else {
      basis.target is none
    }
}

// A curator accepted this very loss, and neither the mapping nor its fields have changed since.
pub spec fn is_accepted(db: State, mapping_id: Str, loss: Loss) -> Bool {
  db.acceptances.row((mapping_id, loss.category().name)) is some(accepted)
    and accepted.loss == loss
    and is_current(db, mapping_id, accepted.basis)
}

// Those of a mapping's losses that are open: it isn't sent back, and they aren't accepted.
pub spec fn open_losses(db: State, mapping_id: Str) -> List<Loss> {
  flagged(db, mapping_id)
    .filter(loss => not awaits_reply(db, mapping_id) and not is_accepted(db, mapping_id, loss))
}

// A curator approved the mapping, it has no loss, and neither it nor its fields have changed since.
pub spec fn is_approved(db: State, mapping_id: Str) -> Bool {
  db.acceptances.row((mapping_id, "approval")) is some(approval)
    and approval.loss is none
    and counts(db, mapping_id, approval)
}

// An acceptance or an approval that doesn't count has lapsed.
pub spec fn counts(db: State, mapping_id: Str, acceptance: Acceptance) -> Bool {
  is_current(db, mapping_id, acceptance.basis)
    and if acceptance.loss is some(loss) {
      flagged(db, mapping_id).has(loss)
    } else {
      flagged(db, mapping_id).size == 0
    }
}

pub proof fn counting_depends_on_fields_and_mappings(a: State, b: State) {
  require identical(a.fields, b.fields) and identical(a.mappings, b.mappings)

  claim every id: Text { flagged(a, id) == flagged(b, id) }
  claim every id: Text {
    every acceptance: Acceptance { counts(a, id, acceptance) == counts(b, id, acceptance) }
  }
}

pub spec fn none_has_lapsed(db: State) -> Bool {
  every key: (Text, Text) {
    if db.acceptances.row(key) is some(acceptance) { counts(db, key.0, acceptance) }
  }
}

// Fields may have been listed, but none has been edited or removed, and no mapping has changed.
pub spec fn is_no_edit(before: State, after: State) -> Bool {
  after.mappings.entries() == before.mappings.entries() and every id: Text {
    after.mappings.row(id) == before.mappings.row(id)
      and (before.fields.row(id) is none or after.fields.row(id) == before.fields.row(id))
  }
}

pub proof fn only_an_edit_makes_an_acceptance_lapse(
  before: State,
  after: State,
  id: Str,
  acceptance: Acceptance,
) {
  require mappings_have_ends(before) and is_no_edit(before, after)

  claim if counts(before, id, acceptance) { counts(after, id, acceptance) }

  prove has_ends(before, id)

  if before.mappings.row(id) is some(mapping) and mapping.new_id is some(new_id) {
    prove mappings_into(after, new_id) == mappings_into(before, new_id)
    prove feeder_ids(after, new_id) == feeder_ids(before, new_id)
    prove every other_id in mappings_into(before, new_id) {
      has_ends(before, other_id) and before.mappings.row(other_id) is not none
    }

    prove every old_id in feeder_ids(before, new_id) {
      definition_of(after, old_id) == definition_of(before, old_id)
    }

    prove neighbors(after, mapping.old_id, new_id) == neighbors(before, mapping.old_id, new_id)
  }
}

pub spec fn awaits_reply(db: State, mapping_id: Str) -> Bool {
  db.objections.row(mapping_id) is some(objection) and objection.reply is none
}

// A curator has sent back one of its mappings, which may have gone, and that wasn't reconsidered.
pub spec fn is_disputed(db: State, old_id: Str) -> Bool {
  db.past_objections.row(old_id) is not none or any id: Text {
    is_from(db, id, old_id) and db.objections.row(id) is not none
  }
}

pub spec fn needs_approval(db: State, mapping_id: Str) -> Bool {
  db.mappings.row(mapping_id) is some(mapping)
    and is_disputed(db, mapping.old_id)
    and flagged(db, mapping_id).size == 0
}

// No curator is waiting for a reply, and it has each acceptance or approval that it needs.
pub spec fn is_cleared(db: State, mapping_id: Str) -> Bool {
  not awaits_reply(db, mapping_id)
    and (if needs_approval(db, mapping_id) { is_approved(db, mapping_id) })
    and every loss in flagged(db, mapping_id) { is_accepted(db, mapping_id, loss) }
}

pub spec fn has_accepted_drop(db: State, old_id: Str) -> Bool {
  any id: Text {
    is_from(db, id, old_id)
      and db.mappings.row(id)?.new_id is none
      and is_accepted(db, id, :dropped)
  }
}

spec fn goes_with_the_sample(before: State, after: State, id: Str) -> Bool {
  before.fields.row(id)?.is_sample == true
    and every other_id: Text { after.fields.row(other_id)?.is_sample != true }
}

// Each disputed field is still listed and disputed. Or else it has gone, and either its drop was
// accepted or an admin removed the whole sample.
pub spec fn keeps_disputes(before: State, after: State, is_admin: Bool) -> Bool {
  every id: Text {
    if before.fields.row(id) is not none and is_disputed(before, id) {
      if after.fields.row(id) is not none {
        is_disputed(after, id)
      } else {
        has_accepted_drop(before, id) or (is_admin and goes_with_the_sample(before, after, id))
      }
    }
  }
}

pub spec fn status_of_mapping(db: State, id: Str) -> Status {
  if awaits_reply(db, id) { return :sent_back }
  if not is_cleared(db, id) { return :awaiting }
  if flagged(db, id).size > 0 { :accepted } else { :lossless }
}

pub spec fn is_from(db: State, mapping_id: Str, old_id: Str) -> Bool {
  db.mappings.row(mapping_id)?.old_id == old_id
}

pub spec fn is_settled(db: State, old_id: Str) -> Bool {
  (any id: Text { is_from(db, id, old_id) }) and every id: Text {
    if is_from(db, id, old_id) { is_cleared(db, id) }
  }
}

spec fn has_mapping_that_is(db: State, old_id: Str, status: Status) -> Bool {
  any id in mappings_from(db, old_id) { status_of_mapping(db, id) == status }
}

pub spec fn status_of_field(db: State, old_id: Str) -> Status {
  claim result.is_settled == is_settled(db, old_id)

  if has_mapping_that_is(db, old_id, :sent_back) { return :sent_back }
  if has_mapping_that_is(db, old_id, :awaiting) { return :awaiting }
  if has_mapping_that_is(db, old_id, :accepted) { return :accepted }
  if has_mapping_that_is(db, old_id, :lossless) { :lossless } else { :unmapped }
}

spec fn has_default(db: State, new_id: Str) -> Bool {
  definition_of(db, new_id).has_default(list_of(db, new_id))
}

spec fn needs_a_source(db: State, new_id: Str) -> Bool {
  definition_of(db, new_id).is_required and not has_default(db, new_id)
}

// It's required and has no default, and no mapping goes into it.
pub spec fn is_unfilled(db: State, new_id: Str) -> Bool {
  needs_a_source(db, new_id) and every id: Text { db.mappings.row(id)?.new_id != new_id }
}

// It's required and has no default, and no mapping is sure to bring it a value.
pub spec fn may_be_blank(db: State, new_id: Str) -> Bool {
  needs_a_source(db, new_id) and every id: Text {
    if db.mappings.row(id) is some(mapping) and mapping.new_id == new_id {
      (source, target) = (definition_of(db, mapping.old_id), definition_of(db, new_id))
      not (source.is_required and loss.converts_safely(source.kind, target.kind))
        or (source.kind is :term and target.kind is :term and summary_of(db, id)?.lost.count != 0)
    }
  }
}

pub spec fn supply_of_field(db: State, new_id: Str) -> Supply {
  if is_unfilled(db, new_id) { return :unfilled }
  if may_be_blank(db, new_id) { return :patchy }
  if mappings_into(db, new_id).size > 0 { return :fed }
  if has_default(db, new_id) { :defaulted } else { :unused }
}

// Each value in its example is one that a field of that length could hold.
spec fn holds_its_example(field: Definition) -> Bool {
  if field.kind.fixed_length is none and field.length is some(length) {
    every value in specimen.example_values(field) { value.char_count() <= length }
  }
}

// A field that an earlier release saved is left alone until it's edited.
pub spec fn saves_only_examples_that_fit(before: State, after: State) -> Bool {
  every id: Text {
    if after.fields.row(id) is some(field) and before.fields.row(id) != field {
      holds_its_example(field.definition)
    }
  }
}

spec fn holds_its_terms(field: Field) -> Bool {
  if field.definition.length is some(length) {
    every term in field.list.terms { term.spelling.char_count() <= length }
  }
}

pub spec fn saves_only_terms_that_fit(before: State, after: State) -> Bool {
  every id: Text {
    if after.fields.row(id) is some(field) and before.fields.row(id) != field {
      holds_its_terms(field)
    }
  }
}

// ## The history

// The history has kept its entries, and any new ones are in this person's name.
pub spec fn only_adds_history(before: State, after: State, user_id: Str) -> Bool {
  every id: Text {
    after.events.row(id) == before.events.row(id)
      or (before.events.row(id) is none and after.events.row(id)?.remark.author_id == user_id)
  }
}

// The history has a new entry about this field.
pub spec fn is_noted(before: State, after: State, field_id: Str) -> Bool {
  any id: Text {
    before.events.row(id) is none
      and after.events.row(id) is some(event)
      and event.field_ids.has(field_id)
  }
}

spec fn are_ends_noted(before: State, after: State, mapping: Mapping) -> Bool {
  is_noted(before, after, mapping.old_id)
    and if mapping.new_id is some(new_id) { is_noted(before, after, new_id) }
}

spec fn is_mapping_noted(before: State, after: State, id: Str) -> Bool {
  (if before.mappings.row(id) is some(was) { are_ends_noted(before, after, was) })
    and if after.mappings.row(id) is some(now) { are_ends_noted(before, after, now) }
}

// Each field, mapping and decision that differs has a new entry, in the history of the field that
// it's about. For a mapping or a decision, that's each field that the mapping joins or joined.
pub spec fn is_recorded(before: State, after: State) -> Bool {
  (every id: Text {
    after.fields.row(id) == before.fields.row(id) or is_noted(before, after, id)
  })
    and (every id: Text {
      (after.mappings.row(id) == before.mappings.row(id)
          and after.objections.row(id) == before.objections.row(id))
        or is_mapping_noted(before, after, id)
    })
    and every key: (Text, Text) {
      after.acceptances.row(key) == before.acceptances.row(key)
        or is_mapping_noted(before, after, key.0)
    }
}

// This person's step has put all of its changes in the history, and left the rest of that alone.
pub spec fn is_recorded_by(before: State, after: State, user_id: Str) -> Bool {
  only_adds_history(before, after, user_id) and is_recorded(before, after)
}

// What a step has to keep true, if it leaves any canceling to `cancellations.cancel_lapsed`.
pub spec fn is_recorded_without_canceling(before: State, after: State, user_id: Str) -> Bool {
  is_recorded_by(before, after, user_id) and cancels_nothing(before, after)
}

pub proof fn two_recorded_steps_are_recorded(a: State, b: State, c: State, user_id: Str) {
  require is_recorded_by(a, b, user_id) and is_recorded_by(b, c, user_id)

  claim is_recorded(a, c)
}

spec fn ends_of(mapping: Mapping) -> List<Text> {
  if mapping.new_id is some(new_id) { [mapping.old_id, new_id] } else { [mapping.old_id] }
}

// This entry is new, and says that an acceptance or an approval was canceled.
pub spec fn is_new_cancellation(before: State, after: State, id: Str) -> Bool {
  before.events.row(id) is none
    and after.events.row(id) is some(event)
    and event.deed is :canceled | :canceled_approval
}

pub spec fn cancels_nothing(before: State, after: State) -> Bool {
  every id: Text { not is_new_cancellation(before, after, id) }
}

// This entry is in the histories of just the fields that the mapping joins.
pub spec fn is_under(db: State, id: Str, mapping: Mapping) -> Bool {
  db.events.row(id)?.field_ids == ends_of(mapping)
}

pub spec fn has_gone(before: State, after: State, key: (Text, Text)) -> Bool {
  before.acceptances.row(key) is not none and after.acceptances.row(key) is none
}

// This entry is the cancellation of a decision that has gone, under its mapping as that was.
spec fn cancels(before: State, after: State, id: Str, key: (Text, Text)) -> Bool {
  is_new_cancellation(before, after, id)
    and has_gone(before, after, key)
    and before.mappings.row(key.0) is some(was)
    and is_under(after, id, was)
}

pub spec fn has_only_true_cancellations(before: State, after: State) -> Bool {
  every id: Text {
    if is_new_cancellation(before, after, id) {
      any key: (Text, Text) { cancels(before, after, id, key) }
    }
  }
}

// A decision that goes with its mapping is covered by that mapping's own entry.
pub spec fn has_every_cancellation(before: State, after: State) -> Bool {
  every key: (Text, Text) {
    if has_gone(before, after, key) and after.mappings.row(key.0) is not none {
      any id: Text { cancels(before, after, id, key) }
    }
  }
}

// ## Sound rows

pub spec fn is_sound(db: State) -> Bool {
  mappings_have_ends(db) and mappings_agree(db) and decisions_have_mappings(db)
}

pub proof fn a_new_worksheet_is_sound() { claim is_sound(State {}) }

// It goes from an old field that exists, and either to a new one that exists or to nowhere.
pub spec fn has_ends(db: State, mapping_id: Str) -> Bool {
  if db.mappings.row(mapping_id) is some(mapping) {
    db.fields.row(mapping.old_id)?.side == Side.old
      and if mapping.new_id is some(new_id) { db.fields.row(new_id)?.side == Side.new }
  }
}

pub spec fn mappings_have_ends(db: State) -> Bool {
  every id: Text { has_ends(db, id) }
}

// If one old field has two mappings, they go to two different new fields.
pub spec fn agree(db: State, id: Str, other_id: Str) -> Bool {
  if id != other_id
      and db.mappings.row(id) is some(one)
      and db.mappings.row(other_id) is some(other)
      and one.old_id == other.old_id {
    one.new_id is not none and other.new_id is not none and one.new_id != other.new_id
  }
}

pub spec fn mappings_agree(db: State) -> Bool {
  every id: Text { db.mappings.row(id) is none or agrees_with_all(db, id) }
}

pub spec fn agrees_with_all(db: State, id: Str) -> Bool {
  every other_id: Text { agree(db, id, other_id) and agree(db, other_id, id) }
}

// Each decision is about a mapping that exists, and one that's sent back has no acceptance.
pub spec fn decisions_have_mappings(db: State) -> Bool {
  (every id: Text {
    db.objections.row(id) is none or db.mappings.row(id) is not none
  })
    and every key: (Text, Text) {
      if db.acceptances.row(key) is not none {
        db.mappings.row(key.0) is not none and not awaits_reply(db, key.0)
      }
    }
}
