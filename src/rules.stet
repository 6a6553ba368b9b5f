// The rules that every change to the State has to follow, whichever mutation makes it. If one is
// broken, nothing is saved. Each `proved require` has that rule proved for every mutation too.
part of state

pub State is saved_state.Stored {
  keeps_members = true
  keeps_jobs = true
  staff_role = Role.admin.rank()

  fn rules(before: State, after: State, edit tx: saved_state.Tx) {
    State { names, fields, mappings, acceptances, objections, past_objections, events } = after

    // The roles are named here and not asked of access.stet, so that a slip there is caught.
    is_admin = tx.role == Role.admin.rank()
    is_developer = tx.role == Role.developer.rank() or is_admin
    is_curator = tx.role == Role.curator.rank()

    only_own_name = names.all_changes(before.names, (member_id, _, _) => member_id == tx.user_id)
    tx.guard_rule("only an admin can set someone else's name", only_own_name or is_admin)

    only_developers = fields.all_changes(before.fields, (_, _, _) => is_developer)
      and mappings.all_changes(before.mappings, (_, _, _) => is_developer)
    kept_only_developers =
      tx.keeps_rule("only a developer changes a field or a mapping", only_developers)
    proved require kept_only_developers

    revised = fields.all_changes(
      before.fields,
      (_, was, now) => goes_up(was?.revision, now?.revision),
    )
      and mappings.all_changes(
        before.mappings,
        (_, was, now) => goes_up(was?.revision, now?.revision),
      )
    kept_revised = tx.keeps_rule("each edit of a field or a mapping makes a new revision", revised)
    proved require kept_revised

    only_curators = acceptances.all_changes(before.acceptances, (_, _, now) => {
      now is none or (is_curator and now?.remark.author_id == tx.user_id)
    })

    kept_only_curators =
      tx.keeps_rule("only a curator accepts a loss, and in their own name", only_curators)
    proved require kept_only_curators

    not_in_advance = acceptances.all_changes(before.acceptances, (key, _, now) => {
      now is none or now?.basis == after.basis(key.0)
    })

    kept_not_in_advance =
      tx.keeps_rule("a loss is accepted for the mapping and fields as they are", not_in_advance)
    proved require kept_not_in_advance

    new_ones_count = acceptances.all_changes(before.acceptances, (key, _, now) => {
      if now is some(acceptance) { standing.still_counts(after, key.0, acceptance) } else { true }
    })

    kept_new_ones_count = tx.keeps_rule(
      "only a flagged loss is accepted, and a mapping with none approved",
      new_ones_count,
    )
    proved require kept_new_ones_count

    // This isn't among the invariants, since a release that flags more has to start on what an
    // older one saved. To stay quick it only looks near an edit, and a proof below covers the rest.
    none_lapsed = after.near_edits(before).all(id => not after.has_lapsed_acceptance(id))
    tx.guard_rule("every saved acceptance still counts", none_lapsed)

    not_lost = acceptances.all_changes(before.acceptances, (key, was, _) => {
      acceptance = was else return true
      is_curator or (is_developer and not standing.still_counts(after, key.0, acceptance))
    })

    tx.guard_rule("only a curator takes back an acceptance that hasn't lapsed", not_lost)

    in_turn = objections.all_changes(before.objections, (id, was, now) => {
      objection = now else return is_curator or not mappings.has(id)
      reply = objection.reply else return is_curator and objection.reason.author_id == tx.user_id
      is_developer and reply.author_id == tx.user_id and was?.reason == objection.reason
    })

    kept_in_turn =
      tx.keeps_rule("only a curator sends a mapping back, and a developer can only reply", in_turn)
    proved require kept_in_turn

    // This only looks at the fields that the change touches, and a proof below covers the rest.
    stays_disputed = fields.all_changes(
      before.fields,
      (id, _, _) => after.keeps_dispute(before, id, is_admin),
    )
      and past_objections.all_changes(
        before.past_objections,
        (id, _, _) => after.keeps_dispute(before, id, is_admin),
      )
      and mappings.all_changes(before.mappings, (_, was, _) => {
        mapping = was else return true
        after.keeps_dispute(before, mapping.old_id, is_admin)
      })

    tx.guard_rule("only a curator ends a dispute", stays_disputed)

    as_said = past_objections.all_changes(before.past_objections, (id, was, now) => {
      objection = now else return not fields.has(id)
      if was is some(earlier) and earlier.reason.at > objection.reason.at { return false }
      before.has_in_history(id, objection)
    })

    tx.guard_rule("a past objection is one that was made, and stays until a later one", as_said)

    only_added = events.all_old_rows(before.events, _ => false)
      and events.all_new_values(before.events, it => it.remark.author_id, id => id == tx.user_id)
    kept_only_added =
      tx.keeps_rule("the history is only added to, and in one's own name", only_added)
    proved require kept_only_added

    // Only a test skips these proofs, since package.stet lets no other code do that.
    if not tx.skips_proof {
      // Every change is put in the history, and no edit leaves a lapsed acceptance anywhere.
      proved require meaning.is_recorded(before, after)
      proved require meaning.is_no_edit(before, after) or meaning.none_has_lapsed(after)

      // The history puts a canceled decision under the mapping that it was made on.
      proved require if meaning.is_sound(before) {
        meaning.has_only_true_cancellations(before, after)
      }

      proved require if meaning.is_sound(before) and not is_curator {
        meaning.has_every_cancellation(before, after)
      }

      // Losses go by a field's length, so one that its own example belies would hide a cut.
      proved require meaning.saves_only_examples_that_fit(before, after)

      // Nothing is flagged as shortened between two lists, so a term that's too long would be cut.
      proved require meaning.saves_only_terms_that_fit(before, after)

      // Only a curator ends a dispute.
      proved require is_curator or meaning.keeps_disputes(before, after, is_admin)

      // No mutation ever trips the invariants' guards, which are below.
      proved require if meaning.is_sound(before) { meaning.mappings_have_ends(after) }
      proved require if meaning.is_sound(before) { meaning.mappings_agree(after) }
      proved require if meaning.is_sound(before) { meaning.decisions_have_mappings(after) }
    }
  }

  // These are true of all the rows, and a release tests them on the rows that it starts with.
  fn invariants(before: State, after: State, edit checks: saved_state.Checks) {
    State { fields, mappings, acceptances, objections, .. } = after

    have_ends = mappings.all_changes(before.mappings, (id, _, _) => after.has_its_ends(id))
      and fields.all_changes(before.fields, (id, _, _) => {
        after.mappings_touching(id).all(mapping_id => after.has_its_ends(mapping_id))
      })

    checks.guard_rule("a mapping goes from an old field to a new one", have_ends)

    // At a start the two branches do the same, and the proof below can only follow the first.
    are_consistent = if before.mappings.size() == 0 {
      after.has_only_consistent_mappings()
    } else {
      mappings.all_changes(before.mappings, (id, _, _) => after.is_consistent(id))
    }

    checks.guard_rule("no field is mapped twice to one place, or also left behind", are_consistent)

    have_mappings = acceptances.all_changes(
      before.acceptances,
      (key, _, now) => now is none or mappings.has(key.0),
    )
      and objections.all_changes(before.objections, (id, _, now) => now is none or mappings.has(id))
      and mappings.all_changes(before.mappings, (id, _, now) => {
        now is not none or not (after.has_acceptances(id) or objections.has(id))
      })

    checks.guard_rule("no decision outlives its mapping", have_mappings)

    not_both = acceptances.all_changes(
      before.acceptances,
      (key, _, now) => now is none or not standing.is_sent_back(after, key.0),
    )
      and objections.all_changes(before.objections, (id, _, _) => {
        not (standing.is_sent_back(after, id) and after.has_acceptances(id))
      })

    checks.guard_rule("a mapping that's sent back has no acceptance", not_both)

    are_listed = mappings.all_changes(before.mappings, (id, _, _) => after.has_listed_pairs(id))
      and fields.all_changes(before.fields, (id, _, _) => {
        after.mappings_touching(id).all(mapping_id => after.has_listed_pairs(mapping_id))
      })

    checks.guard_rule("no pair names a term that isn't on its list", are_listed)

    // Those guards miss nothing, so a release only starts on rows that are sound.
    spec all_hold = have_ends and are_consistent and have_mappings and not_both
    proved require if meaning.is_sound(before) and checks.have_passed() and all_hold {
      meaning.is_sound(after)
    }
  }
}

// A revision is none before its row is added, and after it's removed.
fn goes_up(was: Int?, now: Int?) -> Bool {
  if was is some(earlier) and now is some(later) { later > earlier } else { true }
}

// A disputed field can go if its drop is accepted, or with the whole sample.
fn State.keeps_dispute(self, before: State, id: Str, is_admin: Bool) -> Bool {
  if not disputes.is_disputed(before, id) { return true }
  if @fields.has(id) { return disputes.is_disputed(self, id) }
  standing.has_accepted_drop(before, id)
    or (is_admin
      and before.field(id).is_sample
      and not @fields.all().values().any(it => it.is_sample))
}

fn State.has_in_history(self, old_id: Str, objection: Objection) -> Bool {
  entries = @events.all_with_key(it => it.field, old_id).values()
  entries.any(it => it.deed is :sent_back and it.remark == objection.reason)
    and (objection.reply is none
      or entries.any(it => it.deed is :resubmitted and it.remark == objection.reply))
}

// The mappings that this change has edited, or whose fields it has, and their neighbors.
fn State.near_edits(self, before: State) -> List<Text> {
  var near = Set<Text>(), homes = Set<Text>()
  _ = @fields.all_changes(before.fields, (id, _, _) => {
    for mapping_id in @mappings_touching(id) { _ = near.add(mapping_id) }
    true
  })

  _ = @mappings.all_changes(before.mappings, (id, was, _) => {
    _ = near.add(id)
    if was?.new_id is some(new_id) { _ = homes.add(new_id) }
    true
  })

  for id in near {
    if @mappings.get(id)?.new_id is some(new_id) { _ = homes.add(new_id) }
  }

  for new_id in homes {
    for id in @mappings_into(new_id) { _ = near.add(id) }
  }

  near.into_list()
}

fn State.has_lapsed_acceptance(self, mapping_id: Str) -> Bool {
  saved = @acceptances.all().under(mapping_id).values()
  saved.any(acceptance => not standing.still_counts(self, mapping_id, acceptance))
}

fn State.has_acceptances(self, mapping_id: Str) -> Bool {
  claim result or every category: Text { @acceptances.row((mapping_id, category)) is none }

  not @acceptances.all().under(mapping_id).keys().is_empty()
}

fn State.has_its_ends(self, mapping_id: Str) -> Bool {
  claim result == meaning.has_ends(self, mapping_id)

  mapping = @mappings.get(mapping_id) else return true
  if mapping.new_id is some(new_id) and not @has_field(:new, new_id) { return false }
  @has_field(:old, mapping.old_id)
}

fn State.has_listed_pairs(self, mapping_id: Str) -> Bool {
  mapping = @mappings.get(mapping_id) else return true
  @listed_pairs(mapping) == mapping.pairs
}

fn State.has_only_consistent_mappings(self) -> Bool {
  claim if result { meaning.mappings_agree(self) }

  for id in @mappings.all().keys() {
    if not @is_consistent(id) { return false }
  }

  true
}

// Compares a mapping with the others from its old field.
fn State.is_consistent(self, mapping_id: Str) -> Bool {
  claim if result { meaning.agrees_with_all(self, mapping_id) }

  mapping = @mappings.get(mapping_id) else return true
  targets = @mappings_from(mapping.old_id).map(id => copy @mapping(id).new_id)
  Set.of(targets).size == targets.size and (targets.size <= 1 or not targets.has(none))
}
