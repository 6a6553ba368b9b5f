// A mapping's losses depend on what else feeds its home. So a change to an old field or its
// mappings can cancel decisions about other old fields, which its form warns of.
import server/backend { User }
import ../share/definition { Side }
import ./meaning
import ./standing
import ./state { Acceptance, Mapping, State }

pub data Stake { acceptances: Int, approvals: Int }

// Counts the decisions on mappings into these new fields, from any old field but these.
export query of_others(_user: User, db: State, old_ids: List<Text>, new_ids: List<Text>) -> Stake {
  spec others = at_stake(db, old_ids, new_ids)
  claim succeeds and result.approvals == others.count(id => meaning.is_approved(db, id))
  claim succeeds
    and result.acceptances == others.sum(id => {
      meaning.flagged(db, id).count(loss => meaning.is_accepted(db, id, loss))
    })

  ids = mapping_ids(db, old_ids, new_ids)
  Stake {
    acceptances: ids.sum(id => count_acceptances(db, id)),
    approvals: ids.count(id => standing.approval_of(db, id) is not none),
  }
}

fn mapping_ids(db: State, old_ids: [Text], new_ids: [Text]) -> List<Text> {
  claim result == at_stake(db, old_ids, new_ids)

  all = db.mappings.all().keys()
  prove all == db.mappings.entries().map(((id, _)) => id)
  all.filter(id => is_neighbor(db, id, old_ids, new_ids))
}

fn is_neighbor(db: State, id: Str, old_ids: [Text], new_ids: [Text]) -> Bool {
  claim result == is_at_stake(db, id, old_ids, new_ids)

  mapping = db.mapping(id)
  mapping.new_id is some(new_id) and new_ids.has(new_id) and not old_ids.has(mapping.old_id)
}

fn count_acceptances(db: State, id: Str) -> Int {
  claim result == meaning.flagged(db, id).count(loss => meaning.is_accepted(db, id, loss))

  standing.losses_of(db, id).count(loss => standing.acceptance_of(db, id, loss) is not none)
}

spec fn at_stake(db: State, old_ids: [Text], new_ids: [Text]) -> List<Text> {
  db.mappings.entries().map(((id, _)) => id).filter(id => is_at_stake(db, id, old_ids, new_ids))
}

spec fn is_at_stake(db: State, id: Str, old_ids: [Text], new_ids: [Text]) -> Bool {
  db.mappings.row(id) is some(mapping)
    and not old_ids.has(mapping.old_id)
    and any new_id in new_ids { mapping.new_id == new_id }
}

// ## The harm to rule out

// One old field and its mappings may differ. `new_ids` has each new field that it has joined or
// left, and all that it feeds if the field itself was edited or removed.
spec fn only_touches(before: State, after: State, old_id: Str, new_ids: [Text]) -> Bool {
  (every id: Text {
    id == old_id or after.fields.row(id) == before.fields.row(id)
  })
    and every id: Text {
      (was, now) = (before.mappings.row(id), after.mappings.row(id))
      if was != now
          or (was?.old_id == old_id and after.fields.row(old_id) != before.fields.row(old_id)) {
        is_among(was, old_id, new_ids) and is_among(now, old_id, new_ids)
      }
    }
}

spec fn is_among(row: Mapping?, old_id: Str, new_ids: [Text]) -> Bool {
  if row is some(mapping) {
    mapping.old_id == old_id and if mapping.new_id is some(new_id) { new_ids.has(new_id) }
  }
}

// Such a change cancels no decision about another old field, beyond those that are counted.
pub proof fn a_change_spares_what_is_not_at_stake(
  before: State,
  after: State,
  old_id: Text,
  new_ids: [Text],
  id: Str,
  decision: Acceptance,
) {
  require meaning.mappings_have_ends(before) and before.fields.row(old_id)?.side == Side.old
  require only_touches(before, after, old_id, new_ids)
  require not meaning.is_from(before, id, old_id) and not is_at_stake(before, id, [old_id], new_ids)

  claim if meaning.counts(before, id, decision) { meaning.counts(after, id, decision) }

  prove meaning.has_ends(before, id)

  if before.mappings.row(id) is some(mapping) and mapping.new_id is some(new_id) {
    prove not new_ids.has(new_id)
    same_members_sorted(
      meaning.mappings_into(after, new_id),
      meaning.mappings_into(before, new_id),
      (a, b) => a < b,
    )
    prove every other_id in meaning.mappings_into(before, new_id) {
      after.mappings.row(other_id) == before.mappings.row(other_id)
    }

    prove meaning.feeder_ids(after, new_id) == meaning.feeder_ids(before, new_id)
    prove every feeder_id in meaning.feeder_ids(before, new_id) {
      meaning.definition_of(after, feeder_id) == meaning.definition_of(before, feeder_id)
    }

    prove meaning.neighbors(after, mapping.old_id, new_id)
      == meaning.neighbors(before, mapping.old_id, new_id)
  }
}
