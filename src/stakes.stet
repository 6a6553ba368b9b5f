// A mapping's losses depend on what else feeds its home. So a change to an old field or its
// mappings can cancel decisions about other old fields, which its form warns of.
import server/backend { User }
import ./standing
import ./state { State }
import ./terms

pub data Stake { acceptances: Int, approvals: Int }

// Counts the decisions on mappings into these new fields, from any old field but these.
export query of_others(_user: User, db: State, old_ids: List<Text>, new_ids: List<Text>) -> Stake {
  spec all = db.mappings.entries().map(((id, _)) => id)
  spec others = all.filter(id => is_at_stake(db, id, old_ids, new_ids))
  claim succeeds and result.approvals == others.count(id => terms.is_approved(db, id))
  claim succeeds
    and result.acceptances == others.sum(id => {
      terms.flagged(db, id).count(loss => terms.is_accepted(db, id, loss))
    })

  ids = db.mappings.all().keys().filter(id => {
    mapping = db.mapping(id)
    mapping.new_id is some(new_id) and new_ids.has(new_id) and not old_ids.has(mapping.old_id)
  })

  Stake {
    acceptances: ids.sum(id => count_acceptances(db, id)),
    approvals: ids.count(id => standing.approval_of(db, id) is not none),
  }
}

fn count_acceptances(db: State, id: Str) -> Int {
  claim result == terms.flagged(db, id).count(loss => terms.is_accepted(db, id, loss))

  standing.losses_of(db, id).count(loss => standing.acceptance_of(db, id, loss) is not none)
}

spec fn is_at_stake(db: State, id: Str, old_ids: [Text], new_ids: [Text]) -> Bool {
  db.mappings.row(id) is some(mapping)
    and not old_ids.has(mapping.old_id)
    and any new_id in new_ids { mapping.new_id == new_id }
}
