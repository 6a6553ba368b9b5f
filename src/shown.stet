// Fields and mappings as the page is sent them.
import calls { Seen }
import ../share/definition { Definition, Note, Side }
import ../share/loss { Loss }
import ../share/specimen
import ../share/specimen { Cut }
import ../share/status { Status }
import ./access
import ./account
import ./standing
import ./state { State }

pub data Field { key id: Text, side: Side, definition: Definition, revision: Int }

pub fn field(db: State, id: Str) -> Field {
  saved = db.field(id)
  Field { id, side: saved.side, definition: saved.definition, revision: saved.revision }
}

// Where a field's screen is.
pub data Link { side: Side, id: Text }

// What would go if a field were removed.
pub data Removal { field: Field, mapping_ids: List<Text> }

pub fn removal(db: State, id: Str) -> Removal {
  Removal { field: field(db, id), mapping_ids: db.mappings_touching(id) }
}

pub data Remark { author: Text, at: Moment, words: Note }

pub fn remark(db: State, saved: state.Remark) -> Remark {
  Remark { author: account.name_of(db, saved.author_id), at: saved.at, words: saved.words }
}

pub data Finding { loss: Loss, acceptance: Remark? }

fn finding(db: State, mapping_id: Str, loss: Loss) -> Finding {
  acceptance = standing.acceptance_of(db, mapping_id, loss)
  Finding { loss, acceptance: acceptance.map(it => remark(db, it.remark)) }
}

// It has no `target` if the source is left behind.
pub data Mapping {
  key id: Text,
  title: Text,
  source: Field,
  target: Field?,
  note: Note,
  author: Text,
  revision: Int,
  findings: List<Finding>,
  outcome: List<Cut>,
  objection: Remark?,
  reply: Remark?,
  status: Status,
}

pub fn mapping(db: State, id: Str) -> Mapping {
  saved = db.mapping(id)
  objection = db.objections.get(id)
  Mapping {
    id,
    title: db.mapping_title(id),
    source: field(db, saved.old_id),
    target: saved.new_id.map(new_id => field(db, new_id)),
    note: saved.note,
    author: account.name_of(db, saved.author_id),
    revision: saved.revision,
    findings: standing.losses_of(db, id).map(loss => finding(db, id, loss)),
    outcome: if saved.new_id is some(new_id) { outcome(db, new_id) } else { [] },
    objection: objection.map(it => remark(db, it.reason)),
    reply: objection?.reply.map(it => remark(db, it)),
    status: standing.mapping_status(db, id),
  }
}

fn outcome(db: State, new_id: Str) -> List<Cut> {
  specimen.outcome(standing.sources_of(db, new_id), db.field(new_id).definition)
}

// Returns the mapping's id, or refuses if anything that was shown of it has changed since.
pub fn unchanged_id(db: State, seen: Seen<Mapping>) -> Text {
  id = seen.value.id
  _ = access.mapping(db, id)
  seen.check_unchanged(mapping(db, id))
  id
}
