// Fields and mappings as the page is sent them.
import calls { Seen }
import json { Json }
import ../share/crosswalk { Move }
import ../share/definition { Definition, Note, Side }
import ../share/loss { Loss }
import ../share/specimen
import ../share/specimen { Cut }
import ../share/status { Status }
import ./access
import ./account
import ./disputes
import ./meaning
import ./standing
import ./state { State }

pub data Field {
  key id: Text,
  side: Side,
  definition: Definition,
  revision: Int,
  is_sample: Bool,
  term_count: Int,
  has_default: Bool,
}

pub spec fn Field.shows(self, db: State, id: Str) -> Bool {
  db.fields.row(id) is some(saved)
    and @id == id
    and @side == saved.side
    and @definition == saved.definition
    and @revision == saved.revision
    and @is_sample == saved.is_sample
    and @term_count == saved.list.terms.size
}

pub fn field(db: State, id: Str) -> Field {
  claim result.shows(db, id)

  state.Field { side, definition, revision, is_sample, list } = db.field(id)
  Field {
    id,
    side,
    definition,
    revision,
    is_sample,
    term_count: list.terms.size,
    has_default: definition.has_default(list),
  }
}

// Where a field's screen is.
pub data Link { side: Side, id: Text }

// What would go if a field were removed.
pub data Removal { field: Field, mapping_ids: List<Text> }

pub fn removal(db: State, id: Str) -> Removal {
  Removal { field: field(db, id), mapping_ids: db.mappings_touching(id) }
}

pub data Remark { author: Text, at: Moment, words: Note }

pub fn remark(db: State, saved: state.Remark) -> Remark {
  Remark { author: account.name_of(db, saved.author_id), at: saved.at, words: saved.words }
}

// The latest objection to any mapping of a disputed field.
pub data Dispute { reason: Remark, reply: Remark? }

pub fn dispute(db: State, old_id: Str) -> Dispute? {
  claim (result is not none) == meaning.is_disputed(db, old_id)

  latest = try disputes.latest(db, old_id)
  Dispute { reason: remark(db, latest.reason), reply: latest.reply.map(it => remark(db, it)) }
}

pub data Finding { loss: Loss, acceptance: Remark? }

fn finding(db: State, mapping_id: Str, loss: Loss) -> Finding {
  claim result.loss == loss
  claim (result.acceptance is not none) == meaning.is_accepted(db, mapping_id, loss)

  acceptance = standing.acceptance_of(db, mapping_id, loss)
  Finding { loss, acceptance: acceptance.map(it => remark(db, it.remark)) }
}

// It has no `target` if the source is left behind. A term that's left behind counts as a pair.
pub data Mapping {
  key id: Text,
  title: Text,
  source: Field,
  target: Field?,
  note: Note,
  author: Text,
  revision: Int,
  pair_count: Int,
  findings: List<Finding>,
  approval: Remark?,
  cuts: List<Cut>,
  arrivals: List<Move>,
  objection: Remark?,
  reply: Remark?,
  dispute: Dispute?,
  status: Status,
}

// A page that's already open reads `cuts` by this name, and sends it back with each decision.
pub Mapping is Json { cuts as "outcome" }

// It has the saved mapping and fields, its status, whether it's disputed or approved, and each of
// its losses with whether it's accepted.
pub spec fn Mapping.shows(self, db: State, id: Str) -> Bool {
  db.mappings.row(id) is some(saved)
    and @id == id
    and @revision == saved.revision
    and @note == saved.note
    and @pair_count == saved.pairs.all.size
    and @source.shows(db, saved.old_id)
    and @target?.id == saved.new_id
    and (if @target is some(target) { target.shows(db, target.id) })
    and @status == meaning.status_of_mapping(db, id)
    and (@dispute is not none) == meaning.is_disputed(db, saved.old_id)
    and (@approval is not none) == meaning.is_approved(db, id)
    and @findings.map(it => it.loss) == meaning.flagged(db, id)
    and every it in @findings {
      (it.acceptance is not none) == meaning.is_accepted(db, id, it.loss)
    }
}

pub fn mapping(db: State, id: Str) -> Mapping {
  claim result.shows(db, id)

  saved = db.mapping(id)
  objection = db.objections.get(id)
  Mapping {
    id,
    title: db.mapping_title(saved),
    source: field(db, saved.old_id),
    target: saved.new_id.map(new_id => field(db, new_id)),
    note: saved.note,
    author: account.name_of(db, saved.author_id),
    revision: saved.revision,
    pair_count: saved.pairs.all.size,
    findings: standing.losses_of(db, id).map(loss => finding(db, id, loss)),
    approval: standing.approval_of(db, id).map(it => remark(db, it.remark)),
    cuts: if saved.new_id is some(new_id) { cuts(db, new_id) } else { [] },
    arrivals: arrivals(db, id),
    objection: objection.map(it => remark(db, it.reason)),
    reply: objection?.reply.map(it => remark(db, it)),
    dispute: dispute(db, saved.old_id),
    status: standing.mapping_status(db, id),
  }
}

pub spec fn shows_each(mappings: [Mapping], db: State, ids: [Text]) -> Bool {
  mappings.size == ids.size and every i in 0..ids.size { mappings[i].shows(db, ids[i]) }
}

fn cuts(db: State, new_id: Str) -> List<Cut> {
  specimen.cuts(standing.sources_of(db, new_id), db.field(new_id).definition)
}

fn arrivals(db: State, mapping_id: Str) -> List<Move> {
  lists = standing.crosswalk_of(db, mapping_id) else return []
  specimen.arrivals(db.field(db.mapping(mapping_id).old_id).definition, lists)
}

// Returns the mapping's id, or refuses if anything that was shown of it has changed since.
pub fn unchanged_id(db: State, seen: Seen<Mapping>) -> Text {
  claim if succeeds { result == seen.value.id and seen.value.shows(db, result) }

  id = seen.value.id
  _ = access.mapping(db, id)
  seen.check_unchanged(mapping(db, id))
  id
}
