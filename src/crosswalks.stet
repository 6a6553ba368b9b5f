// The terms of a mapping between two lists, and a developer's choices of where they go.
import calls { Seen }
import fields
import extra/data_table { Query, ServerPage }
import server/backend { Tx, User }
import ../share/crosswalk { Crosswalk, Outcome, Pair }
import ../share/field_sheet
import ../share/pair_sheet
import ../share/term_list { TermList }
import ./access
import ./history
import ./lists
import ./mappings
import ./meaning
import ./shown
import ./standing
import ./state { Mapping, State }

export query mapping(_user: User, db: State, id: Text) -> shown.Mapping {
  _ = access.mapping(db, id)
  shown.mapping(db, id)
}

// `to` is blank if it's lost. It `is_chosen` if a developer has paired it or left it behind.
pub data Row { from: Text, to: Text, outcome: Outcome, is_chosen: Bool }

pub Row is fields.Fields

export query page(_user: User, db: State, id: Text, query: Query) -> ServerPage<Row> {
  chosen = access.mapping(db, id).pairs.by_old_key()
  (words, outcomes) = (query.search_words(), query.filter_values("outcome"))
  var rows = List<Row>()
  if standing.crosswalk_of(db, id) is some(whole) {
    for at, move in whole.moves() {
      if not outcomes.is_empty() and not outcomes.has(move.outcome.name) { continue }
      to = move.to else ""
      if not lists.has_words("{move.from} {to}", words) { continue }
      is_chosen = chosen.has(whole.from.terms[at].key)
      rows.push(Row { from: move.from, to, outcome: move.outcome, is_chosen })
    }
  }

  query.page_of(rows)
}

// Terms that the paste doesn't name stay as they were.
export mutation paste(edit db: State, edit tx: Tx, seen: Seen<shown.Mapping>, columns: Text) {
  access.permit(tx, :propose)
  id = shown.unchanged_id(db, seen)
  choices = pair_sheet.read(columns, crosswalk_of(db, id)) catch field_sheet.Problem(problem) {
    fail calls.invalid("Line {problem.line}: {problem.message}", field: "columns")
  }

  apply(edit db, edit tx, id, choices)
}

// A term that's `unpaired` goes to its match, if it has one.
pub type Choice = paired(Text) | left_behind | unpaired

export mutation choose(
  edit db: State,
  edit tx: Tx,
  seen: Seen<shown.Mapping>,
  term: Text,
  choice: Choice,
) {
  access.permit(tx, :propose)
  id = shown.unchanged_id(db, seen)
  lists = crosswalk_of(db, id)
  from = key_on(lists.from, term)
  to: Text? = match choice {
    :paired(home) => key_on(lists.to, home)
    :left_behind => none
    :unpaired => from
  }

  apply(edit db, edit tx, id, [Pair { from, to }])
}

fn crosswalk_of(db: State, id: Str) -> Crosswalk {
  standing.crosswalk_of(db, id) else fail calls.invalid("Both fields need a list first.")
}

fn key_on(list: TermList, term: Str) -> Text {
  if not list.has(term) {
    fail calls.invalid("{term_list.quoted(term)} isn't on its list.")
  }

  term_list.key_of(term)
}

fn apply(edit db: State, edit tx: Tx, id: Str, choices: [Pair]) {
  was = crosswalk_of(db, id)
  pairs = was.pairs_with(choices)
  if pairs == was.pairs { return }

  edited = Mapping { ..db.mapping(id), pairs }
  mappings.save_edit(edit db, edit tx, id, edited, history.pair_differences(was, pairs))
}

// Call this after changing a field's list, and before `cancellations.cancel_lapsed`.
pub fn forget_unlisted(edit db: State, edit tx: Tx, field_id: Str) {
  claim only_pairs_differ(old db, db)
  claim meaning.is_recorded_without_canceling(old db, db, tx.user_id)

  for id in db.mappings_touching(field_id) {
    invariant only_pairs_differ(old db, db)
    invariant meaning.is_recorded_without_canceling(old db, db, tx.user_id)

    saved = db.mapping(id)
    pairs = db.listed_pairs(saved)
    if pairs == saved.pairs { continue }

    db.mappings.put(id, Mapping { ..saved, pairs, revision: saved.revision + 1 })
    count = saved.pairs.all.size - pairs.all.size
    detail = "A change of list made it forget {count.with_noun("pair", "pairs")}."
    history.record_mapping(edit db, edit tx, :revised, id, detail)
  }
}

spec fn only_pairs_differ(before: State, after: State) -> Bool {
  every id: Text {
    after.mappings.row(id) == before.mappings.row(id)
      or (before.mappings.row(id) is some(was)
        and after.mappings.row(id) is some(now)
        and now.old_id == was.old_id
        and now.new_id == was.new_id
        and now.revision > was.revision)
  }
}
