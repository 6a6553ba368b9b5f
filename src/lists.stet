// Each term field's list of terms.
import calls { Edit }
import fields
import text_search
import extra/data_table { Query, ServerPage }
import server/backend { Tx, User }
import ../share/definition { Definition, Side }
import ../share/misfits
import ../share/term_list { TermList }
import ./access
import ./catalog
import ./shown
import ./state { State }

// The field that a list belongs to, and the mappings that an edit of it would touch.
pub data Owner { field: shown.Field, mappings: List<shown.Mapping> }

export query owner(_user: User, db: State, side: Side, id: Text) -> Owner {
  _ = access.field(db, side, id)
  mappings = db.mappings_touching(id).map(mapping_id => shown.mapping(db, mapping_id))
  Owner { field: shown.field(db, id), mappings }
}

pub data Row { term: Text }

pub Row is fields.Fields

export query page(_user: User, db: State, side: Side, id: Text, query: Query) -> ServerPage<Row> {
  words = query.search_words()
  found = access.field(db, side, id).list.spellings().filter(term => has_words(term, words))
  query.page_of(found.map(term => Row { term }))
}

const most_suggestions = 100

// The shortest come first, so that an exact match isn't among those that are left out.
export query suggest(_user: User, db: State, new_id: Text, typed: Text) -> List<Text> {
  all = access.field(db, :new, new_id).list.spellings()
  words = [text_search.fold(typed.trim())]
  var found = all.filter(term => has_words(term, words))
  if not typed.is_empty() { found.sort_by(term => term.size) }
  found.truncate(most_suggestions)
  found
}

// `words` are a query's, which have no capitals or accents.
pub fn has_words(text: Str, words: [Text]) -> Bool {
  if words.is_empty() { return true }
  folded = text_search.fold(text)
  words.all(word => folded.contains(word))
}

// A whole list, with a term on each line.
pub data Pasted { terms: Text }

export query whole(_user: User, db: State, side: Side, id: Text) -> Pasted {
  Pasted { terms: access.field(db, side, id).list.text() }
}

export mutation save(
  edit db: State,
  edit tx: Tx,
  side: Side,
  id: Text,
  change: Edit<Pasted>,
) -> Pasted {
  access.permit(tx, :propose)
  saved = access.field(db, side, id)
  if saved.definition.kind is not :term {
    fail calls.invalid("Only a field of the type “Term from a list” has a list.")
  }

  previous = Pasted { terms: saved.list.text() }
  pasted = change.over(previous)
  list = term_list.read(pasted.terms) catch refusal { fail calls.invalid(refusal.message) }
  if list.spellings().sorted() == saved.list.spellings().sorted() { return previous }

  check_fit(saved.definition, list)
  catalog.save_edit(edit db, edit tx, id, saved.definition, list)
  Pasted { terms: list.text() }
}

// What's wrong with the terms comes first, since this form can mend that. The rest of the field is
// checked too, since its default may come to count, or an earlier release may have saved an example
// that's too long.
fn check_fit(field: Definition, list: TermList) {
  found = misfits.find(field, list)
  misfit = found.first_where(it => it.check.is_about_terms) else found.first() else return
  if misfit.check is :default_length {
    fail calls.invalid("{misfit.message} Change that first, since it would now count.")
  }

  fail calls.invalid(misfit.message)
}
