// Each term field's list of terms.
import calls { Edit }
import server/backend { Tx, User }
import ../share/definition { Side }
import ../share/specimen
import ../share/term_list
import ./access
import ./catalog
import ./state { State }

// A whole list, with a term on each line.
pub data Pasted { terms: Text }

export query whole(_user: User, db: State, side: Side, id: Text) -> Pasted {
  Pasted { terms: access.field(db, side, id).list.text() }
}

export mutation save(
  edit db: State,
  edit tx: Tx,
  side: Side,
  id: Text,
  change: Edit<Pasted>,
) -> Pasted {
  access.permit(tx, :propose)
  saved = access.field(db, side, id)
  if saved.definition.kind is not :term {
    fail calls.invalid("Only a field of the type “Term from a list” has a list.")
  }

  previous = Pasted { terms: saved.list.text() }
  pasted = change.over(previous)
  list = term_list.read(pasted.terms) catch refusal { fail calls.invalid(refusal.message) }
  if list.spellings().sorted() == saved.list.spellings().sorted() { return previous }

  if list.length_problem(saved.definition) is some(message) { fail calls.invalid(message) }
  if list.example_problem(saved.definition) is some(message) { fail calls.invalid(message) }

  // An earlier release may have saved an example that's too long.
  if specimen.example_problem(saved.definition) is some(message) { fail calls.invalid(message) }
  catalog.save_edit(edit db, edit tx, id, saved.definition, list)
  Pasted { terms: list.text() }
}
