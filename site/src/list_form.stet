// The form in which a developer pastes a field's list of terms.
import editing { Draft }
import icons { Icon }
import widgets/dialog
import ../../share/term_list
import ../../src/lists { Pasted }
import ../../src/shown { Field, Mapping }
import ./parts { FormButtons }
import ./warnings { CancelWarning }

pub view ListButton(field: Field, mappings: List<Mapping>) {
  var is_open = false

  if field.definition.kind is not :term { return }
  <button on.click={@is_open = true}>
    <Icon name={icons.list}/>
    if field.term_count == 0 { "Paste its list" } else { "Edit list" }
  </button>
  if @is_open {
    <ListDialog field={field} mappings={mappings} on.close={@is_open = false}/>
  }
}

view ListDialog(field: Field, mappings: List<Mapping>, on.close) {
  live loaded = Server.lists.whole(field.side, field.id)

  if @loaded is some(saved) {
    <dialog.AlertDialog aria-label="Edit this list" class="roomy" on.close={on.close()}>
      <h2>"The list for “{field.definition.name}”"</h2>
      <ListForm field={field} saved={saved} mappings={mappings} on.close={on.close()}/>
    </dialog.AlertDialog>
  }
}

view ListForm(field: Field, saved: Pasted, mappings: List<Mapping>, on.close) {
  var draft = Draft.of(saved)

  <form
    edits={edit @draft}
    key={field.id}
    on.submit={
      await Server.lists.save(field.side, field.id, form)
      await on.close()
    }
  >
    <div>
      <label>
        "Terms, one on each line"
        <textarea class="sheet" value={edit @draft.terms} spellcheck="false" autofocus></textarea>
      </label>
    </div>
    <p class="muted">
      "It takes up to {term_list.most_terms.with_commas()} terms of {term_list.longest_term} characters. Leave it empty for no list."
    </p>
    <CancelWarning reach={warnings.of_field(field, mappings)}>
      view buttons(is_waiting) {
        <FormButtons label="Save" is_waiting={is_waiting} on.cancel={on.close()}/>
      }
    </CancelWarning>
  </form>
}
