// The forms in which a developer pairs terms, or leaves them behind.
import calls
import icons { Icon }
import widgets/combobox { Option }
import widgets/dialog
import ../../src/crosswalks { Choice, Row }
import ../../src/lists
import ../../src/shown { Mapping }
import ./parts { FormButtons }
import ./warnings { CancelWarning }

pub view PasteButton(mapping: Mapping) {
  live decision = calls.deciding_on(mapping)
  var is_open = false

  <button on.click={@is_open = true}><Icon name={icons.clipboard_paste}/>"Paste pairs"</button>
  if @is_open {
    <dialog.AlertDialog aria-label="Pair many terms" class="roomy" on.close={@is_open = false}>
      <h2>"Pairs for {mapping.title}"</h2>
      <form
        on.submit={
          await Server.crosswalks.paste(@decision.seen, form)
          @is_open = false
        }
      >
        <div>
          <label>
            "Two spreadsheet columns, old and new"
            <textarea class="sheet" name="columns" spellcheck="false" autofocus></textarea>
          </label>
        </div>
        <p class="muted">
          "Leave out the heading. A tab goes between the columns, and a blank new term means left behind. Terms that you don't name stay as they are."
        </p>
        <CancelWarning reach={warnings.of_pairs(mapping)}>
          view buttons(is_waiting) {
            <FormButtons label="Save" is_waiting={is_waiting} on.cancel={@is_open = false}/>
          }
        </CancelWarning>
      </form>
    </dialog.AlertDialog>
  }
}

pub view ChoiceDialog(mapping: Mapping, row: Row, on.close) {
  live decision = calls.deciding_on(mapping)
  var words = ""
  live offered = Server.lists.suggest(mapping.target?.id else "", @words)
  live options = @offered.map(terms => terms.map(term => Option { value: term, label: term }))

  fn choose(choice: Choice) {
    await Server.crosswalks.choose(@decision.seen, row.from, choice)
    await on.close()
  }

  fn pair(home: Text) { await choose(:paired(home)) }

  <dialog.AlertDialog aria-label="Choose where this term goes" class="roomy" on.close={on.close()}>
    <h2>"A home for “{row.from}”"</h2>
    // allow(unchecked-edit): The field starts empty, and the call takes the mapping as it was seen.
    <form on.submit={await pair(form)}>
      <div class="picker">
        <label>
          "Pair it with"
          <combobox.SearchableSelect
            name="home"
            options={@options}
            on.search={@words = value}
            placeholder="Type to search"
            required
          />
        </label>
      </div>
      <div class="row">
        <button type="button" on.click={await choose(:left_behind)}>"Leave it behind"</button>
        if row.is_chosen {
          <button type="button" on.click={await choose(:unpaired)}>
            if row.outcome is :lost { "Undo leaving it behind" } else { "Undo its pair" }
          </button>
        }
      </div>
      <CancelWarning reach={warnings.of_pairs(mapping)}>
        view buttons(is_waiting) {
          <FormButtons label="Pair" is_waiting={is_waiting} on.cancel={on.close()}/>
        }
      </CancelWarning>
    </form>
  </dialog.AlertDialog>
}
