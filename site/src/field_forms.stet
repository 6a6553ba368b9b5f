// The forms in which a developer describes a field.
import calls
import editing { Draft }
import icons { Icon }
import router
import widgets/dialog
import widgets/toasts
import ../../share/definition { Definition, Kind, Side }
import ../../src/catalog
import ../../src/shown { Field, Mapping, Removal }
import ./layout { Labeled }
import ./list_form { ListButton }
import ./parts { FormButtons }
import ./warnings { CancelWarning }

pub view AddField(side: Side) {
  var is_open = false

  <div class="row">
    <a class="button ghost" href="/import/{side.name}">
      <Icon name={icons.clipboard_paste}/>"Import"
    </a>
    <button class="primary" on.click={@is_open = true}>
      <Icon name={icons.plus}/>"Add a field"
    </button>
  </div>
  if @is_open {
    <NewFieldDialog side={side} on.close={@is_open = false}/>
  }
}

view NewFieldDialog(side: Side, on.close) {
  var draft = Draft<Definition>.blank()

  <dialog.AlertDialog aria-label="Add a field" class="roomy" on.close={on.close()}>
    <h2>"Add a field of the {side.name} system"</h2>
    <form
      edits={edit @draft}
      key={side}
      on.submit={
        _ = await Server.catalog.add(side, form)
        toasts.show("The field was added.", kind: :success)
        await on.close()
      }
    >
      <DefinitionInputs side={side} draft={edit @draft}/>
      <FormButtons label="Add" on.cancel={on.close()}/>
    </form>
  </dialog.AlertDialog>
}

pub view FieldButtons(field: Field, mappings: List<Mapping>, removal: Removal) {
  live decision = calls.deciding_on(removal)
  var is_editing = false

  action remove() {
    skip if running

    side = field.side
    question = "Remove “{field.definition.name}” from the list?"
    detail = if mappings.is_empty() {
      ""
    } else {
      "Its {mappings.size.with_noun("mapping", "mappings")} will go too, with what the curators have accepted or approved."
    }

    stake = await warnings.of_field(field, mappings).stake()
    if await warnings.confirm_removal(question, detail, stake) {
      await Server.catalog.remove(@decision.seen)
      router.replace("/{side.name}")
    }
  }

  <div class="row">
    <button on.click={@is_editing = true}><Icon name={icons.pencil}/>"Edit field"</button>
    <ListButton field={field} mappings={mappings}/>
    <button class="ghost" on.click={remove()}>"Remove field"</button>
  </div>
  if @is_editing {
    <EditFieldDialog field={field} mappings={mappings} on.close={@is_editing = false}/>
  }
}

view EditFieldDialog(field: Field, mappings: List<Mapping>, on.close) {
  var draft = Draft.of(field.definition)

  <dialog.AlertDialog aria-label="Edit this field" class="roomy" on.close={on.close()}>
    <h2>"Edit “{field.definition.name}”"</h2>
    <form
      edits={edit @draft}
      key={field.id}
      on.submit={
        await Server.catalog.update(field.side, field.id, form)
        await on.close()
      }
    >
      <DefinitionInputs side={field.side} draft={edit @draft}/>
      if field.term_count > 0 and @draft.kind.value() is not some(:term) {
        <p class="alert warning" role="alert">
          "Changing its type removes its list of {field.term_count.with_noun("term", "terms")}, and any pairs that name them. Changing it back won't restore them."
        </p>
      }
      <CancelWarning reach={warnings.of_field(field, mappings)}>
        view buttons(is_waiting) {
          <FormButtons label="Save" is_waiting={is_waiting} on.cancel={on.close()}/>
        }
      </CancelWarning>
    </form>
  </dialog.AlertDialog>
}

view DefinitionInputs(side: Side, edit draft: Draft<Definition>) {
  <Labeled label="Name" value={edit @draft.name} required autofocus autocomplete="off"/>
  <div class="pair">
    <label>
      "Type"
      <select value={edit @draft.kind}>
        for kind in Kind.all { <option value={kind.name}>{kind.label}</option> }
      </select>
    </label>
    if @draft.kind.value()?.fixed_length is none {
      <Labeled
        label="Length in characters"
        value={edit @draft.length}
        inputmode="numeric"
        placeholder="No limit"
      />
    }
  </div>
  <div class="pair">
    <label>
      <input type="checkbox" checked={edit @draft.is_repeating}/>"Can hold several values"
    </label>
    <label>
      <input type="checkbox" checked={edit @draft.is_required}/>
      if side is :old { "Always filled in" } else { "Required" }
    </label>
  </div>
  <div><label>"What it's for" <textarea value={edit @draft.description}></textarea></label></div>
  if side is :old {
    <div>
      <label>
        "Example"
        <textarea
          value={edit @draft.example}
          placeholder="From a real record, with a line for each value"
        ></textarea>
      </label>
    </div>
  } else {
    <Labeled
      label="Default value"
      value={edit @draft.default_value}
      placeholder="Used when no old field fills it"
    />
  }
}
