// The forms in which a developer proposes a mapping or changes one.
import calls
import editing { Draft }
import icons { Icon }
import widgets/dialog
import ../../share/definition { Note }
import ../../src/mappings { Proposal }
import ../../src/shown { Field, Mapping }
import ./field_picker { FieldPicker }
import ./parts { FormButtons, LossText }
import ./warnings { CancelWarning }

type Intent = map | leave_behind

// A field that has a home can be given another, but can't be left behind.
pub view ProposeButtons(source: Field, has_home: Bool) {
  var intent: Intent? = none

  <div class="row">
    <button class.primary={not has_home} on.click={@intent = :map}>
      <Icon name={icons.plus}/>
      if has_home { "Add another home" } else { "Choose a home" }
    </button>
    if not has_home {
      <button on.click={@intent = :leave_behind}>"Leave it behind"</button>
    }
  </div>
  if @intent is some(intent) {
    <ProposeDialog source={source} intent={intent} on.close={@intent = none}/>
  }
}

view ProposeDialog(source: Field, intent: Intent, on.close) {
  var draft = Draft<Proposal>.blank()

  <dialog.AlertDialog aria-label="Propose a mapping" class="roomy" on.close={on.close()}>
    <h2>
      match intent {
        :map => "A home for “{source.definition.name}”"
        :leave_behind => "Leave “{source.definition.name}” behind"
      }
    </h2>
    <form
      edits={edit @draft}
      key={source.id}
      on.submit={
        _ = await Server.mappings.propose(source.id, form)
        await on.close()
      }
    >
      <ProposalInputs source={source} intent={intent} draft={edit @draft}/>
      <CancelWarning reach={warnings.of_home(source, @draft.new_id.value())}>
        view buttons(is_waiting) {
          <FormButtons label="Propose" is_waiting={is_waiting} on.cancel={on.close()}/>
        }
      </CancelWarning>
    </form>
  </dialog.AlertDialog>
}

// Proposes a mapping from the other end, as when a required field has nothing to fill it.
pub view FeedButton(target: Field) {
  var is_open = false

  <div class="row">
    <button on.click={@is_open = true}><Icon name={icons.plus}/>"Feed it from an old field"</button>
  </div>
  if @is_open {
    <FeedDialog target={target} on.close={@is_open = false}/>
  }
}

data Feed { old_id: Text?, note: Note = "" }

view FeedDialog(target: Field, on.close) {
  var draft = Draft<Feed>.blank()

  fn propose(feed: Feed) {
    old_id = feed.old_id else fail calls.invalid("Choose an old field.")
    _ = await Server.mappings.propose(old_id, Proposal { new_id: target.id, note: feed.note })
  }

  <dialog.AlertDialog aria-label="Propose a mapping" class="roomy" on.close={on.close()}>
    <h2>"A source for “{target.definition.name}”"</h2>
    <form
      edits={edit @draft}
      key={target.id}
      on.submit={
        await propose(form)
        await on.close()
      }
    >
      <FieldPicker side={:old} id={edit @draft.old_id}/>
      if @draft.old_id.value() is some(old_id) { <Forecast old_id={old_id} new_id={target.id}/> }
      <div>
        <label>"Note for the curators" <textarea value={edit @draft.note}></textarea></label>
      </div>
      <CancelWarning reach={warnings.of_source(target)}>
        view buttons(is_waiting) {
          <FormButtons label="Propose" is_waiting={is_waiting} on.cancel={on.close()}/>
        }
      </CancelWarning>
    </form>
  </dialog.AlertDialog>
}

pub view MappingButtons(mapping: Mapping) {
  live decision = calls.deciding_on(mapping)
  var is_editing = false

  action remove() {
    skip if running

    detail = if mapping.dispute is none {
      "What the curators have decided about it will go too."
    } else {
      "What the curators have accepted or approved will go too, but its old field stays disputed."
    }

    stake = await warnings.of_removal(mapping).stake()
    if await warnings.confirm_removal("Remove {mapping.title}?", detail, stake) {
      await Server.mappings.remove(@decision.seen)
    }
  }

  <button class="ghost small" aria-label="Remove {mapping.title}" on.click={remove()}>
    "Remove"
  </button>
  <button class="small" aria-label="Change {mapping.title}" on.click={@is_editing = true}>
    "Change"
  </button>
  if @is_editing {
    <ReviseDialog mapping={mapping} on.close={@is_editing = false}/>
  }
}

view ReviseDialog(mapping: Mapping, on.close) {
  var draft = Draft.of(Proposal { new_id: mapping.target?.id, note: mapping.note })
  live moved_to = if @draft.new_id.value() != mapping.target?.id {
    @draft.new_id.value()
  } else {
    none
  }

  <dialog.AlertDialog aria-label="Change this mapping" class="roomy" on.close={on.close()}>
    <h2>"Change {mapping.title}"</h2>
    <form
      edits={edit @draft}
      key={mapping.id}
      on.submit={
        await Server.mappings.revise(mapping.id, form)
        await on.close()
      }
    >
      <ProposalInputs
        source={mapping.source}
        intent={if mapping.target is none { :leave_behind } else { :map }}
        saved={mapping.target}
        draft={edit @draft}
      />
      if @moved_to is not none and mapping.pair_count > 0 {
        <p class="alert warning" role="alert">
          "Moving it forgets its {mapping.pair_count.with_noun("pair", "pairs")}, counting any terms left behind. Moving it back won't restore them."
        </p>
      }
      <CancelWarning reach={warnings.of_revision(mapping, @moved_to)}>
        view buttons(is_waiting) {
          <FormButtons label="Save" is_waiting={is_waiting} on.cancel={on.close()}/>
        }
      </CancelWarning>
    </form>
  </dialog.AlertDialog>
}

view ProposalInputs(
  source: Field,
  intent: Intent,
  saved: Field? = none,
  edit draft: Draft<Proposal>,
) {
  if intent is :map {
    <FieldPicker side={:new} saved={saved} id={edit @draft.new_id}/>
    if @draft.new_id.value() is some(new_id) { <Forecast old_id={source.id} new_id={new_id}/> }
  }
  <div>
    <label>
      if intent is :map { "Note for the curators" } else { "Why it isn't needed" }
      <textarea value={edit @draft.note}></textarea>
    </label>
  </div>
}

// What would be flagged, before it's proposed.
view Forecast(old_id: Text, new_id: Text) {
  live foreseen = Server.mappings.foresee(old_id, new_id)

  <div class="forecast" role="status">
    if @foreseen is some(losses) {
      if losses.is_empty() { <p class="success">"Nothing would be lost."</p> }
      <ul class="losses">
        for loss in losses key loss.category() { <li><LossText loss={loss}/></li> }
      </ul>
    }
  </div>
}
