// Small pieces that several screens draw.
import icons { Icon }
import ../../share/loss { Category, Loss }
import ../../share/loss_words
import ../../share/status { Status }
import ../../share/supply { Supply }
import ../../src/shown { Field, Mapping }

pub view StatusBadge(status: Status) {
  <span class="badge standing is-{status.name}">{status.label}</span>
}

pub view SupplyBadge(supply: Supply) {
  <span class="badge standing is-{supply.name}">{supply.label}</span>
}

pub view LossIcon(category: Category) {
  match category {
    :dropped => <Icon name={icons.package_x}/>
    :converted => <Icon name={icons.refresh_cw}/>
    :squeezed => <Icon name={icons.fold_vertical}/>
    :shortened => <Icon name={icons.scissors}/>
    :mixed => <Icon name={icons.merge}/>
    :terms_unchecked => <Icon name={icons.list_todo}/>
    :terms_lost => <Icon name={icons.list_x}/>
    :terms_merged => <Icon name={icons.combine}/>
    :terms_renamed => <Icon name={icons.tag}/>
  }
}

pub view LossText(loss: Loss) {
  <LossIcon category={loss.category()}/>
  <p><strong>"{loss.category().title}. "</strong>{loss_words.explanation(loss)}</p>
}

// A field's name and shape, which link to its screen.
pub view FieldLabel(field: Field) {
  <a class="field-label" href="/{field.side.name}/{field.id}">
    <small>
      if field.side is :old { "Old" } else { "New" }
    </small>
    <strong>{field.definition.name}</strong>
    <span>{field.definition.shape()}</span>
    if not field.definition.description.is_blank() { <i>{field.definition.description}</i> }
  </a>
}

// Ends a dialog's form. `label` is on the button that sends it.
pub view FormButtons(label: Str, is_waiting: Bool = false, on.cancel) {
  <footer>
    <button type="button" on.click={on.cancel()}>"Cancel"</button>
    <button class="primary" disabled={is_waiting}>{label}</button>
  </footer>
}

pub fn has_crosswalk(mapping: Mapping) -> Bool {
  mapping.source.term_count > 0 and (mapping.target?.term_count else 0) > 0
}

pub fn count_acceptances(mapping: Mapping) -> Int {
  mapping.findings.count(finding => finding.acceptance is not none)
}
