// What a developer is told about the curators' decisions that a change would cancel.
import ../../src/shown { Field, Mapping }
import ../../src/stakes { Stake }
import ./parts { count_acceptances }

// As in "2 acceptances and 1 approval". It's none if there are neither.
fn counted(acceptances: Int, approvals: Int) -> Text? {
  phrases = [(acceptances, "acceptance"), (approvals, "approval")]
    .filter(((count, _)) => count > 0)
    .map(((count, noun)) => count.with_noun(noun, "{noun}s"))
  if phrases.is_empty() { none } else { phrases.join(" and ") }
}

// For a form whose change would cancel what's been accepted or approved on these mappings.
pub view CancelWarning(mappings: List<Mapping>) {
  live canceled =
    counted(mappings.sum(count_acceptances), mappings.count(it => it.approval is not none))

  if @canceled is some(canceled) {
    <p class="alert warning">
      "Any change here cancels {canceled}, and a curator will have to look again."
    </p>
  }
}

fn about_others(stake: Stake) -> Text? {
  decisions = try counted(stake.acceptances, stake.approvals)
  "{decisions} on other old fields' mappings may be canceled too."
}

// Adds that warning to a question about removing something.
pub fn with_others(detail: Str, stake: Stake) -> Text {
  if about_others(stake) is some(warning) { "{detail} {warning}" } else { detail }
}

// The new fields that an old field feeds. A new field's own mappings are all that its change
// touches.
pub fn homes_of(field: Field, mappings: [Mapping]) -> List<Text> {
  if field.side is :old { mappings.filter_map(it => copy it.target?.id) } else { [] }
}

// Ends a form that changes what these old fields bring to these new ones. It can't be sent before
// its warning has come.
pub view WarningFooter(old_ids: List<Text>, new_ids: List<Text>, label: Str, on.cancel) {
  live stake = Server.stakes.of_others(old_ids, new_ids)

  if @stake is some(stake) and about_others(stake) is some(warning) {
    <p class="alert warning" role="alert">{warning}</p>
  }
  if @stake.failure is some(error) { <p class="alert danger" role="alert">{error.message}</p> }
  <footer>
    <button type="button" on.click={on.cancel()}>"Cancel"</button>
    <button class="primary" disabled={@stake is none and not new_ids.is_empty()}>{label}</button>
  </footer>
}
