// What a developer is told about the curators' decisions that a change would cancel. A form names
// its change with one of the `of_` functions, which know how far each reaches.
import widgets/dialog
import ../../src/shown { Field, Mapping }
import ../../src/stakes { Stake }
import ./parts { count_acceptances }

// A change cancels the decisions on its `own` mappings, and may cancel those of its `neighbors`.
pub type Reach { own: List<Mapping> = [], neighbors: Neighbors? = none }

// The mappings into these new fields, from any old field but these.
data Neighbors { old_ids: List<Text> = [], new_ids: List<Text> = [] }

// Editing a field or its list, or removing it. `mappings` are all that it's part of.
pub fn of_field(field: Field, mappings: [Mapping]) -> Reach {
  // Every mapping into a new field is its own, so it has no neighbors.
  if field.side is :new { return Reach { own: mappings, neighbors: Neighbors {} } }
  homes = mappings.filter_map(it => copy it.target?.id)
  Reach { own: mappings, neighbors: Neighbors { old_ids: [field.id], new_ids: homes } }
}

// Proposing a home for an old field. There's none if it's left behind, or until one is chosen.
pub fn of_home(source: Field, new_id: Text?) -> Reach {
  Reach { neighbors: Neighbors { old_ids: [source.id], new_ids: as_list(new_id) } }
}

// Proposing a source for a new field. Whichever old field is chosen can't feed it already, so all
// that do are neighbors, and they can be counted before the choice is made.
pub fn of_source(target: Field) -> Reach { Reach { neighbors: Neighbors { new_ids: [target.id] } } }

// Changing a mapping. Only a move reaches others, in the home that it leaves and the one it joins.
pub fn of_revision(mapping: Mapping, moved_to: Text?) -> Reach {
  homes = if moved_to is some(new_id) { as_list(mapping.target?.id) + [new_id] } else { [] }
  Reach { own: [mapping], neighbors: Neighbors { old_ids: [mapping.source.id], new_ids: homes } }
}

// Removing a mapping.
pub fn of_removal(mapping: Mapping) -> Reach {
  homes = as_list(mapping.target?.id)
  Reach { own: [mapping], neighbors: Neighbors { old_ids: [mapping.source.id], new_ids: homes } }
}

// Changing a mapping's pairs, which are no part of any other mapping's losses.
pub fn of_pairs(mapping: Mapping) -> Reach { Reach { own: [mapping] } }

fn as_list(id: Text?) -> List<Text> {
  if id is some(it) { [it] } else { [] }
}

// ## The words

// As in "2 acceptances and 1 approval". It's none if there are neither.
fn counted(acceptances: Int, approvals: Int) -> Text? {
  phrases = [(acceptances, "acceptance"), (approvals, "approval")]
    .filter(((count, _)) => count > 0)
    .map(((count, noun)) => count.with_noun(noun, "{noun}s"))
  if phrases.is_empty() { none } else { phrases.join(" and ") }
}

fn about_own(mappings: [Mapping]) -> Text? {
  approvals = mappings.count(it => it.approval is not none)
  decisions = try counted(mappings.sum(count_acceptances), approvals)
  "Any change here cancels {decisions}, and a curator will have to look again."
}

fn about_neighbors(stake: Stake) -> Text? {
  decisions = try counted(stake.acceptances, stake.approvals)
  "{decisions} on other old fields' mappings may be canceled too."
}

// ## In a form

// The form's own `buttons` follow the warning. They're told while a count is still on its way,
// since the form mustn't be sent before that has come.
pub view CancelWarning(reach: Reach, buttons: view(Bool)) {
  if about_own(reach.own) is some(warning) { <p class="alert warning">{warning}</p> }
  if reach.neighbors is some(neighbors) {
    <NeighborWarning neighbors={neighbors} buttons={buttons}/>
  } else {
    buttons(false)
  }
}

view NeighborWarning(neighbors: Neighbors, buttons: view(Bool)) {
  live stake = Server.stakes.of_others(neighbors.old_ids, neighbors.new_ids)

  if @stake is some(stake) and about_neighbors(stake) is some(warning) {
    <p class="alert warning" role="alert">{warning}</p>
  }
  if @stake.failure is some(error) { <p class="alert danger" role="alert">{error.message}</p> }
  buttons(@stake is none and not neighbors.new_ids.is_empty())
}

// ## Before a removal

// Counts the neighbors' decisions.
pub fn Reach.stake(self) -> Stake {
  neighbors = @neighbors else return Stake { acceptances: 0, approvals: 0 }
  await Server.stakes.of_others(neighbors.old_ids, neighbors.new_ids)
}

// `detail` says what goes with the thing itself, and `stake` is what its neighbors could lose.
pub fn confirm_removal(question: Str, detail: Str, stake: Stake) -> Bool {
  words = if about_neighbors(stake) is some(warning) { "{detail} {warning}" } else { Text(detail) }
  await dialog.confirm(question, words, accept: "Remove", is_destructive: true)
}
