// Who may do what. Everyone who has been invited sees the whole worksheet, so a query only needs a
// signed-in user. Each mutation starts with `permit`, and doesn't test the role itself.
import calls
import server/backend { Tx }
import ../share/definition { Side }
import ./roles
import ./roles { Role }
import ./state { Field, Mapping, State }

// To `propose` is to change fields and mappings, or to answer a curator. To `decide` is to accept a
// loss, approve a mapping or send one back, or to undo any of those. To `administer` is to manage
// people and the sample.
pub type Action = propose | decide | administer

pub table may(role: Role, action: Action) -> Bool {
  :developer or :admin | :propose    => true
  :curator             | :decide     => true
  :admin               | :administer => true
  _                    | _           => false
}

// No role can both propose a loss and accept it.
claim every role: Role { not (may(role, :propose) and may(role, :decide)) }

table refusal(action: Action) -> Str {
  :propose    => "Only a developer can change fields and mappings."
  :decide     => "Only a curator can accept a loss or send a mapping back."
  :administer => "Only an admin can do that."
}

pub fn permit(tx: Tx, action: Action) {
  if not may(roles.with_rank(tx.role), action) { fail calls.forbidden(refusal(action)) }
}

// ## Finding the rows that a caller has named

pub fn field(db: State, side: Side, id: Str) -> Field {
  if not db.has_field(side, id) {
    fail calls.not_found("That {side.name} field has been removed.")
  }

  db.field(id)
}

pub fn mapping(db: State, id: Str) -> Mapping {
  db.mappings.get(id) else fail calls.not_found("That mapping has been removed.")
}
