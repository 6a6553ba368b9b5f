// These tests break each rule on purpose. The mutations never do, so nothing else would notice if
// one were weakened or removed.

fn field(side: Side, name: Str) -> Field { Field { side, definition: Definition { name } } }

fn starting_state() -> State {
  var start = State {}
  start.fields.insert("maker", field(:old, "Maker"))
  start
}

// Returns whether the rules let Ann make this edit, in this role.
fn is_allowed(role: Role, make_edit: fn(edit State)) -> Bool {
  before = starting_state()
  var after = copy before, tx = saved_state.fake_tx("ann", Moment.epoch(), role.rank())
  make_edit(edit after)
  saved_state.run_rules(before, after, edit tx)
  tx.broken_rule is none
}

test "only an admin can set someone else's name" (role: Role) {
  expect is_allowed(role, db => db.names.put("ann", "Ann"))
  expect is_allowed(role, db => db.names.put("bo", "Bo")) == (role is :admin)
}

test "only a developer changes a field" (role: Role) {
  is_developer = role is :developer | :admin
  expect is_allowed(role, db => db.fields.put("title", field(:old, "Title"))) == is_developer
  expect is_allowed(role, db => db.fields.remove("maker")) == is_developer
}
